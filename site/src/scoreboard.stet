// The choice of breed and the figures, above the picture.
import ./bench
import ./breeds { Breed }
import ./game
import ./ledger { box_count, toy_count }
import ./orders { order_for, star_row }
import ./saves

pub view BreedPicker() {
  <div class="segmented breeds" role="group" aria-label="Breed">
    for breed in Breed.all {
      <button aria-pressed={game.breed == breed} on.click={bench.choose(breed)}>
        <span class="name">"{order_for(breed).title} "</span>
        <span class="stars">{star_row(saves.stars_of(breed))}</span>
        if saves.record_of(breed) is some(best) {
          <span class="record">" {best.report.shown_rate()}/min"</span>
        }
      </button>
    }
  </div>
}

pub view Scoreboard() {
  live census = game.factory.ledger.census()

  <div class="figures" data-tip="Toys that are riding back count as the hopper's">
    <p><b>"{@census.in_hopper}"</b>" hopper"</p>
    "+"
    <p><b>"{@census.on_track}"</b>" track"</p>
    "+"
    <p><b>"{@census.in_boxes}"</b>" boxed"</p>
    "="
    <p><b>"{toy_count}"</b>" toys"</p>
  </div>
  <div class="figures score">
    <p><b>"{@census.correct}"</b>" of {box_count} correct"</p>
    <p><b>"{game.batch_seconds}"</b>" s, par {game.order.par}"</p>
  </div>
}
