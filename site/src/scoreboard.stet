// The figures above the picture.
import ./game
import ./ledger { box_count, toy_count }

pub view Scoreboard() {
  live census = game.factory.ledger.census()
  live seconds = game.factory.batch_seconds().to_int_clamped()

  <div class="figures census" data-tip="Toys that are riding back count as the hopper's">
    <p><b>"{@census.in_hopper}"</b>" hopper"</p>
    "+"
    <p><b>"{@census.on_track}"</b>" track"</p>
    "+"
    <p><b>"{@census.in_boxes}"</b>" boxed"</p>
    "="
    <p><b>"{toy_count}"</b>" toys"</p>
  </div>
  <div class="figures score">
    <p><b>"{@census.correct}"</b>" of {box_count} correct"</p>
    <p><b>"{@seconds}"</b>" s"</p>
  </div>
}
