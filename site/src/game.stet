// The factory that's on the page, and what the player can do to it.
import widgets/toasts
import ./breeds { Breed }
import ./factory { Factory, step_seconds }
import ./ledger { ToyId, box_count }
import ./orders { order_for, stars_for }
import ./records
import ./track { Obstacle, Track }

// A hidden tab gets no frames, and shouldn't have to catch up afterward.
const longest_frame = 0.25
const hurried_rate = 4.0

const opening_track = Track([Obstacle(:wiper, 420, 22)])

pub var factory = opening_factory()
pub var is_paused = false
pub var is_hurried = false
var unspent_seconds = 0.0

// The tracks of the breeds that aren't being sorted now.
var tracks_put_aside = Map<Breed, Track>()

pub live is_untouched = @factory.track == opening_track
pub live breed = @factory.breed
pub live order = order_for(@breed)
pub live batch_seconds = @factory.batch_seconds().to_int_clamped()

// The page opens on a factory that's already at work, with half of the answer fitted.
fn opening_factory() -> Factory {
  var opening = Factory(:clubtail, opening_track, 1)
  opening.run_for(12.0)
  opening
}

pub fn advance(seconds: F64) {
  if @is_paused { return }
  @unspent_seconds += min(seconds, longest_frame) * if @is_hurried { hurried_rate } else { 1.0 }
  while @unspent_seconds >= step_seconds {
    was_full = @factory.ledger.is_full()
    @factory.step()
    if @factory.ledger.is_full() and not was_full { award_stars() }
    @unspent_seconds -= step_seconds
  }
}

fn award_stars() {
  correct = @factory.ledger.correct
  stars = stars_for(correct, @batch_seconds, @order.par)
  records.note(@breed, stars)
  toasts.show(
    "{records.star_row(stars)} {correct} of {box_count} correct, in {@batch_seconds} s.",
    duration: 7s,
  )
}

pub fn switch_to(next: Breed) {
  @tracks_put_aside[@breed] = @factory.track
  @factory = Factory(next, @tracks_put_aside.get(next) else Track([]), Random.below(1_000_000))
  @is_paused = false
}

pub fn toggle_pause() { @is_paused = not @is_paused }
pub fn toggle_hurry() { @is_hurried = not @is_hurried }
pub fn refit(take track: Track) { @factory.refit(track) }
pub fn ship_now() { @factory.ship_now() }
pub fn flick(toy: ToyId) { @factory.flick(toy) }
