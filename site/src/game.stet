// The factory that's on the page: its clock, its saved setup, its stars and the chosen obstacle.
import ./breeds { Breed }
import ./factory { Factory, Flick }
import ./ledger { ToyId, box_count }
import ./notices
import ./orders { order_for, star_row, stars_for }
import ./physics { step_seconds }
import ./saves
import ./setup { Setup }
import ./track { Obstacle, Track }

// A hidden tab gets no frames, and shouldn't have to catch up afterward.
const longest_frame = 0.25
const hurried_rate = 4.0

const opening_track = Track([Obstacle(:wiper, 420, 22)])

live saved_setups = saves.setups(on.outside_change: follow_other_tab())

pub var factory = opening_factory()
pub var is_paused = false
pub var is_hurried = false
var unspent_seconds = 0.0

// An id only lasts as long as its track, so this is cleared when a saved one is loaded.
pub var selected_id: Int? = none

// How many times another tab has changed a setup. The history and the press watch this.
pub var outside_changes = 0

pub live is_untouched = @factory.track == opening_track
pub live breed = @factory.breed
pub live batch = @factory.batch
pub live setup = Setup { track: @factory.track, feed: @factory.feed }
pub live order = order_for(@breed)
pub live batch_seconds = @factory.batch_seconds().to_int_clamped()

pub live selected: Obstacle? = if @selected_id is some(id) {
  @factory.track.obstacles.get(id)
} else {
  none
}

// A new player finds half of Clubtail's answer fitted.
fn setup_for(wanted: Breed) -> Setup {
  @saved_setups.of(wanted)
    else Setup { track: if wanted == :clubtail { opening_track } else { Track([]) } }
}

fn factory_for(wanted: Breed, seed: Int) -> Factory {
  saved = setup_for(wanted)
  Factory(wanted, saved.track, seed, feed: saved.feed)
}

// The page opens on a factory that's already at work.
fn opening_factory() -> Factory {
  var opening = factory_for(:clubtail, 1)
  opening.run_for(12.0)
  opening
}

pub fn advance(seconds: F64) {
  if @is_paused { return }
  @unspent_seconds += min(seconds, longest_frame) * if @is_hurried { hurried_rate } else { 1.0 }
  while @unspent_seconds >= step_seconds {
    was_full = @factory.ledger.is_full()
    @factory.step()
    if @factory.ledger.is_full() and not was_full { award_stars() }
    @unspent_seconds -= step_seconds
  }
}

fn award_stars() {
  correct = @factory.ledger.correct
  stars = stars_for(correct, @batch_seconds, @order.par)
  saves.keep_stars(@breed, stars)
  notices.say(:shelf, "{star_row(stars)} {correct} of {box_count} correct, in {@batch_seconds} s.")
}

pub fn switch_to(next: Breed) {
  @factory = factory_for(next, Random.below(1_000_000))
  (@is_paused, @selected_id) = (false, none)
}

pub fn refit(take next: Setup) {
  if next == @setup { return }
  @saved_setups.keep(@breed, next)
  install(next)
}

fn follow_other_tab() {
  install(setup_for(@breed))
  @selected_id = none
  @outside_changes += 1
}

fn install(next: Setup) {
  @factory.refit(next.track)
  @factory.set_feed(next.feed)
}

pub fn select(id: Int?) { @selected_id = id }
pub fn toggle_pause() { @is_paused = not @is_paused }
pub fn toggle_hurry() { @is_hurried = not @is_hurried }
pub fn ship_now() { @factory.ship_now() }
pub fn flick(toy: ToyId) -> Flick? { @factory.flick(toy) }
pub fn take_back(made: Flick) -> Bool { @factory.take_back(made) }
