// The factory that's on the page, and what the player can do to it.
import ./factory { Factory, step_seconds }
import ./track { Obstacle, Track }

// A hidden tab gets no frames, and shouldn't have to catch up afterward.
const longest_frame = 0.25
const hurried_rate = 4.0

pub var factory = opening_factory()
pub var is_paused = false
pub var is_hurried = false
var unspent_seconds = 0.0

// The page opens on a factory that's already at work, with half of the answer fitted.
fn opening_factory() -> Factory {
  var opening = Factory(:clubtail, Track([Obstacle(:wiper, 420, 22)]), 1)
  opening.run_for(12.0)
  opening
}

pub fn advance(seconds: F64) {
  if @is_paused { return }
  @unspent_seconds += min(seconds, longest_frame) * if @is_hurried { hurried_rate } else { 1.0 }
  while @unspent_seconds >= step_seconds {
    @factory.step()
    @unspent_seconds -= step_seconds
  }
}

pub fn toggle_pause() { @is_paused = not @is_paused }
pub fn toggle_hurry() { @is_hurried = not @is_hurried }
pub fn refit(take track: Track) { @factory.refit(track) }
pub fn ship_now() { @factory.ship_now() }
