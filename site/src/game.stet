// The factory that's on the page, and what the player can do to it.
import ./factory { Factory, step_seconds }
import ./track { Obstacle, Track }

// A hidden tab gets no frames, and shouldn't have to catch up afterward.
const longest_frame = 0.25

pub var factory = opening_factory()
var unspent_seconds = 0.0

// The page opens on a factory that's already at work, with half of the answer fitted.
fn opening_factory() -> Factory {
  var opening = Factory(:clubtail, Track([Obstacle(:wiper, 420, 22)]), 1)
  opening.run_for(12.0)
  opening
}

pub fn advance(seconds: F64) {
  @unspent_seconds += min(seconds, longest_frame)
  while @unspent_seconds >= step_seconds {
    @factory.step()
    @unspent_seconds -= step_seconds
  }
}
