// The track as the toys meet it: a thin steel deck that shakes, and the blades that hang over it.
import math { tau }
import ./body { Body }
import ./breeds { Breed, outline_of }
import ./geometry { Capsule, Vec, chain, vec }
import ./physics { Surface, step_seconds }
import ./track { Obstacle, Track }
import ./way_back

pub const left = 86.0
pub const right = 752.0
pub const top = 252.0
pub const radius = 2.0

// A toy is judged as its center of mass crosses this x.
pub const exit = 732.0

// The far lip of a notch is bent down, so that a toy which has bridged the gap can climb out.
pub const lip_droop = 5.5
const lip_length = 28.0

// The deck rises as it goes forward and sinks as it comes back. So it grips the toys on the way
// out and slips under them on the way home, and that alone is what moves them.
const stroke = Vec { x: 1.14, y: -0.31 }
const strokes_a_second = 12.0
const friction = 0.78

// How far the deck is from its resting place.
pub fn shake(time: F64) -> Vec { stroke * (tau * strokes_a_second * time).sin() }

// The deck at this moment, given its rails at rest.
pub fn surface(rails: [Capsule], time: F64) -> Surface {
  (offset, rate) = (shake(time), tau * strokes_a_second)
  Surface {
    rails: rails.map(rail => rail.moved(offset)),
    velocity: stroke * (rate * (rate * time).cos()),
    friction,
  }
}

// One step for the toys on a track, in the factory or in a trial. The deck shakes so fast that it
// needs two half steps.
pub fn carry(edit bodies: [Body], breed: Breed, track: Track, edit time: F64) {
  at_rest = rails(track) + [way_back.end_wall]
  for _ in 0..2 {
    physics.step(edit bodies, outline_of(breed), surface(at_rest, time), step_seconds / 2.0)
    time += step_seconds / 2.0
  }
}

// The y of the deck's top, which each ledge to the left of x has lowered.
pub fn level_at(track: Track, x: F64) -> F64 {
  top + F64(track.obstacles.values()
    .sum(obstacle => if F64(obstacle.at) < x { obstacle.drop() } else { 0 }))
}

pub fn rails(track: Track) -> List<Capsule> {
  var finished = List<Capsule>(), y = top + radius
  var corners: List<Vec> = [vec(left, y)]
  for obstacle in track.in_order() {
    (x, size) = (F64(obstacle.at), F64(obstacle.size))
    match obstacle.kind {
      :ledge => {
        corners.extend([vec(x, y), vec(x, y + size)])
        y += size
      }
      :notch => {
        reach = size / 2.0 + radius
        corners.push(vec(x - reach, y))
        finished.append(chain(corners, radius))
        corners = [vec(x + reach, y + lip_droop), vec(x + reach + lip_length, y)]
      }
      :wiper => {}
    }
  }

  corners.push(vec(right, y))
  finished + chain(corners, radius)
}

// A wiper's blade, from its top to its tip.
pub fn blade(track: Track, wiper: Obstacle) -> Capsule {
  x = F64(wiper.at)
  tip = level_at(track, x) - F64(wiper.size) - radius
  Capsule { from: vec(x, tip - 17.0), to: vec(x, tip), radius }
}
