// One toy, with what it remembers of the place that it's in. The ledger says which place that is.
import ./body { Body }
import ./breeds { Outline }
import ./contacts { Solid }
import ./deck
import ./track { Track }

// A toy is jammed if it hasn't gained `stride` millimeters in `patience` seconds.
const stride = 4.0
const patience = 0.8

// It came to its place at the time `arrived`, as `arrived_as`. It last made headway at the time
// `advanced`, when it reached the x `furthest`.
pub type Toy {
  pub body: Body,
  pub readonly arrived: F64,
  pub readonly arrived_as: Body,
  advanced: F64,
  furthest: F64,
}

pub fn Toy.new(body: Body, time: F64) -> Toy {
  Toy { body, arrived: time, arrived_as: body, advanced: time, furthest: body.at.x }
}

pub fn Toy.note_headway(edit self, time: F64) {
  if @body.at.x > @furthest + stride { (@furthest, @advanced) = (@body.at.x, time) }
}

// The ways to fall off the track. A toy that's wiped or jammed goes over its open side, toward the
// viewer, so from then on the deck no longer holds it up.
pub type Mishap = dropped | wiped | jammed

pub fn Toy.mishap(self, outline: Outline, track: Track, time: F64) -> Mishap? {
  if @body.at.y > deck.level_at(track, @body.at.x) + 8.0 { return :dropped }
  if @touches_wiper(outline, track) { return :wiped }
  if time > @advanced + patience { return :jammed }
  none
}

fn Toy.touches_wiper(self, outline: Outline, track: Track) -> Bool {
  var is_touching = false
  for _, obstacle in track.obstacles {
    if obstacle.kind != :wiper { continue }
    blade = Solid([deck.blade(track, obstacle)])
    Solid(@body.parts(outline)).for_each_touch(blade, _ => is_touching = true)
  }

  is_touching
}
