// The two rules of the game: no toy is ever lost or made up, and a toy scores at most once, and
// only if it left the track the right way up.
//
// The factory keeps no other record of where a toy is. It moves and draws each one by its place
// here, and other modules can't write these fields.
import math { pi }

pub const toy_count = 20
pub const box_count = 12
pub const tolerance_degrees = 10.0

pub type ToyId = Int where 0 <= it < toy_count

// The belt and the tube take fallen toys back to the pile, and the feeder draws from it. All four
// count as the hopper.
pub type Place = pile | feeder | track | belt | tube | box

// A toy as it crossed the exit. `angle` is in radians, clockwise from standing level on its feet.
// A toy that `is_mirrored` has its head on the left when it stands.
pub data Boxed { toy: ToyId, angle: F64, is_mirrored: Bool }

pub fn Boxed.is_correct(self) -> Bool {
  // Ten degrees are between 0.1745 and 0.1746 radians.
  claim if result { not @is_mirrored and -0.1746 < @angle < 0.1746 }
  claim if not @is_mirrored and -0.1745 <= @angle <= 0.1745 { result }

  is_right_side_up(@angle, @is_mirrored)
}

// The verdict at the exit, for the shelf and for a trial.
pub fn is_right_side_up(angle: F64, is_mirrored: Bool) -> Bool {
  tolerance = tolerance_degrees * pi / 180.0
  not is_mirrored and -tolerance <= angle <= tolerance
}

// One batch of toys. `boxes` is in the order that they were filled.
pub type Ledger {
  pub readonly places: List<Place>,
  pub readonly boxes: List<Boxed> = [],
  pub readonly correct: Int = 0,
}
  claim @places.size == toy_count and @boxes.size <= box_count
  // The toys in the boxes are just those whose place is a box, and none is in two.
  claim @boxes.size == @places.count(place => place == :box)
  claim every boxed in @boxes { @places[boxed.toy] == :box }
  claim every toy, place in @places {
    place != :box or any boxed in @boxes { boxed.toy == toy }
  }
  claim every later in 0..@boxes.size {
    every earlier in 0..later { @boxes[earlier].toy != @boxes[later].toy }
  }
  claim @correct == @boxes.count(boxed => boxed.is_correct())

pub fn Ledger.new() -> Ledger {
  claim result.boxes.is_empty() and every place in result.places { place == :pile }

  Ledger { places: List.filled(toy_count, Place.pile) }
}

pub fn Ledger.is_full(self) -> Bool { @boxes.size == box_count }

// Whether it still has all the boxes of an earlier ledger.
pub spec fn Ledger.has_grown_from(self, earlier: Ledger) -> Bool {
  @boxes.size >= earlier.boxes.size and identical(@boxes[..earlier.boxes.size], earlier.boxes[..])
}

// The score has risen just if a correct toy has been boxed since.
pub proof fn score_gained(earlier: Ledger, later: Ledger) {
  require later.has_grown_from(earlier)
  claim later.correct >= earlier.correct
  claim (later.correct > earlier.correct)
    == any boxed in later.boxes { boxed.is_correct() and earlier.places[boxed.toy] != :box }

  added = later.boxes[earlier.boxes.size..]
  prove later.correct == earlier.correct + added.count(boxed => boxed.is_correct())
  prove every turn, boxed in later.boxes {
    (earlier.places[boxed.toy] == :box) == (turn < earlier.boxes.size)
  }
}

// The toys that are in a place, in the order of their ids.
pub fn Ledger.toys_in(self, place: Place) -> List<ToyId> {
  claim every toy in 0..toy_count { result.has(toy) == (@places[toy] == place) }

  var toys = List<ToyId>()
  for toy in 0..toy_count {
    if @places[toy] == place { toys.push(toy) }
  }

  toys
}

// Only `pack` puts a toy in a box, and nothing takes one out, so such a move is ignored.
pub fn Ledger.move(edit self, toy: ToyId, to: Place) {
  spec from = old @places[toy]
  claim @places[toy] == if from == :box or to == :box { from } else { to }
  claim every other in 0..toy_count { other == toy or @places[other] == old @places[other] }
  claim identical(@boxes, old @boxes) and @correct == old @correct

  if @places[toy] != :box and to != :box { @places[toy] = to }
}

// Boxes a toy that has reached the exit. Returns false if it isn't on the track, or no box is left.
pub fn Ledger.pack(edit self, boxed: Boxed) -> Bool {
  claim result == (old @places[boxed.toy] == :track and old @boxes.size < box_count)
  claim if result { identical(@boxes, old @boxes + [boxed]) } else { identical(self, old self) }
  claim every other in 0..toy_count { other == boxed.toy or @places[other] == old @places[other] }

  if @places[boxed.toy] != :track or @is_full() { return false }
  @places[boxed.toy] = :box
  @boxes.push(boxed)
  if boxed.is_correct() { @correct += 1 }
  true
}

// The figures that the page shows.
pub data Census { in_hopper: Int, on_track: Int, in_boxes: Int, correct: Int }

pub fn Ledger.census(self) -> Census {
  claim result.in_hopper + result.on_track + result.in_boxes == toy_count
  claim result.on_track == @places.count(place => place == :track)
  claim result.in_boxes == @boxes.size
  claim result.correct == @boxes.count(boxed => boxed.is_correct())

  Census {
    in_hopper: @places.count(place => place is :pile | :feeder | :belt | :tube),
    on_track: @places.count(place => place == :track),
    in_boxes: @boxes.size,
    correct: @correct,
  }
}
