// The boxes, each of which shows its toy at the very angle that it left the track.
import math { tau }
import shading { random }
import ../breeds { outline_of }
import ../factory { Factory }
import ../geometry { Vec, ease, heading, vec }
import ../ledger { box_count }
import ../shelf { box_size, boxes_a_row, landing_seconds, shipping_seconds, wrapping_seconds }
import ./ankylosaur { Figure, plastic_of }
import ./pieces { Piece, block, charcoal, cream, disc, leaf, oak, rod, scarlet }

// `age` is the seconds since it was filled. `scale` and `balloon` go from 0.0 to 1.0 as the box and
// its balloon appear.
pub type Parcel {
  at: Vec,
  age: F64,
  scale: F64,
  balloon: F64,
  is_correct: Bool,
  pub readonly toy: Figure,
}

pub fn parcels(factory: Factory) -> List<Parcel> {
  List.filled_by(factory.ledger.boxes.size, turn => Parcel(factory, turn))
}

fn Parcel.new(factory: Factory, turn: Int) -> Parcel {
  boxed = factory.ledger.boxes[turn]
  body = factory.toys[boxed.toy].body
  age = factory.time - factory.toys[boxed.toy].arrived
  shipped_for = factory.time - (factory.ships_at else factory.time)
  outline = outline_of(factory.breed)
  bounds = body.bounds(outline)
  at = shelf.in_flight(bounds.center(), turn, age) - vec(0.0, shelf.lift(turn, shipped_for))

  // A toy on its nose is too tall for the box, so it's drawn smaller. Both dwindle as they leave.
  nearness = 1.0 - 0.99 * ease((shipped_for - shipping_seconds + 0.5) * 2.0)
  toy_scale = min(0.95, 34.0 / bounds.size().y) * nearness
  Parcel {
    at,
    age,
    scale: (0.3 + 0.7 * ease(age / wrapping_seconds)) * nearness,
    balloon: ease(3.0 * if age < landing_seconds { age } else { shipped_for }) * nearness,
    is_correct: boxed.is_correct(),
    toy: Figure.centered(at, body, outline, plastic_of(boxed.toy), toy_scale),
  }
}

pub fn shelves() -> List<Piece> {
  var parts = List.filled_by(
    box_count,
    turn => block(shelf.slot(turn), box_size, 4.0, charcoal, :flat).faded(0.5),
  )
  for first in 0..box_count by boxes_a_row {
    middle = shelf.slot(first).mix(shelf.slot(first + boxes_a_row - 1), 0.5)
    parts.push(block(middle + vec(0.0, box_size.y / 2.0 + 2.5), vec(444.0, 5.0), 1.5, oak, :wood))
  }

  parts
}

// What goes behind its toy.
pub fn Parcel.carton(self) -> List<Piece> {
  color = if @is_correct { leaf } else { scarlet }
  var parts = @confetti()
  if @balloon > 0.0 {
    knot = @at + vec((@age * 3.0).sin() * 4.0, -48.0) * @balloon
    parts.push(rod(@at, knot, 0.4, cream, :flat))
    parts.push(disc(knot + vec(0.0, 13.0) * @balloon, 2.0 * @balloon, color))
    parts.push(block(knot, vec(23.0, 26.0) * @balloon, 11.5 * @balloon, color))
  }

  parts.push(block(@at, box_size * @scale, 3.5 * @scale, color))
  parts.push(block(@at, (box_size - 7.0) * @scale, 3.0 * @scale, cream, :flat))
  parts
    + mark(@at + (box_size * vec(0.5, -0.5) + vec(-6.0, 6.0)) * @scale, 6.0 * @scale, @is_correct)
}

// A tick or a cross in a circle, so that color isn't the only sign of a verdict.
fn mark(at: Vec, radius: F64, is_tick: Bool) -> List<Piece> {
  strokes = if is_tick {
    [(vec(-0.45, 0.05), vec(-0.12, 0.38)), (vec(-0.12, 0.38), vec(0.45, -0.32))]
  } else {
    [(vec(-0.35, -0.35), vec(0.35, 0.35)), (vec(-0.35, 0.35), vec(0.35, -0.35))]
  }

  [disc(at, radius, if is_tick { leaf } else { scarlet }, :flat)] + strokes.map(
    ((from, to)) => rod(at + from * radius, at + to * radius, radius * 0.13, cream, :flat)
  )
}

// The balloon of a correct toy bursts into confetti as it lands.
fn Parcel.confetti(self) -> List<Piece> {
  seconds = @age - landing_seconds
  if not @is_correct or not (0.0 < seconds < 1.4) { return [] }
  List.filled_by(26, scrap => {
    reach = (1.0 - (-5.0 * seconds).exp()) * (24.0 + F64(random(scrap)) * 44.0)
    at = @at + heading(F64(scrap) / 26.0 * tau) * reach + vec(0.0, seconds * seconds * 40.0 - 30.0)
    block(at, vec(4.5, 2.4), 0.5, plastic_of(scrap), :flat)
      .turned(F64(scrap) + seconds * 9.0)
      .faded(2.8 - seconds * 2.0)
  })
}
