// The beam of light at the exit, and the dial that shows the angle of the last toy to cross it.
import math { pi, tau }
import shading { srgb }
import ../deck { exit }
import ../factory { Factory }
import ../geometry { Vec, heading, vec }
import ../ledger { tolerance_degrees }
import ./pieces { Piece, block, brass, charcoal, cream, disc, leaf, rod, scarlet }

const dial = Vec { x: exit + 20.0, y: 158.0 }
pub const readout = Vec { x: dial.x, y: 197.0 }
const lamplight = srgb(0xffe2a0)

pub fn parts(factory: Factory) -> List<Piece> {
  last = factory.ledger.boxes.last()
  age = last.map(boxed => factory.time - factory.toys[boxed.toy].arrived) else 99.0
  verdict = if last?.is_correct() == true { leaf } else { scarlet }
  light = lamplight.mix(verdict * 2, F32((-2.0 * age).exp()))
  (lamp, foot) = (vec(exit, 208.0), vec(exit, deck.level_at(factory.track, exit)))
  quiver = (age * 22.0).sin() * (-5.0 * age).exp() * 0.4
  [
    rod(lamp, foot - vec(0.0, 6.0), 13.0, light * 0.25, :glow),
    rod(lamp, foot, 0.45, light, :flat),
    disc(lamp, 4.5, light),
    rod(dial, dial - vec(0.0, 39.0), 2.0, brass),
    block(readout, vec(78.0, 20.0), 4.0, brass),
    block(readout, vec(71.0, 13.0), 2.0, charcoal, :flat),
  ]
    + face()
    + needle((last?.angle else 0.0) + quiver)
}

// The place on the dial that's this far from its center, and this far round from straight up.
fn on_dial(angle: F64, reach: F64) -> Vec { dial + heading(angle - pi / 2.0) * reach }

fn face() -> List<Piece> {
  var marks: List<Piece> = [disc(dial, 31.0, brass), disc(dial, 27.0, cream, :flat)]
  for sliver in -8..=8 {
    angle = F64(sliver) / 8.0 * tolerance_degrees * pi / 180.0
    marks.push(rod(dial, on_dial(angle, 26.5), 0.5, leaf, :flat))
  }

  for tick in 1..24 {
    (angle, inner) = (F64(tick) / 24.0 * tau, if tick % 6 == 0 { 19.0 } else { 23.0 })
    marks.push(rod(on_dial(angle, inner), on_dial(angle, 25.5), 0.4, charcoal, :flat))
  }

  marks
}

fn needle(angle: F64) -> List<Piece> {
  [rod(on_dial(angle, -6.0), on_dial(angle, 22.0), 0.9, charcoal, :flat), disc(dial, 3.2, brass)]
}
