// The poster on the wall, which shows the pose that's wanted and where the toy's weight is.
import shading { srgb, white }
import ../body { Body }
import ../breeds { Outline }
import ../geometry { Vec, vec }
import ./ankylosaur { Figure }
import ./pieces { Piece, block, brass, charcoal, disc, rod, scarlet }

pub const center = Vec { x: 287.0, y: 58.0 }
const size = Vec { x: 110.0, y: 96.0 }
const scale = 1.55

pub fn sheet() -> List<Piece> {
  var parts: List<Piece> = [block(center, size, 1.5, srgb(0x1f5596), :paper)]
  for line in -4..=4 {
    offset = F64(line) * 11.0
    parts.push(block(center + vec(offset, 0.0), vec(0.5, size.y), 0.0, white, :flat).faded(0.05))
    parts.push(block(center + vec(0.0, offset), vec(size.x, 0.5), 0.0, white, :flat).faded(0.05))
  }

  parts + [-1.0, 1.0].map(side => disc(center + (size / 2.0 - 5.0) * vec(side, -1.0), 2.2, brass))
}

pub fn figure(outline: Outline) -> Figure {
  Figure.centered(center, Body { at: center }, outline, srgb(0xa9d4ff), scale)
}

// A pin through the center of mass, with a plumb line that hangs from it.
pub fn plumb_line(outline: Outline) -> List<Piece> {
  pin = figure(outline).at.to_f64()
  bob = vec(pin.x, center.y + 28.0)
  [
    rod(pin, bob, 0.6, scarlet, :flat),
    disc(bob, 2.2, scarlet),
    disc(pin, 4.2, charcoal, :flat),
    disc(pin, 3.4, scarlet),
  ]
}
