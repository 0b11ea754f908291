// The parts of the machine that are always there: the deck, the hopper, its wheel and the belt.
import ../deck
import ../factory { Factory }
import ../geometry { Capsule, fraction, vec }
import ../hopper { half_width, hub, middle, rim, shoulder, throat, throat_half_width }
import ../way_back { belt_shape, belt_speed, bend_radius, mouth, spout, tube_radius }
import ./pieces { Piece, block, brass, charcoal, disc, iron, oak, rod, scarlet, steel }

pub const floor = 422.0
const bed = 349.0

// What the toys pass in front of.
pub fn back(factory: Factory) -> List<Piece> {
  frame() + belt(factory.time) + wheel(factory) + track(factory) + shaker(factory.time)
}

// What the toys pass behind.
pub fn front() -> List<Piece> { hopper_frame() + tube_clamps() }

fn frame() -> List<Piece> {
  var parts = List<Piece>()
  for x in [112.0, 322.0, 532.0, 742.0] {
    parts.push(block(vec(x, (bed + floor) / 2.0), vec(9.0, floor - bed), 1.0, iron))
    parts.push(block(vec(x, floor - 1.0), vec(24.0, 6.0), 2.0, iron))
  }

  parts.push(block(vec(424.0, bed), vec(680.0, 10.0), 2.0, oak, :wood))
  parts
}

fn belt(time: F64) -> List<Piece> {
  (from, to, radius) = (belt_shape.from, belt_shape.to, belt_shape.radius)
  travel = time * belt_speed
  var parts: List<Piece> = [
    rod(from, to, radius, iron, :paper),
    rod(from, to, radius - 2.5, charcoal, :flat),
  ]
  for roller in 0..=14 {
    at = from.mix(to, F64(roller) / 14.0)
    parts.push(disc(at, 7.0, steel * 0.45))
    parts.push(block(at, vec(10.0, 2.0), 1.0, charcoal, :flat).turned(-travel / radius))
  }

  for cleat in 0..35 {
    along = (F64(cleat) + fraction(travel / 20.0)) / 35.0
    parts.push(
      block(to.mix(from, along) - vec(0.0, radius - 1.2), vec(6.0, 2.0), 1.0, brass, :flat)
    )
    parts.push(
      block(from.mix(to, along) + vec(0.0, radius - 1.2), vec(6.0, 2.0), 1.0, brass * 0.4, :flat)
    )
  }

  parts
}

fn wheel(factory: Factory) -> List<Piece> {
  held = factory.ledger.toys_in(:feeder).first()
  angle = held.map(id => hopper.wheel_angle(factory.time - factory.toys[id].arrived)) else 0.0
  pinion = hub + vec(-45.0, -21.0)
  [
    disc(pinion, 17.5, steel * 0.6, :cog).turned(-2.0 * angle),
    disc(pinion, 3.0, brass),
    disc(hub, 35.0, brass, :cog).turned(angle),
    disc(hub, 5.0, steel),
  ]
}

// The coil under the deck, and the plunger that it rattles.
fn shaker(time: F64) -> List<Piece> {
  base = vec(150.0, bed - 22.0)
  var parts: List<Piece> = [
    rod(base, vec(168.0, deck.top + 13.0) + deck.shake(time), 2.6, steel),
    block(base, vec(52.0, 34.0), 6.0, scarlet),
    block(base, vec(38.0, 22.0), 3.0, charcoal, :flat),
  ]
  for turn in -3..=3 {
    at = base + vec(F64(turn) * 4.6, 0.0) + deck.shake(time) * 0.4
    parts.push(rod(at - vec(0.0, 7.0), at + vec(0.0, 7.0), 2.1, brass))
  }

  parts
}

fn track(factory: Factory) -> List<Piece> {
  rails = deck.rails(factory.track)
  shake = deck.shake(factory.time)
  var parts = rails.filter(is_long_and_level).flat_map(rail => supports(rail, factory.time))
  for rail in rails {
    parts.push(rod(rail.from + shake, rail.to + shake, rail.radius, steel))
  }

  parts
}

fn is_long_and_level(rail: Capsule) -> Bool {
  rail.from.y == rail.to.y and rail.to.x - rail.from.x > 24.0
}

// A girder under a rail, and the leaning leaf springs that it rocks on.
fn supports(rail: Capsule, time: F64) -> List<Piece> {
  (length, under) = (rail.to.x - rail.from.x, deck.shake(time) + vec(0.0, 6.0))
  count = (length / 64.0).ceil().to_int_clamped(1, 20)
  tops = List.filled_by(count, i => rail.from.mix(rail.to, (F64(i) + 0.5) / F64(count)))
  var parts = List<Piece>()
  for top in tops {
    foot = vec(top.x + (bed - top.y) * 0.25, bed - 6.0)
    parts.extend([rod(foot, top + under, 1.3, steel * 0.4), block(foot, vec(11.0, 5.0), 1.5, iron)])
  }

  parts.push(block(rail.from.mix(rail.to, 0.5) + under, vec(length - 8.0, 9.0), 2.5, scarlet))
  parts + tops.map(top => disc(top + under + vec(0.0, 0.5), 1.7, brass))
}

fn hopper_frame() -> List<Piece> {
  var parts = List<Piece>()
  for side in [-1.0, 1.0] {
    corner = vec(middle + side * half_width, shoulder)
    parts.push(rod(vec(corner.x, rim), corner, 2.2, brass))
    parts.push(rod(corner, vec(middle + side * throat_half_width, throat), 2.2, brass))
    parts.extend([disc(corner, 4.0, scarlet), disc(vec(corner.x, rim), 4.0, scarlet)])
  }

  parts.push(
    block(vec(middle, throat + 3.0), vec(2.0 * throat_half_width + 14.0, 11.0), 3.0, scarlet)
  )

  // New toys come down this duct, which is tall enough to leave the top of any window.
  parts.push(block(vec(hopper.duct, -1000.0), vec(76.0, 2016.0), 12.0, steel * 0.4))
  parts.push(block(vec(hopper.duct, 4.0), vec(84.0, 10.0), 3.0, brass, :stripes))
  parts
}

fn tube_clamps() -> List<Piece> {
  across = 2.0 * tube_radius + 6.0
  ends = [mouth, spout].map(end => block(end, vec(8.0, across), 3.0, scarlet))
  ends + [84.0, 200.0, 316.0].map(
    y => block(vec(mouth.x - bend_radius, y), vec(across, 7.0), 2.5, brass)
  )
}
