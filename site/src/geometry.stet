// Every length in the factory is in millimeters, and y runs down.
import vectors

pub type Vec = vectors.Vec2<F64>

pub inline fn vec(x: F64, y: F64) -> Vec { Vec { x, y } }

// The vector that `rotate` takes, to turn something clockwise by this many radians.
pub fn heading(angle: F64) -> Vec { vec(angle.cos(), angle.sin()) }

// Goes gently from 0.0 to 1.0 as t does, and stays level on either side.
pub fn ease(t: F64) -> F64 {
  part = t.clamp(0.0, 1.0)
  part * part * (3.0 - 2.0 * part)
}

// How far a number is past the whole number below it.
pub fn fraction(x: F64) -> F64 { x - x.floor() }

// All the points within `radius` of a line. Toys and everything that they touch are made of these.
pub data Capsule { from: Vec, to: Vec, radius: F64 }

// The capsules that join each point to the next.
pub fn chain(points: [Vec], radius: F64) -> List<Capsule> {
  var links = List<Capsule>()
  for i in 1..points.size {
    links.push(Capsule { from: points[i - 1], to: points[i], radius })
  }

  links
}

// The point of the capsule's middle line that's nearest to `point`.
pub fn Capsule.nearest(self, point: Vec) -> Vec {
  span = @to - @from
  along = (point - @from).dot(span) / max(span.length_squared(), 1e-9)
  @from + span * along.clamp(0.0, 1.0)
}

pub fn Capsule.has(self, point: Vec) -> Bool { (point - @nearest(point)).length() <= @radius }

// How far apart two capsules are. It's negative if they overlap.
pub fn Capsule.gap_to(self, other: Capsule) -> F64 {
  are_crossed = @separates_ends(other) and other.separates_ends(self)
  between = if are_crossed { 0.0 } else { min(@reach_to_ends(other), other.reach_to_ends(self)) }
  between - @radius - other.radius
}

// Whether the other's ends are on opposite sides of this one's middle line.
fn Capsule.separates_ends(self, other: Capsule) -> Bool {
  (@to - @from).cross(other.from - @from) * (@to - @from).cross(other.to - @from) < 0.0
}

// How far it is from this one's middle line to the nearer of the other's ends.
fn Capsule.reach_to_ends(self, other: Capsule) -> F64 {
  min((other.from - @nearest(other.from)).length(), (other.to - @nearest(other.to)).length())
}

pub fn Capsule.moved(self, by: Vec) -> Capsule {
  Capsule { from: @from + by, to: @to + by, radius: @radius }
}

pub fn Capsule.bounds(self) -> Rect {
  Rect {
    left: min(@from.x, @to.x) - @radius,
    top: min(@from.y, @to.y) - @radius,
    right: max(@from.x, @to.x) + @radius,
    bottom: max(@from.y, @to.y) + @radius,
  }
}

pub data Rect { left: F64, top: F64, right: F64, bottom: F64 }

pub inline fn Rect.overlaps(self, other: Rect) -> Bool {
  @left < other.right and other.left < @right and @top < other.bottom and other.top < @bottom
}

pub fn Rect.joined(self, other: Rect) -> Rect {
  Rect {
    left: min(@left, other.left),
    top: min(@top, other.top),
    right: max(@right, other.right),
    bottom: max(@bottom, other.bottom),
  }
}

pub fn Rect.around(center: Vec, size: Vec) -> Rect {
  (low, high) = (center - size / 2.0, center + size / 2.0)
  Rect { left: low.x, top: low.y, right: high.x, bottom: high.y }
}

pub fn Rect.size(self) -> Vec { vec(@right - @left, @bottom - @top) }

pub fn Rect.center(self) -> Vec { vec(@left + @right, @top + @bottom) / 2.0 }

pub fn Rect.has(self, point: Vec) -> Bool {
  @left <= point.x < @right and @top <= point.y < @bottom
}
