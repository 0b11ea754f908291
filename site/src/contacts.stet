// Finds where toys touch the machine and each other.
import ./geometry { Capsule, Rect, Vec }

// Some capsules, with their bounds worked out once, since most pairs are nowhere near each other.
pub type Solid { parts: List<Capsule>, part_bounds: List<Rect>, pub readonly bounds: Rect }

pub fn Solid.new(take parts: List<Capsule>) -> Solid {
  part_bounds = parts.map(part => part.bounds())
  var bounds = part_bounds[0]
  for other in part_bounds { bounds = bounds.joined(other) }
  Solid { parts, part_bounds, bounds }
}

// `normal` points the way that the first solid has to go, by `depth`, to get clear of the second.
pub data Touch { at: Vec, normal: Vec, depth: F64 }

pub fn Solid.for_each_touch(self, other: Solid, found: fn(Touch)) {
  if not @bounds.overlaps(other.bounds) { return }
  for i, mine in @part_bounds {
    if not mine.overlaps(other.bounds) { continue }
    for j, theirs in other.part_bounds {
      if mine.overlaps(theirs) { touch_capsules(@parts[i], other.parts[j], found) }
    }
  }
}

// Two lines that don't cross are nearest at an end of one of them. Trying all four ends also gives
// two touches where the capsules lie side by side, which keeps one from rocking on the other.
fn touch_capsules(a: Capsule, b: Capsule, found: fn(Touch)) {
  touch_circles(a.from, a.radius, b.nearest(a.from), b.radius, found)
  touch_circles(a.to, a.radius, b.nearest(a.to), b.radius, found)
  touch_circles(a.nearest(b.from), a.radius, b.from, b.radius, found)
  touch_circles(a.nearest(b.to), a.radius, b.to, b.radius, found)
}

fn touch_circles(a: Vec, a_radius: F64, b: Vec, b_radius: F64, found: fn(Touch)) {
  distance = (a - b).length()
  if not (1e-6 < distance < a_radius + b_radius) { return }
  normal = (a - b) / distance
  found(Touch { at: a - normal * a_radius, normal, depth: a_radius + b_radius - distance })
}
