// A balloon carries each box from the exit to its place on the shelf, and later out of the factory.
import ./geometry { Vec, ease, vec }

pub const box_size = Vec { x: 69.0, y: 42.0 }
pub const boxes_a_row = 6

pub const wrapping_seconds = 0.35
pub const landing_seconds = 3.0
pub const shipping_seconds = 2.0

// The center of the box that was filled in this turn, once it's on the shelf.
pub fn slot(turn: Int) -> Vec {
  vec(392.0 + F64(turn % boxes_a_row) * 72.0, 31.0 + F64(turn / boxes_a_row) * 53.0)
}

// Where a box is, `seconds` after it was filled at `start`. It rises before it drifts across.
pub fn in_flight(start: Vec, turn: Int, seconds: F64) -> Vec {
  part = seconds / landing_seconds
  start + (slot(turn) - start) * vec(ease(part * 1.3 - 0.3), ease(part * 1.8 - 0.05))
}

// How far a box has risen from the shelf, `seconds` after its batch was shipped.
pub fn lift(turn: Int, seconds: F64) -> F64 {
  aloft = max(seconds - 0.3 - F64(turn) * 0.04, 0.0)
  aloft * aloft * 220.0
}
