// The glass hopper, and the wheel below it that spins each toy before dropping it on the track.
import math { tau }
import random { Rng }
import ./body { Body, Pose }
import ./geometry { Vec, chain, ease, vec }
import ./physics { Surface }

pub const middle = 134.0
pub const half_width = 82.0
pub const throat_half_width = 30.0
pub const rim = 44.0
pub const shoulder = 146.0
pub const throat = 180.0
pub const duct = 150.0

pub const hub = Vec { x: middle, y: 218.0 }
pub const feeding_seconds = 1.0

// The walls go on far above the rim, unseen, so that no toy can bounce out.
const walls = chain(
  [
    vec(middle - half_width - 6.0, -2000.0),
    vec(middle - half_width - 6.0, shoulder + 3.0),
    vec(middle - throat_half_width, throat + 7.0),
    vec(middle + throat_half_width, throat + 7.0),
    vec(middle + half_width + 6.0, shoulder + 3.0),
    vec(middle + half_width + 6.0, -2000.0),
  ],
  8.0,
)

pub const glass = Surface { rails: walls, friction: 0.15 }

// The duct is above the top of the picture.
pub spec fn is_in_duct(toy: Body) -> Bool { toy.at.x == duct and toy.at.y < 0.0 }

// A new toy, in the duct and about to fall in. Each `turn` is higher up than the one before.
pub fn poured(turn: Size, edit rng: Rng) -> Body {
  claim is_in_duct(result)

  Body {
    at: vec(duct, -40.0 - F64(turn) * 68.0),
    angle: (rng.float() - 0.5) * tau,
    is_mirrored: rng.chance(0.5),
  }
}

// Whether a toy on the track is still in the way of the next one.
pub fn blocks_wheel(toy: Body) -> Bool { toy.at.x < hub.x + 46.0 }

// How far the wheel has turned, `seconds` after it took a toy.
pub fn wheel_angle(seconds: F64) -> F64 { ease(seconds / feeding_seconds) * 2.0 * tau }

// A toy that the wheel took `seconds` ago, when it was at `start`, and will leave in `pose`. It
// changes sides halfway, when it's spinning too fast for anyone to see.
pub fn on_wheel(start: Body, pose: Pose, seconds: F64) -> Body {
  part = seconds / feeding_seconds
  Body {
    at: start.at.mix(hub, ease(part * 2.5)),
    angle: start.angle + (pose.angle - start.angle) * ease(part) + wheel_angle(seconds),
    is_mirrored: if part < 0.5 { start.is_mirrored } else { pose.is_mirrored },
  }
}

// Deals the four poses in a shuffled order, over and over, so that no batch is luckier than
// another.
pub type Dealer { left: List<Pose> = [], pub readonly dealt: Pose = :marching }

pub fn Dealer.new() -> Dealer { Dealer {} }

pub fn Dealer.deal(edit self, edit rng: Rng) {
  if @left.is_empty() { @left = rng.sample(Pose.all, Pose.all.size) }
  @dealt = @left.pop() else panic("it has just been refilled")
}
