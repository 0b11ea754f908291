// A toy as a rigid body, and the four ways that it can lie.
import math { pi, tau }
import ./breeds { Outline }
import ./contacts { Solid }
import ./geometry { Capsule, Rect, Vec, heading }

pub const gravity = 1080.0

// A toy can roll from a pose to the other one that's mirrored alike. Only the feeder can turn it to
// face the other way.
pub table Pose    | label: Str                | is_mirrored: Bool | angle: F64 {
  marching        | "Marching"                | false             | 0.0
  backward        | "Backward"                | true              | 0.0
  back_head_first | "On its back, head first" | true              | pi
  back_tail_first | "On its back, tail first" | false             | pi
}

// `at` is the center of mass. `angle` and `spin` are clockwise, in radians.
pub data Body {
  at: Vec,
  angle: F64 = 0.0,
  is_mirrored: Bool = false,
  velocity: Vec = Vec.zero(),
  spin: F64 = 0.0,
}

pub fn Body.posed(pose: Pose, at: Vec) -> Body {
  Body { at, angle: pose.angle, is_mirrored: pose.is_mirrored }
}

// The pose that it's nearest to.
pub fn Body.pose(self) -> Pose {
  match (@angle.cos() > 0.0, @is_mirrored) {
    (true, false) => :marching
    (true, true) => :backward
    (false, true) => :back_head_first
    (false, false) => :back_tail_first
  }
}

// Where the parts of its outline are now.
pub fn Body.parts(self, outline: Outline) -> List<Capsule> {
  turn = heading(@angle)
  mirror = Vec { x: if @is_mirrored { -1.0 } else { 1.0 }, y: 1.0 }
  outline.parts().map(part => Capsule {
    from: @at + (part.from * mirror).rotate(turn),
    to: @at + (part.to * mirror).rotate(turn),
    radius: part.radius,
  })
}

pub fn Body.bounds(self, outline: Outline) -> Rect { Solid(@parts(outline)).bounds }

// The angle stays within half a turn of 0.0, so a toy that has rolled right over is level again.
pub fn Body.coast(edit self, seconds: F64) {
  @at += @velocity * seconds
  @angle += @spin * seconds
  @angle -= (@angle / tau).round() * tau
}
