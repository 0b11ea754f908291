// How fallen toys ride back around: along a belt under the track, and up a tube to the hopper.
import math { pi }
import ./body { Body }
import ./geometry { Capsule, Vec, chain, ease, heading, vec }
import ./physics { Surface }

pub const belt_speed = 130.0
pub const belt_shape = Capsule { from: vec(84.0, 402.0), to: vec(782.0, 402.0), radius: 10.0 }

// An unseen wall at the belt's far end stops any toy that's thrown or flicked that way.
pub const end_wall = Capsule { from: vec(810.0, -2000.0), to: vec(810.0, 402.0), radius: 10.0 }

pub const belt = Surface {
  rails: [end_wall] + chain([end_wall.to, vec(-100.0, 402.0)], belt_shape.radius),
  velocity: vec(-belt_speed, 0.0),
  friction: 0.6,
}

// The tube bends up from its mouth, rises straight, and bends again to its spout.
pub const tube_radius = 17.0
pub const mouth = Vec { x: 76.0, y: 376.0 }
pub const spout = Vec { x: 76.0, y: 23.0 }
pub const bend_radius = 50.0

const tube_speed = 260.0
const bend_length = bend_radius * pi / 2.0
const straight_length = mouth.y - spout.y - 2.0 * bend_radius
pub const tube_seconds = (straight_length + 2.0 * bend_length) / tube_speed

pub fn is_at_mouth(toy: Body) -> Bool { toy.at.x < mouth.x and toy.at.y > mouth.y - 40.0 }

// The place that's this far along the tube, and how far the tube has turned by then.
fn along_tube(distance: F64) -> (Vec, F64) {
  risen = (distance - bend_length).clamp(0.0, straight_length)
  turned = (distance - risen) / bend_radius
  center = mouth - vec(0.0, bend_radius + risen)
  (center + heading(pi / 2.0 + turned) * bend_radius, turned)
}

// A toy that the tube took `seconds` ago, when it was at `start`. It's straightened to fit.
pub fn in_tube(start: Body, seconds: F64) -> Body {
  (at, turned) = along_tube(seconds * tube_speed)
  astray = 1.0 - ease(seconds * 4.0)
  lengthwise = (start.angle / pi).round() * pi
  Body {
    at: at + (start.at - mouth) * astray,
    angle: lengthwise + turned + (start.angle - lengthwise) * astray,
    is_mirrored: start.is_mirrored,
  }
}
