import ./body { Pose }
import ./breeds { Breed, outline_of }
import ./geometry { chain, vec }

// Its top is at y = 0.
fn floor(speed: F64) -> Surface {
  Surface {
    rails: chain([vec(-500.0, 5.0), vec(500.0, 5.0)], 5.0),
    velocity: vec(speed, 0.0),
    friction: 0.8,
  }
}

fn after_two_seconds(take bodies: List<Body>, breed: Breed, surface: Surface) -> List<Body> {
  for _ in 0..480 { step(edit bodies, outline_of(breed), surface, 1.0 / 240.0) }
  bodies
}

fn lowest_point(toy: Body, breed: Breed) -> F64 {
  var lowest = toy.at.y
  for part in toy.parts(outline_of(breed)) { lowest = max(lowest, part.bounds().bottom) }
  lowest
}

test "a dropped toy comes to rest on the floor, in any pose" {
  (breed, pose) = (each(Breed.all), each(Pose.all))
  toy = after_two_seconds([Body.posed(pose, vec(0.0, -22.0))], breed, floor(0.0))[0]
  expect toy.pose() == pose
  expect lowest_point(toy, breed).abs() < 0.3
}

test "a moving floor carries a toy at its own speed" {
  toy = after_two_seconds([Body { at: vec(0.0, -10.0) }], :clubtail, floor(-80.0))[0]
  expect (toy.velocity - vec(-80.0, 0.0)).length() < 1.0
}

test "a toy can hang its head over an edge, but not its weight" {
  toys = [Body { at: vec(482.0, -9.0) }, Body { at: vec(-510.0, -9.0) }]
  settled = after_two_seconds(toys, :clubtail, floor(0.0))
  expect settled[0].at.y < 0.0 and settled[1].at.y > 100.0
}

test "toys that collide share their momentum" {
  toys = [Body { at: vec(0.0, 100.0), velocity: vec(100.0, 0.0) }, Body { at: vec(70.0, 100.0) }]
  after = after_two_seconds(toys, :clubtail, floor(0.0))
  expect after[1].velocity.x > 20.0
  expect (after[0].velocity.x + after[1].velocity.x - 100.0).abs() < 1e-6
}

test "a toy that has rolled right over is level again" {
  var toy = Body { at: Vec.zero(), spin: 6.3 }
  toy.coast(1.0)
  expect toy.angle.abs() < 0.02
}
