import ./body { Pose }
import ./breeds { Breed, outline_of }
import ./geometry { chain, vec }

// Its top is at y = 0.
fn floor(speed: F64) -> Surface {
  Surface {
    rails: chain([vec(-500.0, 5.0), vec(500.0, 5.0)], 5.0),
    velocity: vec(speed, 0.0),
    friction: 0.8,
  }
}

fn after_two_seconds(take bodies: List<Body>, breed: Breed, surface: Surface) -> List<Body> {
  for _ in 0..480 { step(edit bodies, outline_of(breed), surface, 1.0 / 240.0) }
  bodies
}

fn lowest_point(toy: Body, breed: Breed) -> F64 {
  var lowest = toy.at.y
  for part in toy.parts(outline_of(breed)) { lowest = max(lowest, part.bounds().bottom) }
  lowest
}

test "a dropped toy comes to rest on the floor, in any pose" {
  (breed, pose) = (each(Breed.all), each(Pose.all))
  toy = after_two_seconds([Body.posed(pose, vec(0.0, -22.0))], breed, floor(0.0))[0]
  expect toy.pose() == pose
  expect lowest_point(toy, breed).abs() < 0.3
}

test "a moving floor carries a toy at its own speed" {
  toy = after_two_seconds([Body { at: vec(0.0, -10.0) }], :clubtail, floor(-80.0))[0]
  expect (toy.velocity - vec(-80.0, 0.0)).length() < 1.0
}

test "a toy can hang its head over an edge, but not its weight" {
  toys = [Body { at: vec(482.0, -9.0) }, Body { at: vec(-510.0, -9.0) }]
  settled = after_two_seconds(toys, :clubtail, floor(0.0))
  expect settled[0].at.y < 0.0 and settled[1].at.y > 100.0
}

test "toys that collide share their momentum" {
  toys = [Body { at: vec(0.0, 100.0), velocity: vec(100.0, 0.0) }, Body { at: vec(70.0, 100.0) }]
  after = after_two_seconds(toys, :clubtail, floor(0.0))
  expect after[1].velocity.x > 20.0
  expect (after[0].velocity.x + after[1].velocity.x - 100.0).abs() < 1e-6
}

test "a toy that has rolled right over is level again" {
  var toy = Body { at: Vec.zero(), spin: 6.3 }
  toy.coast(1.0)
  expect toy.angle.abs() < 0.02
}

// How deep two toys are in each other, going by a row of close-set circles along each part.
fn sampled_depth(a: Body, b: Body, outline: Outline) -> F64 {
  var deepest = -1000.0
  for mine in a.parts(outline) {
    for theirs in b.parts(outline) {
      for i in 0..=50 {
        for j in 0..=50 {
          apart = mine.from.mix(mine.to, F64(i) / 50.0) - theirs.from.mix(theirs.to, F64(j) / 50.0)
          deepest = max(deepest, mine.radius + theirs.radius - apart.length())
        }
      }
    }
  }

  deepest
}

test "toys overlap just where their outlines do" (breed: Breed, x: u8, y: u8, turns: (u8, u8)) {
  a = Body { at: vec(0.0, 0.0), angle: F64(turns.0) }
  b = Body { at: vec(F64(x % 61), F64(y % 31)), angle: F64(turns.1), is_mirrored: x % 2 == 0 }
  depth = sampled_depth(a, b, outline_of(breed))
  if are_overlapping(a, b, outline_of(breed)) { expect depth > 0.1 } else { expect depth <= 0.16 }
}

test "toys overlap if only their tails cross, and not if they only touch" {
  (outline, level) = (outline_of(:clubtail), Body { at: vec(0.0, 0.0) })
  expect are_overlapping(level, Body { at: vec(-12.5, 12.5), angle: 1.5708 }, outline)

  // Two that stand back to back meet club to club, at 28.1 mm from each one's center.
  expect not are_overlapping(level, Body { at: vec(-56.1, 0.0), is_mirrored: true }, outline)
  expect are_overlapping(level, Body { at: vec(-55.9, 0.0), is_mirrored: true }, outline)
}
