import ./body { Pose }

// How far a toy travels in two seconds, if the deck's clock runs at this rate.
fn travel(breed: Breed, pose: Pose, is_shaking: Bool) -> F64 {
  flat = rails(Track([]))
  var toys = [Body.posed(pose, vec(200.0, top - 22.0))]
  for tick in 0..480 {
    ground = if is_shaking {
      surface(flat, F64(tick) / 240.0)
    } else {
      Surface { rails: flat, friction }
    }

    physics.step(edit toys, outline_of(breed), ground, 1.0 / 240.0)
  }

  toys[0].at.x - 200.0
}

test "it's the shaking that moves a toy forward" {
  (breed, pose) = (each(Breed.all), each(Pose.all))
  expect travel(breed, pose, true) > 60.0
  expect travel(breed, pose, false).abs() < 10.0
}

fn is_solid(track: Track, x: F64, y: F64) -> Bool { rails(track).any(rail => rail.has(vec(x, y))) }

test "a ledge lowers everything after it, and a notch is as wide as it says" {
  wiper = Obstacle(:wiper, 600, 22)
  track = Track([Obstacle(:notch, 400, 20), wiper, Obstacle(:ledge, 300, 30)])
  expect level_at(track, 299.0) == 252.0 and level_at(track, 301.0) == 282.0
  expect is_solid(track, 290.0, 253.0) and not is_solid(track, 310.0, 253.0)
  expect is_solid(track, 389.9, 284.0) and not is_solid(track, 390.1, 284.0)
  expect is_solid(track, 410.1, 289.5) and not is_solid(track, 409.9, 289.5)
  expect blade(track, wiper).bounds().bottom == 260.0
}
