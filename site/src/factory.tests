import ./body { Pose }
import ./track { Obstacle }

// Runs until the boxes are full, or for five minutes.
fn finished(breed: Breed, obstacles: [Obstacle], seed: Int) -> Factory {
  var factory = Factory(breed, Track(obstacles), seed)
  while not factory.ledger.is_full() and factory.time < 300.0 { factory.step() }
  factory
}

test "on a bare track, one toy in four comes out right, and each is boxed as it was at the exit" {
  factory = finished(:clubtail, [], 1)
  expect factory.ledger.correct == 3
  for boxed in factory.ledger.boxes {
    body = factory.toys[boxed.toy].body
    expect exit <= body.at.x < exit + 1.0
    expect boxed.angle == body.angle and boxed.is_mirrored == body.is_mirrored
  }
}

test "a toy that's wiped off rides the belt and the tube back to the pile" {
  var factory = Factory(:clubtail, Track([Obstacle(:wiper, 300, 12)]), 1)
  while not factory.ledger.places.has(:feeder) { factory.step() }
  id = factory.ledger.toys_in(:feeder)[0]
  var visited = List<Place>()
  while factory.time < 12.0 {
    if visited.last() != factory.ledger.places[id] { visited.push(factory.ledger.places[id]) }
    factory.step()
  }

  expect visited == [:feeder, :track, :belt, :tube, :pile]
  expect (factory.toys[id].body.at.x - hopper.middle).abs() < hopper.half_width
}

test "a full shelf is shipped, and new toys take the places of those that went" {
  var factory = finished(:dumpling, [], 1)
  (shipped, took) = (factory.ledger.toys_in(:box), factory.time)
  factory.run_for(6.4)
  expect factory.ledger.toys_in(:box) == shipped and factory.batch_seconds() == took

  factory.run_for(0.12)
  expect factory.ledger.boxes.is_empty() and factory.batch_seconds() < 0.1
  expect shipped.all(id => factory.ledger.places[id] == :pile and factory.toys[id].body.at.y < 0.0)
  expect factory.ledger.census().on_track > 0
}

test "a batch can be shipped early, and a toy that passes the exit meanwhile isn't boxed later" {
  var factory = Factory(:clubtail, Track([]), 1)
  while factory.ledger.boxes.size < 3 { factory.step() }
  factory.ship_now()
  factory.run_for(2.02)
  expect factory.ledger.boxes.is_empty() and factory.ships_at is none
}

// How many toys left the only obstacle in this pose, by its gauge.
fn left_as(factory: Factory, pose: Pose, other_way_up: Pose) -> Int {
  factory.gauges.of(0).count(pose, :passed) + factory.gauges.of(0).count(other_way_up, :flipped)
}

test "what a gauge says has passed is what arrives in the boxes" {
  obstacle = each(Obstacle(:ledge, 660, 26), Obstacle(:ledge, 660, 44), Obstacle(:wiper, 660, 26))
  factory = finished(each(Breed.all), [obstacle], 1)
  arrived = factory.ledger.boxes.map(boxed => factory.toys[boxed.toy].body.pose())
  expect left_as(factory, :marching, :back_tail_first) == arrived.count(pose => pose == :marching)
  expect left_as(factory, :backward, :back_head_first) == arrived.count(pose => pose == :backward)
}
