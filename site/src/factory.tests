import ./track { Obstacle }

// Runs until the boxes are full, or for five minutes.
fn finished(breed: Breed, obstacles: [Obstacle], seed: Int) -> Factory {
  var factory = Factory(breed, Track(obstacles), seed)
  while not factory.ledger.is_full() and factory.time < 300.0 { factory.step() }
  factory
}

test "on a bare track, one toy in four comes out right, and each is boxed as it was at the exit" {
  factory = finished(:clubtail, [], 1)
  expect factory.ledger.correct == 3
  for boxed in factory.ledger.boxes {
    body = factory.toys[boxed.toy].body
    expect exit <= body.at.x < exit + 1.0
    expect boxed.angle == body.angle and boxed.is_mirrored == body.is_mirrored
  }
}

test "a toy that's wiped off rides the belt and the tube back to the pile" {
  var factory = Factory(:clubtail, Track([Obstacle(:wiper, 300, 12)]), 1)
  while not factory.ledger.places.has(:feeder) { factory.step() }
  id = factory.ledger.toys_in(:feeder)[0]
  var visited = List<Place>()
  while factory.time < 12.0 {
    if visited.last() != factory.ledger.places[id] { visited.push(factory.ledger.places[id]) }
    factory.step()
  }

  expect visited == [:feeder, :track, :belt, :tube, :pile]
  expect (factory.toys[id].body.at.x - hopper.middle).abs() < hopper.half_width
}
