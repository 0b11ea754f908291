test "a flick turns a toy over" {
  var factory = Factory(:clubtail, Track([]), 1)
  while not factory.ledger.places.has(:track) { factory.step() }
  factory.run_for(1.0)
  id = factory.ledger.toys_in(:track)[0]
  before = factory.toys[id].body
  expect factory.loose_toy_at(before.at) == id
  expect factory.loose_toy_at(before.at - vec(0.0, 25.0)) is none
  factory.flick(id)
  factory.run_for(1.5)
  expect factory.ledger.places[id] == :track and factory.toys[id].body.pose() != before.pose()
}

test "a toy that's flicked again and again off the end of the deck still rides back" {
  var factory = with_flying_toy(deck.right, 40.0)
  factory.breed = each(Breed.all)
  for _ in 0..each(1..=8) {
    factory.flick(0)
    factory.run_for(0.4)
  }

  while factory.ledger.places[0] != :tube and factory.time < 15.0 { factory.step() }
  expect factory.ledger.places[0] == :tube
}

test "a toy that's flicked higher and higher can't get over the end wall" {
  var factory = with_flying_toy(deck.right, 40.0)
  for _ in 0..150 {
    factory.flick(0)
    factory.run_for(0.1)
  }

  while factory.ledger.places[0] != :tube and factory.time < 30.0 { factory.step() }
  expect factory.ledger.places[0] == :tube
}

test "however long a toy is kept in the air, anywhere, it stays in the factory" {
  set_time_limit(5m)
  (place, pause) = (each(Place.pile, Place.track, Place.belt), each(0.03, 0.15, 0.3))
  var factory = Factory(each(Breed.all), Track([Obstacle(:wiper, 660, 12)]), 1)
  while not factory.ledger.places.has(place) { factory.step() }
  (toy, until) = (factory.ledger.toys_in(place).reversed()[0], factory.time + 25.0)
  while factory.time < until + 13.0 {
    if factory.time < until { factory.flick(toy) }
    factory.run_for(pause)
    expect is_where_it_belongs(factory, toy, min(factory.time, until))
  }
}
