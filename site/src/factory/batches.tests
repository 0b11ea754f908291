test "a full shelf is shipped, and new toys take the places of those that went" {
  var factory = finished(:dumpling, [], 1)
  (shipped, took) = (factory.ledger.toys_in(:box), factory.time)
  factory.run_for(6.4)
  expect factory.ledger.toys_in(:box) == shipped and factory.batch_seconds() == took

  factory.run_for(0.12)
  expect factory.ledger.boxes.is_empty() and factory.batch_seconds() < 0.1
  expect shipped.all(id => factory.ledger.places[id] == :pile and factory.toys[id].body.at.y < 0.0)
  expect factory.ledger.census().on_track > 0
}

test "a batch can be shipped early" {
  var factory = Factory(:clubtail, Track([]), 1)
  while factory.ledger.boxes.size < 3 { factory.step() }
  factory.ship_now()
  factory.run_for(2.02)
  expect factory.ledger.boxes.is_empty() and factory.ships_at is none
}

test "a toy that crosses the exit just before a batch begins rides back, uncounted" {
  var factory = with_flying_toy(exit - 0.25, 60.0)
  factory.ships_at = 0.01 - shelf.shipping_seconds
  factory.run_for(0.02)
  expect factory.ships_at is none and exit < factory.toys[0].body.at.x < exit + 1.0
  factory.run_for(2.0)
  expect factory.ledger.places[0] == :belt and factory.ledger.boxes.is_empty()
}
