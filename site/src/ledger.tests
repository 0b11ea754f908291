fn level(toy: ToyId) -> Boxed { Boxed { toy, angle: 0.0, is_mirrored: false } }

fn is_correct_at(degrees: F64, is_mirrored: Bool) -> Bool {
  Boxed { toy: 0, angle: degrees * pi / 180.0, is_mirrored }.is_correct()
}

test is_correct_at {
  0.0, false   => true
  9.9, false   => true
  -9.9, false  => true
  10.1, false  => false
  -10.1, false => false
  180.0, false => false
  0.0, true    => false
  180.0, true  => false
}

test "a toy is counted once, even if it's sent down the track again" {
  var ledger = Ledger()
  expect not ledger.pack(level(3))
  ledger.move(3, :track)
  expect ledger.pack(level(3))
  ledger.move(3, :track)
  expect not ledger.pack(level(3))
  expect ledger.census() == Census { in_hopper: 19, on_track: 0, in_boxes: 1, correct: 1 }
}

test "a thirteenth toy finds no box" {
  var ledger = Ledger()
  for toy in 0..13 {
    ledger.move(toy, :track)
    expect ledger.pack(Boxed { toy, angle: F64(toy) * 0.05, is_mirrored: false }) == (toy < 12)
  }

  expect ledger.census() == Census { in_hopper: 7, on_track: 1, in_boxes: 12, correct: 4 }
}

test "toys that are riding back count as the hopper's" {
  var ledger = Ledger()
  for toy, place in [Place.belt, :tube, :feeder, :track, :belt] { ledger.move(toy, place) }
  expect ledger.toys_in(:belt) == [0, 4]
  expect ledger.census() == Census { in_hopper: 19, on_track: 1, in_boxes: 0, correct: 0 }
}
