// The tests of the factory's parts are in factory/, and share these helpers.
import ./drawn_tracks { drawn_site }
import ./track { Kind }

// Runs until the boxes are full, or for five minutes.
fn finished(breed: Breed, obstacles: [Obstacle], seed: Int) -> Factory {
  var factory = Factory(breed, Track(obstacles), seed)
  while not factory.ledger.is_full() and factory.time < 300.0 { factory.step() }
  factory
}

// A bare track, with toy 0 in the air over it.
fn with_flying_toy(x: F64, speed: F64) -> Factory {
  var factory = Factory(:clubtail, Track([]), 1)
  factory.toys[0].body = Body { at: vec(x, deck.top - 40.0), velocity: vec(speed, 0.0) }
  factory.send(0, :track)
  factory
}

fn card_of(factory: Factory, id: Int) -> Gauge { factory.card(factory.track.obstacles[id]) }

// Whether a toy is in the part of the picture where the ledger says that it is, and hasn't been
// there too long. A flick can hold a toy back, so that's counted from its last one.
fn is_where_it_belongs(factory: Factory, id: ToyId, flicked_at: F64) -> Bool {
  at = factory.toys[id].body.at
  seconds = factory.time - max(factory.toys[id].arrived, flicked_at)
  match factory.ledger.places[id] {
    :pile => 52.0 < at.x < 216.0 and at.y < 180.0
    :feeder => 52.0 < at.x < 216.0 and at.y < 219.0 and seconds < 1.1
    :track => 86.0 < at.x < 800.0 and at.y < 345.0 and seconds < 25.0
    :belt => 0.0 < at.x < 800.0 and at.y < 395.0 and seconds < 12.0
    :tube => 0.0 < at.x < 80.0 and seconds < 2.0
    :box => true
  }
}

test "on a bare track, one toy in four comes out right, and each is boxed as it was at the exit" {
  factory = finished(:clubtail, [], 1)
  expect factory.ledger.correct == 3
  for boxed in factory.ledger.boxes {
    body = factory.toys[boxed.toy].body
    expect exit <= body.at.x < exit + 1.0
    expect boxed.angle == body.angle and boxed.is_mirrored == body.is_mirrored
  }
}

test "a toy is judged at the exit, however fast it's going" {
  var factory = with_flying_toy(exit - 0.25, each(40.0, 480.0, 600.0, 5000.0))
  factory.step()
  expect factory.ledger.places[0] == :box and factory.ledger.correct == 1
}

test "a toy that's knocked back through the exit isn't judged" {
  var factory = with_flying_toy(exit + 5.0, -120.0)
  factory.run_for(0.1)
  expect factory.toys[0].body.at.x < exit and factory.ledger.boxes.is_empty()
}

test "taking a ledge out lifts the toys after it, and only a changed obstacle has a blank card" {
  var track = Track([Obstacle(:wiper, 270, 40), Obstacle(:ledge, 370, 30)])
  var factory = Factory(:clubtail, track, 1)
  factory.run_for(12.0)
  expect card_of(factory, 1).latest is not none
  track.remove(1)
  factory.refit(track)
  factory.run_for(0.5)
  expect not factory.ledger.places.has(:belt)

  expect track.fit(1, Obstacle(:ledge, 370, 31))
  factory.refit(track)
  expect card_of(factory, 0).latest is not none and card_of(factory, 1).latest is none
}

type Slot = Int where 0 <= it < 5
data Refit { id: Slot, kind: Kind, place: u8, size: u8, flicked: ToyId, ships: Bool }
type Refits = List<Refit> where it.size <= 8

test "however the player cuts, flicks and ships, no toy strays or gets stuck" (
  breed: Breed,
  refits: Refits,
  seed: u8,
) {
  set_time_limit(5m)
  var factory = Factory(breed, Track([]), seed), flicked_at = List.filled(toy_count, 0.0)
  factory.run_for(8.0)
  for refit in refits {
    var track = factory.track
    _ = track.fit_near(refit.id, Obstacle(refit.kind, drawn_site(refit.place), refit.size % 50))
    factory.refit(track)
    if refit.ships { factory.ship_now() }
    for tick in 0..20 {
      if tick < 6 and factory.loose_toy_at(factory.toys[refit.flicked].body.at) is some(toy) {
        factory.flick(toy)
        flicked_at[toy] = factory.time
      }

      factory.run_for(0.2)
      for id in 0..toy_count { expect is_where_it_belongs(factory, id, flicked_at[id]) }
    }
  }
}
