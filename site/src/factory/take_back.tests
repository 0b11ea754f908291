import ../body { Pose }
import ../gauges { Outcome }
import ../orders { order_for }

// Runs until the next toy that's on its feet and head first reaches this x.
fn run_to_marcher(edit factory: Factory, x: F64) -> ToyId {
  loop {
    behind = factory.ledger.toys_in(:track).filter(id => factory.toys[id].body.at.x < x)
    factory.step()
    for id in behind {
      body = factory.toys[id].body
      if body.at.x >= x and body.pose() == :marching { return id }
    }
  }
}

fn flick_marcher(edit factory: Factory, x: F64) -> Flick {
  id = run_to_marcher(edit factory, x)
  before = factory.toys[id].body
  flick = factory.flick(id) else panic("it's on the track")
  expect flick.toy == id and flick.body == before
  flick
}

fn is_back(factory: Factory, flick: Flick) -> Bool {
  factory.ledger.places[flick.toy] == :track and factory.toys[flick.toy].body == flick.body
}

fn run_until_in(edit factory: Factory, id: ToyId, place: Place) {
  while factory.ledger.places[id] != place {
    expect factory.time < 150.0
    factory.step()
  }
}

fn expect_green_box(edit factory: Factory, id: ToyId) {
  while factory.ledger.places[id] == :track { factory.step() }
  expect factory.ledger.boxes.last() is some(boxed) and boxed.toy == id and boxed.is_correct()
}

// The card's figures for marching toys: passed, flipped and fell.
fn marching_row(factory: Factory) -> List<Int> {
  Outcome.all.map(outcome => card_of(factory, 0).count(:marching, outcome))
}

const low_wiper = Track([Obstacle(:wiper, 420, 22)])

test "a toy that a flick put on its back is put on its feet again, and walks into a green box" {
  var factory = Factory(:clubtail, Track([]), 1, feed: :five)
  flick = flick_marcher(edit factory, 300.0)
  factory.run_for(1.0)
  landed = factory.toys[flick.toy].body
  expect landed.pose() == :back_tail_first and (landed.at.x - 360.0).abs() < 15.0
  expect factory.take_back(flick) and is_back(factory, flick)
  expect_green_box(edit factory, flick.toy)
}

test "a flicked toy is fetched from the belt, and the card keeps its fall and counts it afresh" {
  var factory = Factory(:clubtail, low_wiper, 1, feed: :five)
  flick = flick_marcher(edit factory, 300.0)
  factory.run_for(3.0)
  expect factory.ledger.places[flick.toy] == :belt
  (census, card) = (factory.ledger.census(), card_of(factory, 0))
  expect card.latest?.pose == :back_tail_first and card.latest?.outcome == :fell

  expect factory.take_back(flick) and is_back(factory, flick) and card_of(factory, 0) == card
  expect factory.ledger.census().on_track == census.on_track + 1
  expect factory.ledger.census().in_hopper == census.in_hopper - 1
  factory.run_for(4.5)
  expect card_of(factory, 0).count(:back_tail_first, :fell) == card.count(:back_tail_first, :fell)
  expect card_of(factory, 0).count(:marching, :passed) == card.count(:marching, :passed) + 1
}

test "a flicked toy is fetched from anywhere on its way round, even from its next trip" {
  set_time_limit(5m)
  var factory = Factory(:clubtail, Track([Obstacle(:wiper, 420, 12)]), 1)
  flick = flick_marcher(edit factory, 300.0)
  for place in [Place.belt, :tube, :pile, :feeder, :track] {
    run_until_in(edit factory, flick.toy, place)
    var undone = copy factory
    expect undone.take_back(flick) and is_back(undone, flick)
    undone.run_for(1.0)
    body = undone.toys[flick.toy].body
    expect undone.ledger.places[flick.toy] == :track and body.pose() == :marching
    expect body.at.x > 320.0
  }
}

test "a flicked toy that has been boxed stays in its box, and is counted once" {
  var factory = Factory(:clubtail, Track([]), 1, feed: :five)
  flick = flick_marcher(edit factory, 680.0)
  run_until_in(edit factory, flick.toy, :box)
  before = factory
  expect not factory.take_back(flick)
  expect factory.ledger == before.ledger and factory.toys == before.toys
}

test "a toy that was flicked partway past an obstacle is counted there again, once" {
  var factory = Factory(:clubtail, low_wiper, 1, feed: :five)
  flick = flick_marcher(edit factory, 400.0)
  (seconds, fell) = each((0.0, 0), (0.5, 1))
  factory.run_for(seconds)
  expect marching_row(factory) == [0, 0, fell] and factory.take_back(flick)
  factory.run_for(2.5)
  expect marching_row(factory) == [1, 0, fell]
}

test "a toy that's fetched from partway past an obstacle is counted by the pose that it returns in" {
  var factory = Factory(:clubtail, Track([Obstacle(:wiper, 380, 40)]), 1, feed: :five)
  flick = flick_marcher(edit factory, 300.0)
  factory.run_for(1.5)
  card = card_of(factory, 0)
  expect factory.gauges.obstacle_met_by(flick.toy) is not none and factory.take_back(flick)
  factory.run_for(3.5)
  expect marching_row(factory) == [1, 0, 0]
  expect Outcome.all.all(
    outcome => card_of(factory, 0).count(:back_tail_first, outcome)
      == card.count(:back_tail_first, outcome)
  )
}

test "a returned toy belongs to the feed that it had when it was flicked" {
  set_time_limit(5m)
  (shown, added) = each((Feed.full, 1), (Feed.two_and_half, 0))
  var factory = Factory(:clubtail, Track([Obstacle(:wiper, 420, 12)]), 1)
  flick = flick_marcher(edit factory, 300.0)
  factory.set_feed(:two_and_half)
  run_until_in(edit factory, flick.toy, :feeder)
  for id in factory.ledger.toys_in(:track) { factory.send(id, :belt) }
  factory.set_feed(shown)
  fell = marching_row(factory)[2]
  expect factory.take_back(flick)
  run_until_in(edit factory, flick.toy, :belt)
  expect marching_row(factory) == [0, 0, fell + added]
}

test "a returned toy stands on the deck, even if that has been raised or lowered" {
  stepped = Track([Obstacle(:ledge, 268, 6)])
  (before, after) = each((Track([]), Track([Obstacle(:ledge, 268, 40)])), (stepped, Track([])))
  var factory = Factory(:clubtail, before, 1, feed: :five)
  flick = flick_marcher(edit factory, 400.0)
  factory.refit(after)
  expect factory.take_back(flick)
  expect (deck.level_at(after, 400.0) - factory.toys[flick.toy].body.at.y - 9.0).abs() < 1.0
  expect_green_box(edit factory, flick.toy)
}

test "there's nothing to take back after a flick in the pile, on the belt or above the factory" {
  var factory = Factory(:clubtail, low_wiper, 1)
  while not factory.ledger.places.has(:belt) { factory.step() }
  for place in [Place.pile, :belt] {
    expect factory.flick(factory.ledger.toys_in(place)[0]) is none
  }

  aloft = factory.ledger.toys_in(:track)[0]
  factory.toys[aloft].body.at.y = -1.0
  expect factory.flick(aloft) is none
}

// The toys, other than the flicked one, that aren't just as they were.
fn disturbed(before: Factory, after: Factory, flick: Flick) -> List<Int> {
  List.filled_by(toy_count, id => id).filter(id => {
    is_same =
      after.toys[id] == before.toys[id] and after.ledger.places[id] == before.ledger.places[id]
    id != flick.toy and not is_same
  })
}

fn falls_at(factory: Factory, obstacle: Obstacle) -> Int {
  Pose.all.sum(pose => factory.card(obstacle).count(pose, :fell))
}

test "the toy that has reached the returning one's spot is shaken off, and no card counts that" {
  set_time_limit(5m)

  // This wiper is too high for any toy but the flicked one, and its card is watching the spot.
  watched = Track([Obstacle(:wiper, 310, 40)])
  var factory = Factory(:clubtail, each(Track([]), watched), 1)
  flick = flick_marcher(edit factory, 300.0)
  factory.run_for(2.0)
  before = factory
  next = before.ledger.toys_in(:track).min_by(id => (before.toys[id].body.at.x - 300.0).abs())
    else panic("the track is busy")

  expect factory.take_back(flick) and is_back(factory, flick)
  expect disturbed(before, factory, flick) == [next] and factory.ledger.places[next] == :belt
  expect factory.gauges.obstacle_met_by(next) is none
  run_until_in(edit factory, next, :pile)
  expect_green_box(edit factory, flick.toy)
  for _, obstacle in factory.track.obstacles {
    expect before.ledger.places[flick.toy] == :belt and falls_at(before, obstacle) == 1
    expect falls_at(factory, obstacle) == 1
  }
}

test "a flick that's taken back at once changes nothing, even in a queue" {
  set_time_limit(5m)
  var pressed = 0
  for breed in Breed.all {
    var factory = Factory(breed, Track([Obstacle(:notch, 400, 10)]), 1)
    for _ in 0..100 {
      factory.run_for(0.25)
      for id in factory.ledger.toys_in(:track) {
        var undone = copy factory
        flick = undone.flick(id) else panic("it's on the track")
        expect undone.take_back(flick) and is_back(undone, flick)
        expect disturbed(factory, undone, flick).is_empty()
        pressed += factory.ledger.toys_in(:track)
          .count(other => other != id and factory.is_in_way(other, flick.body))
      }
    }
  }

  // Some of them were pressed hard enough to count as overlapping.
  expect pressed > 0
}

test "a toy that's put back under the wheel shakes off the one that the wheel holds there" {
  var factory = Factory(:clubtail, Track([]), 1)
  while not factory.ledger.places.has(:track) { factory.step() }
  flick = factory.flick(factory.ledger.toys_in(:track)[0]) else panic("it's on the track")
  while not factory.ledger.places.has(:feeder) { factory.step() }
  held = factory.ledger.toys_in(:feeder)[0]
  factory.run_for(0.9)
  before = factory
  expect factory.take_back(flick) and disturbed(before, factory, flick) == [held]
  run_until_in(edit factory, held, :tube)
  expect factory.ledger.places[flick.toy] == :track
}

// Flicks the toy at this place in the queue, or else takes back the last flick, and then waits.
data Slip { toy: u8, is_undo: Bool, tenths: u8 }
type Slips = List<Slip> where it.size <= 12

test "however flicks are made and taken back, no toy strays, and only those in the way move" (
  breed: Breed,
  slips: Slips,
  seed: u8,
) {
  set_time_limit(5m)
  var factory = Factory(breed, order_for(breed).answer, seed), flicks = List<Flick>()
  var flicked_at = List.filled(toy_count, 0.0)
  factory.run_for(8.0)
  for slip in slips {
    marching = factory.ledger.toys_in(:track)
    if slip.is_undo and flicks.pop() is some(flick) {
      before = factory
      expect factory.take_back(flick) == is_back(factory, flick)
      for id in disturbed(before, factory, flick) {
        expect factory.ledger.places[id] == :belt
        expect (factory.toys[id].body.at - flick.body.at).length() < 66.0
      }
    } else if not marching.is_empty() {
      toy = marching[slip.toy % marching.size]
      if factory.flick(toy) is some(flick) { flicks.push(flick) }
      flicked_at[toy] = factory.time
    }

    for _ in 0..slip.tenths % 25 {
      factory.run_for(0.1)
      for id in 0..toy_count { expect is_where_it_belongs(factory, id, flicked_at[id]) }
    }
  }
}
