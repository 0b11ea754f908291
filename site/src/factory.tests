import ./body { Body, Pose }
import ./drawn_tracks { drawn_site }
import ./gauges { Gauge, Outcome }
import ./orders { order_for }
import ./track { Kind, Obstacle }

// Runs until the boxes are full, or for five minutes.
fn finished(breed: Breed, obstacles: [Obstacle], seed: Int) -> Factory {
  var factory = Factory(breed, Track(obstacles), seed)
  while not factory.ledger.is_full() and factory.time < 300.0 { factory.step() }
  factory
}

test "on a bare track, one toy in four comes out right, and each is boxed as it was at the exit" {
  factory = finished(:clubtail, [], 1)
  expect factory.ledger.correct == 3
  for boxed in factory.ledger.boxes {
    body = factory.toys[boxed.toy].body
    expect exit <= body.at.x < exit + 1.0
    expect boxed.angle == body.angle and boxed.is_mirrored == body.is_mirrored
  }
}

test "a toy that's wiped off rides the belt and the tube back to the pile" {
  var factory = Factory(:clubtail, Track([Obstacle(:wiper, 300, 12)]), 1)
  while not factory.ledger.places.has(:feeder) { factory.step() }
  id = factory.ledger.toys_in(:feeder)[0]
  var visited = List<Place>()
  while factory.time < 12.0 {
    if visited.last() != factory.ledger.places[id] { visited.push(factory.ledger.places[id]) }
    factory.step()
  }

  expect visited == [:feeder, :track, :belt, :tube, :pile]
  expect (factory.toys[id].body.at.x - hopper.middle).abs() < hopper.half_width
}

test "a full shelf is shipped, and new toys take the places of those that went" {
  var factory = finished(:dumpling, [], 1)
  (shipped, took) = (factory.ledger.toys_in(:box), factory.time)
  factory.run_for(6.4)
  expect factory.ledger.toys_in(:box) == shipped and factory.batch_seconds() == took

  factory.run_for(0.12)
  expect factory.ledger.boxes.is_empty() and factory.batch_seconds() < 0.1
  expect shipped.all(id => factory.ledger.places[id] == :pile and factory.toys[id].body.at.y < 0.0)
  expect factory.ledger.census().on_track > 0
}

test "a batch can be shipped early" {
  var factory = Factory(:clubtail, Track([]), 1)
  while factory.ledger.boxes.size < 3 { factory.step() }
  factory.ship_now()
  factory.run_for(2.02)
  expect factory.ledger.boxes.is_empty() and factory.ships_at is none
}

// A bare track, with toy 0 in the air over it.
fn with_flying_toy(x: F64, speed: F64) -> Factory {
  var factory = Factory(:clubtail, Track([]), 1)
  factory.toys[0].body = Body { at: vec(x, deck.top - 40.0), velocity: vec(speed, 0.0) }
  factory.send(0, :track)
  factory
}

test "a toy is judged at the exit, however fast it's going" {
  var factory = with_flying_toy(exit - 0.25, each(40.0, 480.0, 600.0, 5000.0))
  factory.step()
  expect factory.ledger.places[0] == :box and factory.ledger.correct == 1
}

test "a toy that's knocked back through the exit isn't judged" {
  var factory = with_flying_toy(exit + 5.0, -120.0)
  factory.run_for(0.1)
  expect factory.toys[0].body.at.x < exit and factory.ledger.boxes.is_empty()
}

test "a toy that crosses the exit just before a batch begins rides back, uncounted" {
  var factory = with_flying_toy(exit - 0.25, 60.0)
  factory.ships_at = 0.01 - shelf.shipping_seconds
  factory.run_for(0.02)
  expect factory.ships_at is none and exit < factory.toys[0].body.at.x < exit + 1.0
  factory.run_for(2.0)
  expect factory.ledger.places[0] == :belt and factory.ledger.boxes.is_empty()
}

fn card_of(factory: Factory, id: Int) -> Gauge { factory.card(factory.track.obstacles[id]) }

test "a card counts a toy, however fast it comes" {
  var factory = with_flying_toy(361.75, each(200.0, 900.0, 5000.0))
  factory.refit(Track([Obstacle(:ledge, 400, 6)]))
  factory.run_for(3.0)
  expect card_of(factory, 0).count(:marching, :passed) == 1
}

// How many toys left the only obstacle in this pose, by its gauge.
fn left_as(factory: Factory, pose: Pose, other_way_up: Pose) -> Int {
  card_of(factory, 0).count(pose, :passed) + card_of(factory, 0).count(other_way_up, :flipped)
}

test "what a gauge says has passed is what arrives in the boxes" {
  obstacle = each(Obstacle(:ledge, 660, 26), Obstacle(:ledge, 660, 44), Obstacle(:wiper, 660, 26))
  factory = finished(each(Breed.all), [obstacle], 1)
  arrived = factory.ledger.boxes.map(boxed => factory.toys[boxed.toy].body.pose())
  expect left_as(factory, :marching, :back_tail_first) == arrived.count(pose => pose == :marching)
  expect left_as(factory, :backward, :back_head_first) == arrived.count(pose => pose == :backward)
}

// Lets twelve toys onto the track, which is three in each pose, and runs until it's empty again.
// Also returns those that fell, as they were when they did.
fn after_twelve_toys(breed: Breed, track: Track) -> (Factory, List<Body>) {
  var factory = Factory(breed, track, 1), fallen = List<Body>()
  while fallen.size + factory.ledger.boxes.size < 12 {
    marching = factory.ledger.toys_in(:track)
    if marching.size + fallen.size + factory.ledger.boxes.size == 12 {
      for id in factory.ledger.toys_in(:feeder) { factory.send(id, :pile) }
    }

    factory.step()
    for id in marching {
      if factory.ledger.places[id] == :belt { fallen.push(factory.toys[id].body) }
    }
  }

  (factory, fallen)
}

table turned_over(pose: Pose) -> Pose {
  :marching        => :back_tail_first
  :back_tail_first => :marching
  :backward        => :back_head_first
  :back_head_first => :backward
}

// Each card has to receive what the one before let by, and the boxes what the last one did, less
// any toy that was shaken off in between. The obstacles are given from left to right.
fn expect_cards_to_add_up(breed: Breed, obstacles: [Obstacle]) {
  (factory, fallen) = after_twelve_toys(breed, Track(obstacles))
  for pose in Pose.all {
    var under_way = 3, from = 0.0
    for id, obstacle in obstacles {
      (card, to) = (card_of(factory, id), F64(obstacle.at - 38))
      lost = fallen.count(body => body.pose() == pose and from <= body.at.x < to)
      expect Outcome.all.sum(outcome => card.count(pose, outcome)) == under_way - lost
      under_way = card.count(pose, :passed) + card.count(turned_over(pose), :flipped)
      from = F64(obstacle.at + 58)
    }

    lost = fallen.count(body => body.pose() == pose and from <= body.at.x)
    arrived = factory.ledger.boxes.count(boxed => factory.toys[boxed.toy].body.pose() == pose)
    expect arrived == under_way - lost
  }
}

test "a card of any kind, anywhere, accounts for all four poses between the wheel and the boxes" {
  set_time_limit(5m)
  kind = each(Kind.all)
  size = each(kind.smallest, kind.usual, 26, kind.largest)
  expect_cards_to_add_up(each(Breed.all), [Obstacle(kind, each(268, 450, 660), size)])
}

test "the cards of a whole track add up, even as close together as they can stand" {
  set_time_limit(5m)
  crowded = [
    Obstacle(:ledge, 372, 30), Obstacle(:notch, 468, 20), Obstacle(:ledge, 564, 44),
    Obstacle(:wiper, 660, 27),
  ]
  tracks = Breed.all.map(breed => order_for(breed).answer) + [Track(crowded)]
  expect_cards_to_add_up(each(Breed.all), tracks[each(0..tracks.size)].in_order())
}

test "taking a ledge out lifts the toys after it, and only a changed obstacle has a blank card" {
  var track = Track([Obstacle(:wiper, 270, 40), Obstacle(:ledge, 370, 30)])
  var factory = Factory(:clubtail, track, 1)
  factory.run_for(12.0)
  expect card_of(factory, 1).latest is not none
  track.remove(1)
  factory.refit(track)
  factory.run_for(0.5)
  expect not factory.ledger.places.has(:belt)

  expect track.fit(1, Obstacle(:ledge, 370, 31))
  factory.refit(track)
  expect card_of(factory, 0).latest is not none and card_of(factory, 1).latest is none
}

// Whether a toy is in the part of the picture where the ledger says that it is, and hasn't been
// there too long. A flick can hold a toy back, so that's counted from its last one.
fn is_where_it_belongs(factory: Factory, id: ToyId, flicked_at: F64) -> Bool {
  at = factory.toys[id].body.at
  seconds = factory.time - max(factory.toys[id].arrived, flicked_at)
  match factory.ledger.places[id] {
    :pile => 52.0 < at.x < 216.0 and at.y < 180.0
    :feeder => 52.0 < at.x < 216.0 and at.y < 219.0 and seconds < 1.1
    :track => 86.0 < at.x < 800.0 and at.y < 345.0 and seconds < 25.0
    :belt => 0.0 < at.x < 800.0 and at.y < 395.0 and seconds < 12.0
    :tube => 0.0 < at.x < 80.0 and seconds < 2.0
    :box => true
  }
}

type Slot = Int where 0 <= it < 5
data Refit { id: Slot, kind: Kind, place: u8, size: u8, flicked: ToyId, ships: Bool }
type Refits = List<Refit> where it.size <= 8

test "however the player cuts, flicks and ships, no toy strays or gets stuck" (
  breed: Breed,
  refits: Refits,
  seed: u8,
) {
  set_time_limit(5m)
  var factory = Factory(breed, Track([]), seed), flicked_at = List.filled(toy_count, 0.0)
  factory.run_for(8.0)
  for refit in refits {
    var track = factory.track
    _ = track.fit_near(refit.id, Obstacle(refit.kind, drawn_site(refit.place), refit.size % 50))
    factory.refit(track)
    if refit.ships { factory.ship_now() }
    for tick in 0..20 {
      if tick < 6 and factory.loose_toy_at(factory.toys[refit.flicked].body.at) is some(toy) {
        factory.flick(toy)
        flicked_at[toy] = factory.time
      }

      factory.run_for(0.2)
      for id in 0..toy_count { expect is_where_it_belongs(factory, id, flicked_at[id]) }
    }
  }
}

test "a toy that's flicked again and again off the end of the deck still rides back" {
  var factory = with_flying_toy(deck.right, 40.0)
  factory.breed = each(Breed.all)
  for _ in 0..each(1..=8) {
    factory.flick(0)
    factory.run_for(0.4)
  }

  while factory.ledger.places[0] != :tube and factory.time < 15.0 { factory.step() }
  expect factory.ledger.places[0] == :tube
}

test "a toy that's flicked higher and higher can't get over the end wall" {
  var factory = with_flying_toy(deck.right, 40.0)
  for _ in 0..150 {
    factory.flick(0)
    factory.run_for(0.1)
  }

  while factory.ledger.places[0] != :tube and factory.time < 30.0 { factory.step() }
  expect factory.ledger.places[0] == :tube
}

test "however long a toy is kept in the air, anywhere, it stays in the factory" {
  set_time_limit(5m)
  (place, pause) = (each(Place.pile, Place.track, Place.belt), each(0.03, 0.15, 0.3))
  var factory = Factory(each(Breed.all), Track([Obstacle(:wiper, 660, 12)]), 1)
  while not factory.ledger.places.has(place) { factory.step() }
  (toy, until) = (factory.ledger.toys_in(place).reversed()[0], factory.time + 25.0)
  while factory.time < until + 13.0 {
    if factory.time < until { factory.flick(toy) }
    factory.run_for(pause)
    expect is_where_it_belongs(factory, toy, min(factory.time, until))
  }
}

test "a flick turns a toy over" {
  var factory = Factory(:clubtail, Track([]), 1)
  while not factory.ledger.places.has(:track) { factory.step() }
  factory.run_for(1.0)
  id = factory.ledger.toys_in(:track)[0]
  before = factory.toys[id].body
  expect factory.loose_toy_at(before.at) == id
  expect factory.loose_toy_at(before.at - vec(0.0, 25.0)) is none
  factory.flick(id)
  factory.run_for(1.5)
  expect factory.ledger.places[id] == :track and factory.toys[id].body.pose() != before.pose()
}

test "a toy that catches its foot in a narrow notch is shaken off, and doesn't block the track" {
  var factory = Factory(:clubtail, Track([Obstacle(:notch, 300, 10)]), 1)
  factory.run_for(60.0)
  expect card_of(factory, 0).count(:backward, :fell) > 0
  expect factory.ledger.toys_in(:track).all(id => factory.time - factory.toys[id].arrived < 20.0)
}

// The wheel took a toy at `time`. It `was_blocked` if another was still in its way a step before.
data Taking { time: F64, was_blocked: Bool }

fn watch_wheel(edit factory: Factory, seconds: Int, edit takings: List<Taking>) {
  for _ in 0..seconds * 120 {
    held = factory.ledger.toys_in(:feeder)
    was_blocked =
      factory.ledger.toys_in(:track).any(id => hopper.blocks_wheel(factory.toys[id].body))
    factory.step()
    if factory.ledger.toys_in(:feeder).any(id => not held.has(id)) {
      takings.push(Taking { time: factory.time, was_blocked })
    }
  }
}

test "the wheel waits for the feed and no longer, even just after a change or a new batch" {
  set_time_limit(5m)
  (feed, wait) = each(
    (Feed.two_and_half, 2.5),
    (Feed.three, 3.0),
    (Feed.three_and_half, 3.5),
    (Feed.four, 4.0),
    (Feed.four_and_half, 4.5),
    (Feed.five, 5.0),
  )
  var factory = Factory(:dumpling, Track([]), 1), takings = List<Taking>()
  watch_wheel(edit factory, 8, edit takings)
  at_full = takings.size
  expect takings[at_full - 1].time - takings[at_full - 2].time < 2.5

  factory.set_feed(feed)
  watch_wheel(edit factory, 11, edit takings)
  factory.ship_now()
  watch_wheel(edit factory, 11, edit takings)
  expect takings.size >= at_full + 4
  for i in at_full..takings.size {
    gap = takings[i].time - takings[i - 1].time
    expect gap >= wait and (gap < wait + 0.01 or takings[i].was_blocked)
  }
}

// Runs until the next toy that's on its feet and head first reaches this x.
fn run_to_marcher(edit factory: Factory, x: F64) -> ToyId {
  loop {
    behind = factory.ledger.toys_in(:track).filter(id => factory.toys[id].body.at.x < x)
    factory.step()
    for id in behind {
      body = factory.toys[id].body
      if body.at.x >= x and body.pose() == :marching { return id }
    }
  }
}

fn flick_marcher(edit factory: Factory, x: F64) -> Flick {
  id = run_to_marcher(edit factory, x)
  before = factory.toys[id].body
  flick = factory.flick(id) else panic("it's on the track")
  expect flick.toy == id and flick.body == before
  flick
}

fn is_back(factory: Factory, flick: Flick) -> Bool {
  factory.ledger.places[flick.toy] == :track and factory.toys[flick.toy].body == flick.body
}

fn run_until_in(edit factory: Factory, id: ToyId, place: Place) {
  while factory.ledger.places[id] != place {
    expect factory.time < 150.0
    factory.step()
  }
}

fn expect_green_box(edit factory: Factory, id: ToyId) {
  while factory.ledger.places[id] == :track { factory.step() }
  expect factory.ledger.boxes.last() is some(boxed) and boxed.toy == id and boxed.is_correct()
}

// The card's figures for marching toys: passed, flipped and fell.
fn marching_row(factory: Factory) -> List<Int> {
  Outcome.all.map(outcome => card_of(factory, 0).count(:marching, outcome))
}

const low_wiper = Track([Obstacle(:wiper, 420, 22)])

test "a toy that a flick put on its back is put on its feet again, and walks into a green box" {
  var factory = Factory(:clubtail, Track([]), 1, feed: :five)
  flick = flick_marcher(edit factory, 300.0)
  factory.run_for(1.0)
  landed = factory.toys[flick.toy].body
  expect landed.pose() == :back_tail_first and (landed.at.x - 360.0).abs() < 15.0
  expect factory.take_back(flick) and is_back(factory, flick)
  expect_green_box(edit factory, flick.toy)
}

test "a flicked toy is fetched from the belt, and the card keeps its fall and counts it afresh" {
  var factory = Factory(:clubtail, low_wiper, 1, feed: :five)
  flick = flick_marcher(edit factory, 300.0)
  factory.run_for(3.0)
  expect factory.ledger.places[flick.toy] == :belt
  (census, card) = (factory.ledger.census(), card_of(factory, 0))
  expect card.latest?.pose == :back_tail_first and card.latest?.outcome == :fell

  expect factory.take_back(flick) and is_back(factory, flick) and card_of(factory, 0) == card
  expect factory.ledger.census().on_track == census.on_track + 1
  expect factory.ledger.census().in_hopper == census.in_hopper - 1
  factory.run_for(4.5)
  expect card_of(factory, 0).count(:back_tail_first, :fell) == card.count(:back_tail_first, :fell)
  expect card_of(factory, 0).count(:marching, :passed) == card.count(:marching, :passed) + 1
}

test "a flicked toy is fetched from anywhere on its way round, even from its next trip" {
  set_time_limit(5m)
  var factory = Factory(:clubtail, Track([Obstacle(:wiper, 420, 12)]), 1)
  flick = flick_marcher(edit factory, 300.0)
  for place in [Place.belt, :tube, :pile, :feeder, :track] {
    run_until_in(edit factory, flick.toy, place)
    var undone = copy factory
    expect undone.take_back(flick) and is_back(undone, flick)
    undone.run_for(1.0)
    body = undone.toys[flick.toy].body
    expect undone.ledger.places[flick.toy] == :track and body.pose() == :marching
    expect body.at.x > 320.0
  }
}

test "a flicked toy that has been boxed stays in its box, and is counted once" {
  var factory = Factory(:clubtail, Track([]), 1, feed: :five)
  flick = flick_marcher(edit factory, 680.0)
  run_until_in(edit factory, flick.toy, :box)
  before = factory
  expect not factory.take_back(flick)
  expect factory.ledger == before.ledger and factory.toys == before.toys
}

test "a toy that was flicked partway past an obstacle is counted there again, once" {
  var factory = Factory(:clubtail, low_wiper, 1, feed: :five)
  flick = flick_marcher(edit factory, 400.0)
  (seconds, fell) = each((0.0, 0), (0.5, 1))
  factory.run_for(seconds)
  expect marching_row(factory) == [0, 0, fell] and factory.take_back(flick)
  factory.run_for(2.5)
  expect marching_row(factory) == [1, 0, fell]
}

test "a toy that's fetched from partway past an obstacle is counted by the pose that it returns in" {
  var factory = Factory(:clubtail, Track([Obstacle(:wiper, 380, 40)]), 1, feed: :five)
  flick = flick_marcher(edit factory, 300.0)
  factory.run_for(1.5)
  card = card_of(factory, 0)
  expect factory.gauges.obstacle_met_by(flick.toy) is not none and factory.take_back(flick)
  factory.run_for(3.5)
  expect marching_row(factory) == [1, 0, 0]
  expect Outcome.all.all(
    outcome => card_of(factory, 0).count(:back_tail_first, outcome)
      == card.count(:back_tail_first, outcome)
  )
}

test "a returned toy belongs to the feed that it had when it was flicked" {
  set_time_limit(5m)
  (shown, added) = each((Feed.full, 1), (Feed.two_and_half, 0))
  var factory = Factory(:clubtail, Track([Obstacle(:wiper, 420, 12)]), 1)
  flick = flick_marcher(edit factory, 300.0)
  factory.set_feed(:two_and_half)
  run_until_in(edit factory, flick.toy, :feeder)
  for id in factory.ledger.toys_in(:track) { factory.send(id, :belt) }
  factory.set_feed(shown)
  fell = marching_row(factory)[2]
  expect factory.take_back(flick)
  run_until_in(edit factory, flick.toy, :belt)
  expect marching_row(factory) == [0, 0, fell + added]
}

test "a returned toy stands on the deck, even if that has been raised or lowered" {
  stepped = Track([Obstacle(:ledge, 268, 6)])
  (before, after) = each((Track([]), Track([Obstacle(:ledge, 268, 40)])), (stepped, Track([])))
  var factory = Factory(:clubtail, before, 1, feed: :five)
  flick = flick_marcher(edit factory, 400.0)
  factory.refit(after)
  expect factory.take_back(flick)
  expect (deck.level_at(after, 400.0) - factory.toys[flick.toy].body.at.y - 9.0).abs() < 1.0
  expect_green_box(edit factory, flick.toy)
}

test "there's nothing to take back after a flick in the pile, on the belt or above the factory" {
  var factory = Factory(:clubtail, low_wiper, 1)
  while not factory.ledger.places.has(:belt) { factory.step() }
  for place in [Place.pile, :belt] {
    expect factory.flick(factory.ledger.toys_in(place)[0]) is none
  }

  aloft = factory.ledger.toys_in(:track)[0]
  factory.toys[aloft].body.at.y = -1.0
  expect factory.flick(aloft) is none
}

// The toys, other than the flicked one, that aren't just as they were.
fn disturbed(before: Factory, after: Factory, flick: Flick) -> List<Int> {
  List.filled_by(toy_count, id => id).filter(id => {
    is_same =
      after.toys[id] == before.toys[id] and after.ledger.places[id] == before.ledger.places[id]
    id != flick.toy and not is_same
  })
}

fn falls_at(factory: Factory, obstacle: Obstacle) -> Int {
  Pose.all.sum(pose => factory.card(obstacle).count(pose, :fell))
}

test "the toy that has reached the returning one's spot is shaken off, and no card counts that" {
  set_time_limit(5m)

  // This wiper is too high for any toy but the flicked one, and its card is watching the spot.
  watched = Track([Obstacle(:wiper, 310, 40)])
  var factory = Factory(:clubtail, each(Track([]), watched), 1)
  flick = flick_marcher(edit factory, 300.0)
  factory.run_for(2.0)
  before = factory
  next = before.ledger.toys_in(:track).min_by(id => (before.toys[id].body.at.x - 300.0).abs())
    else panic("the track is busy")

  expect factory.take_back(flick) and is_back(factory, flick)
  expect disturbed(before, factory, flick) == [next] and factory.ledger.places[next] == :belt
  expect factory.gauges.obstacle_met_by(next) is none
  run_until_in(edit factory, next, :pile)
  expect_green_box(edit factory, flick.toy)
  for _, obstacle in factory.track.obstacles {
    expect before.ledger.places[flick.toy] == :belt and falls_at(before, obstacle) == 1
    expect falls_at(factory, obstacle) == 1
  }
}

test "a flick that's taken back at once changes nothing, even in a queue" {
  set_time_limit(5m)
  var pressed = 0
  for breed in Breed.all {
    var factory = Factory(breed, Track([Obstacle(:notch, 400, 10)]), 1)
    for _ in 0..100 {
      factory.run_for(0.25)
      for id in factory.ledger.toys_in(:track) {
        var undone = copy factory
        flick = undone.flick(id) else panic("it's on the track")
        expect undone.take_back(flick) and is_back(undone, flick)
        expect disturbed(factory, undone, flick).is_empty()
        pressed += factory.ledger.toys_in(:track)
          .count(other => other != id and factory.is_in_way(other, flick.body))
      }
    }
  }

  // Some of them were pressed hard enough to count as overlapping.
  expect pressed > 0
}

test "a toy that's put back under the wheel shakes off the one that the wheel holds there" {
  var factory = Factory(:clubtail, Track([]), 1)
  while not factory.ledger.places.has(:track) { factory.step() }
  flick = factory.flick(factory.ledger.toys_in(:track)[0]) else panic("it's on the track")
  while not factory.ledger.places.has(:feeder) { factory.step() }
  held = factory.ledger.toys_in(:feeder)[0]
  factory.run_for(0.9)
  before = factory
  expect factory.take_back(flick) and disturbed(before, factory, flick) == [held]
  run_until_in(edit factory, held, :tube)
  expect factory.ledger.places[flick.toy] == :track
}

// Flicks the toy at this place in the queue, or else takes back the last flick, and then waits.
data Slip { toy: u8, is_undo: Bool, tenths: u8 }
type Slips = List<Slip> where it.size <= 12

test "however flicks are made and taken back, no toy strays, and only those in the way move" (
  breed: Breed,
  slips: Slips,
  seed: u8,
) {
  set_time_limit(5m)
  var factory = Factory(breed, order_for(breed).answer, seed), flicks = List<Flick>()
  var flicked_at = List.filled(toy_count, 0.0)
  factory.run_for(8.0)
  for slip in slips {
    marching = factory.ledger.toys_in(:track)
    if slip.is_undo and flicks.pop() is some(flick) {
      before = factory
      expect factory.take_back(flick) == is_back(factory, flick)
      for id in disturbed(before, factory, flick) {
        expect factory.ledger.places[id] == :belt
        expect (factory.toys[id].body.at - flick.body.at).length() < 66.0
      }
    } else if not marching.is_empty() {
      toy = marching[slip.toy % marching.size]
      if factory.flick(toy) is some(flick) { flicks.push(flick) }
      flicked_at[toy] = factory.time
    }

    for _ in 0..slip.tenths % 25 {
      factory.run_for(0.1)
      for id in 0..toy_count { expect is_where_it_belongs(factory, id, flicked_at[id]) }
    }
  }
}
