import ../body { Pose }
import ../gauges { Outcome }
import ../orders { order_for }
import ../track { Kind }

test "a toy that's wiped off rides the belt and the tube back to the pile" {
  var factory = Factory(:clubtail, Track([Obstacle(:wiper, 300, 12)]), 1)
  while not factory.ledger.places.has(:feeder) { factory.step() }
  id = factory.ledger.toys_in(:feeder)[0]
  var visited = List<Place>()
  while factory.time < 12.0 {
    if visited.last() != factory.ledger.places[id] { visited.push(factory.ledger.places[id]) }
    factory.step()
  }

  expect visited == [:feeder, :track, :belt, :tube, :pile]
  expect (factory.toys[id].body.at.x - hopper.middle).abs() < hopper.half_width
}

test "a toy that catches its foot in a narrow notch is shaken off, and doesn't block the track" {
  var factory = Factory(:clubtail, Track([Obstacle(:notch, 300, 10)]), 1)
  factory.run_for(60.0)
  expect card_of(factory, 0).count(:backward, :fell) > 0
  expect factory.ledger.toys_in(:track).all(id => factory.time - factory.toys[id].arrived < 20.0)
}

// The wheel took a toy at `time`. It `was_blocked` if another was still in its way a step before.
data Taking { time: F64, was_blocked: Bool }

fn watch_wheel(edit factory: Factory, seconds: Int, edit takings: List<Taking>) {
  for _ in 0..seconds * 120 {
    held = factory.ledger.toys_in(:feeder)
    was_blocked =
      factory.ledger.toys_in(:track).any(id => hopper.blocks_wheel(factory.toys[id].body))
    factory.step()
    if factory.ledger.toys_in(:feeder).any(id => not held.has(id)) {
      takings.push(Taking { time: factory.time, was_blocked })
    }
  }
}

test "the wheel waits for the feed and no longer, even just after a change or a new batch" {
  set_time_limit(5m)
  (feed, wait) = each(
    (Feed.two_and_half, 2.5),
    (Feed.three, 3.0),
    (Feed.three_and_half, 3.5),
    (Feed.four, 4.0),
    (Feed.four_and_half, 4.5),
    (Feed.five, 5.0),
  )
  var factory = Factory(:dumpling, Track([]), 1), takings = List<Taking>()
  watch_wheel(edit factory, 8, edit takings)
  at_full = takings.size
  expect takings[at_full - 1].time - takings[at_full - 2].time < 2.5

  factory.set_feed(feed)
  watch_wheel(edit factory, 11, edit takings)
  factory.ship_now()
  watch_wheel(edit factory, 11, edit takings)
  expect takings.size >= at_full + 4
  for i in at_full..takings.size {
    gap = takings[i].time - takings[i - 1].time
    expect gap >= wait and (gap < wait + 0.01 or takings[i].was_blocked)
  }
}

test "a card counts a toy, however fast it comes" {
  var factory = with_flying_toy(361.75, each(200.0, 900.0, 5000.0))
  factory.refit(Track([Obstacle(:ledge, 400, 6)]))
  factory.run_for(3.0)
  expect card_of(factory, 0).count(:marching, :passed) == 1
}

// How many toys left the only obstacle in this pose, by its gauge.
fn left_as(factory: Factory, pose: Pose, other_way_up: Pose) -> Int {
  card_of(factory, 0).count(pose, :passed) + card_of(factory, 0).count(other_way_up, :flipped)
}

test "what a gauge says has passed is what arrives in the boxes" {
  obstacle = each(Obstacle(:ledge, 660, 26), Obstacle(:ledge, 660, 44), Obstacle(:wiper, 660, 26))
  factory = finished(each(Breed.all), [obstacle], 1)
  arrived = factory.ledger.boxes.map(boxed => factory.toys[boxed.toy].body.pose())
  expect left_as(factory, :marching, :back_tail_first) == arrived.count(pose => pose == :marching)
  expect left_as(factory, :backward, :back_head_first) == arrived.count(pose => pose == :backward)
}

// Lets twelve toys onto the track, which is three in each pose, and runs until it's empty again.
// Also returns those that fell, as they were when they did.
fn after_twelve_toys(breed: Breed, track: Track) -> (Factory, List<Body>) {
  var factory = Factory(breed, track, 1), fallen = List<Body>()
  while fallen.size + factory.ledger.boxes.size < 12 {
    marching = factory.ledger.toys_in(:track)
    if marching.size + fallen.size + factory.ledger.boxes.size == 12 {
      for id in factory.ledger.toys_in(:feeder) { factory.send(id, :pile) }
    }

    factory.step()
    for id in marching {
      if factory.ledger.places[id] == :belt { fallen.push(factory.toys[id].body) }
    }
  }

  (factory, fallen)
}

table turned_over(pose: Pose) -> Pose {
  :marching        => :back_tail_first
  :back_tail_first => :marching
  :backward        => :back_head_first
  :back_head_first => :backward
}

// Each card has to receive what the one before let by, and the boxes what the last one did, less
// any toy that was shaken off in between. The obstacles are given from left to right.
fn expect_cards_to_add_up(breed: Breed, obstacles: [Obstacle]) {
  (factory, fallen) = after_twelve_toys(breed, Track(obstacles))
  for pose in Pose.all {
    var under_way = 3, from = 0.0
    for id, obstacle in obstacles {
      (card, to) = (card_of(factory, id), F64(obstacle.at - 38))
      lost = fallen.count(body => body.pose() == pose and from <= body.at.x < to)
      expect Outcome.all.sum(outcome => card.count(pose, outcome)) == under_way - lost
      under_way = card.count(pose, :passed) + card.count(turned_over(pose), :flipped)
      from = F64(obstacle.at + 58)
    }

    lost = fallen.count(body => body.pose() == pose and from <= body.at.x)
    arrived = factory.ledger.boxes.count(boxed => factory.toys[boxed.toy].body.pose() == pose)
    expect arrived == under_way - lost
  }
}

test "a card of any kind, anywhere, accounts for all four poses between the wheel and the boxes" {
  set_time_limit(5m)
  kind = each(Kind.all)
  size = each(kind.smallest, kind.usual, 26, kind.largest)
  expect_cards_to_add_up(each(Breed.all), [Obstacle(kind, each(268, 450, 660), size)])
}

test "the cards of a whole track add up, even as close together as they can stand" {
  set_time_limit(5m)
  crowded = [
    Obstacle(:ledge, 372, 30), Obstacle(:notch, 468, 20), Obstacle(:ledge, 564, 44),
    Obstacle(:wiper, 660, 27),
  ]
  tracks = Breed.all.map(breed => order_for(breed).answer) + [Track(crowded)]
  expect_cards_to_add_up(each(Breed.all), tracks[each(0..tracks.size)].in_order())
}
