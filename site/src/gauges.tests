import ./breeds { Breed }
import ./cards
import ./deck { exit }
import ./drawn_tracks { Cut, track_with }
import ./factory { Factory }
import ./geometry { vec }
import ./ledger { toy_count }
import ./orders { order_for }

// Slides toy 0 from one x to another, in a pose.
fn slide(edit gauges: Gauges, track: Track, pose: Pose, from: Int, to: Int) {
  for x in from..to {
    gauges.follow(0, Body.posed(pose, vec(F64(x), 0.0)), F64(x - 1), track, :full, 0.0)
  }
}

test "neighbors each count a toy once, by the pose that it came in" {
  track = Track([Obstacle(:ledge, 300, 30), Obstacle(:notch, 396, 20), Obstacle(:wiper, 492, 20)])
  var gauges = Gauges()
  slide(edit gauges, track, :back_tail_first, 100, 310)
  slide(edit gauges, track, :marching, 310, 470)
  gauges.note_fall(0, 0.0)
  gauges.note_fall(0, 0.0)
  expect gauges.of(track.obstacles[0], :full).count(:back_tail_first, :flipped) == 1
  expect gauges.of(track.obstacles[1], :full).count(:marching, :passed) == 1
  expect gauges.of(track.obstacles[2], :full).count(:marching, :fell) == 1
  expect track.in_order().all(obstacle => gauges.of(obstacle, :full).counts.size == 1)
}

test "a row's bar is shared among its outcomes" {
  notch = Obstacle(:notch, 300, 20)
  var gauges = Gauges()
  for reach in [400, 400, 300, 400] {
    slide(edit gauges, Track([notch]), :backward, 100, reach)
    gauges.note_fall(0, 0.0)
  }

  bars = cards.bars(notch, gauges.of(notch, :full), :backward)
  expect bars.map(bar => bar.words) == ["3✓", "1✕"]
  expect bars.map(bar => (bar.bounds.left, bar.bounds.right)) == [(291.0, 322.0), (322.0, 343.0)]
  expect cards.bars(notch, gauges.of(notch, :full), :marching).is_empty()
}

// A toy's body after each step of one trip along the track.
data Trip { film: List<Body> = [], has_fallen: Bool = false }

// Films every trip for 40 seconds, and flicks a toy as each of the seconds in `flicks` begins.
fn film_trips(edit factory: Factory, flicks: [Int]) -> List<Trip> {
  var ended = List<Trip>(), trips = List.filled(toy_count, Trip {})
  for tick in 0..40 * 120 {
    on_track = factory.ledger.toys_in(:track)
    if tick % 120 == 0 and flicks.has(tick / 120) and on_track.first() is some(toy) {
      factory.flick(toy)
    }

    factory.step()
    for toy in on_track {
      trips[toy].film.push(factory.toys[toy].body)
      trips[toy].has_fallen = factory.ledger.places[toy] == :belt
      if factory.ledger.places[toy] != :track { ended.push(replace(edit trips[toy], Trip {})) }
    }
  }

  ended + trips
}

// What the card at `site` should say of a trip. A toy is past once it's 58 mm beyond the site and
// has landed, or else when it reaches the x `limit`.
fn verdict_on(trip: Trip, site: Int, limit: F64) -> (Pose, Outcome)? {
  came_as = (try trip.film.first_where(body => body.at.x >= F64(site - 38))).pose()
  for body in trip.film {
    has_landed = body.angle.cos().abs() >= 0.7 and body.spin.abs() <= 4.0
    if body.at.x >= if has_landed { F64(site + 58) } else { limit } {
      return (came_as, if body.pose() == came_as { :passed } else { :flipped })
    }
  }

  if trip.has_fallen { (came_as, :fell) } else { none }
}

type Cuts = List<Cut> where 1 <= it.size <= 4

test "on any track, every figure on every card agrees with a film of the toys" (
  breed: Breed,
  cuts: Cuts,
  flicks: List<u8>,
  seed: u16,
) {
  set_time_limit(5m)
  track = track_with(cuts)
  var factory = Factory(breed, track, seed)
  trips = film_trips(edit factory, flicks.map(second => Int(second) % 40))
  for _, obstacle in track.obstacles {
    next = track.in_order().first_where(other => other.at > obstacle.at)
    limit = next.map(other => F64(other.at - 38)) else exit
    verdicts = trips.filter_map(trip => verdict_on(trip, obstacle.at, limit))
    for pose in Pose.all {
      for outcome in Outcome.all {
        expect factory.card(obstacle).count(pose, outcome)
          == verdicts.count(verdict => verdict == (pose, outcome))
      }
    }
  }
}

test "whatever is done to a track, putting it back brings back every card" (cuts: Cuts) {
  set_time_limit(5m)
  track = order_for(:bighead).answer
  var factory = Factory(:bighead, track, 1)
  factory.run_for(14.0)
  before = factory
  factory.refit(track_with(cuts))
  factory.refit(track)
  for _, obstacle in track.obstacles {
    expect before.card(obstacle).latest is not none
      and factory.card(obstacle) == before.card(obstacle)
  }
}

test "a card's figures belong to one feed, and come back with it" {
  wiper = Obstacle(:wiper, 420, 22)
  var factory = Factory(:clubtail, Track([wiper]), 1)
  factory.run_for(20.0)
  at_full = factory.card(wiper)
  expect at_full.latest is not none and factory.ledger.census().on_track >= 3

  // Toys that were fed at Full go on meeting the wiper, but the first at 3 s takes longer to come.
  factory.set_feed(:three)
  factory.run_for(5.0)
  expect factory.card(wiper) == Gauge()
  factory.run_for(15.0)
  expect factory.card(wiper).latest is not none
  factory.set_feed(:full)
  expect factory.card(wiper) == at_full
}
