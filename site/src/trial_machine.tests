import ./drawn_tracks { Cut, track_with }
import ./factory { Factory }
import ./orders { order_for }
import ./track { Obstacle }

fn tried(breed: Breed, obstacles: [Obstacle], feed: Feed) -> Report {
  var trial = Trial(breed, Setup { track: Track(obstacles), feed })
  trial.run_until(trial_size)
  trial.report()
}

// Each row as the page lays it out: correct, wrong, fell at each obstacle, and fell elsewhere.
fn figures(found: Report) -> List<List<Int>> {
  found.rows.map(
    row => [Int(row.correct), row.wrong] + row.fell_at.map(n => Int(n)) + [Int(row.fell_elsewhere)]
  )
}

test "on a bare track, only the marching toys are correct" {
  set_time_limit(5m)
  found = tried(:clubtail, [], :five)
  expect figures(found) == [[25, 0, 0], [0, 25, 0], [0, 25, 0], [0, 25, 0]]
  expect 495_000 <= found.milliseconds <= 520_000 and found.shown_rate() is "2.9" | "3.0"
  expect not found.is_clean()
}

test "every toy falls at a low wiper, which isn't clean though none is wrong" {
  set_time_limit(5m)
  found = tried(:clubtail, [Obstacle(:wiper, 420, 12)], :five)
  expect found.totals() == Tally { correct: 0, wrong: 0, fell_at: [100], fell_elsewhere: 0 }
  expect found.shown_rate() == "0.0" and not found.is_clean()
}

test "the foreman's track for Dumpling is clean, and quicker at Full" {
  set_time_limit(5m)
  answer = order_for(:dumpling).answer.in_order()
  spaced = tried(:dumpling, answer, :four)
  expect figures(spaced) == [[25, 0, 0, 0, 0], [0, 0, 0, 25, 0], [0, 0, 0, 25, 0], [25, 0, 0, 0, 0]]
  expect spaced.is_clean() and 72 <= spaced.rate() <= 76
  crowded = tried(:dumpling, answer, :full)
  expect crowded.is_clean() and crowded.rate() > 130
}

test "a report doesn't depend on the order in which the track was built" {
  set_time_limit(5m)
  answer = order_for(:bighead).answer.in_order()
  expect tried(:bighead, answer, :full) == tried(:bighead, answer.reversed(), :full)
}

// A toy as it joined a factory's track, and where it was when it left.
data Trip { start: Body, end: Body? = none, was_boxed: Bool = false }

// The first eight trips in a factory, and the time at which its wheel took the first toy.
fn first_trips(take factory: Factory) -> (List<Trip>, F64) {
  while not factory.ledger.places.has(:feeder) { factory.step() }
  began_at = factory.time
  var trips = List<Trip>(), turns = Map<Int, Int>()
  while trips.size < 8 or trips[..8].any(trip => trip.end is none) {
    before = factory.ledger.places
    factory.step()
    for id, place in factory.ledger.places {
      if before[id] != :track and place == :track {
        turns[id] = trips.size
        trips.push(Trip { start: factory.toys[id].body })
      } else if before[id] == :track and place != :track {
        trips[turns[id]].end = factory.toys[id].body
        trips[turns[id]].was_boxed = place == :box
      }
    }
  }

  trips.truncate(8)
  (trips, began_at)
}

test "given a factory's toys at its time, a trial ends each in just the same place" {
  set_time_limit(5m)
  (breed, track) = (each(Breed.all), order_for(each(Breed.all)).answer)
  (trips, began_at) = first_trips(Factory(breed, track, 1, feed: :five))
  var trial = Trial(breed, Setup { track, feed: :five })
  trial.time = began_at
  for id, trip in trips { trial.toys[id].body = trip.start }
  trial.run_until(12)
  for id, trip in trips {
    body = trial.toys[id].body
    expect body.at == trip.end?.at and body.angle == trip.end?.angle
    expect (trial.stages[id] is :done(:correct | :wrong)) == trip.was_boxed
  }
}

// Runs a trial, and films each toy after every step that it takes on the track. Also returns the
// times at which the wheel took them.
fn filmed(edit trial: Trial) -> (List<List<Body>>, List<F64>) {
  var films = List.filled(100, List<Body>()), takings = List<F64>()
  while trial.progress() < 100 {
    (ids, time) = (trial.marching(), trial.time)
    trial.step()
    for id in ids { films[id].push(trial.toys[id].body) }
    if trial.stages.get(takings.size) == :on_wheel { takings.push(time) }
  }

  (films, takings)
}

// The column in which a film belongs. An obstacle's stretch runs from 38 mm before it until the toy
// has landed 58 mm beyond it, or has come to the next one's.
fn column_of(film: [Body], obstacles: [Obstacle]) -> Int {
  last = film[film.size - 1]
  if last.at.x >= 732.0 {
    return if not last.is_mirrored and last.angle.abs() <= 0.174533 { 0 } else { 1 }
  }

  elsewhere = obstacles.size + 2
  turn = obstacles.find_last_where(met => film.any(body => body.at.x >= F64(met.at - 38)))
    else return elsewhere
  has_landed_beyond = film.any(body => {
    body.at.x >= F64(obstacles[turn].at + 58)
      and body.angle.cos().abs() >= 0.7
      and body.spin.abs() <= 4.0
  })

  if has_landed_beyond { elsewhere } else { turn + 2 }
}

fn expect_report_to_match_film(breed: Breed, track: Track, feed: Feed) -> Report {
  var trial = Trial(breed, Setup { track, feed })
  (films, takings) = filmed(edit trial)
  var counted = List.filled(4, List.filled(track.obstacles.size + 3, 0))
  for film in films {
    counted[Int(film[0].pose())][column_of(film, track.in_order())] += 1
  }

  found = trial.report()
  expect figures(found) == counted and counted.all(row => row.sum() == 25)
  expect takings.size == 100
    and (F64(found.milliseconds) / 1000.0 - (trial.time - takings[0])).abs() < 0.001
  for i in 1..100 { expect takings[i] - takings[i - 1] >= max(feed.seconds, 1.0) }
  found
}

type Cuts = List<Cut> where it.size <= 5

test "on any setup, a trial ends, and every figure agrees with a film of the toys" (
  breed: Breed,
  cuts: Cuts,
  feed: Feed,
) {
  set_time_limit(5m)
  _ = expect_report_to_match_film(breed, track_with(cuts), feed)
}

test "toys that jam in the queue before a notch have fallen elsewhere" {
  set_time_limit(5m)
  track = Track([Obstacle(:ledge, 300, 44), Obstacle(:notch, 660, 20)])
  expect expect_report_to_match_film(:clubtail, track, :full).totals().fell_elsewhere > 0
}
