import ./factory { Factory }

test stars_for {
  7, 10, 80  => 0
  8, 10, 80  => 1
  11, 10, 80 => 1
  12, 81, 80 => 2
  12, 80, 80 => 3
}

// How many were correct in each batch that's finished in this time, and its stars.
fn batches(breed: Breed, track: Track, seed: Int, minutes: F64) -> List<(Int, Stars)> {
  var factory = Factory(breed, track, seed), results = List<(Int, Stars)>()
  while factory.time < minutes * 60.0 {
    factory.step()
    if factory.ledger.is_full() {
      (correct, seconds) = (factory.ledger.correct, factory.batch_seconds().to_int_clamped())
      results.push((correct, stars_for(correct, seconds, order_for(breed).par)))
      factory.run_for(7.0)
    }
  }

  results
}

// This run is a lucky one. The tests after it have what a player can expect.
test "on seed 1, the foreman's track earns three stars for its own breed, and not two for another" {
  set_time_limit(10m)
  (breed, made_for) = (each(Breed.all), each(Breed.all))
  results = batches(breed, order_for(made_for).answer, 1, 6.0)
  if breed == made_for {
    expect results.any(((_, stars)) => stars == 3) and results.all(((correct, _)) => correct >= 10)
  } else {
    expect results.all(((_, stars)) => stars < 2)
  }
}

// A player gets any seed below a million. Bighead has a batch with only 9 correct on 2, 3 and 4,
// and three stars take Clubtail over eight minutes on 0, and Bighead over ten on 274,959.
const seeds = [0, 1, 2, 3, 4, 274_959, 999_999]

fn percent_correct(results: [(Int, Stars)]) -> Int {
  100 * results.sum(((correct, _)) => correct) / (box_count * results.size)
}

test "across seeds, 15 minutes of the foreman's track are mostly correct, and earn three stars" {
  set_time_limit(10m)
  (breed, fewest_batches, least_percent) =
    each((Breed.clubtail, 9, 90), (Breed.dumpling, 15, 100), (Breed.bighead, 15, 85))
  results = batches(breed, order_for(breed).answer, each(seeds), 15.0)
  expect results.size >= fewest_batches and percent_correct(results) >= least_percent
  expect results.all(((_, stars)) => stars >= 1) and results.any(((_, stars)) => stars == 3)
}

test "across seeds, another breed's track does worse than any breed's own, or fills no shelf" {
  set_time_limit(10m)
  (breed, made_for, most_percent) = each<(Breed, Breed, Int?)>(
    (Breed.clubtail, Breed.bighead, some(84)),
    (Breed.clubtail, Breed.dumpling, some(50)),
    (Breed.bighead, Breed.dumpling, some(15)),
    (Breed.bighead, Breed.clubtail, none),
    (Breed.dumpling, Breed.clubtail, none),
    (Breed.dumpling, Breed.bighead, none),
  )

  // On seed 211,607, Clubtail earns three stars on Bighead's track, by luck.
  results = batches(breed, order_for(made_for).answer, each(0, 2, 211_607), 10.0)
  if most_percent is some(most) {
    expect percent_correct(results) <= most
  } else {
    expect results.is_empty()
  }
}
