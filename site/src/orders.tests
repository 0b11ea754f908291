import ./factory { Factory }

test stars_for {
  7, 10, 80  => 0
  8, 10, 80  => 1
  11, 10, 80 => 1
  12, 81, 80 => 2
  12, 80, 80 => 3
}

// How many were correct in each batch that's finished in six minutes, and its stars.
fn batches(breed: Breed, track: Track) -> List<(Int, Stars)> {
  var factory = Factory(breed, track, 1), results = List<(Int, Stars)>()
  while factory.time < 360.0 {
    factory.step()
    if factory.ledger.is_full() {
      (correct, seconds) = (factory.ledger.correct, factory.batch_seconds().to_int_clamped())
      results.push((correct, stars_for(correct, seconds, order_for(breed).par)))
      factory.run_for(7.0)
    }
  }

  results
}

test "the foreman's track earns three stars for its own breed, and not even two for another" {
  set_time_limit(10m)
  (breed, made_for) = (each(Breed.all), each(Breed.all))
  results = batches(breed, order_for(made_for).answer)
  if breed == made_for {
    expect results.any(((_, stars)) => stars == 3) and results.all(((correct, _)) => correct >= 10)
  } else {
    expect results.all(((_, stars)) => stars < 2)
  }
}
