// The words in which the helpers of `Factory.step` and `take_back` say what their proofs need.
part of factory

// What `guide_toys` has done, once it has dealt with the first `done` toys.
spec fn has_guided(before: Factory, after: Factory, starts: [F64], done: Int) -> Bool {
  require starts.size == toy_count

  due = departure_if_full(after)
  keeps_settings(before, after)
    and identical(after.ships_at, if before.ships_at is none { due } else { before.ships_at })
    and after.ledger.has_grown_from(before.ledger)
    and every id in 0..toy_count {
      (was, now) = (before.ledger.places[id], after.ledger.places[id])
      is_due = id < done and is_due_a_box(before, id, starts[id])
      (id < done or now == was)
        and only_leaves_wheel(was, now)
        and (was != :track or is_judged_alike(after.toys[id].body, before.toys[id].body))
        and if is_due {
          now == :box or after.ledger.is_full()
        } else {
          (now == :box) == (was == :box)
        }
    }
}

// What `guide` does. It leaves the other toys alone, and boxes this one just if that's due.
spec fn has_guided_toy(before: Factory, after: Factory, id: ToyId, last_x: F64) -> Bool {
  (was, now) = (before.ledger.places[id], after.ledger.places[id])
  spares_others = every other in 0..toy_count {
    other == id
      or after.ledger.places[other] == before.ledger.places[other]
        and identical(after.toys[other], before.toys[other])
  }

  spares_others
    and only_leaves_wheel(was, now)
    and keeps_settings(before, after)
    and after.ledger.has_grown_from(before.ledger)
    and (was != :track or is_judged_alike(after.toys[id].body, before.toys[id].body))
    and if is_due_a_box(before, id, last_x) {
      now == :box and identical(after.ships_at, departure_if_full(after))
    } else {
      identical((after.ledger.boxes, after.ships_at), (before.ledger.boxes, before.ships_at))
        and (now == :box) == (was == :box)
    }
}

spec fn keeps_settings(before: Factory, after: Factory) -> Bool {
  identical((after.time, after.batch, after.track), (before.time, before.batch, before.track))
    and identical((after.feed, after.taken_at), (before.feed, before.taken_at))
}

// Guiding puts no toy on the wheel, and only takes one off it for the track.
spec fn only_leaves_wheel(was: Place, now: Place) -> Bool {
  if was == :feeder { now is :feeder | :track } else { now != :feeder }
}

spec fn departure_if_full(factory: Factory) -> F64? {
  if factory.ledger.is_full() { factory.time + display_seconds } else { none }
}

spec fn is_due_a_box(factory: Factory, id: ToyId, last_x: F64) -> Bool {
  factory.ships_at is none
    and factory.ledger.places[id] == :track
    and last_x < exit <= factory.toys[id].body.at.x
}

// What `make_way_for` has done, once it has dealt with the first `done` toys.
spec fn has_made_way(before: Factory, after: Factory, returned: ToyId, done: Int) -> Bool {
  keeps_settings(before, after)
    and identical((after.breed, after.began_at), (before.breed, before.began_at))
    and identical(
      (after.ledger.boxes, after.ledger.correct),
      (before.ledger.boxes, before.ledger.correct),
    )
    and after.gauges.has_cards_of(before.gauges)
    and every id in 0..toy_count {
      if id < done and id != returned and before.is_in_way(id, before.toys[returned].body) {
        is_shaken_off(before, after, id)
      } else {
        is_left_alone(before, after, id)
      }
    }
}
