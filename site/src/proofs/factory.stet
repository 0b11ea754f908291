// The words in which `Factory.step`'s helpers say what its proof needs.
part of factory

// What `guide_toys` has done, once it has dealt with the first `done` toys.
spec fn has_guided(before: Factory, after: Factory, starts: [F64], done: Int) -> Bool {
  require starts.size == toy_count

  due = if after.ledger.is_full() { some(before.time + display_seconds) } else { none }
  identical(after.time, before.time)
    and identical(after.ships_at, if before.ships_at is none { due } else { before.ships_at })
    and after.ledger.has_grown_from(before.ledger)
    and every id in 0..toy_count {
      (was, now) = (before.ledger.places[id], after.ledger.places[id])
      is_due = id < done and is_due_a_box(before, id, starts[id])
      (id < done or now == was)
        and (was != :track or is_judged_alike(after.toys[id].body, before.toys[id].body))
        and if is_due {
          now == :box or after.ledger.is_full()
        } else {
          (now == :box) == (was == :box)
        }
    }
}

spec fn is_due_a_box(factory: Factory, id: ToyId, last_x: F64) -> Bool {
  factory.ships_at is none
    and factory.ledger.places[id] == :track
    and last_x < exit <= factory.toys[id].body.at.x
}
