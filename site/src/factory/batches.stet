// A batch's clock, shipping its shelf, and beginning the next.
part of factory

// How long the batch has taken so far, or took to fill its last box.
pub fn Factory.batch_seconds(self) -> F64 {
  if @ledger.is_full() and @ledger.boxes.last() is some(last) {
    return @toys[last.toy].arrived - @began_at
  }

  @time - @began_at
}

// Sends the boxes away without waiting for the shelf to fill.
pub fn Factory.ship_now(edit self) {
  claim identical(self, Factory { ..old self, ships_at: @ships_at })
  claim @ships_at is some(time) and not (time > @time)

  // Pressing it again doesn't hold back a shelf that's already leaving.
  claim if old @ships_at is some(time) and time <= @time { @ships_at == time }

  @ships_at = min(@ships_at else @time, @time)
}

// A new batch has a new ledger. It has the toys that were left over, and a new one from the duct
// for each that was shipped.
fn Factory.begin_batch(edit self) {
  claim @ledger.boxes.is_empty() and @ledger.correct == 0 and @batch == old @batch + 1
  claim @ships_at is none and identical((@began_at, @time), (old @time, old @time))
  claim identical((@track, @gauges), (old @track, old @gauges))
  claim identical((@feed, @taken_at), (old @feed, old @taken_at))
  claim every id in 0..toy_count {
    if old @ledger.places[id] == :box {
      @ledger.places[id] == :pile and hopper.is_in_duct(@toys[id].body)
    } else {
      @ledger.places[id] == old @ledger.places[id] and identical(@toys[id], old @toys[id])
    }
  }

  last_batch = replace(edit @ledger, Ledger())
  for id in 0..toy_count { @ledger.move(id, last_batch.places[id]) }
  for turn, boxed in last_batch.boxes {
    @toys[boxed.toy] = Toy(hopper.poured(turn, edit @rng), @time)
  }

  (@batch, @began_at, @ships_at) = (@batch + 1, @time, none)
}
