// Taking back a flick.
part of factory

// Puts a toy back on the track as it was before a flick in this batch. Returns false if it has been
// boxed since, because a toy is only counted once.
pub fn Factory.take_back(edit self, flick: Flick) -> Bool {
  spec before = old self
  claim result == (before.ledger.places[flick.toy] != :box)
  claim if not result { identical(self, before) }

  // It never changes the setup, the clock, the shelf or a card.
  claim identical((@track, @feed), (before.track, before.feed))
  claim identical((@time, @batch_seconds()), (before.time, before.batch_seconds()))
  claim identical((@ledger.boxes, @ledger.correct), (before.ledger.boxes, before.ledger.correct))
  claim @gauges.has_cards_of(before.gauges)

  // The toy is just as it was, apart from its height if the track has changed.
  claim if result {
    (now, was) = (@toys[flick.toy].body, flick.body)
    @ledger.places[flick.toy] == :track
      and identical(now, Body { ..was, at: vec(was.at.x, now.at.y) })
      and (@track != flick.track or identical(now, was))
  }

  // Each other toy is left alone, unless time has brought it into the way.
  claim every id in 0..toy_count {
    if result and id != flick.toy {
      if @time != flick.time and before.is_in_way(id, @toys[flick.toy].body) {
        is_shaken_off(before, self, id)
      } else {
        is_left_alone(before, self, id)
      }
    }
  }

  if @ledger.places[flick.toy] == :box { return false }

  // The track can differ, as when the flick came in the middle of a drag.
  var body = flick.body
  if @track != flick.track {
    body.at.y += deck.level_at(@track, body.at.x) - deck.level_at(flick.track, body.at.x)
  }

  @toys[flick.toy].body = body
  @send(flick.toy, :track)
  @gauges.resume(flick.toy, flick.bookmark)

  // If no time has passed, its neighbors are as they were, however hard they were pressing on it.
  if @time != flick.time { @make_way_for(flick.toy) }
  true
}

spec fn is_left_alone(before: Factory, after: Factory, id: ToyId) -> Bool {
  after.ledger.places[id] == before.ledger.places[id] and identical(after.toys[id], before.toys[id])
}

// It falls from where it was, and no card is waiting to count it.
spec fn is_shaken_off(before: Factory, after: Factory, id: ToyId) -> Bool {
  after.ledger.places[id] == :belt
    and identical(after.toys[id].body.at, before.toys[id].body.at)
    and after.gauges.obstacle_met_by(id) is none
}

// Shakes off each toy that this one overlaps. That's no obstacle's doing, so no card counts it.
fn Factory.make_way_for(edit self, returned: ToyId) {
  // This only helps to prove `take_back`.
  claim has_made_way(old self, self, returned, toy_count)

  for id in 0..toy_count {
    invariant has_made_way(old self, self, returned, id)

    if id != returned and @is_in_way(id, @toys[returned].body) {
      @gauges.excuse(id)
      @throw_off(id, :jammed)
    }
  }
}

// The toy on the wheel is about to join the track. The rest pass in front of it or behind it.
fn Factory.is_in_way(self, id: ToyId, body: Body) -> Bool {
  @ledger.places[id] is :track | :feeder
    and physics.are_overlapping(@toys[id].body, body, outline_of(@breed))
}
