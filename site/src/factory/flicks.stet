// Finding a toy to flick, and flicking it.
part of factory

// The toy at this point, unless it's boxed or the machine has hold of it.
pub fn Factory.loose_toy_at(self, point: Vec) -> ToyId? {
  loose = [Place.track, :belt, :pile].flat_map(place => @ledger.toys_in(place))
  loose.first_where(id => @toys[id].body.parts(outline_of(@breed)).any(part => part.has(point)))
}

// The toy that's next to cross the exit.
pub fn Factory.leading_toy(self) -> ToyId? {
  coming = @ledger.toys_in(:track).filter(id => @toys[id].body.at.x < exit)
  coming.max_by(id => @toys[id].body.at.x)
}

// A toy as it was just before it was flicked, at this time and on this track.
pub type Flick { toy: ToyId, body: Body, bookmark: Bookmark, track: Track, time: F64 }

// Tosses a toy in the air, with about enough spin to turn it over. If it's on the track, this
// returns what `take_back` needs.
pub fn Factory.flick(edit self, id: ToyId) -> ignorable Flick? {
  claim identical(self, Factory { ..old self, toys: @toys, rng: @rng })
  claim every other in 0..toy_count { is_judged_alike(@toys[other].body, old @toys[other].body) }
  claim (result is not none) == (@ledger.places[id] == :track and not (@toys[id].body.at.y < 0.0))
  claim if result is some(made) {
    made.toy == id
      and identical((made.body, made.track, made.time), (old @toys[id].body, @track, @time))
  }

  // A toy above the top of the factory is left to fall, or enough flicks would clear any wall.
  body = @toys[id].body
  if body.at.y < 0.0 { return none }
  @toys[id].body.velocity = vec(40.0, -250.0)
  @toys[id].body.spin = 6.0 + @rng.float() * 3.0
  if @ledger.places[id] != :track { return none }
  Flick { toy: id, body, bookmark: @gauges.bookmark(id), track: @track, time: @time }
}
