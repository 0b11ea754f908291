// What a step does: it moves the toys, and sends each from place to place as the ledger allows.
// Every claim in this file only helps to prove those of `Factory.step`.
part of factory

// How long a full shelf is left to be admired, from when its last box was filled.
const display_seconds = 4.5

fn Factory.shake_track(edit self) {
  claim identical(self, Factory { ..old self, toys: @toys, time: @time })

  ids = @ledger.toys_in(:track)
  var bodies = ids.map(id => @toys[id].body)
  deck.carry(edit bodies, @breed, @track, edit @time)
  for i, id in ids { @toys[id].body = bodies[i] }
}

// Toys only bump into others that are in the same place.
fn Factory.simulate(edit self, place: Place, surface: Surface, seconds: F64) {
  proved require place != :box
  claim identical(self, Factory { ..old self, toys: @toys })

  ids = @ledger.toys_in(place)
  var bodies = ids.map(id => @toys[id].body)
  physics.step(edit bodies, outline_of(@breed), surface, seconds)
  for i, id in ids { @toys[id].body = bodies[i] }
}

fn Factory.send(edit self, id: ToyId, to: Place) {
  @ledger.move(id, to)
  @toys[id] = Toy(@toys[id].body, @time)
}

// The wheel takes the lowest toy of the pile, once the last one is out of its way and the feed
// allows.
fn Factory.load_wheel(edit self) {
  claim identical((@ledger.boxes, @ships_at, @time), (old @ledger.boxes, old @ships_at, old @time))
  claim identical((@track, @feed, @batch), (old @track, old @feed, old @batch))
  claim if any id in 0..toy_count { is_newly_taken(old self, self, id) } {
    identical(@taken_at, some(@time)) and has_waited(old self, @time)
  } else {
    identical(@taken_at, old @taken_at)
  }

  claim every id in 0..toy_count {
    identical(@toys[id].body, old @toys[id].body)
      and (@ledger.places[id] == :box) == (old @ledger.places[id] == :box)
      and (old @ledger.places[id] == :pile or @ledger.places[id] == old @ledger.places[id])
  }

  if @ledger.places.has(:feeder) or not @feed.is_due(@taken_at, @time) { return }
  if @ledger.toys_in(:track).any(id => hopper.blocks_wheel(@toys[id].body)) { return }
  lowest = @ledger.toys_in(:pile).max_by(id => @toys[id].body.at.y) else return
  if @toys[lowest].body.at.y < hopper.shoulder - 30.0 { return }
  @dealer.deal(edit @rng)
  @send(lowest, :feeder)
  @gauges.note_fed(lowest, @feed)
  @taken_at = @time
}

fn Factory.guide_toys(edit self, starts: [F64]) {
  proved require starts.size == toy_count
  claim has_guided(old self, self, starts, toy_count)

  for id in 0..toy_count {
    invariant has_guided(old self, self, starts, id)

    @guide(id, starts[id])
  }
}

// Carries a toy if the machine is holding it, and sends it on when it's done with its place.
// `last_x` is where it was before this step.
fn Factory.guide(edit self, id: ToyId, last_x: F64) {
  claim has_guided_toy(old self, self, id, last_x)

  (start, seconds) = (@toys[id].arrived_as, @time - @toys[id].arrived)
  match @ledger.places[id] {
    :pile | :box => {}
    :feeder => {
      @toys[id].body = hopper.on_wheel(start, @dealer.dealt, seconds)
      if seconds >= hopper.feeding_seconds { @send(id, :track) }
    }
    :track => @watch_on_track(id, last_x)
    :belt => if way_back.is_at_mouth(@toys[id].body) { @send(id, :tube) }
    :tube => {
      @toys[id].body = way_back.in_tube(start, seconds)
      if seconds >= way_back.tube_seconds { @spit_out(id) }
    }
  }
}

fn Factory.spit_out(edit self, id: ToyId) {
  @toys[id].body.velocity = vec(60.0 + @rng.float() * 220.0, 0.0)
  @toys[id].body.spin = @rng.float() * 10.0
  @send(id, :pile)
}

fn Factory.watch_on_track(edit self, id: ToyId, last_x: F64) {
  proved require @ledger.places[id] == :track
  claim has_guided_toy(old self, self, id, last_x)

  @toys[id].note_headway(@time)
  @gauges.follow(id, @toys[id].body, last_x, @track, @feed, @time)
  if last_x < exit <= @toys[id].body.at.x {
    @gauges.note_past(id, @toys[id].body, @time)
    @pack(id)
  } else if @toys[id].mishap(outline_of(@breed), @track, @time) is some(mishap) {
    @throw_off(id, mishap)
  }
}

fn Factory.throw_off(edit self, id: ToyId, mishap: Mishap) {
  if mishap != :dropped {
    @toys[id].body.velocity = vec(-40.0 - @rng.float() * 30.0, -90.0)
    @toys[id].body.spin = -2.0 - @rng.float() * 5.0
  }

  @gauges.note_fall(id, @time)
  @send(id, :belt)
}

// Between batches there's no box for the toy, so it walks on, off the end of the deck.
fn Factory.pack(edit self, id: ToyId) {
  proved require @toys[id].body.at.x >= exit
  claim @ledger.has_grown_from(old @ledger)

  if @ships_at is not none { return }
  body = @toys[id].body
  if @ledger.pack(Boxed { toy: id, angle: body.angle, is_mirrored: body.is_mirrored }) {
    @toys[id] = Toy(body, @time)
    if @ledger.is_full() { @ships_at = @time + display_seconds }
  }
}
