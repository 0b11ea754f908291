// The whole machine. It takes each toy from place to place, as the ledger allows.
import random { Rng }
import ./body { Body }
import ./breeds { Breed, outline_of }
import ./deck { exit }
import ./gauges { Bookmark, Gauge, Gauges }
import ./geometry { Vec, vec }
import ./hopper { Dealer }
import ./ledger { Boxed, Ledger, Place, ToyId, toy_count }
import ./physics { Surface, step_seconds }
import ./proofs/tolerance { marches_within, over_tolerance, under_tolerance }
import ./setup { Feed }
import ./shelf
import ./toy { Mishap, Toy }
import ./track { Obstacle, Track }
import ./way_back

part proofs/factory

// How long a full shelf is left to be admired, from when its last box was filled.
const display_seconds = 4.5

// Batches are numbered from 0, and this `batch` began at the time `began_at`. Once it has a
// `ships_at`, no more toys join it. The wheel last took a toy at the time `taken_at`.
pub type Factory {
  pub readonly breed: Breed,
  pub readonly track: Track,
  pub readonly feed: Feed,
  pub readonly ledger: Ledger = Ledger(),
  pub readonly gauges: Gauges = Gauges(),
  pub readonly toys: List<Toy>,
  pub readonly time: F64 = 0.0,
  pub readonly batch: Int = 0,
  began_at: F64 = 0.0,
  pub readonly ships_at: F64? = none,
  taken_at: F64? = none,
  dealer: Dealer = Dealer(),
  rng: Rng,
}
  claim @toys.size == toy_count
  // What the ledger has scored is the toy's simulated body, which stays as it was at the exit.
  claim every boxed in @ledger.boxes { is_record_of(boxed, @toys[boxed.toy].body) }
  // A full shelf is always due to leave.
  claim if @ledger.is_full() { @ships_at is not none }

spec fn is_record_of(boxed: Boxed, body: Body) -> Bool {
  identical(boxed.angle, body.angle) and boxed.is_mirrored == body.is_mirrored and body.at.x >= exit
}

// How many of the toys in these boxes face forward, and are within this angle of level.
spec fn count_marching(boxes: [Boxed], toys: [Toy], radians: F64) -> Int {
  boxes.count(boxed => toys.get(boxed.toy) is some(held) and marches_within(held.body, radians))
}

// Whatever has been done to a factory, its score is the number of boxed toys whose bodies are
// right.
pub proof fn score_follows_the_bodies(factory: Factory) {
  claim count_marching(factory.ledger.boxes, factory.toys, under_tolerance)
    <= factory.ledger.correct
    <= count_marching(factory.ledger.boxes, factory.toys, over_tolerance)
}

pub fn Factory.new(breed: Breed, take track: Track, seed: Int, feed: Feed = :full) -> Factory {
  claim identical(result.ledger, Ledger()) and result.ships_at is none

  var rng = random.new(seed), toys = List<Toy>()
  for id in 0..toy_count { toys.push(Toy(hopper.poured(id, edit rng), 0.0)) }
  Factory { breed, track, feed, toys, rng }
}

// Whether two bodies are as far along, and are turned the same way.
spec fn is_judged_alike(a: Body, b: Body) -> Bool {
  identical((a.at.x, a.angle, a.is_mirrored), (b.at.x, b.angle, b.is_mirrored))
}

// Changes the track while it runs. The toys that are on it go up or down with the deck.
pub fn Factory.refit(edit self, take track: Track) {
  claim identical(self, Factory { ..old self, track: old track, toys: @toys })
  claim every id in 0..toy_count { is_judged_alike(@toys[id].body, old @toys[id].body) }

  for id in @ledger.toys_in(:track) {
    edit at = @toys[id].body.at
    at.y += deck.level_at(track, at.x) - deck.level_at(@track, at.x)
  }

  @track = track
}

pub fn Factory.set_feed(edit self, feed: Feed) {
  claim identical(self, Factory { ..old self, feed })

  @feed = feed
}

// The figures on an obstacle's card, at the present feed.
pub fn Factory.card(self, obstacle: Obstacle) -> Gauge { @gauges.of(obstacle, @feed) }

// The toy at this point, unless it's boxed or the machine has hold of it.
pub fn Factory.loose_toy_at(self, point: Vec) -> ToyId? {
  loose = [Place.track, :belt, :pile].flat_map(place => @ledger.toys_in(place))
  loose.first_where(id => @toys[id].body.parts(outline_of(@breed)).any(part => part.has(point)))
}

// The toy that's next to cross the exit.
pub fn Factory.leading_toy(self) -> ToyId? {
  coming = @ledger.toys_in(:track).filter(id => @toys[id].body.at.x < exit)
  coming.max_by(id => @toys[id].body.at.x)
}

// A toy as it was just before it was flicked, at this time and on this track.
pub type Flick { toy: ToyId, body: Body, bookmark: Bookmark, track: Track, time: F64 }

// Tosses a toy in the air, with about enough spin to turn it over. If it's on the track, this
// returns what `take_back` needs.
pub fn Factory.flick(edit self, id: ToyId) -> ignorable Flick? {
  claim identical(self, Factory { ..old self, toys: @toys, rng: @rng })
  claim every other in 0..toy_count { is_judged_alike(@toys[other].body, old @toys[other].body) }
  claim (result is not none) == (@ledger.places[id] == :track and not (@toys[id].body.at.y < 0.0))
  claim if result is some(made) {
    made.toy == id
      and identical((made.body, made.track, made.time), (old @toys[id].body, @track, @time))
  }

  // A toy above the top of the factory is left to fall, or enough flicks would clear any wall.
  body = @toys[id].body
  if body.at.y < 0.0 { return none }
  @toys[id].body.velocity = vec(40.0, -250.0)
  @toys[id].body.spin = 6.0 + @rng.float() * 3.0
  if @ledger.places[id] != :track { return none }
  Flick { toy: id, body, bookmark: @gauges.bookmark(id), track: @track, time: @time }
}

// Puts a toy back on the track as it was before a flick in this batch. Returns false if it has been
// boxed since, because a toy is only counted once.
pub fn Factory.take_back(edit self, flick: Flick) -> Bool {
  spec before = old self
  claim result == (before.ledger.places[flick.toy] != :box)
  claim if not result { identical(self, before) }

  // It never changes the setup, the clock, the shelf or a card.
  claim identical((@track, @feed), (before.track, before.feed))
  claim identical((@time, @batch_seconds()), (before.time, before.batch_seconds()))
  claim identical((@ledger.boxes, @ledger.correct), (before.ledger.boxes, before.ledger.correct))
  claim @gauges.has_cards_of(before.gauges)

  // The toy is just as it was, apart from its height if the track has changed.
  claim if result {
    (now, was) = (@toys[flick.toy].body, flick.body)
    @ledger.places[flick.toy] == :track
      and identical(now, Body { ..was, at: vec(was.at.x, now.at.y) })
      and (@track != flick.track or identical(now, was))
  }

  // Each other toy is left alone, unless time has brought it into the way.
  claim every id in 0..toy_count {
    if result and id != flick.toy {
      if @time != flick.time and before.is_in_way(id, @toys[flick.toy].body) {
        is_shaken_off(before, self, id)
      } else {
        is_left_alone(before, self, id)
      }
    }
  }

  if @ledger.places[flick.toy] == :box { return false }

  // The track can differ, as when the flick came in the middle of a drag.
  var body = flick.body
  if @track != flick.track {
    body.at.y += deck.level_at(@track, body.at.x) - deck.level_at(flick.track, body.at.x)
  }

  @toys[flick.toy].body = body
  @send(flick.toy, :track)
  @gauges.resume(flick.toy, flick.bookmark)

  // If no time has passed, its neighbors are as they were, however hard they were pressing on it.
  if @time != flick.time { @make_way_for(flick.toy) }
  true
}

spec fn is_left_alone(before: Factory, after: Factory, id: ToyId) -> Bool {
  after.ledger.places[id] == before.ledger.places[id] and identical(after.toys[id], before.toys[id])
}

// It falls from where it was, and no card is waiting to count it.
spec fn is_shaken_off(before: Factory, after: Factory, id: ToyId) -> Bool {
  after.ledger.places[id] == :belt
    and identical(after.toys[id].body.at, before.toys[id].body.at)
    and after.gauges.obstacle_met_by(id) is none
}

// Shakes off each toy that this one overlaps. That's no obstacle's doing, so no card counts it.
fn Factory.make_way_for(edit self, returned: ToyId) {
  claim has_made_way(old self, self, returned, toy_count)

  for id in 0..toy_count {
    invariant has_made_way(old self, self, returned, id)

    if id != returned and @is_in_way(id, @toys[returned].body) {
      @gauges.excuse(id)
      @throw_off(id, :jammed)
    }
  }
}

// The toy on the wheel is about to join the track. The rest pass in front of it or behind it.
fn Factory.is_in_way(self, id: ToyId, body: Body) -> Bool {
  @ledger.places[id] is :track | :feeder
    and physics.are_overlapping(@toys[id].body, body, outline_of(@breed))
}

pub fn Factory.run_for(edit self, seconds: F64) {
  for _ in 0..(seconds / step_seconds).round().to_int_clamped() { @step() }
}

// Whether a step took this toy along the track from short of the exit to the exit, or beyond it.
spec fn has_crossed(before: Factory, after: Factory, id: ToyId) -> Bool {
  before.ledger.places[id] == :track
    and before.toys[id].body.at.x < exit <= after.toys[id].body.at.x
}

spec fn is_newly_boxed(before: Factory, after: Factory, id: ToyId) -> Bool {
  before.ledger.places[id] != :box and after.ledger.places[id] == :box
}

spec fn is_newly_taken(before: Factory, after: Factory, id: ToyId) -> Bool {
  before.ledger.places[id] != :feeder and after.ledger.places[id] == :feeder
}

// This doesn't go by the feeds' table, so as to check it. After Full, they count up from 2.5 s.
spec fn has_waited(factory: Factory, time: F64) -> Bool {
  last = factory.taken_at else return true
  factory.feed == :full or time - last >= 2.0 + F64(Int(factory.feed)) / 2.0
}

pub fn Factory.step(edit self) {
  spec before = old self

  // A toy is only boxed as it crosses the exit, and never for a shelf that's due to leave.
  claim every id in 0..toy_count {
    if is_newly_boxed(before, self, id) {
      has_crossed(before, self, id) and before.ships_at is none
    }
  }

  // While the shelf takes boxes, no toy gets across unjudged, however fast it's going.
  claim every id in 0..toy_count {
    if has_crossed(before, self, id) and before.ships_at is none {
      @ledger.places[id] == :box or @ledger.is_full()
    }
  }

  // The score only rises for a level, forward toy at the exit, and does rise when one is boxed.
  claim if @ledger.correct > before.ledger.correct {
    any id in 0..toy_count {
      has_crossed(before, self, id) and marches_within(@toys[id].body, over_tolerance)
    }
  }

  claim every id in 0..toy_count {
    if is_newly_boxed(before, self, id) and marches_within(@toys[id].body, under_tolerance) {
      @ledger.correct > before.ledger.correct
    }
  }

  // The boxes stay until their shelf has left, which it only does by itself when it's full.
  claim if before.ships_at is some(time) and @time > time + shelf.shipping_seconds {
    @ledger.boxes.is_empty() and @ships_at is none
  } else {
    @ledger.has_grown_from(before.ledger)
  }

  claim if before.ships_at is none { (@ships_at is not none) == @ledger.is_full() }

  // Boxes only go by way of `begin_batch`, whose claims say what becomes of each toy.
  claim if before.ships_at is not none and @ships_at is none { Factory.begin_batch called }

  // The machine never changes what the player has built.
  claim identical((@track, @feed), (before.track, before.feed))

  // The wheel only takes a toy once the feed's time has passed since it took the last.
  claim if any id in 0..toy_count { is_newly_taken(before, self, id) } {
    identical(@taken_at, some(@time)) and has_waited(before, @time)
  } else {
    identical(@taken_at, before.taken_at)
  }

  starts = @toys.map(toy => toy.body.at.x)
  @shake_track()
  @simulate(:pile, hopper.glass, step_seconds)
  @simulate(:belt, way_back.belt, step_seconds)
  @guide_toys(starts)
  @load_wheel()
  proof ledger.score_gained(before.ledger, @ledger)

  // A shelf can't leave in the step that fills it.
  prove not (@time > @time + display_seconds + shelf.shipping_seconds)
  if @ships_at is some(time) and @time > time + shelf.shipping_seconds { @begin_batch() }
}

fn Factory.shake_track(edit self) {
  claim identical(self, Factory { ..old self, toys: @toys, time: @time })

  ids = @ledger.toys_in(:track)
  var bodies = ids.map(id => @toys[id].body)
  deck.carry(edit bodies, @breed, @track, edit @time)
  for i, id in ids { @toys[id].body = bodies[i] }
}

// Toys only bump into others that are in the same place.
fn Factory.simulate(edit self, place: Place, surface: Surface, seconds: F64) {
  proved require place != :box
  claim identical(self, Factory { ..old self, toys: @toys })

  ids = @ledger.toys_in(place)
  var bodies = ids.map(id => @toys[id].body)
  physics.step(edit bodies, outline_of(@breed), surface, seconds)
  for i, id in ids { @toys[id].body = bodies[i] }
}

fn Factory.send(edit self, id: ToyId, to: Place) {
  @ledger.move(id, to)
  @toys[id] = Toy(@toys[id].body, @time)
}

// The wheel takes the lowest toy of the pile, once the last one is out of its way and the feed
// allows.
fn Factory.load_wheel(edit self) {
  claim identical((@ledger.boxes, @ships_at, @time), (old @ledger.boxes, old @ships_at, old @time))
  claim identical((@track, @feed), (old @track, old @feed))
  claim if any id in 0..toy_count { is_newly_taken(old self, self, id) } {
    identical(@taken_at, some(@time)) and has_waited(old self, @time)
  } else {
    identical(@taken_at, old @taken_at)
  }

  claim every id in 0..toy_count {
    identical(@toys[id].body, old @toys[id].body)
      and (@ledger.places[id] == :box) == (old @ledger.places[id] == :box)
      and (old @ledger.places[id] == :pile or @ledger.places[id] == old @ledger.places[id])
  }

  if @ledger.places.has(:feeder) or not @feed.is_due(@taken_at, @time) { return }
  if @ledger.toys_in(:track).any(id => hopper.blocks_wheel(@toys[id].body)) { return }
  lowest = @ledger.toys_in(:pile).max_by(id => @toys[id].body.at.y) else return
  if @toys[lowest].body.at.y < hopper.shoulder - 30.0 { return }
  @dealer.deal(edit @rng)
  @send(lowest, :feeder)
  @gauges.note_fed(lowest, @feed)
  @taken_at = @time
}

fn Factory.guide_toys(edit self, starts: [F64]) {
  proved require starts.size == toy_count
  claim has_guided(old self, self, starts, toy_count)

  for id in 0..toy_count {
    invariant has_guided(old self, self, starts, id)

    @guide(id, starts[id])
  }
}

// Carries a toy if the machine is holding it, and sends it on when it's done with its place.
// `last_x` is where it was before this step.
fn Factory.guide(edit self, id: ToyId, last_x: F64) {
  claim has_guided_toy(old self, self, id, last_x)

  (start, seconds) = (@toys[id].arrived_as, @time - @toys[id].arrived)
  match @ledger.places[id] {
    :pile | :box => {}
    :feeder => {
      @toys[id].body = hopper.on_wheel(start, @dealer.dealt, seconds)
      if seconds >= hopper.feeding_seconds { @send(id, :track) }
    }
    :track => @watch_on_track(id, last_x)
    :belt => if way_back.is_at_mouth(@toys[id].body) { @send(id, :tube) }
    :tube => {
      @toys[id].body = way_back.in_tube(start, seconds)
      if seconds >= way_back.tube_seconds { @spit_out(id) }
    }
  }
}

fn Factory.spit_out(edit self, id: ToyId) {
  @toys[id].body.velocity = vec(60.0 + @rng.float() * 220.0, 0.0)
  @toys[id].body.spin = @rng.float() * 10.0
  @send(id, :pile)
}

fn Factory.watch_on_track(edit self, id: ToyId, last_x: F64) {
  proved require @ledger.places[id] == :track
  claim has_guided_toy(old self, self, id, last_x)

  @toys[id].note_headway(@time)
  @gauges.follow(id, @toys[id].body, last_x, @track, @feed, @time)
  if last_x < exit <= @toys[id].body.at.x {
    @gauges.note_past(id, @toys[id].body, @time)
    @pack(id)
  } else if @toys[id].mishap(outline_of(@breed), @track, @time) is some(mishap) {
    @throw_off(id, mishap)
  }
}

fn Factory.throw_off(edit self, id: ToyId, mishap: Mishap) {
  if mishap != :dropped {
    @toys[id].body.velocity = vec(-40.0 - @rng.float() * 30.0, -90.0)
    @toys[id].body.spin = -2.0 - @rng.float() * 5.0
  }

  @gauges.note_fall(id, @time)
  @send(id, :belt)
}

// Between batches there's no box for the toy, so it walks on, off the end of the deck.
fn Factory.pack(edit self, id: ToyId) {
  proved require @toys[id].body.at.x >= exit
  claim @ledger.has_grown_from(old @ledger)

  // A toy is judged by the angle that the physics has given it, and by no other.
  spec actual = old @toys[id].body
  claim if @ledger.correct != old @ledger.correct {
    @ledger.correct == old @ledger.correct + 1
      and -0.1746 < actual.angle < 0.1746
      and not actual.is_mirrored
  }

  if @ships_at is not none { return }
  body = @toys[id].body
  if @ledger.pack(Boxed { toy: id, angle: body.angle, is_mirrored: body.is_mirrored }) {
    @toys[id] = Toy(body, @time)
    if @ledger.is_full() { @ships_at = @time + display_seconds }
  }
}

// How long the batch has taken so far, or took to fill its last box.
pub fn Factory.batch_seconds(self) -> F64 {
  if @ledger.is_full() and @ledger.boxes.last() is some(last) {
    return @toys[last.toy].arrived - @began_at
  }

  @time - @began_at
}

// Sends the boxes away without waiting for the shelf to fill.
pub fn Factory.ship_now(edit self) {
  claim identical(self, Factory { ..old self, ships_at: @ships_at })
  claim @ships_at is some(time) and not (time > @time)

  // Pressing it again doesn't hold back a shelf that's already leaving.
  claim if old @ships_at is some(time) and time <= @time { @ships_at == time }

  @ships_at = min(@ships_at else @time, @time)
}

// A new batch has a new ledger. It has the toys that were left over, and a new one from the duct
// for each that was shipped.
fn Factory.begin_batch(edit self) {
  claim @ledger.boxes.is_empty() and @ledger.correct == 0
  claim @ships_at is none and identical((@began_at, @time), (old @time, old @time))
  claim identical((@track, @gauges), (old @track, old @gauges))
  claim identical((@feed, @taken_at), (old @feed, old @taken_at))
  claim every id in 0..toy_count {
    if old @ledger.places[id] == :box {
      @ledger.places[id] == :pile and hopper.is_in_duct(@toys[id].body)
    } else {
      @ledger.places[id] == old @ledger.places[id] and identical(@toys[id], old @toys[id])
    }
  }

  last_batch = replace(edit @ledger, Ledger())
  for id in 0..toy_count { @ledger.move(id, last_batch.places[id]) }
  for turn, boxed in last_batch.boxes {
    @toys[boxed.toy] = Toy(hopper.poured(turn, edit @rng), @time)
  }

  (@batch, @began_at, @ships_at) = (@batch + 1, @time, none)
}
