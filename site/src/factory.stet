// The whole machine, and what's promised of it as it runs and as its setup is changed.
//
// README.md relies on the claims here and in the parts batches, flicks and take_back. Those in
// works only help a proof, and proofs/factory has the words that they use.
import random { Rng }
import ./body { Body }
import ./breeds { Breed, outline_of }
import ./deck { exit }
import ./gauges { Bookmark, Gauge, Gauges }
import ./geometry { Vec, vec }
import ./hopper { Dealer }
import ./ledger { Boxed, Ledger, Place, ToyId, toy_count }
import ./physics { Surface, step_seconds }
import ./proofs/tolerance { marches_within, over_tolerance, under_tolerance }
import ./setup { Feed }
import ./shelf
import ./toy { Mishap, Toy }
import ./track { Obstacle, Track }
import ./way_back

part factory/batches, factory/flicks, factory/take_back, factory/works, proofs/factory

// Batches are numbered from 0, and this `batch` began at the time `began_at`. Once it has a
// `ships_at`, no more toys join it. The wheel last took a toy at the time `taken_at`.
pub type Factory {
  pub readonly breed: Breed,
  pub readonly track: Track,
  pub readonly feed: Feed,
  pub readonly ledger: Ledger = Ledger(),
  pub readonly gauges: Gauges = Gauges(),
  pub readonly toys: List<Toy>,
  pub readonly time: F64 = 0.0,
  pub readonly batch: Int = 0,
  began_at: F64 = 0.0,
  pub readonly ships_at: F64? = none,
  taken_at: F64? = none,
  dealer: Dealer = Dealer(),
  rng: Rng,
}
  claim @toys.size == toy_count
  // What the ledger has scored is the toy's simulated body, which stays as it was at the exit.
  claim every boxed in @ledger.boxes { is_record_of(boxed, @toys[boxed.toy].body) }
  // A full shelf is always due to leave.
  claim if @ledger.is_full() { @ships_at is not none }

spec fn is_record_of(boxed: Boxed, body: Body) -> Bool {
  identical(boxed.angle, body.angle) and boxed.is_mirrored == body.is_mirrored and body.at.x >= exit
}

// How many of the toys in these boxes face forward, and are within this angle of level.
spec fn count_marching(boxes: [Boxed], toys: [Toy], radians: F64) -> Int {
  boxes.count(boxed => toys.get(boxed.toy) is some(held) and marches_within(held.body, radians))
}

// Whatever has been done to a factory, its score is the number of boxed toys whose bodies are
// right.
pub proof fn score_follows_the_bodies(factory: Factory) {
  claim count_marching(factory.ledger.boxes, factory.toys, under_tolerance)
    <= factory.ledger.correct
    <= count_marching(factory.ledger.boxes, factory.toys, over_tolerance)
}

pub fn Factory.new(breed: Breed, take track: Track, seed: Int, feed: Feed = :full) -> Factory {
  claim identical(result.ledger, Ledger()) and result.ships_at is none

  var rng = random.new(seed), toys = List<Toy>()
  for id in 0..toy_count { toys.push(Toy(hopper.poured(id, edit rng), 0.0)) }
  Factory { breed, track, feed, toys, rng }
}

// Whether two bodies are as far along, and are turned the same way.
spec fn is_judged_alike(a: Body, b: Body) -> Bool {
  identical((a.at.x, a.angle, a.is_mirrored), (b.at.x, b.angle, b.is_mirrored))
}

// Changes the track while it runs. The toys that are on it go up or down with the deck.
pub fn Factory.refit(edit self, take track: Track) {
  claim identical(self, Factory { ..old self, track: old track, toys: @toys })
  claim every id in 0..toy_count { is_judged_alike(@toys[id].body, old @toys[id].body) }

  for id in @ledger.toys_in(:track) {
    edit at = @toys[id].body.at
    at.y += deck.level_at(track, at.x) - deck.level_at(@track, at.x)
  }

  @track = track
}

pub fn Factory.set_feed(edit self, feed: Feed) {
  claim identical(self, Factory { ..old self, feed })

  @feed = feed
}

// The figures on an obstacle's card, at the present feed.
pub fn Factory.card(self, obstacle: Obstacle) -> Gauge { @gauges.of(obstacle, @feed) }

pub fn Factory.run_for(edit self, seconds: F64) {
  for _ in 0..(seconds / step_seconds).round().to_int_clamped() { @step() }
}

// Whether a step took this toy along the track from short of the exit to the exit, or beyond it.
spec fn has_crossed(before: Factory, after: Factory, id: ToyId) -> Bool {
  before.ledger.places[id] == :track
    and before.toys[id].body.at.x < exit <= after.toys[id].body.at.x
}

spec fn is_newly_boxed(before: Factory, after: Factory, id: ToyId) -> Bool {
  before.ledger.places[id] != :box and after.ledger.places[id] == :box
}

spec fn is_newly_taken(before: Factory, after: Factory, id: ToyId) -> Bool {
  before.ledger.places[id] != :feeder and after.ledger.places[id] == :feeder
}

// This doesn't go by the feeds' table, so as to check it. After Full, they count up from 2.5 s.
spec fn has_waited(factory: Factory, time: F64) -> Bool {
  last = factory.taken_at else return true
  factory.feed == :full or time - last >= 2.0 + F64(Int(factory.feed)) / 2.0
}

pub fn Factory.step(edit self) {
  spec before = old self

  // A toy is only boxed as it crosses the exit, and never for a shelf that's due to leave.
  claim every id in 0..toy_count {
    if is_newly_boxed(before, self, id) {
      has_crossed(before, self, id) and before.ships_at is none
    }
  }

  // While the shelf takes boxes, no toy gets across unjudged, however fast it's going.
  claim every id in 0..toy_count {
    if has_crossed(before, self, id) and before.ships_at is none {
      @ledger.places[id] == :box or @ledger.is_full()
    }
  }

  // The score only rises for a level, forward toy at the exit, and does rise when one is boxed.
  claim if @ledger.correct > before.ledger.correct {
    any id in 0..toy_count {
      has_crossed(before, self, id) and marches_within(@toys[id].body, over_tolerance)
    }
  }

  claim every id in 0..toy_count {
    if is_newly_boxed(before, self, id) and marches_within(@toys[id].body, under_tolerance) {
      @ledger.correct > before.ledger.correct
    }
  }

  // The boxes stay until their shelf has left, which it only does by itself when it's full.
  claim if before.ships_at is some(time) and @time > time + shelf.shipping_seconds {
    @ledger.boxes.is_empty() and @ships_at is none
  } else {
    @ledger.has_grown_from(before.ledger)
  }

  claim if before.ships_at is none { (@ships_at is not none) == @ledger.is_full() }

  // A batch's number only changes as its shelf leaves.
  claim @batch
    == before.batch + if before.ships_at is not none and @ships_at is none { 1 } else { 0 }

  // Boxes only go by way of `begin_batch`, whose claims say what becomes of each toy.
  claim if before.ships_at is not none and @ships_at is none { Factory.begin_batch called }

  // The machine never changes what the player has built.
  claim identical((@track, @feed), (before.track, before.feed))

  // The wheel only takes a toy once the feed's time has passed since it took the last.
  claim if any id in 0..toy_count { is_newly_taken(before, self, id) } {
    identical(@taken_at, some(@time)) and has_waited(before, @time)
  } else {
    identical(@taken_at, before.taken_at)
  }

  starts = @toys.map(toy => toy.body.at.x)
  @shake_track()
  @simulate(:pile, hopper.glass, step_seconds)
  @simulate(:belt, way_back.belt, step_seconds)
  @guide_toys(starts)
  @load_wheel()
  proof ledger.score_gained(before.ledger, @ledger)

  // A shelf can't leave in the step that fills it.
  prove not (@time > @time + display_seconds + shelf.shipping_seconds)
  if @ships_at is some(time) and @time > time + shelf.shipping_seconds { @begin_batch() }
}
