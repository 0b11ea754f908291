// What the browser keeps of each breed: its best stars, its setup and its trials. Players' saves
// are already under the keys "records", "tracks" and "trials", so those can't be renamed.
import json { Json }
import page
import storage
import ./breeds { Breed }
import ./log_rules { Entry }
import ./orders { Stars }
import ./report { Report }
import ./setup { Feed, Setup }
import ./track { Obstacle, Track }

data BestStars { stars_by_breed: Map<Text, Stars> = Map() }
BestStars is Json

fn BestStars.note(edit self, breed: Breed, stars: Stars) {
  // These stars are kept, and no breed loses any.
  claim @stars_by_breed.get(breed.name) is some(best) and best >= stars
  claim every name, had in old @stars_by_breed { (@stars_by_breed.get(name) else 0) >= had }

  @stars_by_breed[breed.name] = max(stars, @stars_by_breed.get(breed.name) else 0)
}

live best_stars = storage.slot("records", BestStars {})

pub fn stars_of(breed: Breed) -> Stars { @best_stars.value.stars_by_breed.get(breed.name) else 0 }

pub fn keep_stars(breed: Breed, stars: Stars) {
  if stars > stars_of(breed) { @best_stars.change(it => it.note(breed, stars)) }
}

data Setups {
  obstacles_by_breed: Map<Text, List<Obstacle>> = Map(),
  feeds_by_breed: Map<Text, Feed> = Map(),
}

Setups is Json

// `on.outside_change` runs when another tab has changed a setup. If this tab hadn't yet heard of
// that, it runs in the middle of `keep`.
pub helper setups(on.outside_change) {
  live slot = storage.slot("tracks", Setups {}, on.outside_change: on.outside_change())

  // A track that was saved before there were feeds has none.
  pub fn of(breed: Breed) -> Setup? {
    Setup {
      track: Track(try @slot.value.obstacles_by_breed.get(breed.name)),
      feed: @slot.value.feeds_by_breed.get(breed.name) else :full,
    }
  }

  pub fn keep(breed: Breed, setup: Setup) {
    @slot.change(it => {
      it.obstacles_by_breed[breed.name] = setup.track.obstacles.values()
      it.feeds_by_breed[breed.name] = setup.feed
    })
  }
}

live trials = storage.records<Entry>("trials")

// They're sorted so that all tabs break a tie alike.
live entries = @trials.all.values().sorted_by(entry => entry.id)

pub fn record_of(breed: Breed) -> Entry? { log_rules.record_of(@entries, breed) }
pub fn lines_of(breed: Breed) -> List<Entry> { log_rules.lines_of(@entries, breed) }

// Saves a trial that has just ended, and throws away those that its breed's log no longer needs.
pub fn keep_trial(found: Report) -> Entry {
  // A trial that couldn't be saved mustn't displace a record that was.
  if @trials.is_saved {
    for entry in log_rules.spent(@entries, found.breed) { @trials.remove(entry.id) }
  }

  entry = Entry.after(@entries, page.uuid(), u64(max(Clock.now().ms(), 0)), found)
  @trials.set(entry.id, entry)
  entry
}
