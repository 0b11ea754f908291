// What the browser remembers of each breed: its setup, and the most stars that it has earned.
import json { Json }
import storage
import ./breeds { Breed }
import ./orders { Stars }
import ./setup { Feed, Setup }
import ./track { Obstacle, Track }

data Records { stars_by_breed: Map<Text, Stars> = Map() }
Records is Json

fn Records.note(edit self, breed: Breed, stars: Stars) {
  // These stars are kept, and no breed loses any.
  claim @stars_by_breed.get(breed.name) is some(best) and best >= stars
  claim every name, had in old @stars_by_breed { (@stars_by_breed.get(name) else 0) >= had }

  @stars_by_breed[breed.name] = max(stars, @stars_by_breed.get(breed.name) else 0)
}

live saved = storage.slot("records", Records {})

pub fn stars_of(breed: Breed) -> Stars { @saved.value.stars_by_breed.get(breed.name) else 0 }

pub fn note(breed: Breed, stars: Stars) {
  if stars > stars_of(breed) { @saved.change(it => it.note(breed, stars)) }
}

pub fn star_row(stars: Stars) -> Text { "★".repeat(stars) + "☆".repeat(3 - stars) }

data Tracks {
  obstacles_by_breed: Map<Text, List<Obstacle>> = Map(),
  feeds_by_breed: Map<Text, Feed> = Map(),
}

Tracks is Json

// `on.outside_change` runs when another tab has changed a setup. If this tab hadn't yet heard of
// that, it runs in the middle of `keep`.
pub helper setups(on.outside_change) {
  live slot = storage.slot("tracks", Tracks {}, on.outside_change: on.outside_change())

  // A track that was saved before there were feeds has none.
  pub fn of(breed: Breed) -> Setup? {
    Setup {
      track: Track(try @slot.value.obstacles_by_breed.get(breed.name)),
      feed: @slot.value.feeds_by_breed.get(breed.name) else :full,
    }
  }

  pub fn keep(breed: Breed, setup: Setup) {
    @slot.change(it => {
      it.obstacles_by_breed[breed.name] = setup.track.obstacles.values()
      it.feeds_by_breed[breed.name] = setup.feed
    })
  }
}
