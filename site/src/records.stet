// The most stars that each breed has earned, which the browser remembers.
import json { Json }
import storage
import ./breeds { Breed }
import ./orders { Stars }

data Records { stars_by_breed: Map<Text, Stars> = Map() }
Records is Json

live saved = storage.slot("records", Records {})

pub fn stars_of(breed: Breed) -> Stars { @saved.value.stars_by_breed.get(breed.name) else 0 }

pub fn note(breed: Breed, stars: Stars) {
  if stars > stars_of(breed) { @saved.change(it => it.stars_by_breed[breed.name] = stars) }
}

pub fn star_row(stars: Stars) -> Text { "★".repeat(stars) + "☆".repeat(3 - stars) }
