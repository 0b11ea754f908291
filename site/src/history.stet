// Each breed's Undo, and the flicks that go into it.
import ./breeds { Breed }
import ./game
import ./ledger { ToyId }
import ./notices
import ./setup { Setup }
import ./steps { Steps }

var steps_by_breed = Map<Breed, Steps>()

pub live can_undo = @steps_by_breed.get(game.breed)?.can_undo() else false

// It's no step if it leaves the setup as it was.
pub fn note_change(before: Setup, after: Setup) {
  if before != after {
    @steps_by_breed.get_or_insert(game.breed, Steps()).note_change(before)
  }
}

pub fn flick(toy: ToyId) {
  made = game.flick(toy) else return
  @steps_by_breed.get_or_insert(game.breed, Steps()).note_flick(made)
}

pub fn undo() {
  step = @steps_by_breed.get_or_insert(game.breed, Steps()).pop(game.setup) else return
  match step {
    :change(earlier) => game.refit(earlier)
    :flick(made) => if not game.take_back(made) {
      notices.say(:late_undo, "It's too late to take back that flick. The toy is in its box.")
    }
  }
}

// An Undo from before another tab's change would erase that work, whichever breed it's for.
task forget_all {
  restart on game.outside_changes

  @steps_by_breed.clear()
}

// A flick can only be taken back in its own batch.
task forget_flicks {
  restart on game.breed, game.batch

  for _, edit steps in @steps_by_breed { steps.forget_flicks() }
}
