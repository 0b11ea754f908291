// Runs one trial at a time, shows its progress, and saves and announces its report.
import worker
import ./breeds { Breed }
import ./dialogs
import ./notices
import ./orders { order_for }
import ./report { Report, trial_size }
import ./saves
import ./setup { Setup }
import ./trial_machine { Trial }

// Progress is shown each time that this many more toys have met their fates.
const toys_a_turn = 2

pub data Progress { breed: Breed, toys: Int = 0 }
var latest_progress: Progress? = none
pub live progress: Progress? = if run.running { @latest_progress } else { none }

// The trial runs in a worker, which has its own copy of the setup and can reach nothing else.
pub action run(breed: Breed, setup: Setup) {
  skip if running

  @latest_progress = Progress { breed }
  var kept = await worker.keep(() => Trial(breed, setup))
    else return notices.say(:failed_trial, "The trial couldn't start. Try reloading the page.")
  for toys in toys_a_turn..=trial_size by toys_a_turn {
    await kept.run((edit it) => it.run_until(toys))
    @latest_progress = Progress { breed, toys }
  }

  found = await kept.run((edit it) => it.report())
  entry = saves.keep_trial(found)
  announce(found, saves.record_of(found.breed) == entry)
}

pub fn cancel() { run.stop() }

// Play goes on, so the report is only offered.
action announce(found: Report, is_record: Bool) {
  restart if running

  cheer = if is_record { " That's a record!" } else { "" }
  words = "{order_for(found.breed).title}'s trial: {found.summary()}.{cheer}"
  if await notices.offer(:trial, words, "Report") { dialogs.open_report(found) }
}
