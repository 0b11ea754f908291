// The trial that's under way, and those that the browser remembers.
import page
import storage
import worker
import ./breeds { Breed }
import ./dialogs
import ./logbook { Entry }
import ./messages
import ./orders { order_for }
import ./report { Report, trial_size }
import ./setup { Setup }
import ./trial { Trial }

// Progress is shown each time that this many more toys have met their fates.
const toys_a_turn = 2

live saved = storage.records<Entry>("trials")

// They're sorted so that all tabs break a tie alike.
live entries = @saved.all.values().sorted_by(entry => entry.id)

pub fn record_of(breed: Breed) -> Entry? { logbook.record_of(@entries, breed) }
pub fn lines_of(breed: Breed) -> List<Entry> { logbook.lines_of(@entries, breed) }

pub data Progress { breed: Breed, toys: Int = 0 }
var latest_progress: Progress? = none
pub live progress: Progress? = if run.running { @latest_progress } else { none }

// The trial runs in a worker, which has its own copy of the setup and can reach nothing else.
pub action run(breed: Breed, setup: Setup) {
  skip if running

  @latest_progress = Progress { breed }
  var kept = await worker.keep(() => Trial(breed, setup))
    else return messages.say(:failed_trial, "The trial couldn't start. Try reloading the page.")
  for toys in toys_a_turn..=trial_size by toys_a_turn {
    await kept.run((edit it) => it.run_until(toys))
    @latest_progress = Progress { breed, toys }
  }

  note(await kept.run((edit it) => it.report()))
}

pub fn cancel() { run.stop() }

fn note(found: Report) {
  // A trial that couldn't be saved mustn't displace a record that was.
  if @saved.is_saved {
    for entry in logbook.spent(@entries, found.breed) { @saved.remove(entry.id) }
  }

  entry = Entry.after(@entries, page.uuid(), u64(max(Clock.now().ms(), 0)), found)
  @saved.set(entry.id, entry)
  announce(found, record_of(found.breed) == entry)
}

// Play goes on, so the report is only offered.
action announce(found: Report, is_record: Bool) {
  restart if running

  cheer = if is_record { " That's a record!" } else { "" }
  words = "{order_for(found.breed).title}'s trial: {found.summary()}.{cheer}"
  if await messages.offer(:trial, words, "Report") { dialogs.open_report(found) }
}
