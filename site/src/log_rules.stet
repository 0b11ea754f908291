// Which trials a breed's log shows, and which of them is the record.
//
// Each trial is saved by itself and never changed, and the log is worked out from them all. So no
// tab can overwrite another's record, and a tab only throws away a clean trial if it has a better.
import json { Json }
import ./breeds { Breed }
import ./report { Report }

pub const most_lines = 8

// `ended_at` is in milliseconds, and only serves to put the trials in order.
pub data Entry { key id: Text, ended_at: u64, report: Report }
pub Entry is Json

// A trial that has just ended is the newest, even if the device's clock has been put back.
pub fn Entry.after(entries: [Entry], id: Str, now: u64, report: Report) -> Entry {
  claim result.report == report and every earlier in entries { earlier.ended_at < result.ended_at }

  newest = entries.map(entry => entry.ended_at).max() else 0
  Entry { id, ended_at: max(now, newest + 1), report }
}

fn Entry.is_candidate(self, breed: Breed) -> Bool { @report.breed == breed and @report.is_clean() }

fn Entry.beats(self, other: Entry) -> Bool {
  @report.rate() > other.report.rate()
    or @report.rate() == other.report.rate() and @ended_at < other.ended_at
}

pub fn record_of(entries: [Entry], breed: Breed) -> Entry? {
  // It's one of the breed's clean trials, and there's a record whenever there's one of those.
  claim if result is some(best) {
    entries.has(best) and best.report.breed == breed and best.report.is_clean()
  }

  // None has a higher rate, and none with the same rate is earlier.
  claim every entry in entries {
    if entry.report.breed == breed and entry.report.is_clean() {
      result is some(best)
        and best.report.rate() >= entry.report.rate()
        and (best.report.rate() > entry.report.rate() or best.ended_at <= entry.ended_at)
    }
  }

  var leader: Entry? = none
  for entry in entries {
    if not entry.is_candidate(breed) { continue }
    if leader is some(best) and not entry.beats(best) { continue }
    leader = entry
  }

  leader
}

// The breed's last trials, newest first, with only the newest of each setup.
pub fn lines_of(entries: [Entry], breed: Breed) -> List<Entry> {
  var lines = List<Entry>()
  for entry in reverse entries.sorted_by(entry => entry.ended_at) {
    if entry.report.breed != breed or lines.size == most_lines { continue }
    if not lines.any(line => line.report.has_setup_of(entry.report)) { lines.push(entry) }
  }

  lines
}

// The breed's trials that its log no longer needs.
pub fn spent(entries: [Entry], breed: Breed) -> List<Entry> {
  lines = lines_of(entries, breed)
  entries.filter(entry => {
    is_beaten = entries.any(other => other.is_candidate(breed) and other.beats(entry))
    entry.report.breed == breed
      and not lines.has(entry)
      and (is_beaten or not entry.report.is_clean())
  })
}

// Whichever of the trials a tab has heard of, and whichever breed it tidies, it never throws away
// the record of them all.
pub proof fn no_tab_discards_a_record(all: [Entry], heard: [Entry], tidied: Breed, breed: Breed) {
  require every entry in heard { all.has(entry) }
  claim if record_of(all, breed) is some(best) { not spent(heard, tidied).has(best) }
}

// So long as the record is still there, no other trials that come or go can lower its rate.
pub proof fn a_record_never_falls(before: [Entry], after: [Entry], breed: Breed) {
  claim if record_of(before, breed) is some(was) and after.has(was) {
    record_of(after, breed) is some(now) and now.report.rate() >= was.report.rate()
  }
}
