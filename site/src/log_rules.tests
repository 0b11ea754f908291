import ./report { Tally }
import ./setup { Feed }
import ./track { Obstacle }

// A made-up report of a wiper at `site`. With 25 correct, its rate is 1,500,000 / `milliseconds`.
pub fn report_of(
  site: Int,
  milliseconds: u32,
  wrong: Int = 0,
  correct: Int = 25,
  feed: Feed = :full,
  breed: Breed = :clubtail,
) -> Report {
  rows = [(correct, 0), (0, wrong), (0, 0), (0, 0)].map(((good, bad)) => Tally {
    correct: good,
    wrong: bad,
    fell_at: [25 - good - bad],
    fell_elsewhere: 0,
  })

  Report { breed, obstacles: [Obstacle(:wiper, site, 22)], feed, rows, milliseconds }
}

// Adds a trial and tidies up, as the page does.
fn note(edit entries: List<Entry>, id: Int, found: Report, now: u64 = 0) {
  entries.push(Entry.after(entries, "{id}", now, found))
  gone = spent(entries, found.breed)
  entries.retain(entry => not gone.has(entry))
}

test "rates are compared as they're shown, and on a tie the earlier stands" {
  var entries = List<Entry>()
  for id, milliseconds in [u32(201_000), 199_000] {
    note(edit entries, id, report_of(300 + id, milliseconds))
  }

  expect entries.map(entry => entry.report.shown_rate()) == ["7.5", "7.5"]
  expect record_of(entries, :clubtail)?.id == "0"
  note(edit entries, 2, report_of(302, 198_000))
  expect record_of(entries, :clubtail)?.report.shown_rate() == "7.6"
}

test "a trial with a wrong toy, or with no correct one, is never the record" {
  var entries = List<Entry>()
  note(edit entries, 0, report_of(300, 100_000, wrong: 1))
  note(edit entries, 1, report_of(301, 100_000, correct: 0))
  expect record_of(entries, :clubtail) is none and lines_of(entries, :clubtail).size == 2
}

test "a setup that does worse a second time, as a new browser might make it, keeps its record" {
  var entries = List<Entry>()
  note(edit entries, 0, report_of(300, 200_000))
  note(edit entries, 1, report_of(300, 200_000, wrong: 1))
  expect record_of(entries, :clubtail)?.id == "0"
  expect lines_of(entries, :clubtail).map(line => line.id) == ["1"]
}

type Few = Int where 0 <= it < 6
data Try { site: Few, is_slow_feed: Bool, pace: Few, is_clean: Bool, is_bighead: Bool, clock: u8 }

test "the log agrees with a plain list and a best so far, whatever the clock says" (
  tries: List<Try>,
) {
  var entries = List<Entry>(), lines = List<Report>(), best: Report? = none

  // The log starts full, so that a few more tries push lines out.
  filling = List.filled_by(8, i => report_of(300 + i, 300_000, wrong: i))
  reports = filling + tries.map(
    made => report_of(
      300 + made.site,
      u32(200_000 - made.pace * 1000),
      wrong: if made.is_clean { 0 } else { 1 },
      feed: if made.is_slow_feed { :five } else { :full },
      breed: if made.is_bighead { :bighead } else { :clubtail },
    )
  )
  for id, found in reports {
    note(edit entries, id, found, now: if id < 8 { 0 } else { tries[id - 8].clock })
    if found.breed == :clubtail {
      lines.retain(line => (line.obstacles, line.feed) != (found.obstacles, found.feed))
      lines.insert(0, found)
      lines.truncate(8)
      if found.rows[1].wrong == 0 and found.rate() > (best?.rate() else -1) { best = found }
    }

    expect lines_of(entries, :clubtail).map(line => line.report) == lines
    expect record_of(entries, :clubtail)?.report == best
    expect entries.count(entry => entry.report.breed == :clubtail) <= 9
  }
}
