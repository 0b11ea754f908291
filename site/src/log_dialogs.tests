import test_tabs { BrowserTab, css, open_tab, wait }
import ./looking {
  click_at, finish_trial, open_dumpling, open_factory, pick_breed, pick_feed, run_trial, shown_feed,
  shown_track,
}

with test_tabs

// The pinned record, if there is one, and the lines below it.
fn read_log(tab: BrowserTab) -> (List<Text>, List<Text>) {
  tab.click("Log")
  shown = (tab.texts(css(".pinned .line")), tab.texts(css(".lines .line")))
  tab.press("escape")
  shown
}

// The open report's rate and seconds, and then its rows. This closes it.
fn read_report(tab: BrowserTab) -> List<Text> {
  rows =
    List.filled_by(5, i => tab.texts(css(".report tbody tr:nth-child({i + 1}) > *")).join(" | "))
  shown = tab.texts(css(".verdict")) + [tab.texts(css(".report thead th")).join(" | ")] + rows
  tab.press("escape")
  shown
}

test "the log's line and its report say what became of each pose" {
  set_time_limit(10m)
  tab = open_dumpling()
  pick_feed(tab, "4 s")
  run_trial(tab)
  line = "50 correct, 0 wrong, 7.4 a minute Ledge 31 mm at 300, Wiper 27 mm at 560 · Feed: 4 s"
  (pinned, lines) = read_log(tab)
  expect pinned == [line] and lines == [line]

  tab.press("l")
  tab.click(css(".lines .line"))
  expect read_report(tab) == [
    "7.4 correct toys a minute, over 406.2 s. It's clean.",
    "Fed as | Correct | Wrong | Fell at ledge (300) | Fell at wiper (560) | Fell elsewhere",
    "Marching | 25 | 0 | 0 | 0 | 0",
    "Backward | 0 | 0 | 0 | 25 | 0",
    "On its back, head first | 0 | 0 | 0 | 25 | 0",
    "On its back, tail first | 25 | 0 | 0 | 0 | 0",
    "Total | 50 | 0 | 0 | 50 | 0",
  ]
}

test "a bare track's trial isn't clean, so there's no record" {
  set_time_limit(10m)
  tab = open_tab("/")
  for key in ["c", "x"] { tab.press(key) }
  pick_feed(tab, "5 s")
  run_trial(tab)
  tab.click("Report")
  shown = read_report(tab)
  expect shown[0].ends_with("It isn't clean.") and shown[6] == "Total | 25 | 75 | 0"
  (pinned, lines) = read_log(tab)
  expect pinned.is_empty()
    and lines == ["25 correct, 75 wrong, 3.0 a minute Bare track · Feed: 5 s"]
}

test "a record outlasts eight more trials and a reload, and is fitted as one step to undo" {
  set_time_limit(10m)
  tab = open_dumpling()
  pick_feed(tab, "4 s")
  run_trial(tab)
  pick_feed(tab, "Full")
  run_trial(tab)

  // Without the wiper, no size of ledge is clean.
  for key in ["c", "c", "x", "c", "g"] { tab.press(key) }
  for _ in 0..8 {
    tab.press("w")
    run_trial(tab)
  }

  logged = read_log(tab)
  expect logged.0
    == ["50 correct, 0 wrong, 13.6 a minute Ledge 31 mm at 300, Wiper 27 mm at 560 · Feed: Full"]
  expect logged.1.size == 8
  for i, line in logged.1 {
    expect line.ends_with("minute Ledge {39 - i} mm at 300 · Feed: 2.5 s")
  }

  wait(100ms)
  reopened = open_factory()
  reopened.reload()
  wait(100ms)
  expect reopened.is_visible("Dumpling ☆☆☆ 13.6/min")
  pick_breed(reopened, "Dumpling")
  expect read_log(reopened) == logged
  for _ in 0..2 {
    reopened.click("Log")
    reopened.click(css(".pinned .fit"))
  }

  expect shown_track(reopened) == [(300, "Ledge 31 mm"), (560, "Wiper 27 mm")]
  expect shown_feed(reopened) == "Feed: Full"
  reopened.click("Undo")
  expect shown_track(reopened) == [(300, "Ledge 39 mm")] and shown_feed(reopened) == "Feed: 2.5 s"
  expect reopened.is_disabled("Undo")
}

fn cut(tab: BrowserTab, tool: Str, x: F64) {
  tab.click(tool)
  click_at(tab, x, 330.0)
}

test "the same setup gets the same report and one line, however it was built" {
  set_time_limit(10m)
  tab = open_factory()
  for key in ["c", "x"] { tab.press(key) }
  cut(tab, "Ledge", 300.0)
  cut(tab, "Wiper", 500.0)
  run_trial(tab)
  tab.click("Report")
  first = read_report(tab)

  for key in ["c", "x", "c", "x"] { tab.press(key) }
  cut(tab, "Wiper", 500.0)
  cut(tab, "Ledge", 300.0)
  for key in ["t", "f"] { tab.press(key) }
  run_trial(tab)
  tab.click("Report")
  expect read_report(tab) == first and read_log(tab).1.size == 1
}

test "a trial keeps the breed and the setup that it began with" {
  set_time_limit(10m)
  tab = open_tab("/")
  for key in ["r", "c", "w"] { tab.press(key) }
  pick_breed(tab, "Bighead")
  expect tab.has_text(css(".trial"), "Trying Clubtail")
  finish_trial(tab)
  tab.press("r")
  tab.click("Cancel")
  wait(2s)
  expect read_log(tab).1.is_empty()
  expect tab.count(css(".record")) == 0
  pick_breed(tab, "Clubtail")
  expect read_log(tab).1.map(line => line.ends_with("minute Wiper 22 mm at 420 · Feed: Full"))
    == [true]
}

test "a saved trial whose toys don't add up is passed over" {
  set_time_limit(10m)
  tab = open_tab("/")
  row = `{"correct":20,"wrong":0,"fell_at":[],"fell_elsewhere":5}`
  stored = `{"id":"a","ended_at":1,"report":{"breed":"clubtail","obstacles":[],"feed":"full",`
    + `"milliseconds":600000,"rows":[`
    + [row, row, row, row].join(",")
    + "]}}"
  for (text, count) in [(stored, 1), (stored.replace(":20", ":21"), 0)] {
    tab.store_file("trials/a", text.bytes)
    wait(100ms)
    expect tab.count(css(".record")) == count and read_log(tab).1.size == count
  }
}

test "the widest report and its line fit a small phone" {
  set_time_limit(10m)
  tab = open_tab("/")
  tab.resize(each(320, 390, 768), 640)
  for key in ["c", "x", "n", "n", "n", "n", "n"] { tab.press(key) }
  run_trial(tab)
  tab.press("l")
  expect not tab.overflows_horizontally(css(".log"))
  tab.click(css(".lines .line"))
  wait(500ms)
  expect tab.count(css(".report thead th")) == 9
  (sheet, last) = (
    tab.bounding_box(css(".report")),
    tab.bounding_box(css(".report tbody tr:last-child > :last-child")),
  )
  expect last.x + last.width <= sheet.x + sheet.width <= tab.bounding_box(css("main")).width
  expect last.y + last.height <= sheet.y + sheet.height <= 640.0
}
