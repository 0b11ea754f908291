import test_tabs { BrowserTab, becomes_true, css, wait }
import ./looking {
  fit_foremans_track, open_dumpling, open_factory, pick_breed, run_trial, scoreboard, shown_feed,
  shown_stars, skip,
}

with test_tabs

// Both the page's own, and those that Stet puts at the foot of the window.
fn notices(tab: BrowserTab) -> List<Text> { tab.texts(css(".toast, #notices")) }

fn expect_clear_for(tab: BrowserTab, seconds: Int) {
  for _ in 0..seconds {
    expect notices(tab).is_empty()
    wait(1s)
  }
}

type Cause = no_room | late_undo | full_shelf | trial | full_storage

// Has the page show one of its notices, and returns some of its words.
fn provoke(tab: BrowserTab, cause: Cause) -> Text {
  match cause {
    :no_room => {
      for _ in 0..4 { tab.press("n") }
      "There's no room."
    }
    :late_undo => {
      tab.press("t")
      while not tab.is_visible("1 boxed") { skip(tab, 400ms) }
      tab.press("ctrl+z")
      "It's too late"
    }
    :full_shelf => {
      tab.press("f")
      expect becomes_true(30s, () => tab.is_visible("12 boxed"))
      "of 12 correct"
    }
    :trial => {
      run_trial(tab)
      "Clubtail's trial"
    }
    :full_storage => {
      tab.set_storage_full(true)
      tab.press("g")
      "couldn't be saved"
    }
  }
}

test "every notice stands aside for the log and a report, and shows once both are closed" {
  set_time_limit(10m)
  tab = open_factory()
  tab.set_frame_rate(4)
  tab.press("p")
  run_trial(tab)
  tab.click("Dismiss")
  tab.press("p")
  words = provoke(tab, each(Cause.all))
  tab.press("p")
  tab.set_frame_rate(1)
  said = notices(tab)
  expect said.size == 1 and said[0].contains(words)

  tab.press("l")
  expect_clear_for(tab, 4)
  tab.click(css(".lines .line"))
  expect_clear_for(tab, 4)
  tab.press("escape")
  expect_clear_for(tab, 4)
  tab.press("escape")
  wait(4s)
  expect notices(tab) == said

  // One that has been dismissed doesn't come back.
  tab.click("Dismiss")
  for key in ["l", "escape"] { tab.press(key) }
  expect notices(tab).is_empty()
}

test "a trial that can't be saved says so only once the log is closed" {
  set_time_limit(10m)
  tab = open_factory()
  tab.set_frame_rate(1)
  tab.set_storage_full(true)
  for key in ["r", "l"] { tab.press(key) }
  expect_clear_for(tab, 3)
  expect tab.count(css(".lines li")) == 1
  tab.click("Close")
  expect notices(tab).any(notice => notice.contains("couldn't be saved"))
}

test "a trial that ends behind the log or a report is announced once they're closed, and only once" {
  set_time_limit(10m)
  tab = open_dumpling()
  run_trial(tab)
  for key in ["g", "r", "l"] { tab.press(key) }
  wait(15s)
  expect tab.count(css(".lines li")) == 2 and tab.count(css(".toast")) == 0
  tab.press("escape")
  expect tab.has_text(css(".toast"), "Dumpling's trial: 50 correct, 0 wrong, 11.6 a minute.")

  for key in ["g", "r"] { tab.press(key) }
  tab.click("Report")
  wait(15s)
  expect tab.has_text(css(".report"), "Feed: 2.5 s") and tab.count(css(".toast")) == 0
  tab.press("escape")
  tab.click("Report")
  expect tab.has_text(css(".report"), "Feed: 3 s")
  tab.press("escape")
  expect tab.count(css(".toast")) == 0
}

test "straight after a fourth trial, every line's setup can be seen and fitted" {
  set_time_limit(10m)
  tab = open_dumpling()
  tab.resize(1000, 660)
  for _ in 0..4 {
    tab.press("g")
    run_trial(tab)
  }

  for line, feed in ["4 s", "3.5 s", "3 s", "2.5 s"] {
    expect tab.count(css(".toast")) == 1
    tab.press("l")
    sheet = tab.bounding_box(css(".log"))
    buttons = tab.bounding_boxes(css(".fit"))
    expect tab.count(css(".toast")) == 0 and buttons.size == 5
    expect buttons.all(button => button.y + button.height <= sheet.y + sheet.height <= 660.0)
    tab.click(css(".lines li:nth-child({line + 1}) .fit"))
    expect shown_feed(tab) == "Feed: {feed}"
  }
}

test "a shelf that fills behind the log earns its stars at once, and its notice waits" {
  set_time_limit(10m)
  tab = open_factory()
  tab.set_frame_rate(4)
  pick_breed(tab, "Dumpling")
  fit_foremans_track(tab)
  tab.press("f")
  expect becomes_true(30s, () => tab.is_visible("11 boxed"))
  for key in ["p", "f"] { tab.press(key) }
  for _ in 0..4 {
    tab.press("g")
    run_trial(tab)
  }

  for key in ["p", "l"] { tab.press(key) }
  expect becomes_true(30s, () => scoreboard(tab)[2] == "12 boxed")
  expect shown_stars(tab)[1] == "★★☆"
  expect tab.count(css(".fit")) == 5
  for button in [css(".pinned .fit")]
      + List.filled_by(4, i => css(".lines li:nth-child({i + 1}) .fit")) {
    tab.hover(button)
  }

  expect tab.texts(css(".toast")).is_empty()
  wait(8s)
  tab.click("Close")
  expect tab.count(css(".toast"), showing: "★★☆ 12 of 12 correct") == 1
}

test "of the shelves that fill behind a report, only the latest is announced, and only for a while" {
  set_time_limit(10m)
  tab = open_factory()
  tab.set_frame_rate(4)
  pick_breed(tab, "Dumpling")
  fit_foremans_track(tab)
  tab.press("f")
  run_trial(tab)
  tab.click("Report")

  // A notice stays for as long as the pointer is on it.
  tab.hover("Close")

  var seconds = List<Text>()
  for _ in 0..3 {
    for is_full in [false, true] {
      expect becomes_true(30s, () => {
        expect notices(tab).is_empty()
        (scoreboard(tab)[2] == "12 boxed") == is_full
      })
    }

    seconds.push(scoreboard(tab)[5].cut(',').0)
  }

  tab.press("escape")
  tab.press("p")
  said = notices(tab)
  expect said.size == 1 and said[0].ends_with("correct, in {seconds[2]}. ×")
  expect seconds[2] != seconds[0]
  wait(7.1s)
  expect notices(tab).is_empty()
}
