import test_tabs { BrowserTab, becomes_true, css, wait }
import ./looking { fit_foremans_track, open_factory, pick_breed, run_trial, scoreboard, skip }

with test_tabs

// Both the page's own, and those that Stet puts at the foot of the window.
fn notices(tab: BrowserTab) -> List<Text> { tab.texts(css(".toast, #notices")) }

fn expect_clear_for(tab: BrowserTab, seconds: Int) {
  for _ in 0..seconds {
    expect notices(tab).is_empty()
    wait(1s)
  }
}

type Cause = no_room | late_undo | full_shelf | trial | full_storage

// Has the page show one of its notices, and returns some of its words.
fn provoke(tab: BrowserTab, cause: Cause) -> Text {
  match cause {
    :no_room => {
      for _ in 0..4 { tab.press("n") }
      "There's no room."
    }
    :late_undo => {
      tab.press("t")
      while not tab.is_visible("1 boxed") { skip(tab, 400ms) }
      tab.press("ctrl+z")
      "It's too late"
    }
    :full_shelf => {
      tab.press("f")
      expect becomes_true(30s, () => tab.is_visible("12 boxed"))
      "of 12 correct"
    }
    :trial => {
      run_trial(tab)
      "Clubtail's trial"
    }
    :full_storage => {
      tab.set_storage_full(true)
      tab.press("g")
      "couldn't be saved"
    }
  }
}

test "every notice stands aside for the log and a report, and shows once both are closed" {
  set_time_limit(10m)
  tab = open_factory()
  tab.set_frame_rate(4)
  tab.press("p")
  run_trial(tab)
  tab.click("Dismiss")
  tab.press("p")
  words = provoke(tab, each(Cause.all))
  tab.press("p")
  tab.set_frame_rate(1)
  said = notices(tab)
  expect said.size == 1 and said[0].contains(words)

  tab.press("l")
  expect_clear_for(tab, 4)
  tab.click(css(".lines .line"))
  expect_clear_for(tab, 4)
  tab.press("escape")
  expect_clear_for(tab, 4)
  tab.press("escape")
  wait(4s)
  expect notices(tab) == said

  // One that has been dismissed doesn't come back.
  tab.click("Dismiss")
  for key in ["l", "escape"] { tab.press(key) }
  expect notices(tab).is_empty()
}

test "of the shelves that fill behind a report, only the latest is announced, and only for a while" {
  set_time_limit(10m)
  tab = open_factory()
  tab.set_frame_rate(4)
  pick_breed(tab, "Dumpling")
  fit_foremans_track(tab)
  tab.press("f")
  run_trial(tab)
  tab.click("Report")

  // A notice stays for as long as the pointer is on it.
  tab.hover("Close")

  var seconds = List<Text>()
  for _ in 0..3 {
    for is_full in [false, true] {
      expect becomes_true(30s, () => {
        expect notices(tab).is_empty()
        (scoreboard(tab)[2] == "12 boxed") == is_full
      })
    }

    seconds.push(scoreboard(tab)[5].cut(',').0)
  }

  tab.press("escape")
  tab.press("p")
  said = notices(tab)
  expect said.size == 1 and said[0].ends_with("correct, in {seconds[2]}. ×")
  expect seconds[2] != seconds[0]
  wait(7.1s)
  expect notices(tab).is_empty()
}

test "a trial that can't be saved says so only once the log is closed" {
  set_time_limit(10m)
  tab = open_factory()
  tab.set_frame_rate(1)
  tab.set_storage_full(true)
  for key in ["r", "l"] { tab.press(key) }
  expect_clear_for(tab, 3)
  expect tab.count(css(".lines li")) == 1
  tab.click("Close")
  expect notices(tab).any(notice => notice.contains("couldn't be saved"))
}
