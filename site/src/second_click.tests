import test_tabs { BrowserTab, css, wait }
import ./looking {
  drag, fit_foremans_track, open_factory, pick_feed, run_trial, shown_feed, shown_track,
}

with test_tabs

const foremans_track: List<(Int, Text)> = [(300, "Ledge 31 mm"), (560, "Wiper 27 mm")]

fn double_click(tab: BrowserTab, target: Str) {
  tab.hover(target)
  for pause in [0ms, 150ms] {
    wait(pause)
    tab.pointer_down()
    tab.pointer_up()
  }
}

test "a double click on the foreman's button fits just the foreman's track" {
  set_time_limit(10m)
  tab = open_factory(size: (1366, 768))
  tab.set_frame_rate(5)
  for button in ["Dumpling ☆☆☆", "Help", "Ask the foreman"] { tab.click(button) }
  double_click(tab, "Fit the foreman's track")
  expect shown_track(tab) == foremans_track

  tab.reload()
  wait(400ms)
  tab.click("Dumpling ☆☆☆")
  expect shown_track(tab) == foremans_track
  run_trial(tab)
  expect tab.has_text(css(".toast"), "50 correct, 0 wrong, 13.6 a minute.")
}

test "a double click on a line's button fits just its setup, as one step to undo" {
  set_time_limit(10m)
  tab = open_factory()
  tab.set_frame_rate(5)
  tab.click("Dumpling ☆☆☆")
  fit_foremans_track(tab)
  run_trial(tab)
  pick_feed(tab, "2.5 s")
  run_trial(tab)
  tab.click("Log")
  double_click(tab, css(".lines li:nth-child(2) .fit"))
  expect shown_feed(tab) == "Feed: Full" and shown_track(tab) == foremans_track
  tab.click("Undo")
  expect shown_feed(tab) == "Feed: 2.5 s" and shown_track(tab) == foremans_track
}

test "a double click on Help's last button cuts nothing, and a click a second later does" {
  set_time_limit(10m)
  tab = open_factory(size: (1920, 970))
  tab.set_frame_rate(5)
  tab.click("Help")
  double_click(tab, "Back to work")
  expect shown_track(tab) == [(420, "Wiper 22 mm")] and tab.is_disabled("Undo")
  wait(1s)
  drag(tab, (560.0, 300.0), (560.0, 300.0))
  expect shown_track(tab) == [(420, "Wiper 22 mm"), (560, "Notch 22 mm")]
}
