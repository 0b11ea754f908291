import test_tabs { BrowserTab, css, wait }
import ./geometry { Vec, vec }
import ./looking {
  click_at, fit_foremans_track, on_canvas, open_factory, page_text, pick_breed, pick_feed,
  run_trial, shown_feed, shown_track,
}

with test_tabs

const foremans_track: List<(Int, Text)> = [(300, "Ledge 31 mm"), (560, "Wiper 27 mm")]

fn double_click(tab: BrowserTab, target: Str) {
  tab.hover(target)
  for pause in [0ms, 150ms] {
    wait(pause)
    tab.pointer_down()
    tab.pointer_up()
  }
}

test "a double click on the foreman's button fits just the foreman's track" {
  set_time_limit(10m)
  tab = open_factory(size: (1366, 768))
  tab.set_frame_rate(5)
  pick_breed(tab, "Dumpling")
  for button in ["Help", "Ask the foreman"] { tab.click(button) }
  double_click(tab, "Fit the foreman's track")
  expect shown_track(tab) == foremans_track

  tab.reload()
  wait(400ms)
  pick_breed(tab, "Dumpling")
  expect shown_track(tab) == foremans_track
  run_trial(tab)
  expect tab.has_text(css(".toast"), "50 correct, 0 wrong, 13.6 a minute.")
}

test "a double click on a line's button fits just its setup, as one step to undo" {
  set_time_limit(10m)
  tab = open_factory()
  tab.set_frame_rate(5)
  pick_breed(tab, "Dumpling")
  fit_foremans_track(tab)
  run_trial(tab)
  pick_feed(tab, "2.5 s")
  run_trial(tab)
  tab.click("Log")
  double_click(tab, css(".lines li:nth-child(2) .fit"))
  expect shown_feed(tab) == "Feed: Full" and shown_track(tab) == foremans_track
  tab.click("Undo")
  expect shown_feed(tab) == "Feed: 2.5 s" and shown_track(tab) == foremans_track
}

test "a double click on Help's last button cuts nothing, and a click a second later does" {
  set_time_limit(10m)
  tab = open_factory(size: (1920, 970))
  tab.set_frame_rate(5)
  tab.click("Help")
  double_click(tab, "Back to work")
  expect shown_track(tab) == [(420, "Wiper 22 mm")] and tab.is_disabled("Undo")
  wait(1s)
  click_at(tab, 560.0, 300.0)
  expect shown_track(tab) == [(420, "Wiper 22 mm"), (560, "Notch 22 mm")]
}

type Hand = mouse | finger

// Clicks or taps whatever is at this place in the window.
fn hit(tab: BrowserTab, hand: Hand, place: Vec) {
  top = css(if tab.count(css("dialog")) > 0 { "dialog:last-of-type" } else { "main" })
  box = tab.bounding_box(top)
  at = place - vec(box.x, box.y)
  match hand {
    :mouse => {
      tab.point_at(top, at.x, at.y)
      tab.pointer_down()
      tab.pointer_up()
    }
    :finger => {
      tab.finger_down(top, at.x, at.y)
      tab.finger_up()
    }
  }
}

fn middle_of(tab: BrowserTab, target: Str) -> Vec {
  box = tab.bounding_box(target)
  vec(box.x + box.width / 2.0, box.y + box.height / 2.0)
}

// The first hit has to bring the page back to how it is when it's `closed`, and unsteady ones in
// the next half second have to leave it so. One after that doesn't, so there was something to be
// spared.
fn expect_one_hit_to_count(tab: BrowserTab, hand: Hand, place: Vec, closed: List<Text>) {
  hit(tab, hand, place)
  expect page_text(tab) == closed
  for (pause, slip) in [(0ms, vec(0.0, 0.0)), (490ms, vec(6.0, -4.0))] {
    wait(pause)
    hit(tab, hand, place + slip)
    expect page_text(tab) == closed
  }

  wait(20ms)
  hit(tab, hand, place)
  expect page_text(tab) != closed
}

test "whatever closes at a click or a tap, the next half second's spare what it covered" {
  set_time_limit(10m)
  hand = each(Hand.all)
  tab = open_factory(has_touch: hand == :finger, is_paused: true)
  run_trial(tab)
  tab.click("Dismiss")

  // From close up, the whole picture is a place to cut.
  at = on_canvas(tab, 560.0, 320.0)
  tab.point_at(css("canvas"), at.x, at.y)
  for _ in 0..8 { tab.scroll_by(css("canvas"), 0.0, -400.0) }

  ways: List<(List<Text>, Text)> = [
    (["Help"], "Back to work"),
    (["Log"], "Close"),
    (["Log"], "Fit this"),
    (["Log", css(".line")], css(".report .end")),
    ([css(".feed")], "Full"),
    (["Trial"], "Cancel"),
  ]

  for (openers, closer) in ways {
    var closed = List<Text>()
    for opener in openers {
      closed = page_text(tab)
      tab.click(opener)
    }

    expect_one_hit_to_count(tab, hand, middle_of(tab, closer), closed)

    // The late hit may have opened, cut or chosen something.
    for key in ["escape", "ctrl+z", "2"] { tab.press(key) }
  }

  unannounced = page_text(tab)
  run_trial(tab)
  expect_one_hit_to_count(tab, hand, middle_of(tab, "Dismiss"), unannounced)
}

test "a double click or tap outside a dialog or a menu closes it, and spares any control beneath" {
  set_time_limit(10m)
  hand = each(Hand.all)
  tab = open_factory(has_touch: hand == :finger, is_paused: true)
  for opener in ["Log", css(".feed")] {
    tab.press("n")
    canvas = tab.bounding_box(css("canvas"))
    places = [
      middle_of(tab, "Width") + vec(60.0, 0.0),
      middle_of(tab, "Remove"),
      middle_of(tab, "Undo"),
      middle_of(tab, "Fast forward"),
      vec(canvas.x, canvas.y) + on_canvas(tab, 712.0, 342.0),
    ]

    for place in places {
      closed = page_text(tab)
      tab.click(opener)
      expect_one_hit_to_count(tab, hand, place, closed)
    }

    tab.press("x")
  }
}

test "quick clicks still count elsewhere, or on a control that stays" {
  set_time_limit(10m)
  hand = each(Hand.all)
  tab = open_factory(has_touch: hand == :finger, is_paused: true)
  for key in ["g", "g", "g"] { tab.press(key) }
  tab.click("Help")
  for button in ["Back to work", "Undo", "Undo"] { hit(tab, hand, middle_of(tab, button)) }
  expect shown_feed(tab) == "Feed: 2.5 s"

  // Escape closes the report, and no click does.
  run_trial(tab)
  tab.click("Log")
  for _ in 0..2 {
    hit(tab, hand, middle_of(tab, css(".lines .line")))
    expect tab.count(css(".report")) == 1
    tab.press("escape")
  }
}
