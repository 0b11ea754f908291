import test_tabs { BrowserTab, css, open_tab, wait }
import ./looking { open_factory, run_trial, shown_feed, shown_track }

with test_tabs

// Whether all of the target shows, within the topmost dialog and the window.
fn is_in_sight(tab: BrowserTab, target: Str) -> Bool {
  box = tab.bounding_box(target)
  [css("dialog:last-of-type"), css("main")].all(around => {
    frame = tab.bounding_box(around)
    frame.y <= box.y and box.y + box.height <= frame.y + frame.height
  })
}

test "on a small phone Help opens at its heading, and scrolls down to its last button" {
  set_time_limit(10m)
  (width, height) = each((667, 331), (844, 390), (375, 553), (360, 640))
  tab = open_factory(size: (width, height), has_touch: true, has_gpu: false)
  tab.tap("Help")
  wait(500ms)
  expect is_in_sight(tab, css("h2", text: "Fill 12 boxes, right side up"))
  tab.scroll_by(css("dialog"), 0.0, 2000.0)
  wait(500ms)
  expect is_in_sight(tab, "Back to work")
}

test "in any window, each dialog opens with its heading and the focus in sight, and Enter closes it" {
  set_time_limit(10m)
  tab = open_factory(has_touch: true, has_gpu: false)
  for _ in 0..4 {
    tab.press("g")
    run_trial(tab)
  }

  tab.click("Dismiss")
  ways: List<List<Text>> = [["Help"], ["Log"], ["Log", css(".lines li:last-child .line")]]
  for (width, height) in [(1000, 660), (568, 280), (740, 360), (320, 480), (390, 800)] {
    tab.resize(width, height)
    for buttons in ways {
      for button in buttons { tab.click(button) }
      wait(500ms)
      expect is_in_sight(tab, css("dialog:last-of-type h2")) and is_in_sight(tab, css(":focus"))
      tab.press("enter")
      expect tab.count(css("dialog")) == buttons.size - 1
      tab.press("escape")
    }
  }
}

test "the game's keys do nothing while Help is open" {
  set_time_limit(10m)
  tab = open_factory()
  tab.click("Help")
  for key in ["n", "g", "p", "l", "r"] { tab.press(key) }
  expect tab.count(css("dialog")) == 1 and tab.has_text(css("dialog"), "Fill 12 boxes")
  tab.press("escape")
  expect shown_track(tab) == [(420, "Wiper 22 mm")] and shown_feed(tab) == "Feed: Full"
  expect tab.attribute("Pause", "aria-pressed") == "false"
  expect tab.is_disabled("Undo") and tab.is_enabled("Trial")
  tab.press("n")
  expect shown_track(tab) == [(268, "Notch 22 mm"), (420, "Wiper 22 mm")]
}

test "Help says what only the pointer could learn from the scoreboard's tip" {
  tab = open_tab("/")
  tip = tab.attribute(css(".figures[data-tip]"), "data-tip") else panic("it has no tip")
  tab.click("Help")
  expect tab.has_text(css("dialog"), tip)
}

test "Help says that a flick can be undone" {
  tab = open_tab("/")
  tab.click("Help")
  expect tab.has_text(css("dialog"), "A flick on the track can be undone")
}
