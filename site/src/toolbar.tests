import test_tabs { css, open_tab, wait }
import ./looking { open_factory, shown_track, skip }

with test_tabs

test "keys choose an obstacle that's already there, and move it by a millimeter" {
  set_time_limit(10m)
  tab = open_factory()
  for key in ["n", "c", "w", "shift+d", "c", "d", "shift+a"] { tab.press(key) }
  expect shown_track(tab) == [(275, "Notch 22 mm"), (421, "Wiper 23 mm")]
}

test "a key flicks the toy that's next to cross the exit" {
  set_time_limit(10m)
  (key, verdict) = each(("q", "backward"), ("t", "on its back"))
  tab = open_factory()
  tab.press(key)
  while not tab.is_visible("1 boxed") { skip(tab, 400ms) }
  expect tab.has_text(css(".readout"), verdict)
}

test "the arrow keys look around a picture that's zoomed in" {
  set_time_limit(10m)
  tab = open_factory()
  tab.click("Zoom in")
  before = tab.bounding_box(css(".readout"))
  for key in ["shift+tab", "right", "down"] { tab.press(key) }
  wait(50ms)
  after = tab.bounding_box(css(".readout"))
  expect after.x < before.x and after.y < before.y
}

test "Help says what only the pointer could learn from the scoreboard's tip" {
  tab = open_tab("/")
  tip = tab.attribute(css(".figures[data-tip]"), "data-tip") else panic("it has no tip")
  tab.click("Help")
  expect tab.has_text(css("dialog"), tip)
}
