import random
import test_tabs { BrowserTab, css, open_tab, wait }
import ./looking { open_factory, shown_feed, shown_track, skip }
import ./track { Obstacle, Track }

with test_tabs

test "keys choose an obstacle that's already there, and move it by a millimeter" {
  set_time_limit(10m)
  tab = open_factory()
  for key in ["n", "c", "w", "shift+d", "c", "d", "shift+a"] { tab.press(key) }
  expect shown_track(tab) == [(275, "Notch 22 mm"), (421, "Wiper 23 mm")]
}

test "a key flicks the toy that's next to cross the exit" {
  set_time_limit(10m)
  (key, verdict) = each(("q", "backward"), ("t", "on its back"))
  tab = open_factory()

  // The first three toys are bunched too closely to turn over. The fourth walks alone.
  skip(tab, 8s)
  tab.press(key)
  while not tab.is_visible("4 boxed") { skip(tab, 400ms) }
  expect tab.has_text(css(".readout"), verdict)
}

test "the arrow keys look around a picture that's zoomed in" {
  set_time_limit(10m)
  tab = open_factory()
  tab.click("Zoom in")
  before = tab.bounding_box(css(".readout"))
  for key in ["shift+tab", "right", "down"] { tab.press(key) }
  wait(50ms)
  after = tab.bounding_box(css(".readout"))
  expect after.x < before.x and after.y < before.y
}

test "Help says what only the pointer could learn from the scoreboard's tip" {
  tab = open_tab("/")
  tip = tab.attribute(css(".figures[data-tip]"), "data-tip") else panic("it has no tip")
  tab.click("Help")
  expect tab.has_text(css("dialog"), tip)
}

fn press_times(tab: BrowserTab, key: Str, times: Int) {
  for _ in 0..times { tab.press(key) }
}

// A new obstacle starts at the far left, so this works from the right.
fn build_by_keys(tab: BrowserTab, track: Track) {
  for _ in shown_track(tab) {
    for key in ["c", "x"] { tab.press(key) }
  }

  for obstacle in reverse track.in_order() {
    for key in ["{Int(obstacle.kind) + 1}", "n"] { tab.press(key) }
    press_times(tab, "d", (obstacle.at - 268) / 8)
    press_times(tab, "shift+d", (obstacle.at - 268) % 8)
    press_times(tab, "s", obstacle.kind.usual - obstacle.kind.smallest)
    press_times(tab, "w", obstacle.size - obstacle.kind.smallest)
  }
}

test "keys alone turn any track into any other" {
  set_time_limit(10m)
  tab = open_factory()
  var rng = random.new(1)
  for count in [4, 1, 3, 0, 5] {
    var track = Track([])
    for id in 0..count {
      _ = track.fit_near(id, Obstacle(Kind.all[rng.below(3)], 260 + rng.below(410), rng.below(50)))
    }

    build_by_keys(tab, track)
    expect shown_track(tab)
      == track.in_order().map(obstacle => (obstacle.at, "{obstacle.kind.title} {obstacle.size} mm"))
  }
}

test "keys step through every feed, and stop at each end" {
  tab = open_tab("/")
  tab.press("shift+g")
  expect shown_feed(tab) == "Feed: Full" and tab.is_disabled("Undo")
  for label in ["2.5 s", "3 s", "3.5 s", "4 s", "4.5 s", "5 s", "5 s"] {
    tab.press("g")
    expect shown_feed(tab) == "Feed: {label}"
  }

  tab.press("shift+g")
  expect shown_feed(tab) == "Feed: 4.5 s"
}

// The place along a ledge's slider at which it gives this size.
fn slider_x(tab: BrowserTab, size: Int) -> F64 {
  8.0 + (tab.bounding_box("Drop").width - 16.0) * F64(size - 6) / 42.0
}

fn grip_slider(tab: BrowserTab) {
  tab.point_at("Drop", slider_x(tab, tab.value("Drop").to_int() else panic("it's a number")), 8.0)
  tab.pointer_down()
}

// The track has to follow the slider through each of these sizes.
fn slide(tab: BrowserTab, sizes: [Int]) {
  for size in sizes {
    tab.point_at("Drop", slider_x(tab, size), 8.0)
    expect shown_track(tab)[0] == (268, "Ledge {size} mm")
  }
}

fn open_paused_ledge() -> BrowserTab {
  tab = open_factory()
  for key in ["p", "1", "n"] { tab.press(key) }
  tab
}

test "a drag of the slider is one step to undo, and none if it ends where it began" {
  set_time_limit(10m)
  tab = open_paused_ledge()
  drags: List<List<Int>> = [[24, 35, 45, 48], [40, 30, 48]]
  for sizes in drags {
    grip_slider(tab)
    slide(tab, sizes)
    tab.pointer_up()
  }

  tab.click("Undo")
  expect shown_track(tab) == [(268, "Ledge 16 mm"), (420, "Wiper 22 mm")]
  tab.click("Undo")
  expect shown_track(tab) == [(420, "Wiper 22 mm")] and tab.is_disabled("Undo")
}
