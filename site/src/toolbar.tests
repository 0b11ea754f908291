import random
import test_tabs { BrowserTab, css, open_tab }
import ./looking { card_titles, open_factory, shown_feed, shown_track, skip }
import ./track { Obstacle, Track }

with test_tabs

test "an obstacle can be fitted by keys, resized, removed and brought back" {
  set_time_limit(10m)
  tab = open_factory()
  expect tab.is_disabled("Undo")
  for key in ["1", "n", "w", "w", "s"] { tab.press(key) }
  expect card_titles(tab) == ["Wiper 22 mm", "Ledge 17 mm"]
  tab.type("Drop", "30")
  tab.click("Remove")
  expect card_titles(tab) == ["Wiper 22 mm"]
  tab.click("Undo")
  expect card_titles(tab) == ["Wiper 22 mm", "Ledge 30 mm"]

  for _ in 0..3 { tab.press("n") }
  expect card_titles(tab).size == 4 and tab.has_text(css(".toast"), "There's no room.")
}

test "keys choose an obstacle that's already there, and move it by a millimeter" {
  set_time_limit(10m)
  tab = open_factory()
  for key in ["n", "c", "w", "shift+d", "c", "d", "shift+a"] { tab.press(key) }
  expect shown_track(tab) == [(275, "Notch 22 mm"), (421, "Wiper 23 mm")]
}

test "a held key repeats, and each repeat is a step" {
  set_time_limit(10m)
  tab = open_factory(is_paused: true)
  tab.press("c")
  tab.key_down("w")
  for _ in 0..3 { tab.key_repeat("w") }
  tab.key_up("w")
  expect shown_track(tab) == [(420, "Wiper 26 mm")]
  tab.click("Undo")
  expect shown_track(tab) == [(420, "Wiper 25 mm")]
}

fn press_times(tab: BrowserTab, key: Str, times: Int) {
  for _ in 0..times { tab.press(key) }
}

// A new obstacle starts at the far left, so this works from the right.
fn build_by_keys(tab: BrowserTab, track: Track) {
  for _ in shown_track(tab) {
    for key in ["c", "x"] { tab.press(key) }
  }

  for obstacle in reverse track.in_order() {
    for key in ["{Int(obstacle.kind) + 1}", "n"] { tab.press(key) }
    press_times(tab, "d", (obstacle.at - 268) / 8)
    press_times(tab, "shift+d", (obstacle.at - 268) % 8)
    press_times(tab, "s", obstacle.kind.usual - obstacle.kind.smallest)
    press_times(tab, "w", obstacle.size - obstacle.kind.smallest)
  }
}

test "keys alone turn any track into any other" {
  set_time_limit(10m)
  tab = open_factory()
  var rng = random.new(1)
  for count in [4, 1, 3, 0, 5] {
    var track = Track([])
    for id in 0..count {
      _ = track.fit_near(id, Obstacle(Kind.all[rng.below(3)], 260 + rng.below(410), rng.below(50)))
    }

    build_by_keys(tab, track)
    expect shown_track(tab)
      == track.in_order().map(obstacle => (obstacle.at, "{obstacle.kind.title} {obstacle.size} mm"))
  }
}

test "keys step through every feed, and stop at each end" {
  tab = open_tab("/")
  tab.press("shift+g")
  expect shown_feed(tab) == "Feed: Full" and tab.is_disabled("Undo")
  for label in ["2.5 s", "3 s", "3.5 s", "4 s", "4.5 s", "5 s", "5 s"] {
    tab.press("g")
    expect shown_feed(tab) == "Feed: {label}"
  }

  tab.press("shift+g")
  expect shown_feed(tab) == "Feed: 4.5 s"
}

test "a key flicks the toy that's next to cross the exit" {
  set_time_limit(10m)
  (key, verdict) = each(("q", "backward"), ("t", "on its back"))
  tab = open_factory()

  // The first three toys are bunched too closely to turn over. The fourth walks alone.
  skip(tab, 8s)
  tab.press(key)
  while not tab.is_visible("4 boxed") { skip(tab, 400ms) }
  expect tab.has_text(css(".readout"), verdict)
}
