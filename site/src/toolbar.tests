import random
import test_tabs { BrowserTab, css, open_tab, wait }
import ./looking { open_factory, point_at, shown_feed, shown_track, skip }
import ./track { Obstacle, Track }

with test_tabs

test "keys choose an obstacle that's already there, and move it by a millimeter" {
  set_time_limit(10m)
  tab = open_factory()
  for key in ["n", "c", "w", "shift+d", "c", "d", "shift+a"] { tab.press(key) }
  expect shown_track(tab) == [(275, "Notch 22 mm"), (421, "Wiper 23 mm")]
}

test "a key flicks the toy that's next to cross the exit" {
  set_time_limit(10m)
  (key, verdict) = each(("q", "backward"), ("t", "on its back"))
  tab = open_factory()

  // The first three toys are bunched too closely to turn over. The fourth walks alone.
  skip(tab, 8s)
  tab.press(key)
  while not tab.is_visible("4 boxed") { skip(tab, 400ms) }
  expect tab.has_text(css(".readout"), verdict)
}

test "the arrow keys look around a picture that's zoomed in" {
  set_time_limit(10m)
  tab = open_factory()
  tab.click("Zoom in")
  before = tab.bounding_box(css(".readout"))
  for key in ["shift+tab", "right", "down"] { tab.press(key) }
  wait(50ms)
  after = tab.bounding_box(css(".readout"))
  expect after.x < before.x and after.y < before.y
}

test "Help says what only the pointer could learn from the scoreboard's tip" {
  tab = open_tab("/")
  tip = tab.attribute(css(".figures[data-tip]"), "data-tip") else panic("it has no tip")
  tab.click("Help")
  expect tab.has_text(css("dialog"), tip)
}

fn press_times(tab: BrowserTab, key: Str, times: Int) {
  for _ in 0..times { tab.press(key) }
}

// A new obstacle starts at the far left, so this works from the right.
fn build_by_keys(tab: BrowserTab, track: Track) {
  for _ in shown_track(tab) {
    for key in ["c", "x"] { tab.press(key) }
  }

  for obstacle in reverse track.in_order() {
    for key in ["{Int(obstacle.kind) + 1}", "n"] { tab.press(key) }
    press_times(tab, "d", (obstacle.at - 268) / 8)
    press_times(tab, "shift+d", (obstacle.at - 268) % 8)
    press_times(tab, "s", obstacle.kind.usual - obstacle.kind.smallest)
    press_times(tab, "w", obstacle.size - obstacle.kind.smallest)
  }
}

test "keys alone turn any track into any other" {
  set_time_limit(10m)
  tab = open_factory()
  var rng = random.new(1)
  for count in [4, 1, 3, 0, 5] {
    var track = Track([])
    for id in 0..count {
      _ = track.fit_near(id, Obstacle(Kind.all[rng.below(3)], 260 + rng.below(410), rng.below(50)))
    }

    build_by_keys(tab, track)
    expect shown_track(tab)
      == track.in_order().map(obstacle => (obstacle.at, "{obstacle.kind.title} {obstacle.size} mm"))
  }
}

test "keys step through every feed, and stop at each end" {
  tab = open_tab("/")
  tab.press("shift+g")
  expect shown_feed(tab) == "Feed: Full" and tab.is_disabled("Undo")
  for label in ["2.5 s", "3 s", "3.5 s", "4 s", "4.5 s", "5 s", "5 s"] {
    tab.press("g")
    expect shown_feed(tab) == "Feed: {label}"
  }

  tab.press("shift+g")
  expect shown_feed(tab) == "Feed: 4.5 s"
}

// The place along a ledge's slider at which it gives this size.
fn slider_x(tab: BrowserTab, size: Int) -> F64 {
  8.0 + (tab.bounding_box("Drop").width - 16.0) * F64(size - 6) / 42.0
}

// This chooses it too, so its slider shows.
fn fit_ledge(tab: BrowserTab) {
  for key in ["1", "n"] { tab.press(key) }
}

fn press_slider(tab: BrowserTab) {
  tab.point_at("Drop", slider_x(tab, tab.value("Drop").to_int() else panic("it's a number")), 8.0)
  tab.pointer_down()
}

// The track has to follow the slider through each of these sizes.
fn slide(tab: BrowserTab, sizes: [Int]) {
  for size in sizes {
    tab.point_at("Drop", slider_x(tab, size), 8.0)
    expect shown_track(tab)[0] == (268, "Ledge {size} mm")
  }
}

test "a drag of the slider is one step to undo, and none if it ends where it began" {
  set_time_limit(10m)
  tab = open_factory(is_paused: true)
  fit_ledge(tab)
  drags: List<List<Int>> = [[24, 35, 45, 48], [40, 30, 48]]
  for sizes in drags {
    press_slider(tab)
    slide(tab, sizes)
    tab.pointer_up()
  }

  tab.click("Undo")
  expect shown_track(tab) == [(268, "Ledge 16 mm"), (420, "Wiper 22 mm")]
  tab.click("Undo")
  expect shown_track(tab) == [(420, "Wiper 22 mm")] and tab.is_disabled("Undo")
}

type Gesture = mouse_on_slider | finger_on_slider | in_picture | arrow_key

// Takes the ledge through these sizes, or with a key just one millimeter.
fn resize_ledge(tab: BrowserTab, gesture: Gesture, sizes: [Int]) {
  was = tab.value("Drop").to_int() else panic("it's a number")
  match gesture {
    :mouse_on_slider => {
      press_slider(tab)
      slide(tab, sizes)

      // It's let go well away from the slider.
      tab.point_at("Drop", slider_x(tab, sizes[sizes.size - 1]), -200.0)
      tab.pointer_up()
    }
    :finger_on_slider => {
      tab.finger_down("Drop", slider_x(tab, was), 8.0)
      for size in sizes { tab.finger_move("Drop", slider_x(tab, size), 8.0) }
      tab.finger_up()
    }
    :in_picture => {
      point_at(tab, 268.0, 300.0)
      tab.pointer_down()
      for size in sizes { point_at(tab, 278.0, 300.0 + F64(size - was)) }
      tab.pointer_up()
    }
    :arrow_key => return tab.press_in("Drop", if was < 48 { "right" } else { "left" })
  }

  expect shown_track(tab)[0] == (268, "Ledge {sizes[sizes.size - 1]} mm")
}

test "Undo goes back through just the sizes at which each gesture began, if it changed one" {
  set_time_limit(10m)
  tab = open_factory(is_paused: true)
  fit_ledge(tab)
  var rng = random.new(1), earlier = List<Text>()
  for is_round_trip in [false, true, false] {
    var gestures = List<Gesture>()
    gestures.extend(Gesture.all)
    gestures.push(:arrow_key)
    rng.shuffle(edit gestures)
    for gesture in gestures {
      was = tab.value("Drop")
      var sizes = List.filled_by(3, _ => 6 + rng.below(43))
      if is_round_trip { sizes.push(was.to_int() else panic("it's a number")) }
      resize_ledge(tab, gesture, sizes)
      if tab.value("Drop") != was { earlier.push(was) }
    }
  }

  for size in reverse earlier {
    tab.click("Undo")
    expect shown_track(tab)[0] == (268, "Ledge {size} mm") and tab.value("Drop") == size
  }

  tab.click("Undo")
  expect shown_track(tab) == [(420, "Wiper 22 mm")] and tab.is_disabled("Undo")
}

test "whatever happens in the middle of a slider's drag, the drag is at most one step" {
  set_time_limit(10m)

  // After the drag, and after each Undo until the ledge goes, its size and the feed are these.
  (key, states) = each(
    ("t", "48 Full, 16 Full, 16 Full"),
    ("g", "30 2.5 s, 30 Full, 16 Full"),
    ("ctrl+z", "16 Full"),
    ("2", "30 Full, 16 Full"),
  )

  tab = open_factory(is_paused: true)
  fit_ledge(tab)
  (slider, onward) = (tab.bounding_box("Drop"), [slider_x(tab, 40), slider_x(tab, 48)])
  press_slider(tab)
  slide(tab, [24, 30])
  tab.press(key)
  for x in onward { tab.point_at(css("main"), slider.x + x, slider.y) }
  tab.pointer_up()
  if key == "2" { tab.press("c") }
  var seen = List<Text>()
  while shown_track(tab).size == 2 {
    size = tab.value("Drop")
    expect shown_track(tab)[0] == (268, "Ledge {size} mm")
    seen.push(size + shown_feed(tab).replace("Feed:", ""))
    tab.click("Undo")
  }

  expect seen.join(", ") == states and tab.is_disabled("Undo")
}

test "a tap on the slider is one step, and so is a drag past the ledges' limit of drop" {
  set_time_limit(10m)
  tab = open_factory(is_paused: true)
  fit_ledge(tab)
  tab.finger_down("Drop", slider_x(tab, 48), 8.0)
  tab.finger_up()
  tab.press("n")
  press_slider(tab)
  for size in [30, 40, 48] { tab.point_at("Drop", slider_x(tab, size), 8.0) }
  tab.pointer_up()
  expect tab.value("Drop") == "32"
  for ledges in ["48 32", "48 16", "48", "16"] {
    titles = shown_track(tab).filter_map(((_, title)) => title.strip_prefix("Ledge "))
    expect titles.join(" ").replace(" mm", "") == ledges
    tab.click("Undo")
  }

  expect tab.is_disabled("Undo")
}

test "a touch that's interrupted on the slider keeps its size, as one step" {
  set_time_limit(10m)
  tab = open_factory(has_touch: true, is_paused: true)
  fit_ledge(tab)
  tab.finger_down("Drop", slider_x(tab, 16), 8.0)
  tab.finger_move("Drop", slider_x(tab, 30), 8.0)
  tab.cancel_touch()
  expect shown_track(tab)[0] == (268, "Ledge 30 mm") and tab.value("Drop") == "30"
  tab.click("Undo")
  expect shown_track(tab)[0] == (268, "Ledge 16 mm") and tab.value("Drop") == "16"
}

test "a held key repeats, and each repeat is a step" {
  set_time_limit(10m)
  tab = open_factory(is_paused: true)
  tab.press("c")
  tab.key_down("w")
  for _ in 0..3 { tab.key_repeat("w") }
  tab.key_up("w")
  expect shown_track(tab) == [(420, "Wiper 26 mm")]
  tab.click("Undo")
  expect shown_track(tab) == [(420, "Wiper 25 mm")]
}
