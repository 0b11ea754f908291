// Drags of the slider that resizes the chosen obstacle.
import random
import test_tabs { BrowserTab, css }
import ./looking { open_factory, point_at, shown_feed, shown_track }

with test_tabs

// The place along a ledge's slider at which it gives this size.
fn slider_x(tab: BrowserTab, size: Int) -> F64 {
  8.0 + (tab.bounding_box("Drop").width - 16.0) * F64(size - 6) / 42.0
}

// This chooses it too, so its slider shows.
fn fit_ledge(tab: BrowserTab) {
  for key in ["1", "n"] { tab.press(key) }
}

fn press_slider(tab: BrowserTab) {
  tab.point_at("Drop", slider_x(tab, tab.value("Drop").to_int() else panic("it's a number")), 8.0)
  tab.pointer_down()
}

// The track has to follow the slider through each of these sizes.
fn drag_slider_through(tab: BrowserTab, sizes: [Int]) {
  for size in sizes {
    tab.point_at("Drop", slider_x(tab, size), 8.0)
    expect shown_track(tab)[0] == (268, "Ledge {size} mm")
  }
}

test "a drag of the slider is one step to undo, and none if it ends where it began" {
  set_time_limit(10m)
  tab = open_factory(is_paused: true)
  fit_ledge(tab)
  drags: List<List<Int>> = [[24, 35, 45, 48], [40, 30, 48]]
  for sizes in drags {
    press_slider(tab)
    drag_slider_through(tab, sizes)
    tab.pointer_up()
  }

  tab.click("Undo")
  expect shown_track(tab) == [(268, "Ledge 16 mm"), (420, "Wiper 22 mm")]
  tab.click("Undo")
  expect shown_track(tab) == [(420, "Wiper 22 mm")] and tab.is_disabled("Undo")
}

test "a tap on the slider is one step, and so is a drag past the ledges' limit of drop" {
  set_time_limit(10m)
  tab = open_factory(is_paused: true)
  fit_ledge(tab)
  tab.finger_down("Drop", slider_x(tab, 48), 8.0)
  tab.finger_up()
  tab.press("n")
  press_slider(tab)
  for size in [30, 40, 48] { tab.point_at("Drop", slider_x(tab, size), 8.0) }
  tab.pointer_up()
  expect tab.value("Drop") == "32"
  for ledges in ["48 32", "48 16", "48", "16"] {
    titles = shown_track(tab).filter_map(((_, title)) => title.strip_prefix("Ledge "))
    expect titles.join(" ").replace(" mm", "") == ledges
    tab.click("Undo")
  }

  expect tab.is_disabled("Undo")
}

test "a touch that's interrupted on the slider keeps its size, as one step" {
  set_time_limit(10m)
  tab = open_factory(has_touch: true, is_paused: true)
  fit_ledge(tab)
  tab.finger_down("Drop", slider_x(tab, 16), 8.0)
  tab.finger_move("Drop", slider_x(tab, 30), 8.0)
  tab.cancel_touch()
  expect shown_track(tab)[0] == (268, "Ledge 30 mm") and tab.value("Drop") == "30"
  tab.click("Undo")
  expect shown_track(tab)[0] == (268, "Ledge 16 mm") and tab.value("Drop") == "16"
}

test "whatever happens in the middle of a slider's drag, the drag is at most one step" {
  set_time_limit(10m)

  // After the drag, and after each Undo until the ledge goes, its size and the feed are these.
  (key, states) = each(
    ("t", "48 Full, 16 Full, 16 Full"),
    ("g", "30 2.5 s, 30 Full, 16 Full"),
    ("ctrl+z", "16 Full"),
    ("2", "30 Full, 16 Full"),
  )

  tab = open_factory(is_paused: true)
  fit_ledge(tab)
  (slider, onward) = (tab.bounding_box("Drop"), [slider_x(tab, 40), slider_x(tab, 48)])
  press_slider(tab)
  drag_slider_through(tab, [24, 30])
  tab.press(key)
  for x in onward { tab.point_at(css("main"), slider.x + x, slider.y) }
  tab.pointer_up()
  if key == "2" { tab.press("c") }
  var seen = List<Text>()
  while shown_track(tab).size == 2 {
    size = tab.value("Drop")
    expect shown_track(tab)[0] == (268, "Ledge {size} mm")
    seen.push(size + shown_feed(tab).replace("Feed:", ""))
    tab.click("Undo")
  }

  expect seen.join(", ") == states and tab.is_disabled("Undo")
}

type Gesture = mouse_on_slider | finger_on_slider | in_picture | arrow_key

// Takes the ledge through these sizes, or with a key just one millimeter.
fn resize_ledge(tab: BrowserTab, gesture: Gesture, sizes: [Int]) {
  was = tab.value("Drop").to_int() else panic("it's a number")
  match gesture {
    :mouse_on_slider => {
      press_slider(tab)
      drag_slider_through(tab, sizes)

      // It's let go well away from the slider.
      tab.point_at("Drop", slider_x(tab, sizes[sizes.size - 1]), -200.0)
      tab.pointer_up()
    }
    :finger_on_slider => {
      tab.finger_down("Drop", slider_x(tab, was), 8.0)
      for size in sizes { tab.finger_move("Drop", slider_x(tab, size), 8.0) }
      tab.finger_up()
    }
    :in_picture => {
      point_at(tab, 268.0, 300.0)
      tab.pointer_down()
      for size in sizes { point_at(tab, 278.0, 300.0 + F64(size - was)) }
      tab.pointer_up()
    }
    :arrow_key => return tab.press_in("Drop", if was < 48 { "right" } else { "left" })
  }

  expect shown_track(tab)[0] == (268, "Ledge {sizes[sizes.size - 1]} mm")
}

test "Undo goes back through just the sizes at which each gesture began, if it changed one" {
  set_time_limit(10m)
  tab = open_factory(is_paused: true)
  fit_ledge(tab)
  var rng = random.new(1), earlier = List<Text>()
  for is_round_trip in [false, true, false] {
    var gestures = List<Gesture>()
    gestures.extend(Gesture.all)
    gestures.push(:arrow_key)
    rng.shuffle(edit gestures)
    for gesture in gestures {
      was = tab.value("Drop")
      var sizes = List.filled_by(3, _ => 6 + rng.below(43))
      if is_round_trip { sizes.push(was.to_int() else panic("it's a number")) }
      resize_ledge(tab, gesture, sizes)
      if tab.value("Drop") != was { earlier.push(was) }
    }
  }

  for size in reverse earlier {
    tab.click("Undo")
    expect shown_track(tab)[0] == (268, "Ledge {size} mm") and tab.value("Drop") == size
  }

  tab.click("Undo")
  expect shown_track(tab) == [(420, "Wiper 22 mm")] and tab.is_disabled("Undo")
}
