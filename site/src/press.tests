// Clicks and drags in the picture, by mouse and then by finger. slider.tests has the slider's, and
// pinch.tests has what a second finger does.
import test_tabs { css, wait }
import ./looking {
  card_titles, click_at, click_toy, drag, hue_at, on_canvas, open_factory, pick_feed, point_at,
  redraw, shown_feed, shown_track, skip,
}

with test_tabs

test "the pointer shows where a click would cut" {
  set_time_limit(10m)
  tab = open_factory()
  tab.click("Ledge")
  expect not tab.is_visible("Click here to cut a notch.")
  point_at(tab, 620.0, 300.0)
  redraw(tab)
  expect hue_at(tab, 620.0, 268.0) == :blue and card_titles(tab) == ["Wiper 22 mm"]
}

test "the pointer cuts a notch and a ledge in the deck, and moves a card along" {
  set_time_limit(10m)
  tab = open_factory()
  drag(tab, (535.0, 252.0), (565.0, 252.0))
  tab.click("Ledge")
  drag(tab, (655.0, 252.0), (655.0, 292.0))
  drag(tab, (420.0, 150.0), (320.0, 150.0))
  redraw(tab)
  expect card_titles(tab) == ["Wiper 22 mm", "Notch 30 mm", "Ledge 40 mm"]
  expect hue_at(tab, 525.0, 254.0) == :white and hue_at(tab, 545.0, 254.0) == :dark
  expect hue_at(tab, 680.0, 254.0) == :dark and hue_at(tab, 680.0, 294.0) == :white
  expect hue_at(tab, 655.0, 275.0) == :blue
  expect hue_at(tab, 320.0, 211.0) == :yellow and hue_at(tab, 420.0, 211.0) != :yellow
}

test "a click on a toy flicks it into the air, and cuts nothing" {
  set_time_limit(10m)
  tab = open_factory()
  click_toy(tab)
  wait(180ms)
  redraw(tab)
  expect hue_at(tab, 324.0, 215.0) == :blue and card_titles(tab) == ["Wiper 22 mm"]
}

test "a right click cuts nothing, where a left one does" {
  set_time_limit(10m)
  tab = open_factory(is_paused: true)
  for key in ["c", "x"] { tab.press(key) }
  point_at(tab, 400.0, 216.0)
  tab.right_click(css("canvas"))
  expect shown_track(tab).is_empty()
  click_at(tab, 400.0, 216.0)
  expect shown_track(tab) == [(400, "Notch 22 mm")]
}

test "a click where there's no room cuts nothing and is no step, and two give one notice" {
  set_time_limit(10m)
  tab = open_factory(is_paused: true)
  for _ in 0..3 { tab.press("n") }
  full = shown_track(tab)
  expect full
    == [(268, "Notch 22 mm"), (420, "Wiper 22 mm"), (516, "Notch 22 mm"), (612, "Notch 22 mm")]
  click_at(tab, 345.0, 330.0)
  skip(tab, 1s)
  click_at(tab, 345.0, 330.0)
  expect shown_track(tab) == full
  expect tab.texts(css(".toast")).map(notice => notice.starts_with("There's no room.")) == [true]
  tab.click("Undo")
  expect shown_track(tab) == full[..3]
}

test "a click that slips a pixel chooses an obstacle, and doesn't resize it" {
  set_time_limit(10m)
  tab = open_factory()
  drag(tab, (420.0, 300.0), (420.0, 301.0))
  expect tab.is_visible("Remove") and card_titles(tab) == ["Wiper 22 mm"]
}

test "no unsteady click or tap changes an obstacle of any kind, on its card or off it" {
  set_time_limit(10m)
  (tab, canvas) = (open_factory(), css("canvas"))
  for key in ["1", "n", "2", "n"] { tab.press(key) }
  track = shown_track(tab)
  expect track.size == 3
  for (x, _) in track {
    for y in [150.0, 330.0] {
      drag(tab, (F64(x), y), (F64(x) + 2.0, y + 2.0))
      expect shown_track(tab) == track

      at = on_canvas(tab, F64(x), y)
      tab.finger_down(canvas, at.x, at.y)
      tab.finger_move(canvas, at.x + 6.0, at.y - 6.0)
      tab.finger_up()
      expect shown_track(tab) == track
    }
  }
}

test "a flick in the middle of a drag doesn't end it, and is undone after it" {
  set_time_limit(10m)
  tab = open_factory(is_paused: true)
  point_at(tab, 535.0, 330.0)
  tab.pointer_down()
  tab.press("t")
  point_at(tab, 565.0, 330.0)
  tab.pointer_up()
  expect shown_track(tab) == [(420, "Wiper 22 mm"), (550, "Notch 30 mm")]
  tab.click("Undo")
  expect shown_track(tab) == [(420, "Wiper 22 mm")]
  tab.click("Undo")
  expect tab.is_disabled("Undo")
}

test "another tab's change ends a drag where it stands, and leaves no step for it" {
  set_time_limit(10m)
  (tab, other) = (open_factory(is_paused: true), open_factory())
  point_at(tab, 540.0, 330.0)
  tab.pointer_down()
  point_at(tab, 570.0, 330.0)
  pick_feed(other, "2.5 s")
  point_at(tab, 552.0, 330.0)
  tab.pointer_up()
  for shown in [tab, other] {
    expect shown_track(shown) == [(420, "Wiper 22 mm"), (555, "Notch 30 mm")]
    expect shown_feed(shown) == "Feed: 2.5 s"
  }

  expect tab.is_disabled("Undo") and other.is_enabled("Undo")
}

test "a press on a toy still flicks it after a key, or a finger on the slider, changes the setup" {
  set_time_limit(10m)
  tab = open_factory(has_touch: true, is_paused: true)
  tab.press("c")
  point_at(tab, 314.0, 242.0)
  tab.pointer_down()
  if each(false, true) { tab.tap("Clearance") } else { tab.press("w") }
  tab.pointer_up()
  resized = card_titles(tab)
  tab.click("Undo")
  expect card_titles(tab) == resized and resized != ["Wiper 22 mm"]
  tab.click("Undo")
  expect card_titles(tab) == ["Wiper 22 mm"] and tab.is_disabled("Undo")
}

test "one finger cuts, resizes and moves, quickly or slowly, and each drag is one step" {
  set_time_limit(10m)
  (tab, canvas) = (open_factory(has_touch: true), css("canvas"))
  tab.set_frame_rate(5)
  is_slow = each(false, true)
  drags: List<((F64, F64), (F64, F64), (Int, Text))> = [
    ((540.0, 330.0), (560.0, 330.0), (550, "Notch 20 mm")),
    ((555.0, 330.0), (543.0, 330.0), (550, "Notch 10 mm")),
    ((550.0, 150.0), (600.0, 150.0), (600, "Notch 10 mm")),
  ]

  var earlier = List<List<(Int, Text)>>()
  for (from, to, notch) in drags {
    earlier.push(shown_track(tab))
    (start, end) = (on_canvas(tab, from.0, from.1), on_canvas(tab, to.0, to.1))
    tab.finger_down(canvas, start.x, start.y)
    tab.finger_move(canvas, end.x, end.y)
    if is_slow {
      wait(410ms)
      expect shown_track(tab)[1] == notch
    }

    tab.finger_up()
    expect shown_track(tab) == [(420, "Wiper 22 mm"), notch]
  }

  for track in reverse earlier {
    tab.click("Undo")
    expect shown_track(tab) == track
  }

  expect tab.is_disabled("Undo")
}

test "one finger flicks the toy that it landed on, though that walks on before it lifts" {
  set_time_limit(10m)
  tab = open_factory(has_touch: true)
  at = on_canvas(tab, 314.0, 242.0)
  tab.finger_down(css("canvas"), at.x, at.y)
  skip(tab, 1s)
  tab.finger_up()
  expect tab.is_enabled("Undo") and card_titles(tab) == ["Wiper 22 mm"]
}

test "a touch that's interrupted in the picture leaves no cut, no step and nothing saved" {
  set_time_limit(10m)
  (tab, canvas) = (open_factory(has_touch: true, is_paused: true), css("canvas"))
  (start, end) = (on_canvas(tab, 540.0, 330.0), on_canvas(tab, 570.0, 330.0))
  tab.finger_down(canvas, start.x, start.y)
  tab.finger_move(canvas, end.x, end.y)
  skip(tab, 500ms)
  expect shown_track(tab) == [(420, "Wiper 22 mm"), (555, "Notch 30 mm")]
  tab.cancel_touch()
  expect shown_track(tab) == [(420, "Wiper 22 mm")] and tab.is_disabled("Undo")
  tab.reload()
  wait(50ms)
  expect shown_track(tab) == [(420, "Wiper 22 mm")]
}
