import random
import test_tabs { BrowserTab, css, wait }
import ./looking {
  card_figures, card_titles, click_at, drag, figures, hue_at, on_canvas, open_factory, page_text,
  pick_feed, point_at, redraw, scoreboard, shown_feed, shown_track, skip,
}

with test_tabs

// Spreads two fingers from a place in the factory. Before the second lands, the first may `slip`
// some pixels to the right, and may wait for a `gap`.
fn pinch(tab: BrowserTab, x: F64, y: F64, slip: F64? = none, gap: Duration? = none) {
  (canvas, at) = (css("canvas"), on_canvas(tab, x, y))
  tab.finger_down(canvas, at.x, at.y)
  if slip is some(pixels) { tab.finger_move(canvas, at.x + pixels, at.y) }
  if gap is some(time) { wait(time) }
  tab.finger_down(canvas, at.x - 40.0, at.y, finger: 2)
  tab.finger_move(canvas, at.x - 80.0, at.y, finger: 2)
  tab.finger_up()
  tab.finger_up(finger: 2)
}

test "a card keeps its figures when it's pinched, to read them" {
  set_time_limit(10m)
  tab = open_factory()
  skip(tab, 8s)
  pinch(tab, 420.0, 150.0, slip: 14.0)
  expect card_figures(tab) == ["Wiper 22 mm", "2 passed", "2 passed", "2 fell", "2 fell"]
}

test "a click that slips a pixel chooses an obstacle, and doesn't resize it" {
  set_time_limit(10m)
  tab = open_factory()
  drag(tab, (420.0, 300.0), (420.0, 301.0))
  expect tab.is_visible("Remove") and card_titles(tab) == ["Wiper 22 mm"]
}

test "a pinch on a toy doesn't flick it" {
  set_time_limit(10m)
  tab = open_factory()
  pinch(tab, 314.0, 242.0, slip: 0.0)
  tab.click("Show all")
  wait(180ms)
  redraw(tab)
  expect hue_at(tab, 320.0, 239.0) == :blue
}

test "no unsteady click or tap changes an obstacle of any kind, on its card or off it" {
  set_time_limit(10m)
  (tab, canvas) = (open_factory(), css("canvas"))
  for key in ["1", "n", "2", "n"] { tab.press(key) }
  track = shown_track(tab)
  expect track.size == 3
  for (x, _) in track {
    for y in [150.0, 330.0] {
      drag(tab, (F64(x), y), (F64(x) + 2.0, y + 2.0))
      expect shown_track(tab) == track

      at = on_canvas(tab, F64(x), y)
      tab.finger_down(canvas, at.x, at.y)
      tab.finger_move(canvas, at.x + 6.0, at.y - 6.0)
      tab.finger_up()
      expect shown_track(tab) == track
    }
  }
}

// The scoreboard and the cards, 15 seconds after a pinch at each of these places.
fn figures_after_pinching(places: [(F64, F64)]) -> List<Text> {
  tab = open_factory()
  for (x, y) in places {
    for slip in [0.0, 14.0] {
      pinch(tab, x, y, slip: slip)
      tab.click("Show all")
    }
  }

  skip(tab, 15s)
  seen = figures(tab)
  tab.close()
  seen
}

test "wherever a pinch begins, the factory goes on as it would have" {
  set_time_limit(10m)
  places =
    List.filled_by(14, i => (200.0 + F64(i) * 40.0, 242.0)) + [(120.0, 150.0), (420.0, 150.0)]
  expect figures_after_pinching([]) == figures_after_pinching(places)
}

test "the zoom buttons are clear of the picture, and every control is in the window" {
  set_time_limit(10m)
  tab = open_factory()
  for (width, height) in [(1000, 660), (1366, 768), (360, 640), (740, 360)] {
    tab.resize(width, height)
    wait(50ms)
    canvas = tab.bounding_box(css("canvas"))
    for label in ["Zoom in", "Zoom out", "Show all", "Trial", "Log", "New batch"] {
      button = tab.bounding_box(label)
      expect canvas.y + canvas.height <= button.y or canvas.x + canvas.width <= button.x
      expect button.y + button.height <= F64(height)
      expect 0.0 <= button.x and button.x + button.width <= F64(width)
    }
  }
}

test "a pinch whose fingers land a moment apart doesn't spoil the toy above it" {
  set_time_limit(10m)
  (tool, x, gap) = each(("Ledge", 582.0, 100ms), ("Notch", 567.0, 150ms), ("Notch", 567.0, 300ms))
  tab = open_factory(size: (390, 800), has_touch: true)
  tab.click(tool)
  skip(tab, 3s)
  pinch(tab, x, 300.0, gap: gap)
  skip(tab, 6.2s - gap)
  expect tab.is_enabled("Show all") and tab.is_disabled("Undo")
  expect scoreboard(tab)[2..].join(", ") == "3 boxed, 20 toys, 2 of 12 correct, 21 s, par 85"
}

test "a pinch doesn't clear another tab's Undo, and a tap after it still cuts" {
  set_time_limit(10m)
  (other, tab) = (open_factory(), open_factory(size: (390, 800), has_touch: true))
  other.press("n")
  pinch(tab, 600.0, 300.0, gap: 100ms)
  expect other.is_enabled("Undo")

  tab.click("Show all")
  at = on_canvas(tab, 560.0, 300.0)
  tab.finger_down(css("canvas"), at.x, at.y)
  tab.finger_up()
  expect shown_track(tab) == [(268, "Notch 22 mm"), (420, "Wiper 22 mm"), (560, "Notch 22 mm")]
  tab.click("Undo")
  expect shown_track(tab) == [(268, "Notch 22 mm"), (420, "Wiper 22 mm")]
}

data Still { saved: Text?, shown: List<Text>, can_undo: Bool }

fn Still.of(tab: BrowserTab) -> Still {
  Still {
    saved: tab.stored(:local, "tracks"),
    shown: page_text(tab),
    can_undo: tab.is_enabled("Undo"),
  }
}

// Plays on a phone for some seconds, with or without a drawn pinch in each. It takes a still as
// each second finger is about to land, and as each second ends.
fn film_of_play(has_pinches: Bool) -> List<Still> {
  other = open_factory()
  for key in ["p", "n", "x"] { other.press(key) }
  other.hide()
  tab = open_factory(size: (390, 800), has_touch: true)
  tab.set_frame_rate(5)

  var rng = random.new(1), film = List<Still>()
  for turn in 0..16 {
    for key in ["{1 + rng.below(3)}", "c"] { tab.press(key) }

    // Cards, toys and the deck are at these heights. One finger may miss the picture.
    at = on_canvas(tab, 240.0 + rng.float() * 460.0, [150.0, 242.0, 300.0, 300.0][rng.below(4)])
    (canvas, board) = (css("canvas"), css(".board"))
    (first, second) = [(canvas, canvas), (canvas, board), (board, canvas)][turn % 3]

    // A finger that keeps still can wait for the other as long as it likes.
    slip = [0.0, 20.0][turn % 2]
    gap = if slip == 0.0 { [100ms, 900ms][rng.below(2)] } else { [200ms, 390ms][rng.below(2)] }

    if has_pinches {
      tab.finger_down(first, at.x, at.y)
      if slip > 0.0 { tab.finger_move(first, at.x + slip, at.y) }
    }

    wait(gap)
    film.push(Still.of(tab))
    if has_pinches {
      tab.finger_down(second, at.x - 40.0, at.y, finger: 2)
      tab.finger_move(second, at.x - 80.0, at.y, finger: 2)
      tab.finger_up(finger: 1 + turn / 8)
    }

    wait(1s - gap)
    if has_pinches { tab.finger_up(finger: 2 - turn / 8) }
    if tab.is_enabled("Show all") { tab.click("Show all") }
    film.push(Still.of(tab))
  }

  expect other.is_enabled("Undo")
  tab.close()
  other.close()
  film
}

test "at no moment of a pinch do the factory, the saved setup or any tab's Undo show it" {
  set_time_limit(10m)
  (untouched, pinched) = (film_of_play(false), film_of_play(true))
  for i, still in untouched { expect pinched[i] == still }
}

test "one finger cuts, resizes and moves, quickly or slowly, and each drag is one step" {
  set_time_limit(10m)
  (tab, canvas) = (open_factory(has_touch: true), css("canvas"))
  tab.set_frame_rate(5)
  is_slow = each(false, true)
  drags: List<((F64, F64), (F64, F64), (Int, Text))> = [
    ((540.0, 330.0), (560.0, 330.0), (550, "Notch 20 mm")),
    ((555.0, 330.0), (543.0, 330.0), (550, "Notch 10 mm")),
    ((550.0, 150.0), (600.0, 150.0), (600, "Notch 10 mm")),
  ]

  var earlier = List<List<(Int, Text)>>()
  for (from, to, notch) in drags {
    earlier.push(shown_track(tab))
    (start, end) = (on_canvas(tab, from.0, from.1), on_canvas(tab, to.0, to.1))
    tab.finger_down(canvas, start.x, start.y)
    tab.finger_move(canvas, end.x, end.y)
    if is_slow {
      wait(410ms)
      expect shown_track(tab)[1] == notch
    }

    tab.finger_up()
    expect shown_track(tab) == [(420, "Wiper 22 mm"), notch]
  }

  for track in reverse earlier {
    tab.click("Undo")
    expect shown_track(tab) == track
  }

  expect tab.is_disabled("Undo")
}

test "one finger flicks the toy that it landed on, though that walks on before it lifts" {
  set_time_limit(10m)
  tab = open_factory(has_touch: true)
  at = on_canvas(tab, 314.0, 242.0)
  tab.finger_down(css("canvas"), at.x, at.y)
  skip(tab, 1s)
  tab.finger_up()
  expect tab.is_enabled("Undo") and card_titles(tab) == ["Wiper 22 mm"]
}

test "a second finger that comes too late for a pinch calls off the drag" {
  set_time_limit(10m)
  (tab, canvas) = (open_factory(has_touch: true), css("canvas"))
  at = on_canvas(tab, 560.0, 330.0)
  tab.finger_down(canvas, at.x, at.y)
  tab.finger_move(canvas, at.x + 20.0, at.y)
  skip(tab, 410ms)
  expect card_titles(tab).size == 2
  tab.finger_down(canvas, at.x - 40.0, at.y, finger: 2)
  tab.finger_up()
  tab.finger_up(finger: 2)
  expect card_titles(tab) == ["Wiper 22 mm"] and tab.is_disabled("Undo")
}

test "a touch that's interrupted in the picture leaves no cut, no step and nothing saved" {
  set_time_limit(10m)
  (tab, canvas) = (open_factory(has_touch: true, is_paused: true), css("canvas"))
  (start, end) = (on_canvas(tab, 540.0, 330.0), on_canvas(tab, 570.0, 330.0))
  tab.finger_down(canvas, start.x, start.y)
  tab.finger_move(canvas, end.x, end.y)
  skip(tab, 500ms)
  expect shown_track(tab) == [(420, "Wiper 22 mm"), (555, "Notch 30 mm")]
  tab.cancel_touch()
  expect shown_track(tab) == [(420, "Wiper 22 mm")] and tab.is_disabled("Undo")
  tab.reload()
  wait(50ms)
  expect shown_track(tab) == [(420, "Wiper 22 mm")]
}

test "another tab's change ends a drag where it stands, and leaves no step for it" {
  set_time_limit(10m)
  (tab, other) = (open_factory(is_paused: true), open_factory())
  point_at(tab, 540.0, 330.0)
  tab.pointer_down()
  point_at(tab, 570.0, 330.0)
  pick_feed(other, "2.5 s")
  point_at(tab, 552.0, 330.0)
  tab.pointer_up()
  for shown in [tab, other] {
    expect shown_track(shown) == [(420, "Wiper 22 mm"), (555, "Notch 30 mm")]
    expect shown_feed(shown) == "Feed: 2.5 s"
  }

  expect tab.is_disabled("Undo") and other.is_enabled("Undo")
}

test "a click where there's no room cuts nothing and is no step, and two give one notice" {
  set_time_limit(10m)
  tab = open_factory(is_paused: true)
  for _ in 0..3 { tab.press("n") }
  full = shown_track(tab)
  expect full
    == [(268, "Notch 22 mm"), (420, "Wiper 22 mm"), (516, "Notch 22 mm"), (612, "Notch 22 mm")]
  click_at(tab, 345.0, 330.0)
  skip(tab, 1s)
  click_at(tab, 345.0, 330.0)
  expect shown_track(tab) == full
  expect tab.texts(css(".toast")).map(notice => notice.starts_with("There's no room.")) == [true]
  tab.click("Undo")
  expect shown_track(tab) == full[..3]
}

test "a right click cuts nothing, where a left one does" {
  set_time_limit(10m)
  tab = open_factory(is_paused: true)
  for key in ["c", "x"] { tab.press(key) }
  point_at(tab, 400.0, 216.0)
  tab.right_click(css("canvas"))
  expect shown_track(tab).is_empty()
  click_at(tab, 400.0, 216.0)
  expect shown_track(tab) == [(400, "Notch 22 mm")]
}

test "a press on a toy still flicks it after a key, or a finger on the slider, changes the setup" {
  set_time_limit(10m)
  tab = open_factory(has_touch: true, is_paused: true)
  tab.press("c")
  point_at(tab, 314.0, 242.0)
  tab.pointer_down()
  if each(false, true) { tab.tap("Clearance") } else { tab.press("w") }
  tab.pointer_up()
  resized = card_titles(tab)
  tab.click("Undo")
  expect card_titles(tab) == resized and resized != ["Wiper 22 mm"]
  tab.click("Undo")
  expect card_titles(tab) == ["Wiper 22 mm"] and tab.is_disabled("Undo")
}
