// A pinch changes the view, and nothing else.
import random
import test_tabs { BrowserTab, css, wait }
import ./looking {
  card_figures, card_titles, figures, hue_at, on_canvas, open_factory, page_text, redraw,
  scoreboard, shown_track, skip,
}

with test_tabs

test "on a phone, a pinch zooms in without cutting, and a tap then cuts where it lands" {
  set_time_limit(10m)
  tab = open_factory()
  tab.resize(400, 800)
  wait(50ms)
  expect not tab.overflows_horizontally(css("main"))

  // The factory's middle is at (400, 216). The pinch takes a millimeter from half a pixel to one.
  (canvas, middle) = (css("canvas"), tab.bounding_box(css("canvas")).height / 2.0)
  tab.finger_down(canvas, 260.0, middle)
  tab.finger_down(canvas, 140.0, middle, finger: 2)
  tab.finger_move(canvas, 320.0, middle)
  tab.finger_move(canvas, 80.0, middle, finger: 2)
  tab.finger_up()
  tab.finger_up(finger: 2)
  expect card_titles(tab) == ["Wiper 22 mm"]

  tab.finger_down(canvas, 340.0, middle + 70.0)
  tab.finger_up()
  redraw(tab)
  title = tab.bounding_box(css(".title", text: "Notch 22 mm"))
  expect (title.x + title.width / 2.0 - 340.0).abs() < 2.0
  expect tab.color_at(canvas, 336.0, middle + 38.0).r
    < 100
    < tab.color_at(canvas, 315.0, middle + 38.0).r
}

// Spreads two fingers from a place in the factory. Before the second lands, the first may `slip`
// some pixels to the right, and may wait for a `gap`.
fn pinch(tab: BrowserTab, x: F64, y: F64, slip: F64? = none, gap: Duration? = none) {
  (canvas, at) = (css("canvas"), on_canvas(tab, x, y))
  tab.finger_down(canvas, at.x, at.y)
  if slip is some(pixels) { tab.finger_move(canvas, at.x + pixels, at.y) }
  if gap is some(time) { wait(time) }
  tab.finger_down(canvas, at.x - 40.0, at.y, finger: 2)
  tab.finger_move(canvas, at.x - 80.0, at.y, finger: 2)
  tab.finger_up()
  tab.finger_up(finger: 2)
}

test "a card keeps its figures when it's pinched, to read them" {
  set_time_limit(10m)
  tab = open_factory()
  skip(tab, 8s)
  pinch(tab, 420.0, 150.0, slip: 14.0)
  expect card_figures(tab) == ["Wiper 22 mm", "2 passed", "2 passed", "2 fell", "2 fell"]
}

test "a pinch on a toy doesn't flick it" {
  set_time_limit(10m)
  tab = open_factory()
  pinch(tab, 314.0, 242.0, slip: 0.0)
  tab.click("Show all")
  wait(180ms)
  redraw(tab)
  expect hue_at(tab, 320.0, 239.0) == :blue
}

test "a pinch whose fingers land a moment apart doesn't spoil the toy above it" {
  set_time_limit(10m)
  (tool, x, gap) = each(("Ledge", 582.0, 100ms), ("Notch", 567.0, 150ms), ("Notch", 567.0, 300ms))
  tab = open_factory(size: (390, 800), has_touch: true)
  tab.click(tool)
  skip(tab, 3s)
  pinch(tab, x, 300.0, gap: gap)
  skip(tab, 6.2s - gap)
  expect tab.is_enabled("Show all") and tab.is_disabled("Undo")
  expect scoreboard(tab)[2..].join(", ") == "3 boxed, 20 toys, 2 of 12 correct, 21 s, par 85"
}

test "a pinch doesn't clear another tab's Undo, and a tap after it still cuts" {
  set_time_limit(10m)
  (other, tab) = (open_factory(), open_factory(size: (390, 800), has_touch: true))
  other.press("n")
  pinch(tab, 600.0, 300.0, gap: 100ms)
  expect other.is_enabled("Undo")

  tab.click("Show all")
  at = on_canvas(tab, 560.0, 300.0)
  tab.finger_down(css("canvas"), at.x, at.y)
  tab.finger_up()
  expect shown_track(tab) == [(268, "Notch 22 mm"), (420, "Wiper 22 mm"), (560, "Notch 22 mm")]
  tab.click("Undo")
  expect shown_track(tab) == [(268, "Notch 22 mm"), (420, "Wiper 22 mm")]
}

test "a second finger that comes too late for a pinch calls off the drag" {
  set_time_limit(10m)
  (tab, canvas) = (open_factory(has_touch: true), css("canvas"))
  at = on_canvas(tab, 560.0, 330.0)
  tab.finger_down(canvas, at.x, at.y)
  tab.finger_move(canvas, at.x + 20.0, at.y)
  skip(tab, 410ms)
  expect card_titles(tab).size == 2
  tab.finger_down(canvas, at.x - 40.0, at.y, finger: 2)
  tab.finger_up()
  tab.finger_up(finger: 2)
  expect card_titles(tab) == ["Wiper 22 mm"] and tab.is_disabled("Undo")
}

// The scoreboard and the cards, 15 seconds after a pinch at each of these places.
fn figures_after_pinching(places: [(F64, F64)]) -> List<Text> {
  tab = open_factory()
  for (x, y) in places {
    for slip in [0.0, 14.0] {
      pinch(tab, x, y, slip: slip)
      tab.click("Show all")
    }
  }

  skip(tab, 15s)
  seen = figures(tab)
  tab.close()
  seen
}

test "wherever a pinch begins, the factory goes on as it would have" {
  set_time_limit(10m)
  places =
    List.filled_by(14, i => (200.0 + F64(i) * 40.0, 242.0)) + [(120.0, 150.0), (420.0, 150.0)]
  expect figures_after_pinching([]) == figures_after_pinching(places)
}

data Still { saved: Text?, shown: List<Text>, can_undo: Bool }

fn Still.of(tab: BrowserTab) -> Still {
  Still {
    saved: tab.stored(:local, "tracks"),
    shown: page_text(tab),
    can_undo: tab.is_enabled("Undo"),
  }
}

// Plays on a phone for some seconds, with or without a drawn pinch in each. It takes a still as
// each second finger is about to land, and as each second ends.
fn film_of_play(has_pinches: Bool) -> List<Still> {
  other = open_factory()
  for key in ["p", "n", "x"] { other.press(key) }
  other.hide()
  tab = open_factory(size: (390, 800), has_touch: true)
  tab.set_frame_rate(5)

  var rng = random.new(1), film = List<Still>()
  for turn in 0..16 {
    for key in ["{1 + rng.below(3)}", "c"] { tab.press(key) }

    // Cards, toys and the deck are at these heights. One finger may miss the picture.
    at = on_canvas(tab, 240.0 + rng.float() * 460.0, [150.0, 242.0, 300.0, 300.0][rng.below(4)])
    (canvas, board) = (css("canvas"), css(".board"))
    (first, second) = [(canvas, canvas), (canvas, board), (board, canvas)][turn % 3]

    // A finger that keeps still can wait for the other as long as it likes.
    slip = [0.0, 20.0][turn % 2]
    gap = if slip == 0.0 { [100ms, 900ms][rng.below(2)] } else { [200ms, 390ms][rng.below(2)] }

    if has_pinches {
      tab.finger_down(first, at.x, at.y)
      if slip > 0.0 { tab.finger_move(first, at.x + slip, at.y) }
    }

    wait(gap)
    film.push(Still.of(tab))
    if has_pinches {
      tab.finger_down(second, at.x - 40.0, at.y, finger: 2)
      tab.finger_move(second, at.x - 80.0, at.y, finger: 2)
      tab.finger_up(finger: 1 + turn / 8)
    }

    wait(1s - gap)
    if has_pinches { tab.finger_up(finger: 2 - turn / 8) }
    if tab.is_enabled("Show all") { tab.click("Show all") }
    film.push(Still.of(tab))
  }

  expect other.is_enabled("Undo")
  tab.close()
  other.close()
  film
}

test "at no moment of a pinch do the factory, the saved setup or any tab's Undo show it" {
  set_time_limit(10m)
  (untouched, pinched) = (film_of_play(false), film_of_play(true))
  for i, still in untouched { expect pinched[i] == still }
}
