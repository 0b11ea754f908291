import test_tabs { BrowserTab, css, wait }
import ./looking { card_titles, drag, hue_at, on_canvas, open_factory, redraw, skip }

with test_tabs

// Spreads two fingers from a place in the factory. The first slips this many pixels to the right
// before the second lands.
fn pinch(tab: BrowserTab, x: F64, y: F64, slip: F64) {
  (canvas, at) = (css("canvas"), on_canvas(tab, x, y))
  tab.finger_down(canvas, at.x, at.y)
  tab.finger_move(canvas, at.x + slip, at.y)
  tab.finger_down(canvas, at.x - 40.0, at.y, finger: 2)
  tab.finger_move(canvas, at.x - 80.0, at.y, finger: 2)
  tab.finger_up()
  tab.finger_up(finger: 2)
}

test "a card keeps its figures when it's pinched, to read them" {
  set_time_limit(10m)
  tab = open_factory()
  skip(tab, 8s)
  pinch(tab, 420.0, 150.0, 14.0)
  expect tab.texts(css(".gauge text"))
    == ["Wiper 22 mm", "2 passed", "2 passed", "2 fell", "2 fell"]
}

test "a click that slips a pixel chooses an obstacle, and doesn't resize it" {
  set_time_limit(10m)
  tab = open_factory()
  drag(tab, (420.0, 300.0), (420.0, 301.0))
  expect tab.is_visible("Remove") and card_titles(tab) == ["Wiper 22 mm"]
}

test "a pinch on a toy doesn't flick it" {
  set_time_limit(10m)
  tab = open_factory()
  pinch(tab, 314.0, 242.0, 0.0)
  tab.click("Show all")
  wait(180ms)
  redraw(tab)
  expect hue_at(tab, 320.0, 239.0) == :blue
}
