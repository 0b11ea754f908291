import test_tabs { BrowserTab, css }
import ./looking { on_canvas, open_factory, skip }

with test_tabs

// Spreads two fingers from a place in the factory. The first slips this many pixels to the right
// before the second lands.
fn pinch(tab: BrowserTab, x: F64, y: F64, slip: F64) {
  (canvas, at) = (css("canvas"), on_canvas(tab, x, y))
  tab.finger_down(canvas, at.x, at.y)
  tab.finger_move(canvas, at.x + slip, at.y)
  tab.finger_down(canvas, at.x - 40.0, at.y, finger: 2)
  tab.finger_move(canvas, at.x - 80.0, at.y, finger: 2)
  tab.finger_up()
  tab.finger_up(finger: 2)
}

test "a card keeps its figures when it's pinched, to read them" {
  set_time_limit(10m)
  tab = open_factory()
  skip(tab, 8s)
  pinch(tab, 420.0, 150.0, 14.0)
  expect tab.texts(css(".gauge text"))
    == ["Wiper 22 mm", "2 passed", "2 passed", "2 fell", "2 fell"]
}
