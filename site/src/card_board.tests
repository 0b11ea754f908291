import test_tabs { css, wait }
import ./looking { open_factory, pick_feed, skip }

with test_tabs

test "an upright phone shows the cards again under the picture, with the present feed's figures" {
  set_time_limit(10m)
  tab = open_factory()
  expect not tab.is_visible(css(".board"))
  tab.resize(390, 760)
  skip(tab, 8s)
  expect tab.texts(css(".large-card > *")) == ["Wiper 22 mm", "2✓", "2✓", "2✕", "2✕"]
  expect tab.texts(css(".poses > :not(.legend)"))
    == ["Marching", "Backward", "On its back, head first", "On its back, tail first"]

  // The picture has no bare wall or floor, and doesn't move as cards come and go.
  canvas = tab.bounding_box(css("canvas"))
  expect (canvas.height - 390.0 * 432.0 / 800.0).abs() < 1.0
  pick_feed(tab, "3 s")
  expect tab.count(css(".bars span")) == 0
  for key in ["c", "x"] { tab.press(key) }
  expect tab.has_text(css(".board"), "Its card will show here.")
  expect tab.bounding_box(css("canvas")) == canvas
}

test "five cards fit a small phone, in letters that can be read" {
  set_time_limit(10m)
  tab = open_factory(has_touch: true)
  tab.resize(360, 640)
  for key in ["c", "x", "3", "n", "n", "n", "n", "n"] { tab.press(key) }
  skip(tab, 15s)
  wait(50ms)
  (board, last) = (tab.bounding_box(css(".board")), tab.bounding_box(css(".large-card:last-child")))
  expect tab.count(css(".large-card")) == 5 and not tab.overflows_horizontally(css(".board"))
  expect last.x + last.width <= 360.0 and last.y + last.height <= board.y + board.height
  expect tab.bounding_box(css(".large-card:last-child .bars:nth-child(2) span")).height >= 14.0
}
