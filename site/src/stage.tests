// What the picture shows, and looking around it.
import test_tabs { css, open_tab, wait }
import ./looking { card_figures, drag, hue_at, open_factory, redraw, skip }

with test_tabs

test "the machine is drawn" {
  set_time_limit(10m)
  tab = open_factory()
  redraw(tab)
  expect hue_at(tab, 680.0, 254.0) == :white   // The deck.
  expect hue_at(tab, 680.0, 261.0) == :red     // Its girder.
  expect hue_at(tab, 216.0, 100.0) == :yellow  // The hopper's wall.
  expect hue_at(tab, 310.0, 239.0) == :blue    // A toy.
}

test "the room has a poster, and a window with a sky in it" {
  set_time_limit(10m)
  tab = open_factory()
  redraw(tab)
  expect hue_at(tab, 238.0, 85.0) == :blue and hue_at(tab, 283.0, 60.0) == :red
  expect hue_at(tab, 260.0, 135.0) == :blue and hue_at(tab, 260.0, 300.0) == :dark
}

test "toys are seen all the way round, and a balloon lifts each box past the dial" {
  set_time_limit(10m)
  tab = open_factory()
  skip(tab, 7s)
  redraw(tab)
  expect hue_at(tab, 112.0, 143.0) == :blue  // A toy in the hopper.
  expect hue_at(tab, 142.0, 215.0) == :green  // One on the wheel.
  expect hue_at(tab, 287.0, 379.0) != :dark and hue_at(tab, 387.0, 379.0) == :dark  // The belt.
  expect hue_at(tab, 9.8, 260.0) != :dark and hue_at(tab, 6.0, 260.0) == :dark  // The tube's glass.
  expect hue_at(tab, 735.0, 103.0) == :green  // The balloon.
  expect hue_at(tab, 751.4, 146.0) == :dark  // The needle, which is nearly upright.
}

test "a correct toy reaches the shelf in a green box, and a backward one in a red box" {
  set_time_limit(10m)
  tab = open_factory()
  redraw(tab)
  expect hue_at(tab, 392.0, 12.5) == :dark

  skip(tab, 11s)
  redraw(tab)
  expect hue_at(tab, 392.0, 12.5) == :red and hue_at(tab, 464.0, 12.5) == :green
  expect hue_at(tab, 366.0, 18.0) == :white and hue_at(tab, 392.0, 28.0) == :yellow
  expect hue_at(tab, 754.5, 135.0) == :green  // The dial's band of tolerance.
}

test "the wiper's card says which poses it passed" {
  set_time_limit(10m)
  tab = open_factory()
  skip(tab, 8s)
  redraw(tab)
  expect card_figures(tab) == ["Wiper 22 mm", "2 passed", "2 passed", "2 fell", "2 fell"]
  expect hue_at(tab, 420.0, 211.0) == :yellow  // The wiper's pivot.
  expect hue_at(tab, 460.0, 144.0) == :green and hue_at(tab, 460.0, 194.0) == :red  // Its bars.
  expect hue_at(tab, 395.0, 142.0) == :green  // The marching toy that heads the first row.
  expect tab.texts(css(".captions text"))
    == ["Backward", "On back,", "head first", "On back,", "tail first"]
}

test "a browser with no GPU is told why there's no picture" {
  expect open_tab("/").is_visible("This page needs WebGPU.")
}

test "the factory carries on after the browser takes its GPU away" {
  set_time_limit(10m)
  tab = open_factory()
  drag(tab, (535.0, 252.0), (565.0, 252.0))
  tab.lose_gpu(missing_for: 1s)
  skip(tab, 3s)
  redraw(tab)
  expect hue_at(tab, 680.0, 254.0) == :white and hue_at(tab, 562.0, 252.5) == :dark
}

test "the zoom buttons are clear of the picture, and every control is in the window" {
  set_time_limit(10m)
  tab = open_factory()
  for (width, height) in [(1000, 660), (1366, 768), (360, 640), (740, 360)] {
    tab.resize(width, height)
    wait(50ms)
    canvas = tab.bounding_box(css("canvas"))
    for label in ["Zoom in", "Zoom out", "Show all", "Trial", "Log", "New batch"] {
      button = tab.bounding_box(label)
      expect canvas.y + canvas.height <= button.y or canvas.x + canvas.width <= button.x
      expect button.y + button.height <= F64(height)
      expect 0.0 <= button.x and button.x + button.width <= F64(width)
    }
  }
}

test "the arrow keys look around a picture that's zoomed in" {
  set_time_limit(10m)
  tab = open_factory()
  tab.click("Zoom in")
  before = tab.bounding_box(css(".readout"))
  for key in ["shift+tab", "right", "down"] { tab.press(key) }
  wait(50ms)
  after = tab.bounding_box(css(".readout"))
  expect after.x < before.x and after.y < before.y
}
