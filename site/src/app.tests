import test_tabs { css, open_tab, wait }
import ./looking { hue_at, open_factory, redraw }

with test_tabs

test "the machine is drawn" {
  set_time_limit(3m)
  tab = open_factory()
  redraw(tab)
  expect hue_at(tab, 680.0, 254.0) == :white   // The deck.
  expect hue_at(tab, 680.0, 261.0) == :red     // Its girder.
  expect hue_at(tab, 216.0, 100.0) == :yellow  // The hopper's wall.
  expect hue_at(tab, 310.0, 239.0) == :blue    // A toy.
}

test "a browser with no GPU is told why there's no picture" {
  expect open_tab("/").is_visible("This page needs WebGPU.")
}

test "a correct toy reaches the shelf in a green box, and a backward one in a red box" {
  set_time_limit(3m)
  tab = open_factory()
  redraw(tab)
  expect hue_at(tab, 392.0, 12.5) == :dark

  wait(11s)
  redraw(tab)
  expect hue_at(tab, 392.0, 12.5) == :red and hue_at(tab, 464.0, 12.5) == :green
  expect hue_at(tab, 366.0, 18.0) == :white and hue_at(tab, 392.0, 28.0) == :yellow
  expect hue_at(tab, 754.5, 135.0) == :green  // The dial's band of tolerance.
}

test "the wiper's card says which poses it passed" {
  set_time_limit(3m)
  tab = open_factory()
  wait(8s)
  redraw(tab)
  expect tab.texts(css(".gauge text"))
    == ["Wiper 22 mm", "2 passed", "2 passed", "2 fell", "2 fell"]
  expect hue_at(tab, 420.0, 211.0) == :yellow  // The wiper's pivot.
  expect hue_at(tab, 460.0, 144.0) == :green and hue_at(tab, 460.0, 194.0) == :red  // Its bars.
  expect hue_at(tab, 395.0, 142.0) == :green  // The marching toy that heads the first row.
}

test "the room has a poster, and a window with a sky in it" {
  set_time_limit(3m)
  tab = open_factory()
  redraw(tab)
  expect hue_at(tab, 238.0, 85.0) == :blue and hue_at(tab, 283.0, 60.0) == :red
  expect hue_at(tab, 260.0, 135.0) == :blue and hue_at(tab, 260.0, 300.0) == :dark
}
