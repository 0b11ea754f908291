import test_tabs { css, open_tab, wait }
import ./looking { hue_at, open_factory, redraw }

with test_tabs

test "the machine is drawn" {
  set_time_limit(3m)
  tab = open_factory()
  redraw(tab)
  expect hue_at(tab, 680.0, 254.0) == :white   // The deck.
  expect hue_at(tab, 680.0, 261.0) == :red     // Its girder.
  expect hue_at(tab, 216.0, 100.0) == :yellow  // The hopper's wall.
  expect hue_at(tab, 310.0, 239.0) == :blue    // A toy.
}

test "a browser with no GPU is told why there's no picture" {
  expect open_tab("/").is_visible("This page needs WebGPU.")
}

test "a correct toy reaches the shelf in a green box, and a backward one in a red box" {
  set_time_limit(3m)
  tab = open_factory()
  redraw(tab)
  expect hue_at(tab, 392.0, 12.5) == :dark

  wait(11s)
  redraw(tab)
  expect hue_at(tab, 392.0, 12.5) == :red and hue_at(tab, 464.0, 12.5) == :green
  expect hue_at(tab, 366.0, 18.0) == :white and hue_at(tab, 392.0, 28.0) == :yellow
  expect hue_at(tab, 746.5, 137.0) == :green  // The dial's band of tolerance.
}
