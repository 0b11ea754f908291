import test_tabs { becomes_true, css, open_tab, wait }
import ./looking {
  card_figures, card_titles, click_toy, drag, fit_foremans_track, hue_at, open_factory, pick_breed,
  point_at, readout, redraw, scoreboard, shown_stars, skip,
}

with test_tabs

test "the machine is drawn" {
  set_time_limit(10m)
  tab = open_factory()
  redraw(tab)
  expect hue_at(tab, 680.0, 254.0) == :white   // The deck.
  expect hue_at(tab, 680.0, 261.0) == :red     // Its girder.
  expect hue_at(tab, 216.0, 100.0) == :yellow  // The hopper's wall.
  expect hue_at(tab, 310.0, 239.0) == :blue    // A toy.
}

test "a browser with no GPU is told why there's no picture" {
  expect open_tab("/").is_visible("This page needs WebGPU.")
}

test "a correct toy reaches the shelf in a green box, and a backward one in a red box" {
  set_time_limit(10m)
  tab = open_factory()
  redraw(tab)
  expect hue_at(tab, 392.0, 12.5) == :dark

  skip(tab, 11s)
  redraw(tab)
  expect hue_at(tab, 392.0, 12.5) == :red and hue_at(tab, 464.0, 12.5) == :green
  expect hue_at(tab, 366.0, 18.0) == :white and hue_at(tab, 392.0, 28.0) == :yellow
  expect hue_at(tab, 754.5, 135.0) == :green  // The dial's band of tolerance.
}

test "the wiper's card says which poses it passed" {
  set_time_limit(10m)
  tab = open_factory()
  skip(tab, 8s)
  redraw(tab)
  expect card_figures(tab) == ["Wiper 22 mm", "2 passed", "2 passed", "2 fell", "2 fell"]
  expect hue_at(tab, 420.0, 211.0) == :yellow  // The wiper's pivot.
  expect hue_at(tab, 460.0, 144.0) == :green and hue_at(tab, 460.0, 194.0) == :red  // Its bars.
  expect hue_at(tab, 395.0, 142.0) == :green  // The marching toy that heads the first row.
  expect tab.texts(css(".captions text"))
    == ["Backward", "On back,", "head first", "On back,", "tail first"]
}

test "the room has a poster, and a window with a sky in it" {
  set_time_limit(10m)
  tab = open_factory()
  redraw(tab)
  expect hue_at(tab, 238.0, 85.0) == :blue and hue_at(tab, 283.0, 60.0) == :red
  expect hue_at(tab, 260.0, 135.0) == :blue and hue_at(tab, 260.0, 300.0) == :dark
}

test "the pointer cuts a notch and a ledge in the deck, and moves a card along" {
  set_time_limit(10m)
  tab = open_factory()
  drag(tab, (535.0, 252.0), (565.0, 252.0))
  tab.click("Ledge")
  drag(tab, (655.0, 252.0), (655.0, 292.0))
  drag(tab, (420.0, 150.0), (320.0, 150.0))
  redraw(tab)
  expect card_titles(tab) == ["Wiper 22 mm", "Notch 30 mm", "Ledge 40 mm"]
  expect hue_at(tab, 525.0, 254.0) == :white and hue_at(tab, 545.0, 254.0) == :dark
  expect hue_at(tab, 680.0, 254.0) == :dark and hue_at(tab, 680.0, 294.0) == :white
  expect hue_at(tab, 655.0, 275.0) == :blue
  expect hue_at(tab, 320.0, 211.0) == :yellow and hue_at(tab, 420.0, 211.0) != :yellow
}

test "the pointer shows where a click would cut" {
  set_time_limit(10m)
  tab = open_factory()
  tab.click("Ledge")
  expect not tab.is_visible("Click here to cut a notch.")
  point_at(tab, 620.0, 300.0)
  redraw(tab)
  expect hue_at(tab, 620.0, 268.0) == :blue and card_titles(tab) == ["Wiper 22 mm"]
}

test "an obstacle can be fitted by keys, resized, removed and brought back" {
  set_time_limit(10m)
  tab = open_factory()
  expect tab.is_disabled("Undo")
  for key in ["1", "n", "w", "w", "s"] { tab.press(key) }
  expect card_titles(tab) == ["Wiper 22 mm", "Ledge 17 mm"]
  tab.type("Drop", "30")
  tab.click("Remove")
  expect card_titles(tab) == ["Wiper 22 mm"]
  tab.click("Undo")
  expect card_titles(tab) == ["Wiper 22 mm", "Ledge 30 mm"]

  for _ in 0..3 { tab.press("n") }
  expect card_titles(tab).size == 4 and tab.has_text(css(".toast"), "There's no room.")
}

test "the scoreboard adds up, and its clock can be stopped or hurried" {
  set_time_limit(10m)
  tab = open_factory()
  tab.click("Pause")
  skip(tab, 2s)
  expect scoreboard(tab)
    == ["16 hopper", "4 track", "0 boxed", "20 toys", "0 of 12 correct", "12 s, par 85"]
  tab.click("Pause")
  tab.click("Fast forward")
  skip(tab, 2s)
  expect scoreboard(tab)
    == ["14 hopper", "3 track", "3 boxed", "20 toys", "2 of 12 correct", "20 s, par 85"]
  expect readout(tab) == ["3° correct"]
  tab.click("New batch")
  wait(550ms)
  expect scoreboard(tab)[4..] == ["0 of 12 correct", "0 s, par 85"]
}

test "a full shelf of another breed earns stars, which outlast a reload" {
  set_time_limit(10m)
  tab = open_factory()
  tab.set_frame_rate(4)
  pick_breed(tab, "Dumpling")
  fit_foremans_track(tab)
  tab.click("Fast forward")
  expect card_titles(tab) == ["Ledge 31 mm", "Wiper 27 mm"]
  expect becomes_true(25s, () => tab.count(css(".toast")) == 1)
  expect tab.has_text(css(".toast"), "★★☆ 12 of 12 correct")

  expect shown_stars(tab) == ["☆☆☆", "★★☆", "☆☆☆"]
  pick_breed(tab, "Clubtail")
  expect card_titles(tab) == ["Wiper 22 mm"] and tab.is_visible("Click here to cut a notch.")
  tab.reload()
  expect shown_stars(tab) == ["☆☆☆", "★★☆", "☆☆☆"]
}

test "a quicker shelf earns the third star, and a worse one doesn't take it away" {
  set_time_limit(10m)
  tab = open_factory()
  tab.set_frame_rate(4)
  pick_breed(tab, "Dumpling")
  fit_foremans_track(tab)
  tab.click("Fast forward")
  expect becomes_true(50s, () => tab.is_visible("Dumpling ★★★"))
  tab.click("Undo")
  expect becomes_true(30s, () => tab.texts(css(".toast")).any(toast => toast.contains("☆☆☆")))
  expect shown_stars(tab) == ["☆☆☆", "★★★", "☆☆☆"]
}

test "on a phone, a pinch zooms in without cutting, and a tap then cuts where it lands" {
  set_time_limit(10m)
  tab = open_factory()
  tab.resize(400, 800)
  wait(50ms)
  expect not tab.overflows_horizontally(css("main"))

  // The factory's middle is at (400, 216). The pinch takes a millimeter from half a pixel to one.
  (canvas, middle) = (css("canvas"), tab.bounding_box(css("canvas")).height / 2.0)
  tab.finger_down(canvas, 260.0, middle)
  tab.finger_down(canvas, 140.0, middle, finger: 2)
  tab.finger_move(canvas, 320.0, middle)
  tab.finger_move(canvas, 80.0, middle, finger: 2)
  tab.finger_up()
  tab.finger_up(finger: 2)
  expect card_titles(tab) == ["Wiper 22 mm"]

  tab.finger_down(canvas, 340.0, middle + 70.0)
  tab.finger_up()
  redraw(tab)
  title = tab.bounding_box(css(".title", text: "Notch 22 mm"))
  expect (title.x + title.width / 2.0 - 340.0).abs() < 2.0
  expect tab.color_at(canvas, 336.0, middle + 38.0).r
    < 100
    < tab.color_at(canvas, 315.0, middle + 38.0).r
}

test "a click on a toy flicks it into the air, and cuts nothing" {
  set_time_limit(10m)
  tab = open_factory()
  click_toy(tab)
  wait(180ms)
  redraw(tab)
  expect hue_at(tab, 324.0, 215.0) == :blue and card_titles(tab) == ["Wiper 22 mm"]
}

test "toys are seen all the way round, and a balloon lifts each box past the dial" {
  set_time_limit(10m)
  tab = open_factory()
  skip(tab, 7s)
  redraw(tab)
  expect hue_at(tab, 112.0, 143.0) == :blue  // A toy in the hopper.
  expect hue_at(tab, 142.0, 215.0) == :green  // One on the wheel.
  expect hue_at(tab, 287.0, 379.0) != :dark and hue_at(tab, 387.0, 379.0) == :dark  // The belt.
  expect hue_at(tab, 9.8, 260.0) != :dark and hue_at(tab, 6.0, 260.0) == :dark  // The tube's glass.
  expect hue_at(tab, 735.0, 103.0) == :green  // The balloon.
  expect hue_at(tab, 751.4, 146.0) == :dark  // The needle, which is nearly upright.
}

test "the factory carries on after the browser takes its GPU away" {
  set_time_limit(10m)
  tab = open_factory()
  drag(tab, (535.0, 252.0), (565.0, 252.0))
  tab.lose_gpu(missing_for: 1s)
  skip(tab, 3s)
  redraw(tab)
  expect hue_at(tab, 680.0, 254.0) == :white and hue_at(tab, 562.0, 252.5) == :dark
}
