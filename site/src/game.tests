import test_tabs { becomes_true, css, wait }
import ./looking {
  card_titles, fit_foremans_track, open_factory, pick_breed, readout, scoreboard, shown_stars, skip,
}

with test_tabs

test "the scoreboard adds up, and its clock can be stopped or hurried" {
  set_time_limit(10m)
  tab = open_factory()
  tab.click("Pause")
  skip(tab, 2s)
  expect scoreboard(tab)
    == ["16 hopper", "4 track", "0 boxed", "20 toys", "0 of 12 correct", "12 s, par 85"]
  tab.click("Pause")
  tab.click("Fast forward")
  skip(tab, 2s)
  expect scoreboard(tab)
    == ["14 hopper", "3 track", "3 boxed", "20 toys", "2 of 12 correct", "20 s, par 85"]
  expect readout(tab) == ["3° correct"]
  tab.click("New batch")
  wait(550ms)
  expect scoreboard(tab)[4..] == ["0 of 12 correct", "0 s, par 85"]
}

test "a full shelf of another breed earns stars, which outlast a reload" {
  set_time_limit(10m)
  tab = open_factory()
  tab.set_frame_rate(4)
  pick_breed(tab, "Dumpling")
  fit_foremans_track(tab)
  tab.click("Fast forward")
  expect card_titles(tab) == ["Ledge 31 mm", "Wiper 27 mm"]
  expect becomes_true(25s, () => tab.count(css(".toast")) == 1)
  expect tab.has_text(css(".toast"), "★★☆ 12 of 12 correct")

  expect shown_stars(tab) == ["☆☆☆", "★★☆", "☆☆☆"]
  pick_breed(tab, "Clubtail")
  expect card_titles(tab) == ["Wiper 22 mm"] and tab.is_visible("Click here to cut a notch.")
  tab.reload()
  expect shown_stars(tab) == ["☆☆☆", "★★☆", "☆☆☆"]
}

test "a quicker shelf earns the third star, and a worse one doesn't take it away" {
  set_time_limit(10m)
  tab = open_factory()
  tab.set_frame_rate(4)
  pick_breed(tab, "Dumpling")
  fit_foremans_track(tab)
  tab.click("Fast forward")
  expect becomes_true(50s, () => tab.is_visible("Dumpling ★★★"))
  tab.click("Undo")
  expect becomes_true(30s, () => tab.texts(css(".toast")).any(toast => toast.contains("☆☆☆")))
  expect shown_stars(tab) == ["☆☆☆", "★★★", "☆☆☆"]
}

test "a shelf that's shipped early earns no star and no notice, though ten toys were correct" {
  set_time_limit(10m)
  tab = open_factory()
  tab.set_frame_rate(4)
  pick_breed(tab, "Dumpling")
  fit_foremans_track(tab)
  expect becomes_true(2m, () => tab.is_visible("10 boxed"))
  expect tab.is_visible("10 of 12 correct")
  tab.click("New batch")
  skip(tab, 3s)
  counts = scoreboard(tab)[..3].map(count => count.cut(' ').0.to_int() else panic("it's a number"))
  expect counts[2] == 0 and counts.sum() == 20
  expect shown_stars(tab) == ["☆☆☆", "☆☆☆", "☆☆☆"] and tab.count(css(".toast")) == 0
}

test "picking the same breed changes nothing, and another starts afresh, unpaused but as fast" {
  set_time_limit(10m)
  tab = open_factory()
  for button in ["Pause", "Fast forward"] { tab.click(button) }
  pick_breed(tab, "Clubtail")
  wait(200ms)
  expect tab.attribute("Pause", "aria-pressed") == "true"
  expect scoreboard(tab)
    == ["16 hopper", "4 track", "0 boxed", "20 toys", "0 of 12 correct", "12 s, par 85"]

  pick_breed(tab, "Dumpling")
  expect scoreboard(tab)
    == ["20 hopper", "0 track", "0 boxed", "20 toys", "0 of 12 correct", "0 s, par 55"]
  expect tab.attribute("Pause", "aria-pressed") == "false"
  expect tab.attribute("Fast forward", "aria-pressed") == "true"
}
