import test_tabs { becomes_true, css }
import ./looking {
  card_titles, finish_trial, fit_foremans_track, open_factory, pick_breed, scoreboard, shown_stars,
  skip,
}

with test_tabs

test "a first shelf goes as README.md shows" {
  set_time_limit(10m)
  tab = open_factory()
  tab.set_frame_rate(4)
  pick_breed(tab, "Dumpling")
  expect card_titles(tab).is_empty()

  // A new player takes a while to read Help, and wrong toys are boxed meanwhile.
  skip(tab, 20s)
  tab.set_frame_rate(4)
  fit_foremans_track(tab)
  expect card_titles(tab) == ["Ledge 31 mm", "Wiper 27 mm"]
  tab.click("Trial")
  finish_trial(tab)
  expect tab.has_text(
    css(".toast"),
    "Dumpling's trial: 50 correct, 0 wrong, 13.6 a minute. That's a record!",
  )

  tab.click("Report")
  expect tab.has_text(css(".report"), "On its back, tail first")
  tab.click("Close")
  for button in ["New batch", "Fast forward"] { tab.click(button) }
  expect becomes_true(30s, () => tab.is_visible("12 boxed"))
  expect scoreboard(tab)[4] == "12 of 12 correct" and shown_stars(tab)[1].starts_with("★★")
}
