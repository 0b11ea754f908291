import test_tabs { css }
import ./looking {
  drag, fit_foremans_track, open_factory, pick_feed, shown_feed, shown_track, skip,
}

with test_tabs

test "the foreman's track can still be undone after a look at another breed" {
  set_time_limit(10m)
  tab = open_factory()
  tab.press("n")
  fit_foremans_track(tab)
  tab.click("Dumpling ☆☆☆")
  tab.click("Clubtail ☆☆☆")
  tab.press("ctrl+z")
  expect shown_track(tab) == [(268, "Notch 22 mm"), (420, "Wiper 22 mm")]
}

test "each breed's Undo goes back through all of its own tracks, however breeds are interleaved" {
  set_time_limit(10m)
  tab = open_factory()
  breeds = ["Clubtail ☆☆☆", "Dumpling ☆☆☆", "Bighead ☆☆☆"]
  var earlier = breeds.map(_ => List<List<(Int, Text)>>())
  for turn, breed in [0, 1, 0, 2, 1, 2, 0, 1] {
    tab.click(breeds[breed])
    tab.press("{turn % 3 + 1}")
    for key in ["n", "w"] {
      earlier[breed].push(shown_track(tab))
      tab.press(key)
    }
  }

  for breed, tracks in earlier {
    tab.click(breeds[breed])
    for was in reverse tracks {
      tab.click("Undo")
      expect shown_track(tab) == was
    }

    expect tab.is_disabled("Undo")
  }
}

test "Undo can't erase what another tab has done, even to a breed that's put aside" {
  set_time_limit(10m)
  (tab, other) = (open_factory(), open_factory())
  for breed in ["Clubtail ☆☆☆", "Dumpling ☆☆☆"] {
    tab.press("n")
    expect tab.is_enabled("Undo")
    tab.click(breed)
    fit_foremans_track(other)
    tab.click("Clubtail ☆☆☆")
    expect tab.is_disabled("Undo") and shown_track(tab) == shown_track(other)
  }
}

test "a new feed has empty cards, and Undo brings back the old feed with its figures" {
  set_time_limit(10m)
  tab = open_factory()
  skip(tab, 8s)
  pick_feed(tab, "3 s")
  expect shown_feed(tab) == "Feed: 3 s" and tab.texts(css(".gauge text")) == ["Wiper 22 mm"]
  skip(tab, 12s)
  expect tab.count(css(".gauge .count")) > 0
  tab.click("Undo")
  expect shown_feed(tab) == "Feed: Full" and tab.is_disabled("Undo")
  expect tab.texts(css(".gauge text"))
    == ["Wiper 22 mm", "2 passed", "2 passed", "2 fell", "2 fell"]
}

test "a change to the track keeps the feed, but the foreman's track uses Full" {
  set_time_limit(10m)
  tab = open_factory()
  pick_feed(tab, "4 s")
  tab.press("n")
  drag(tab, (420.0, 150.0), (520.0, 150.0))
  fit_foremans_track(tab)
  expect shown_feed(tab) == "Feed: Full"
  tab.click("Undo")
  expect shown_feed(tab) == "Feed: 4 s"
  expect shown_track(tab) == [(268, "Notch 22 mm"), (520, "Wiper 22 mm")]
}
