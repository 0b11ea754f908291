import test_tabs { becomes_true, css, wait }
import ./looking {
  card_figures, click_at, click_toy, drag, figures, fit_foremans_track, hue_at, open_factory,
  pick_breed, pick_feed, point_at, redraw, scoreboard, shown_feed, shown_track, skip,
}

with test_tabs

test "the foreman's track can still be undone after a look at another breed" {
  set_time_limit(10m)
  tab = open_factory()
  tab.press("n")
  fit_foremans_track(tab)
  pick_breed(tab, "Dumpling")
  pick_breed(tab, "Clubtail")
  tab.press("ctrl+z")
  expect shown_track(tab) == [(268, "Notch 22 mm"), (420, "Wiper 22 mm")]
}

test "each breed's Undo goes back through all of its own tracks, however breeds are interleaved" {
  set_time_limit(10m)
  tab = open_factory()
  breeds = ["Clubtail", "Dumpling", "Bighead"]
  var earlier = breeds.map(_ => List<List<(Int, Text)>>())
  for turn, breed in [0, 1, 0, 2, 1, 2, 0, 1] {
    pick_breed(tab, breeds[breed])
    tab.press("{turn % 3 + 1}")
    for key in ["n", "w"] {
      earlier[breed].push(shown_track(tab))
      tab.press(key)
    }
  }

  for breed, tracks in earlier {
    pick_breed(tab, breeds[breed])
    for was in reverse tracks {
      tab.click("Undo")
      expect shown_track(tab) == was
    }

    expect tab.is_disabled("Undo")
  }
}

test "Undo can't erase what another tab has done, even to a breed that's put aside" {
  set_time_limit(10m)
  (tab, other) = (open_factory(), open_factory())
  for breed in ["Clubtail", "Dumpling"] {
    tab.press("n")
    expect tab.is_enabled("Undo")
    pick_breed(tab, breed)
    fit_foremans_track(other)
    pick_breed(tab, "Clubtail")
    expect tab.is_disabled("Undo") and shown_track(tab) == shown_track(other)
  }
}

test "a new feed has empty cards, and Undo brings back the old feed with its figures" {
  set_time_limit(10m)
  tab = open_factory()
  skip(tab, 8s)
  pick_feed(tab, "3 s")
  expect shown_feed(tab) == "Feed: 3 s" and card_figures(tab) == ["Wiper 22 mm"]
  skip(tab, 12s)
  expect tab.count(css(".gauge .count")) > 0
  tab.click("Undo")
  expect shown_feed(tab) == "Feed: Full" and tab.is_disabled("Undo")
  expect card_figures(tab) == ["Wiper 22 mm", "2 passed", "2 passed", "2 fell", "2 fell"]
}

test "a change to the track keeps the feed, but the foreman's track uses Full" {
  set_time_limit(10m)
  tab = open_factory()
  pick_feed(tab, "4 s")
  tab.press("n")
  drag(tab, (420.0, 150.0), (520.0, 150.0))
  fit_foremans_track(tab)
  expect shown_feed(tab) == "Feed: Full"
  tab.click("Undo")
  expect shown_feed(tab) == "Feed: 4 s"
  expect shown_track(tab) == [(268, "Notch 22 mm"), (520, "Wiper 22 mm")]
}

test "Undo fetches a clicked toy from the belt while paused, and leaves the clock and the card" {
  set_time_limit(10m)
  tab = open_factory()
  pick_feed(tab, "5 s")

  // By then a green toy is marching at 300.
  skip(tab, 22s)
  click_at(tab, 304.0, 242.0)
  skip(tab, 3s)
  tab.press("p")
  before = figures(tab)
  redraw(tab)
  expect hue_at(tab, 309.0, 241.0) == :dark and before[..2].join(", ") == "14 hopper, 2 track"
  expect tab.texts(css(".gauge .count")) == ["1 passed", "1 fell", "2 fell"]

  tab.click("Undo")
  redraw(tab)
  after = figures(tab)
  expect hue_at(tab, 309.0, 241.0) == :green and after[..2].join(", ") == "13 hopper, 3 track"
  expect after[2..] == before[2..] and shown_feed(tab) == "Feed: 5 s"

  // It passes the wiper, and then the toy behind it, which came on its back, falls there.
  tab.press("p")
  skip(tab, 4.4s)
  expect tab.texts(css(".gauge .count")) == ["1 passed", "1 passed", "1 fell", "3 fell"]
}

// All the figures, when four toys have been boxed after a pause in which these keys were pressed.
fn figures_after_pausing(keys: [Str]) -> List<Text> {
  tab = open_factory()
  skip(tab, 8s)
  for key in ["p"] + keys + ["p"] { tab.press(key) }
  while not tab.is_visible("4 boxed") { skip(tab, 400ms) }
  shown = figures(tab)
  tab.close()
  shown
}

test "a flick by key that's undone in a pause leaves the toy to walk on as it would have" {
  set_time_limit(10m)
  untouched = figures_after_pausing([])
  expect figures_after_pausing(["t", "ctrl+z"]) == untouched
  expect figures_after_pausing(["t"]) != untouched
}

test "a flick takes its turn among the changes of setup" {
  set_time_limit(10m)
  tab = open_factory()
  for key in ["p", "1"] { tab.press(key) }
  click_at(tab, 600.0, 330.0)
  click_toy(tab)
  pick_feed(tab, "3 s")
  with_ledge: List<(Int, Text)> = [(420, "Wiper 22 mm"), (600, "Ledge 16 mm")]
  for _ in 0..2 {
    tab.click("Undo")
    expect shown_feed(tab) == "Feed: Full" and shown_track(tab) == with_ledge
  }

  tab.click("Undo")
  expect shown_track(tab) == [(420, "Wiper 22 mm")] and tab.is_disabled("Undo")
  tab.press("p")
  wait(180ms)
  redraw(tab)
  expect hue_at(tab, 320.0, 239.0) == :blue and hue_at(tab, 324.0, 215.0) != :blue
}

test "a flick in the hopper's pile is no step" {
  set_time_limit(10m)
  tab = open_factory()
  point_at(tab, 135.0, 124.0)
  expect tab.attribute(css("canvas"), "style")?.contains("pointer") == true
  click_at(tab, 135.0, 124.0)
  expect tab.is_disabled("Undo")
}

type Ending = new_batch | other_breed

test "flicks are forgotten with their batch, and Undo goes straight to the last change of setup" {
  set_time_limit(10m)
  tab = open_factory()
  drag(tab, (535.0, 330.0), (565.0, 330.0))
  click_toy(tab)
  match each(Ending.all) {
    :new_batch => {
      tab.click("New batch")
      skip(tab, 2.4s)
    }
    :other_breed => for breed in ["Dumpling", "Clubtail"] { pick_breed(tab, breed) }
  }

  tab.press("p")
  census = scoreboard(tab)
  tab.click("Undo")
  expect shown_track(tab) == [(420, "Wiper 22 mm")] and tab.is_disabled("Undo")
  expect scoreboard(tab) == census
}

test "a flick is kept while the shelf is leaving, and forgotten when a full one has left by itself" {
  set_time_limit(10m)
  tab = open_factory()
  tab.set_frame_rate(4)
  tab.press("f")
  expect becomes_true(30s, () => tab.is_visible("12 boxed"))
  tab.press("t")
  expect becomes_true(5s, () => {
    has_begun = tab.is_visible("0 boxed")
    expect tab.is_disabled("Undo") == has_begun
    has_begun
  })
}

test "another tab's change clears the flicks, and taking one back doesn't clear another's Undo" {
  set_time_limit(10m)
  (tab, other) = (open_factory(), open_factory())
  tab.press("t")
  expect tab.is_enabled("Undo")
  other.press("n")
  expect tab.is_disabled("Undo")
  for key in ["t", "ctrl+z"] { tab.press(key) }
  expect tab.is_disabled("Undo") and other.is_enabled("Undo")
}

test "Undo leaves a boxed toy in its box, says so, and spares the last cut" {
  set_time_limit(10m)
  tab = open_factory()
  tab.press("n")
  tab.press("t")
  while not tab.is_visible("1 boxed") { skip(tab, 400ms) }
  tab.press("p")
  before = figures(tab)
  tab.click("Undo")
  expect figures(tab) == before and shown_track(tab).size == 2
  expect tab.has_text(css(".toast"), "It's too late to take back that flick.")
  tab.click("Undo")
  expect shown_track(tab).size == 1
}
