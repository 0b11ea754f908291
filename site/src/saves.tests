import test_tabs { BrowserTab, becomes_true, css, wait }
import ./looking {
  drag, fit_foremans_track, open_factory, pick_breed, pick_feed, shown_feed, shown_stars,
  shown_track,
}

with test_tabs

test "a track outlasts a reload" {
  set_time_limit(10m)
  tab = open_factory()
  drag(tab, (535.0, 252.0), (565.0, 252.0))
  tab.reload()
  wait(50ms)
  expect shown_track(tab) == [(420, "Wiper 22 mm"), (550, "Notch 30 mm")]
}

type Change = cut | move | slider | add | remove | undo | answer

fn make(tab: BrowserTab, change: Change) {
  match change {
    :cut => drag(tab, (535.0, 330.0), (565.0, 330.0))
    :move => drag(tab, (550.0, 150.0), (600.0, 150.0))
    :slider => tab.type("Width", "15")
    :add => tab.press("n")
    :remove => tab.click("Remove")
    :undo => tab.click("Undo")
    :answer => fit_foremans_track(tab)
  }
}

test "every kind of change to every breed's track reaches another tab, and outlasts a reload" {
  set_time_limit(10m)
  (tab, other) = (open_factory(), open_factory())
  breeds = ["Clubtail", "Dumpling", "Bighead"]
  made = breeds.map(breed => {
    pick_breed(tab, breed)
    pick_breed(other, breed)
    for change in Change.all {
      before = shown_track(tab)
      make(tab, change)
      expect before != shown_track(tab) and shown_track(other) == shown_track(tab)
    }

    shown_track(tab)
  })

  tab.reload()
  wait(50ms)
  for i, breed in breeds {
    pick_breed(tab, breed)
    expect shown_track(tab) == made[i]
  }
}

test "a browser that can't save still keeps each breed's track while the page is open" {
  set_time_limit(10m)
  tab = open_factory()
  tab.set_storage_full(true)
  tab.press("n")
  pick_breed(tab, "Dumpling")
  tab.press("n")
  pick_breed(tab, "Clubtail")
  expect shown_track(tab) == [(268, "Notch 22 mm"), (420, "Wiper 22 mm")]
}

test "a saved track is held to the track's limits, and one that can't be read is passed over" {
  set_time_limit(10m)
  tab = open_factory()
  crowded = `[{"kind":"ledge","at":300,"size":40},{"kind":"notch","at":310,"size":20}]`
  stored = `{"obstacles_by_breed":{"clubtail":` + crowded + "}}"
  for (text, shown) in [
    (stored, (300, "Ledge 40 mm")),
    (stored.replace("40", "400"), (420, "Wiper 22 mm")),
  ] {
    tab.store(:local, "tracks", text)
    tab.reload()
    wait(50ms)
    expect shown_track(tab) == [shown]
  }
}

test "a worse shelf doesn't erase stars that this tab hasn't yet heard of" {
  set_time_limit(10m)
  tab = open_factory()
  tab.set_frame_rate(4)
  pick_breed(tab, "Dumpling")
  fit_foremans_track(tab)
  tab.click("Fast forward")
  tab.store(:local, "records", `{"stars_by_breed":{"dumpling":3}}`, is_heard: false)
  expect becomes_true(25s, () => tab.count(css(".toast")) == 1)
  expect tab.has_text(css(".toast"), "★★☆")
  tab.reload()
  expect shown_stars(tab) == ["☆☆☆", "★★★", "☆☆☆"]
}

test "each breed's feed reaches another tab, clears its Undo, and outlasts a reload" {
  set_time_limit(10m)
  (tab, other) = (open_factory(), open_factory())
  other.press("n")
  pick_feed(tab, "3.5 s")
  expect shown_feed(other) == "Feed: 3.5 s" and other.is_disabled("Undo")
  pick_breed(tab, "Dumpling")
  expect shown_feed(tab) == "Feed: Full"
  pick_feed(tab, "5 s")

  tab.reload()
  wait(50ms)
  expect shown_feed(tab) == "Feed: 3.5 s" and shown_track(tab) == shown_track(other)
  pick_breed(tab, "Dumpling")
  expect shown_feed(tab) == "Feed: 5 s"
}

test "stars and tracks that were saved before there were feeds open at Full, with empty logs" {
  set_time_limit(10m)
  tab = open_factory()
  tab.store(:local, "records", `{"stars_by_breed":{"clubtail":1,"bighead":3}}`)
  tab.store(
    :local,
    "tracks",
    `{"obstacles_by_breed":{"clubtail":[{"kind":"notch","at":500,"size":20}],`
      + `"bighead":[{"kind":"ledge","at":300,"size":40}]}}`,
  )
  tab.reload()
  wait(50ms)
  expect tab.texts(css(".breeds button")) == ["Clubtail ★☆☆", "Dumpling ☆☆☆", "Bighead ★★★"]
  for (breed, fitted) in [("Clubtail", (500, "Notch 20 mm")), ("Bighead", (300, "Ledge 40 mm"))] {
    pick_breed(tab, breed)
    expect shown_track(tab) == [fitted] and shown_feed(tab) == "Feed: Full"
    tab.click("Log")
    expect tab.count(css(".log .muted")) == 2 and tab.count(css(".log li")) == 0
    tab.click("Close")
  }
}
