import test_tabs { becomes_true, css, wait }
import ./looking { fit_foremans_track, open_factory, skip }

with test_tabs

test "a shelf that's shipped early earns no star and no notice, though ten toys were correct" {
  set_time_limit(10m)
  tab = open_factory()
  tab.set_frame_rate(4)
  tab.click("Dumpling ☆☆☆")
  fit_foremans_track(tab)
  expect becomes_true(2m, () => tab.is_visible("10 boxed"))
  expect tab.is_visible("10 of 12 correct")
  tab.click("New batch")
  skip(tab, 3s)
  counts =
    tab.texts(css(".figures b"))[..3].map(count => count.to_int() else panic("it's a number"))
  expect counts[2] == 0 and counts.sum() == 20
  expect tab.texts(css(".stars")) == ["☆☆☆", "☆☆☆", "☆☆☆"] and tab.count(css(".toast")) == 0
}

test "picking the same breed changes nothing, and another starts afresh, unpaused but as fast" {
  set_time_limit(10m)
  tab = open_factory()
  for button in ["Pause", "Fast forward", "Clubtail ☆☆☆"] { tab.click(button) }
  wait(200ms)
  expect tab.attribute("Pause", "aria-pressed") == "true"
  expect tab.texts(css(".figures p"))
    == ["16 hopper", "4 track", "0 boxed", "20 toys", "0 of 12 correct", "12 s, par 85"]

  tab.click("Dumpling ☆☆☆")
  expect tab.texts(css(".figures p"))
    == ["20 hopper", "0 track", "0 boxed", "20 toys", "0 of 12 correct", "0 s, par 55"]
  expect tab.attribute("Pause", "aria-pressed") == "false"
  expect tab.attribute("Fast forward", "aria-pressed") == "true"
}
