import test_tabs
import ./looking { fit_foremans_track, open_factory, shown_track }

with test_tabs

test "the foreman's track can still be undone after a look at another breed" {
  set_time_limit(10m)
  tab = open_factory()
  tab.press("n")
  fit_foremans_track(tab)
  tab.click("Dumpling ☆☆☆")
  tab.click("Clubtail ☆☆☆")
  tab.press("ctrl+z")
  expect shown_track(tab) == [(268, "Notch 22 mm"), (420, "Wiper 22 mm")]
}
