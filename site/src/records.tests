import test_tabs { wait }
import ./looking { drag, open_factory, shown_track }

with test_tabs

test "a track outlasts a reload" {
  set_time_limit(10m)
  tab = open_factory()
  drag(tab, (535.0, 252.0), (565.0, 252.0))
  tab.reload()
  wait(50ms)
  expect shown_track(tab) == [(420, "Wiper 22 mm"), (550, "Notch 30 mm")]
}
