import test_tabs { css, wait }
import ./looking {
  figures, finish_trial, open_dumpling, open_factory, pick_feed, run_trial, shown_feed, shown_stars,
  skip,
}

with test_tabs

test "a trial shows its progress, and a clean one's rate shows by the stars, which it doesn't earn" {
  set_time_limit(10m)
  tab = open_dumpling()
  tab.click("Trial")
  wait(250ms)
  done = tab.attribute(css("progress"), "value")?.to_int() else panic("it has no value")
  expect 0 < done < 100 and tab.has_text(css(".trial"), "Trying Dumpling")
  finish_trial(tab)
  expect tab.count(css(".trial")) == 0
  expect tab.has_text(
    css(".toast"),
    "Dumpling's trial: 50 correct, 0 wrong, 13.6 a minute. That's a record!",
  )
  expect tab.texts(css(".breeds button"))
    == ["Clubtail ☆☆☆", "Dumpling ☆☆☆ 13.6/min", "Bighead ☆☆☆"]
}

test "one trial runs at a time, and one that's cancelled records nothing" {
  set_time_limit(10m)
  tab = open_dumpling()
  for by_key in [true, false] {
    tab.press("r")
    wait(100ms)
    if by_key { tab.press("shift+r") } else { tab.click("Cancel") }
    wait(2s)
    expect tab.count(css(".trial, .toast, .record")) == 0
  }

  // The second press would have tried Full, which has the higher rate.
  pick_feed(tab, "4 s")
  tab.press("r")
  tab.click("Undo")
  run_trial(tab)
  wait(2s)
  expect tab.count(css(".toast")) == 1 and tab.texts(css(".record")) == ["7.4/min"]
}

test "when two tabs' trials end together, the better is the record in both, and Undo is kept" {
  set_time_limit(10m)
  (tab, other) = (open_dumpling(), open_dumpling())
  tab.press("r")
  pick_feed(other, "4 s")
  other.press("r")
  finish_trial(other)
  wait(100ms)
  expect tab.texts(css(".record")) == ["13.6/min"] and other.texts(css(".record")) == ["13.6/min"]
  expect other.is_enabled("Undo")
  other.reload()
  wait(100ms)
  expect other.texts(css(".record")) == ["13.6/min"]
}

test "trials that can't be saved still show, and don't cost the record that was saved" {
  set_time_limit(10m)
  tab = open_dumpling()
  pick_feed(tab, "4 s")
  run_trial(tab)
  run_trial(tab)
  wait(100ms)
  tab.set_storage_full(true)
  tab.click("Undo")
  run_trial(tab)
  run_trial(tab)
  expect tab.texts(css(".record")) == ["13.6/min"]
  tab.reload()
  wait(100ms)
  expect tab.texts(css(".record")) == ["7.4/min"]
}

// All that the page says of the batch: when it's paused with five boxes filled, two seconds later,
// and once it has gone on.
fn batch_around_a_pause(has_trial: Bool) -> List<List<Text>> {
  tab = open_factory()
  while not tab.is_visible("5 boxed") { skip(tab, 1s) }
  tab.press("p")
  var seen: List<List<Text>> = [figures(tab) + shown_stars(tab) + [shown_feed(tab)]]
  if has_trial { tab.press("r") }
  skip(tab, 2s)
  expect tab.count(css(".toast")) == if has_trial { 1 } else { 0 }
  seen.push(figures(tab) + shown_stars(tab) + [shown_feed(tab)])
  tab.press("p")
  for _ in 0..5 {
    if has_trial and seen.size == 3 { tab.press("r") }
    skip(tab, 4s)
    seen.push(figures(tab) + shown_stars(tab) + [shown_feed(tab)])
  }

  tab.close()
  seen
}

test "the batch goes on just as it would have without a trial, whether it's paused or not" {
  set_time_limit(10m)
  seen = batch_around_a_pause(true)
  expect seen[0] == seen[1] and seen[1] != seen[2] and seen == batch_around_a_pause(false)
}
