import test_tabs { BrowserTab, css, open_blank_tab, wait }

with test_tabs

fn open_phone(width: Int, height: Int) -> BrowserTab {
  tab = open_blank_tab()
  tab.add_touch_screen()
  tab.resize(width, height)
  tab.visit("/")
  tab
}

// Whether all of the target shows, within the topmost dialog and the window.
fn is_in_sight(tab: BrowserTab, target: Str) -> Bool {
  box = tab.bounding_box(target)
  [css("dialog:last-of-type"), css("main")].all(around => {
    frame = tab.bounding_box(around)
    frame.y <= box.y and box.y + box.height <= frame.y + frame.height
  })
}

test "on a small phone Help opens at its heading, and scrolls down to its last button" {
  set_time_limit(10m)
  (width, height) = each((667, 331), (844, 390), (375, 553), (360, 640))
  tab = open_phone(width, height)
  tab.tap("Help")
  wait(500ms)
  expect is_in_sight(tab, css("h2", text: "Fill 12 boxes, right side up"))
  tab.scroll_by(css("dialog"), 0.0, 2000.0)
  wait(500ms)
  expect is_in_sight(tab, "Back to work")
}
