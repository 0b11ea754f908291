// Helpers for tests that open the page, play on it and read it back.
import test_tabs { BrowserTab, becomes_true, css, open_blank_tab, open_tab, wait }
import ./geometry { Vec, vec }

// With no GPU the factory stands still, but trials run. While it's paused, nothing on the page
// changes by itself, so it needs few frames.
pub fn open_factory(
  size: (Int, Int) = (1000, 660),
  has_touch: Bool = false,
  has_gpu: Bool = true,
  is_paused: Bool = false,
) -> BrowserTab {
  tab = open_blank_tab()
  if has_gpu { tab.add_gpu() }
  if has_touch { tab.add_touch_screen() }
  tab.resize(size.0, size.1)
  if has_gpu { tab.set_gpu_drawing(false) }
  tab.visit("/")
  wait(50ms)
  if is_paused {
    tab.set_frame_rate(5)
    tab.press("p")
  }

  tab
}

// Dumpling, with the foreman's track. It has no GPU, and can open in the simulated browser.
pub fn open_dumpling() -> BrowserTab {
  tab = open_tab("/")
  pick_breed(tab, "Dumpling")
  fit_foremans_track(tab)
  tab
}

// Drawing is slow without a real GPU, so it's only on while this brings the picture up to date.
pub fn redraw(tab: BrowserTab) {
  tab.set_gpu_drawing(true)
  wait(40ms)
  tab.set_gpu_drawing(false)
}

// Where a place in the factory should be on the canvas. This doesn't ask the page's own camera.
pub fn on_canvas(tab: BrowserTab, x: F64, y: F64) -> Vec {
  canvas = tab.bounding_box(css("canvas"))
  scale = min(canvas.width / 800.0, canvas.height / 432.0)
  vec(canvas.width, canvas.height) / 2.0 + vec(x - 400.0, y - 216.0) * scale
}

pub type Hue = dark | white | red | yellow | green | blue | other

// A rough name for the color at a place in the factory.
pub fn hue_at(tab: BrowserTab, x: F64, y: F64) -> Hue {
  at = on_canvas(tab, x, y)
  color = tab.color_at(css("canvas"), at.x, at.y)
  (r, g, b) = (Int(color.r), Int(color.g), Int(color.b))
  if max(r, max(g, b)) < 125 { return :dark }
  if r > g + 70 and r > b + 70 { return :red }
  if g > r + 25 and g > b + 25 { return :green }
  if r > b + 70 and g > b + 50 { return :yellow }
  if b > r + 70 and b > g { return :blue }
  if min(r, min(g, b)) > 165 { :white } else { :other }
}

pub fn point_at(tab: BrowserTab, x: F64, y: F64) {
  at = on_canvas(tab, x, y)
  tab.point_at(css("canvas"), at.x, at.y)
}

pub fn click_at(tab: BrowserTab, x: F64, y: F64) {
  point_at(tab, x, y)
  tab.pointer_down()
  tab.pointer_up()
}

// When the page has just opened, there's a blue toy here. It's marching.
pub fn click_toy(tab: BrowserTab) { click_at(tab, 314.0, 242.0) }

pub fn drag(tab: BrowserTab, from: (F64, F64), to: (F64, F64)) {
  point_at(tab, from.0, from.1)
  tab.pointer_down()
  point_at(tab, to.0, to.1)
  tab.pointer_up()
}

pub fn pick_breed(tab: BrowserTab, title: Str) { tab.click(css(".breeds button", showing: title)) }

pub fn fit_foremans_track(tab: BrowserTab) {
  for button in ["Help", "Ask the foreman", "Fit the foreman's track"] { tab.click(button) }
}

// The three counts, their total, the score and the clock.
pub fn scoreboard(tab: BrowserTab) -> List<Text> { tab.texts(css(".figures p")) }

// Each card's title, and then its counts.
pub fn card_figures(tab: BrowserTab) -> List<Text> { tab.texts(css(".gauge text")) }

pub fn readout(tab: BrowserTab) -> List<Text> { tab.texts(css(".readout")) }

// All that the page says of the batch.
pub fn figures(tab: BrowserTab) -> List<Text> { scoreboard(tab) + card_figures(tab) + readout(tab) }

// All the page's words, but for a tooltip, which only takes a resting pointer.
pub fn page_text(tab: BrowserTab) -> List<Text> {
  tab.texts(css("header, .stage, footer, dialog, [role=menu], .toast, [aria-pressed=true]"))
}

pub fn shown_stars(tab: BrowserTab) -> List<Text> { tab.texts(css(".stars")) }

pub fn card_titles(tab: BrowserTab) -> List<Text> { tab.texts(css(".gauge .title")) }

// The track as its cards show it, from left to right: each one's place and title.
pub fn shown_track(tab: BrowserTab) -> List<(Int, Text)> {
  titles = card_titles(tab)
  List
    .filled_by(titles.size, i => {
      x = tab.attribute(css(".gauge:nth-of-type({i + 1}) .title"), "x") else panic("it has no x")
      (x.to_int() else panic("its x isn't whole"), titles[i])
    })
    .sorted()
}

// Lets time pass in few frames. The factory takes just the same steps.
pub fn skip(tab: BrowserTab, time: Duration) {
  tab.set_frame_rate(5)
  wait(time - 200ms)
  tab.set_frame_rate(60)
  wait(200ms)
}

pub fn shown_feed(tab: BrowserTab) -> Text { tab.texts(css(".feed")).join("") }

pub fn pick_feed(tab: BrowserTab, label: Str) {
  tab.click(css(".feed"))
  tab.click(label)
}

pub fn finish_trial(tab: BrowserTab) { expect becomes_true(5s, () => tab.is_enabled("Trial")) }

pub fn run_trial(tab: BrowserTab) {
  tab.press("r")
  expect tab.is_disabled("Trial")
  finish_trial(tab)
}
