// A click may close the dialog, menu or notice that it was aimed at. The rest of a double click
// would then fall on whatever that had covered, so it's stopped before the page hears of it.
import browser
import ./geometry { Vec, vec }

const double_click_time = 500ms
const same_spot_pixels = 30.0

data Press { target: Element, at: Vec }

// The latest press that the page was allowed to hear.
var heard: Press? = none
var is_stopping = false

action watch_for_second() {
  restart if running

  await sleep(double_click_time)
}

// Any more fingers share the fate of the first.
fn judge(event: browser.PointerEvent) {
  if not event.is_primary { return }
  target = event.target_element else return
  at = vec(event.client_x, event.client_y)
  @is_stopping = watch_for_second.running
    and @heard is some(first)
    and not first.target.is_connected
    and (at - first.at).length() <= same_spot_pixels
  if not @is_stopping { @heard = Press { target, at } }
}

fn screen(event: Event) {
  if not @is_stopping { return }
  event.prevent_default()
  event.stop_immediate_propagation()
}

// Call this from the `on.mount` of the page's outermost element.
pub fn listen() {
  window.on_pointerdown(event => judge(event), capture: true)
  window.on_pointerdown(event => screen(event), capture: true)
  window.on_touchstart(event => screen(event), capture: true, passive: false)
  window.on_pointerup(_ => if not @is_stopping { watch_for_second() }, capture: true)

  // A click that comes from a key has no count.
  window.on_click(event => if event.detail > 0 { screen(event) }, capture: true)

  // What closes after a key wasn't closed by the click.
  window.on_keydown(event => if not event.repeat { watch_for_second.stop() }, capture: true)
}
