// The picture. It finds a GPU, runs and draws the factory on every frame, and hears the pointer.
import browser
import gpu
import graphics
import extra/gestures
import extra/zoomable/buttons
import ./bench
import ./camera { Camera, closest }
import ./draw/scene
import ./game
import ./geometry { vec }
import ./lettering { Lettering }

// A pinch's fingers may land this far apart in time, even if the first is already moving.
const pinch_time = 400ms

var screen: HTMLCanvasElement? = none
var has_gpu: Bool? = none
var viewpoint = Camera {}
var pointers = gestures.Pointers.new()
live shown = @viewpoint.shown()

// A browser may take its GPU away, as after a long sleep, and then have none for a while.
task find_gpu {
  loop {
    @has_gpu = await gpu.start()
    if @has_gpu == true {
      await gpu.lost()
      @has_gpu = none
    }

    await sleep(2s)
  }
}

task play {
  run while @has_gpu == true and @screen is some(canvas)

  var last_frame = await Window.next_frame()
  loop {
    now = await Window.next_frame()
    game.advance((now - last_frame) / 1000.0)
    last_frame = now
    graphics.resize_to_display(canvas)
    @viewpoint.canvas = vec(F64(canvas.client_width), F64(canvas.client_height))
    scene.draw(canvas, @shown, game.factory, game.selected, bench.preview)
  }
}

// A second finger means that the first was the start of a pinch, and not of a cut.
fn press(event: PointerEvent) {
  if event.button != 0 { return }
  @pointers.press(event)
  if @pointers.count() > 1 { return bench.cancel() }
  bench.press(@viewpoint.place_under(event.x, event.y))
  if event.touch { wait_for_drag() } else { bench.take_hold() }
}

// The factory runs on whatever track it has, so a cut can't be made now and taken back later.
action wait_for_drag() {
  restart if running

  await sleep(pinch_time)
  await until bench.has_moved
  bench.take_hold()
}

// The picture is small on a phone, so either finger of a pinch may miss it.
fn mount(canvas: HTMLCanvasElement) {
  @screen = canvas
  window.on_pointerdown(event => if not event.is_primary { bench.cancel() })
}

// There's no motion while a press could still be an unsteady click.
fn move(event: PointerEvent) {
  motion = @pointers.move(event)
  if motion is some(gesture) and not bench.is_dragging { @viewpoint.follow(gesture) }
  at = @viewpoint.place_under(event.x, event.y)
  bench.point(at)
  if motion is not none { bench.drag_to(at) }
}

fn look_around(event: KeyEvent) {
  size = @viewpoint.canvas
  motion = gestures.key(event, size.x, size.y) else return
  @viewpoint.follow(motion)
}

live cursor: Literal = match (bench.drag?.grip, bench.drag?.obstacle.kind) {
  (none, _) => if bench.pointed_toy is none { "default" } else { "pointer" }
  (some(:cutting), _) => "crosshair"
  (some(:sliding), _) => "grab"
  (some(:sizing), some(:notch)) => "ew-resize"
  (some(:sizing), _) => "ns-resize"
}

pub view Stage() {
  <div class="stage">
    <canvas
      role="img"
      aria-label="Toy ankylosaurs rattle from a hopper along a vibrating track."
      tabindex="0"
      style.cursor={@cursor}
      on.mount={mount(element)}
      on.keydown={look_around(event)}
      on.pointerdown={press(event)}
      on.pointermove={move(event)}
      on.pointerup={
        bench.take_hold()
        if @pointers.lift(event) { bench.click() }
        bench.release()
      }
      on.pointercancel={
        @pointers.cancel(event)
        bench.cancel()
      }
      on.wheel.prevent={@viewpoint.follow(gestures.wheel(event, always_zooms: true))}
      on.pointerleave={bench.leave()}
    ></canvas>
    if @has_gpu == true { <Lettering shown={@shown}/> }
    if @has_gpu == false { <p>"This page needs WebGPU."</p> }
  </div>
}

// These go in the toolbar, since anywhere over the picture they'd cover some of the machine.
pub view ZoomButtons() {
  <div class="zoom">
    <buttons.Buttons
      can_zoom_in={@viewpoint.zoom.scale < closest}
      can_zoom_out={@viewpoint.zoom.scale > 1.0}
      on.zoom={@viewpoint.zoom_by(value)}
    />
  </div>
}
