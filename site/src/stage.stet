// The picture. It finds a GPU, runs and draws the factory on every frame, and hears the pointer.
import browser
import gpu
import graphics
import extra/gestures
import extra/zoomable/buttons
import ./camera { Camera, closest }
import ./draw/scene
import ./game
import ./geometry { Vec, vec }
import ./hand
import ./lettering { Lettering }
import ./press

var screen: HTMLCanvasElement? = none
var has_gpu: Bool? = none
var viewpoint = Camera {}
live shown = @viewpoint.shown()

// A browser may take its GPU away, as after a long sleep, and then have none for a while.
task find_gpu {
  loop {
    @has_gpu = await gpu.start()
    if @has_gpu == true {
      await gpu.lost()
      @has_gpu = none
    }

    await sleep(2s)
  }
}

task play {
  run while @has_gpu == true and @screen is some(canvas)

  var last_frame = await Window.next_frame()
  loop {
    now = await Window.next_frame()
    game.advance((now - last_frame) / 1000.0)
    last_frame = now
    graphics.resize_to_display(canvas)
    @viewpoint.canvas = vec(F64(canvas.client_width), F64(canvas.client_height))
    scene.draw(canvas, @shown, game.factory, game.selected, press.preview)
  }
}

fn place_of(event: PointerEvent) -> Vec { @viewpoint.place_under(event.x, event.y) }

fn move(event: PointerEvent) {
  if press.move_in_picture(event, place_of(event)) is some(motion) { @viewpoint.follow(motion) }
  hand.point(place_of(event))
}

fn look_around(event: KeyEvent) {
  size = @viewpoint.canvas
  motion = gestures.key(event, size.x, size.y) else return
  @viewpoint.follow(motion)
}

live cursor: Literal = match (press.drag?.grip, press.drag?.obstacle.kind) {
  (none, _) => if hand.pointed_toy is none { "default" } else { "pointer" }
  (some(:cutting), _) => "crosshair"
  (some(:moving), _) => "grab"
  (some(:resizing), some(:notch)) => "ew-resize"
  (some(:resizing), _) => "ns-resize"
}

pub view Stage() {
  <div class="stage">
    <canvas
      role="img"
      aria-label="Toy ankylosaurs rattle from a hopper along a vibrating track."
      tabindex="0"
      style.cursor={@cursor}
      on.mount={@screen = element}
      on.keydown={look_around(event)}
      on.pointerdown={press.land_in_picture(event, place_of(event))}
      on.pointermove={move(event)}
      on.pointerup={press.lift_from_picture(event)}
      on.pointercancel={press.interrupt_in_picture(event)}
      on.wheel.prevent={@viewpoint.follow(gestures.wheel(event, always_zooms: true))}
      on.pointerleave={hand.leave()}
    ></canvas>
    if @has_gpu == true { <Lettering shown={@shown}/> }
    if @has_gpu == false { <p>"This page needs WebGPU."</p> }
  </div>
}

// These go in the toolbar, since anywhere over the picture they'd cover some of the machine.
pub view ZoomButtons() {
  <div class="zoom">
    <buttons.Buttons
      can_zoom_in={@viewpoint.zoom.scale < closest}
      can_zoom_out={@viewpoint.zoom.scale > 1.0}
      on.zoom={@viewpoint.zoom_by(value)}
    />
  </div>
}
