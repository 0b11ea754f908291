// The picture. It finds a GPU, runs and draws the factory on every frame, and hears the pointer.
import browser
import gpu
import graphics
import ./bench
import ./camera
import ./draw/scene
import ./game
import ./geometry { Vec, vec }
import ./lettering { Lettering }

var screen: HTMLCanvasElement? = none
var has_gpu: Bool? = none
var canvas_size = vec(800.0, 432.0)
live shown = camera.shown(@canvas_size)

// A browser may take its GPU away, as after a long sleep, and then have none for a while.
task find_gpu {
  loop {
    @has_gpu = await gpu.start()
    if @has_gpu == true {
      await gpu.lost()
      @has_gpu = none
    }

    await sleep(2s)
  }
}

task play {
  run while @has_gpu == true and @screen is some(canvas)

  var last_frame = await Window.next_frame()
  loop {
    now = await Window.next_frame()
    game.advance((now - last_frame) / 1000.0)
    last_frame = now
    graphics.resize_to_display(canvas)
    @canvas_size = vec(F64(canvas.width), F64(canvas.height))
    scene.draw(canvas, @shown, game.factory, bench.selected, bench.preview)
  }
}

fn in_factory(event: PointerEvent) -> Vec {
  part = vec(event.x / max(event.width, 1.0), event.y / max(event.height, 1.0))
  vec(@shown.left, @shown.top) + @shown.size() * part
}

live cursor: Literal = match (bench.drag?.grip, bench.drag?.obstacle.kind) {
  (none, _) => "default"
  (some(:cutting), _) => "crosshair"
  (some(:sliding), _) => "grab"
  (some(:sizing), some(:notch)) => "ew-resize"
  (some(:sizing), _) => "ns-resize"
}

pub view Stage() {
  <div class="stage">
    <canvas
      role="img"
      aria-label="Toy ankylosaurs rattle from a hopper along a vibrating track."
      style.cursor={@cursor}
      on.mount={@screen = element}
      on.pointerdown={if event.button == 0 { bench.press(in_factory(event)) }}
      on.pointermove={bench.point(in_factory(event))}
      on.pointerup={bench.release()}
      on.pointercancel={bench.release()}
      on.pointerleave={bench.leave()}
    ></canvas>
    if @has_gpu == true { <Lettering shown={@shown}/> }
    if @has_gpu == false { <p>"This page needs WebGPU."</p> }
  </div>
}
