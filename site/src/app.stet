// The page: it finds a GPU, and then runs and draws the factory on every frame.
import browser
import gpu
import graphics
import ./camera
import ./draw/scene
import ./game
import ./geometry { vec }
import ./lettering { Lettering }

var screen: HTMLCanvasElement? = none
var has_gpu: Bool? = none
var canvas_size = vec(800.0, 432.0)
live shown = camera.shown(@canvas_size)

// A browser may take its GPU away, as after a long sleep, and then have none for a while.
task find_gpu {
  loop {
    @has_gpu = await gpu.start()
    if @has_gpu == true {
      await gpu.lost()
      @has_gpu = none
    }

    await sleep(2s)
  }
}

task play {
  run while @has_gpu == true and @screen is some(canvas)

  var last_frame = await Window.next_frame()
  loop {
    now = await Window.next_frame()
    game.advance((now - last_frame) / 1000.0)
    last_frame = now
    graphics.resize_to_display(canvas)
    @canvas_size = vec(F64(canvas.width), F64(canvas.height))
    scene.draw(canvas, @shown, game.factory)
  }
}

view Page() {
  <main class="stage dark">
    <canvas
      role="img"
      aria-label="Toy ankylosaurs rattle from a hopper along a vibrating track."
      on.mount={@screen = element}
    ></canvas>
    if @has_gpu == true { <Lettering shown={@shown}/> }
    if @has_gpu == false { <p>"This page needs WebGPU."</p> }
  </main>
}
