// The page: it finds a GPU, moves the game on at each frame, and draws it.
import browser
import gpu
import graphics
import ./camera
import ./game
import ./scene/scene { Scene }

// A hidden tab gets no frames, and the game shouldn't leap ahead when it's shown again.
const longest_frame_seconds = 0.25

var screen: HTMLCanvasElement? = none
var has_gpu: Bool? = none

// A browser may take its GPU away, as after a long sleep, and then have none for a while.
task find_gpu {
  loop {
    @has_gpu = await gpu.start()
    if @has_gpu == true {
      await gpu.lost()
      @has_gpu = none
    }

    await sleep(2s)
  }
}

task play {
  run while @has_gpu == true and @screen is some(canvas)

  var scene = Scene(game.world, game.progress), last_frame = await Window.next_frame()
  loop {
    now = await Window.next_frame()
    seconds = min((now - last_frame) / 1000.0, longest_frame_seconds)
    last_frame = now

    tick = game.advance(seconds)
    scene.step(game.world, tick)
    graphics.resize_to_display(canvas)
    scene.draw(
      canvas,
      camera.showing_all(F32(canvas.width), F32(canvas.height)),
      game.world,
      game.progress,
    )
  }
}

view Page() {
  <main>
    <canvas
      role="img"
      aria-label="A desert, with ice ponds under the mountains in the west and a city on the sea in the east."
      on.mount={@screen = element}
    ></canvas>
    if @has_gpu == false { <p class="no-gpu">"This page needs WebGPU."</p> }
  </main>
}
