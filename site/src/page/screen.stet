// The canvas, and the loop that draws on it.
import browser
import gpu
import graphics

import shading { vec2 }
import ../picture/camera { Camera }
import ../picture/picture { Scenery, Viewing }
import ../picture/stage { to_ground }
import ./game

var surface: HTMLCanvasElement? = none
var lacks_gpu = false
var camera = Camera()
var is_steering = false

// This is none whenever there's no GPU to hold it.
var scenery: Scenery? = none

// A browser may take its GPU away, as after a long sleep, and then have none for a while.
task find_gpu {
  loop {
    @lacks_gpu = not await gpu.start()
    if not @lacks_gpu {
      @scenery = Scenery(game.forest.wood)
      await gpu.lost()
      @scenery = none
    }

    await sleep(2s)
  }
}

task play {
  var last_frame = await Window.next_frame()
  loop {
    now = await Window.next_frame()

    // A hidden tab gets no frames, so the gap is limited.
    game.advance(F32(min(now - last_frame, 100.0) / 1000.0))
    last_frame = now
    draw()
  }
}

fn draw() {
  canvas = @surface else return
  still_things = @scenery else return
  graphics.resize_to_display(canvas)
  @camera.resize(F32(max(canvas.width, 1)) / F32(max(canvas.height, 1)))
  picture.draw(canvas, game.forest, still_things, Viewing {
    camera: @camera.shown(),
    blend: game.blend(),
  })
}

fn steer(event: PointerEvent) {
  uv = vec2(F32(event.x / max(event.width, 1.0)), F32(event.y / max(event.height, 1.0)))
  @is_steering = true
  game.steer_eagle(to_ground(@camera.point_at(uv)))
}

fn let_go() {
  @is_steering = false
  game.release_eagle()
}

pub view Screen() {
  <canvas
    role="img"
    aria-label="Flocks of birds feeding on a forest floor. Hold and drag to fly the eagle over them."
    on.mount={@surface = element}
    on.pointerdown={steer(event)}
    on.pointermove={if @is_steering { steer(event) }}
    on.pointerup={let_go()}
    on.pointercancel={let_go()}
  ></canvas>
  if @lacks_gpu {
    <p class="alert" role="alert">"This page needs a browser that has WebGPU."</p>
  }
}
