// The canvas, and the loop that draws on it.
import browser
import gpu
import graphics

import ../picture/picture { Scenery, Viewing }
import ./game
import ./keyboard
import ./pointer
import ./viewpoint

var surface: HTMLCanvasElement? = none
var lacks_gpu = false

// This is none whenever there's no GPU to hold it.
var scenery: Scenery? = none

// A browser may take its GPU away, as after a long sleep, and then have none for a while.
task find_gpu {
  loop {
    @lacks_gpu = not await gpu.start()
    if not @lacks_gpu {
      @scenery = Scenery(game.forest.wood)
      await gpu.lost()
      @scenery = none
    }

    await sleep(2s)
  }
}

task play {
  var last_frame = await Window.next_frame()
  loop {
    now = await Window.next_frame()

    // A hidden tab gets no frames, so the gap is limited.
    seconds = F32(min(now - last_frame, 100.0) / 1000.0)
    last_frame = now
    game.advance(seconds)
    viewpoint.advance(seconds)
    draw()
  }
}

// A button, finger or key that's let go while the page is away is never reported.
task let_go_on_leaving {
  loop {
    await Window.wait_for(["pagehide", "visibilitychange"])
    pointer.let_go()
    keyboard.let_go()
  }
}

fn draw() {
  canvas = @surface else return
  still_things = @scenery else return
  graphics.resize_to_display(canvas)
  viewpoint.resize(F32(max(canvas.width, 1)) / F32(max(canvas.height, 1)))
  picture.draw(canvas, game.forest, still_things, Viewing {
    camera: viewpoint.camera.shown(),
    blend: game.blend(),
    followed: game.marked(),
    dyed_for: viewpoint.dyed_for,
  })
}

pub view Screen() {
  <canvas
    role="application"
    tabindex="0"
    aria-label="Flocks of birds feeding on a forest floor. The arrows pick a bird, or fly the eagle while you hold the space bar."
    on.mount={@surface = element}
    on.pointerdown={pointer.press(event)}
    on.pointermove={pointer.move(event)}
    on.pointerup={pointer.lift(event)}
    on.pointercancel={pointer.cancel(event)}
    on.keydown={keyboard.press(event)}
    on.keyup={keyboard.lift(event)}
    on.blur={keyboard.let_go()}
    on.wheel.prevent={pointer.turn_wheel(event)}
  ></canvas>
  if @lacks_gpu {
    <p class="alert" role="alert">"This page needs a browser that has WebGPU."</p>
  }
}
