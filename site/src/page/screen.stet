// The canvas, and the loop that draws on it.
import browser
import gpu
import graphics
import random
import ../forest/wood { Wood }
import ../picture/camera { Camera }
import ../picture/picture { Scenery }

var canvas: HTMLCanvasElement? = none
var lacks_gpu = false
var camera = Camera()
var wood = plant_wood()

// This is none whenever there's no GPU to hold it.
var scenery: Scenery? = none

fn plant_wood() -> Wood {
  var rng = random.new(1)
  Wood(edit rng)
}

// A browser may take its GPU away, as after a long sleep, and then have none for a while.
task find_gpu {
  loop {
    @lacks_gpu = not await gpu.start()
    if not @lacks_gpu {
      @scenery = Scenery(@wood)
      await gpu.lost()
      @scenery = none
    }

    await sleep(2s)
  }
}

task play {
  loop {
    now = await Window.next_frame()
    if @canvas is some(canvas) and @scenery is some(scenery) {
      graphics.resize_to_display(canvas)
      @camera.resize(F32(max(canvas.width, 1)) / F32(max(canvas.height, 1)))
      picture.draw(canvas, @wood, scenery, @camera.shown(), F32(now / 1000.0))
    }
  }
}

pub view Screen() {
  <canvas role="img" aria-label="A sunlit forest floor" on.mount={@canvas = element}></canvas>
  if @lacks_gpu {
    <p class="alert" role="alert">"This page needs a browser that has WebGPU."</p>
  }
}
