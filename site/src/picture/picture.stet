// Draws the whole forest, a layer at a time from the ground up.
import browser
import gpu
import graphics { Frame, RenderPass }
import shading { Camera2d, black, transparent }
import ./floor { FallenLeaf }
import ./light
import ./stage { Scene }

// The things that never move, which are sent to the GPU once.
pub type Scenery { fallen_leaves: gpu.Buffer<FallenLeaf> }

pub fn Scenery.new() -> Scenery { Scenery { fallen_leaves: floor.fallen_leaves() } }

pub fn draw(canvas: HTMLCanvasElement, scenery: Scenery, camera: Camera2d, time: F32) {
  var frame = Frame.new(canvas)
  scene = Scene { time, pixel: camera.size.y / F32(frame.height) }
  layers = frame.render_to_texture(frame.width, frame.height, transparent, (edit pass) => {
    pass.camera = camera
    draw_layers(edit pass, scenery, scene)
  })

  frame.render_to_screen(black, (edit pass) => {
    pass.camera = camera
    pass.fill(pixel => {
      beams = light.sunbeams(pixel.position_2d(), scene)
      light.develop(pixel.sample(layers, pixel.uv).rgb() + beams, pixel.uv)
    })
  })
}

fn draw_layers(edit pass: RenderPass, scenery: Scenery, scene: Scene) {
  floor.draw(edit pass, scenery.fallen_leaves, scene)
  pass.fill_with_alpha(:alpha, pixel => light.mist_on_ground(pixel.position_2d()))
}
