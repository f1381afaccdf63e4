// Draws the whole forest, a layer at a time from the ground up.
import browser
import gpu
import graphics { Frame, RenderPass }
import random
import shading { Camera2d, Vec2, srgb, transparent, vec2 }
import ../forest/forest { Forest, Slot }
import ../forest/wood { Trunk, Wood }
import ../rules/species { Species }
import ../rules/ticks { tick_seconds }
import ./birds { Figure }
import ./eagle_shadow
import ./falling_insects
import ./feathers
import ./floor
import ./foliage { Leaf }
import ./light
import ./marker
import ./rings
import ./stage { Scene, stage }
import ./trunks

// What shows where the stage runs out. It's the page's background in style.css.
const band_color = srgb(0x0e1712)

// The things that never move, which are sent to the GPU once.
pub type Scenery {
  fallen_leaves: gpu.Buffer<Leaf>,
  undergrowth: gpu.Buffer<Leaf>,
  bushes: gpu.Buffer<Leaf>,
  trunks: gpu.Buffer<Trunk>,
  boughs: gpu.Buffer<Leaf>,
}

pub fn Scenery.new(wood: Wood) -> Scenery {
  var rng = random.new(1)
  Scenery {
    fallen_leaves: floor.fallen_leaves(),
    undergrowth: foliage.undergrowth(edit rng),
    bushes: foliage.bushes(wood, edit rng),
    trunks: trunks.with_distant_ones(wood),
    boughs: foliage.boughs(edit rng),
  }
}

// Frames fall between ticks, and `blend` says where, from 0 to 1. `followed` is the living bird
// to mark. With `dyed_for`, each bird is colored by its trust in that species.
pub data Viewing { camera: Camera2d, blend: F32, followed: Slot?, dyed_for: Species? }

pub fn draw(canvas: HTMLCanvasElement, forest: Forest, scenery: Scenery, viewing: Viewing) {
  var frame = Frame.new(canvas)
  camera = viewing.camera
  time = (F32(forest.now) + viewing.blend) * tick_seconds
  scene = Scene { time, pixel: camera.size.y / F32(frame.height) }
  (width, height) = (frame.width, frame.height)
  layers = frame.render_to_texture(width, height, transparent, (edit pass) => {
    aim_at_stage(edit pass, camera, width, height)
    draw_layers(edit pass, forest, scenery, viewing, scene)
  })

  frame.render_to_screen(band_color, (edit pass) => {
    aim_at_stage(edit pass, camera, width, height)
    pass.fill(pixel => {
      beams = light.sunbeams(pixel.position_2d(), scene)
      light.develop(pixel.sample(layers, pixel.uv).rgb() + beams, pixel.uv)
    })
  })
}

// Sets the camera, and keeps the pass from drawing in the bands on either side of the stage.
fn aim_at_stage(edit pass: RenderPass, camera: Camera2d, width: Size, height: Size) {
  (left, top) = nearest_pixel(stage.top_left, camera, width, height)
  (right, bottom) = nearest_pixel(stage.top_left + stage.size, camera, width, height)
  pass.camera = camera
  pass.set_scissor(left, top, right - left, bottom - top)
}

fn nearest_pixel(point: Vec2, camera: Camera2d, width: Size, height: Size) -> (Int, Int) {
  pixel = (point - camera.top_left) / camera.size * vec2(F32(width), F32(height))
  (pixel.x.round().to_int_clamped(0, width), pixel.y.round().to_int_clamped(0, height))
}

fn draw_layers(
  edit pass: RenderPass,
  forest: Forest,
  scenery: Scenery,
  viewing: Viewing,
  scene: Scene,
) {
  figures = forest.birds.filter_map(bird => if bird.is_alive() {
    Figure.of(bird, viewing.blend, viewing.dyed_for)
  } else {
    none
  })

  followed = viewing.followed.map(slot => Figure.of(forest.birds[slot], viewing.blend, none))
  in_the_open = gpu.Buffer.of(figures.filter(figure => figure.pose != :peeking))
  in_bushes = gpu.Buffer.of(figures.filter(figure => figure.peeks_out(followed)))

  draw_ground(edit pass, forest.wood, scenery, scene)
  birds.draw_shadows(edit pass, in_the_open)
  rings.draw(edit pass, forest.calls, viewing.blend)
  birds.draw(edit pass, in_the_open, scene)
  foliage.draw(edit pass, scenery.bushes, scene)
  birds.draw(edit pass, in_bushes, scene)
  eagle_shadow.draw(edit pass, forest.eagle, viewing.blend, scene)
  falling_insects.draw(edit pass, forest.insects.in_sight, scene)
  trunks.draw(edit pass, scenery.trunks, scene)
  foliage.draw(edit pass, scenery.boughs, scene)
  feathers.draw(edit pass, forest.birds, forest.now, viewing.blend, scene)
  if followed is some(figure) { marker.draw(edit pass, figure, scene) }
}

fn draw_ground(edit pass: RenderPass, wood: Wood, scenery: Scenery, scene: Scene) {
  floor.draw(edit pass, scenery.fallen_leaves, scene)
  trunks.draw_shadows(edit pass, scenery.trunks)
  foliage.draw_shadows(edit pass, wood)
  pass.fill_with_alpha(:alpha, pixel => light.mist_on_ground(pixel.position_2d()))
  foliage.draw(edit pass, scenery.undergrowth, scene)
}
