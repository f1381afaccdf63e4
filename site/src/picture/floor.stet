// The forest floor: moss and bare earth, with drifts of fallen leaves.
import gpu
import graphics { RenderPass }
import math { tau }
import shading { Rgb, Vec2, direction, noise, random, rgb, smoothstep, vec2 }
import ./foliage { Leaf }
import ./light
import ./stage { Scene, to_ground, to_stage }

const leaf_count = 30_000

pub fn fallen_leaves() -> gpu.Buffer<Leaf> {
  gpu.Buffer.of(List.filled_by(leaf_count, k => k * 8).filter_map(fallen_leaf))
}

// Few leaves lie on the moss, so this is none for most that would.
fn fallen_leaf(seed: Int) -> Leaf? {
  place = to_ground(vec2(random(seed) * 330 - 165, random(seed + 1).pow(1.3) * 225))
  if random(seed + 2) < mossiness(place) * 0.93 { return none }

  length = direction(random(seed + 3) * tau) * (0.6 + random(seed + 4) * 0.7)
  base = to_stage(place - length)
  color = rgb(0.075, 0.045, 0.018).mix(rgb(0.16, 0.1, 0.028), random(seed + 5).powi(2))
  Leaf { base, span: to_stage(place + length) - base, breadth: 0.45, color, sway: 0 }
}

fn mossiness(place: Vec2) -> F32 {
  patches =
    noise(place.rotate(vec2(0.017, 0.011))) * 0.7 + noise(place.rotate(vec2(0.05, -0.07))) * 0.3
  smoothstep(0.34, 0.56, patches)
}

fn soil_color(place: Vec2) -> Rgb {
  tufts = noise(place.rotate(vec2(0.5, 0.3))) * 0.5 + noise(place.rotate(vec2(-1.1, 1.7))) * 0.5
  moss =
    rgb(0.035, 0.085, 0.028).mix(rgb(0.085, 0.135, 0.028), noise(place.rotate(vec2(0.04, 0.06))))
  rgb(0.06, 0.048, 0.022).mix(moss, mossiness(place)) * (0.75 + tufts * 0.5)
}

pub fn draw(edit pass: RenderPass, leaves: gpu.Buffer<Leaf>, scene: Scene) {
  pass.fill(pixel => soil_color(to_ground(pixel.position_2d())))
  foliage.draw(edit pass, leaves, scene)
  pass.fill_with_alpha(
    :multiply,
    pixel => light.daylight(to_ground(pixel.position_2d()), scene).opaque(),
  )
}
