// The trunks, which rise out of the top of the picture, and their long shadows.
import gpu
import graphics { RenderPass }
import shading {
  Quad, Rgb, Rgba, Vec2, exp, fract, noise, random, rgb, saturate, sin, smoothstep, sqrt, vec2,
  white,
}
import ../forest/ground
import ../forest/wood { Trunk, Wood }
import ./light
import ./stage { Scene, scale_at, to_ground, to_stage }

const distant_trunk_count = 46
const shadow_length: F32 = 85

// The wood's own trunks, and more in the mist beyond the birds, from far to near.
pub fn with_distant_ones(wood: Wood) -> gpu.Buffer<Trunk> {
  distant = List.filled_by(distant_trunk_count, k => {
    distance = ground.far + 15 + random(k) * 170
    across = fract(F32(k) * 0.618) * 0.84 - 0.42
    Trunk { at: vec2(across, 1) * distance, radius: 1.2 + random(k + 99) * 2.2 }
  })

  gpu.Buffer.of((distant + wood.trunks).sorted_by(trunk => -trunk.at.y))
}

fn quad(trunk: Trunk) -> Quad {
  (foot, scale) = (to_stage(trunk.at), scale_at(trunk.at))
  bottom = foot.y + trunk.radius * 2 * scale
  Quad {
    center: vec2(foot.x, bottom / 2),
    across: vec2((trunk.radius * 2 + 7) * scale, 0),
    down: vec2(0, bottom / 2),
  }
}

fn color_at(trunk: Trunk, point: Vec2, scene: Scene) -> Rgba? {
  scale = scale_at(trunk.at)
  offset = (point - to_stage(trunk.at)) / scale
  (height, seed) = (max(-offset.y, 0), trunk.at.x * 7.3)

  // Each trunk leans and bends a little, and flares into roots at its foot.
  bend = height * sin(seed) * 0.035 + (sin(height * 0.045 + seed) - sin(seed)) * 0.7
  radius = trunk.radius * (1 - height * 0.0016 + exp(-height / trunk.radius * 0.9) * 0.7)
  around = (offset.x - bend) / radius
  roundness = sqrt(saturate(1 - around * around))
  roots = radius * roundness * (0.45 + sin(around * 8 + seed) * 0.1)
  inside = min((1 - around.abs()) * radius, roots - offset.y) * scale
  if inside <= 0 { return none }

  on_bark = vec2(around * trunk.radius + seed, -offset.y + roundness * trunk.radius * 0.4)
  sun = smoothstep(0.1, -0.9, around) * (0.35 + smoothstep(0.4, 0.7, noise(on_bark * 0.07)))
  lit = bark(on_bark, trunk)
    * (rgb(0.3, 0.4, 0.42) * (0.5 + roundness * 0.5) + rgb(1.7, 1.3, 0.7) * sun)
  light.through_mist(lit, point, trunk.at.y).with_alpha(saturate(inside / scene.pixel))
}

// The slender trees are birches, and the stout ones are furrowed. Moss climbs the foot of both.
fn bark(at: Vec2, trunk: Trunk) -> Rgb {
  scars = smoothstep(0.62, 0.72, noise(at * vec2(0.45, 1.1)) * 0.7 + noise(at * vec2(1, 4)) * 0.3)
  birch = rgb(0.34, 0.33, 0.28).mix(rgb(0.03, 0.03, 0.025), scars)
  furrows = noise(at * vec2(2.6, 0.16)) * 0.6 + noise(at * vec2(6, 0.9)) * 0.4
  oak = rgb(0.035, 0.022, 0.015).mix(rgb(0.17, 0.11, 0.07), furrows)
  moss = smoothstep(9, 0, at.y + furrows * 10 - 5)
  (if trunk.radius < 2.1 { birch } else { oak }).mix(rgb(0.06, 0.12, 0.025) * (0.4 + furrows), moss)
}

// The sun is beyond the left of the wood, so shadows fall toward the viewer's right.
fn shadow_tip(trunk: Trunk) -> Vec2 { trunk.at + vec2(0.72, -0.69) * shadow_length }

fn shadow_at(trunk: Trunk, place: Vec2) -> Rgba {
  line = shadow_tip(trunk) - trunk.at
  along = saturate((place - trunk.at).dot(line) / line.length_squared())
  off_line = (place - trunk.at - line * along).length() / trunk.radius
  depth = smoothstep(2 + along, 0.8 - along, off_line) * (1 - along)
  white.mix(rgb(0.36, 0.45, 0.58), depth).opaque()
}

pub fn draw_shadows(edit pass: RenderPass, trunks: gpu.Buffer<Trunk>) {
  pass.draw_quads(
    trunks,
    :multiply,
    trunk => Quad.stroke(to_stage(trunk.at), to_stage(shadow_tip(trunk)), trunk.radius * 4.5),
    (pixel, trunk) => shadow_at(trunk, to_ground(pixel.position_2d())),
  )
}

pub fn draw(edit pass: RenderPass, trunks: gpu.Buffer<Trunk>, scene: Scene) {
  pass.draw_quads(
    trunks,
    :alpha,
    quad,
    (pixel, trunk) => color_at(trunk, pixel.position_2d(), scene),
  )
}
