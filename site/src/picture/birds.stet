// Birds are drawn from the side, as a few rounded strokes. A bird's shape runs from -1 to 1 each
// way, with its beak toward positive x and its feet toward positive y.
import gpu
import graphics { RenderPass }
import shading { Quad, Rgba, Vec2, gray, rgb, sin, smoothstep, transparent, vec2, white }
import ../forest/bird { Bird }
import ../rules/opinion { full_trust }
import ../rules/species { Species }
import ./falling_insects { insect_color }
import ./light
import ./plumage { Plumage, color_of, plumages }
import ./shapes { circle, coverage, paint, taper }
import ./stage { Scene, quad_on_ground, scale_at, to_stage }

const feet: F32 = 0.48
const perch_height: F32 = 1.6

// The middle of what shows of a bird in a bush.
const face = vec2(0.37, -0.25)

pub type Pose = pecking | upright | hopping | flying | peeking

// `seed` is from 0 to 1, and keeps the birds from moving in step. `dye` is painted over its
// feathers.
pub data Figure {
  at: Vec2,
  height: F32,
  facing: F32,
  pose: Pose,
  species: u32,
  seed: F32,
  has_insect: Bool,
  dye: Rgba,
}

// `blend` is how far the picture is from the last tick to the present one.
pub fn Figure.of(bird: Bird, blend: F32, dyed_for: Species?) -> Figure {
  Figure {
    at: bird.body.was_at.mix(bird.body.at, blend),
    height: if bird.is_hidden() { perch_height } else { bird.body.height },
    facing: bird.body.facing,
    pose: pose_of(bird),
    species: u32(Int(bird.species)),
    seed: F32(Int(bird.number - 1) * 37 % 101) / 101,
    has_insect: bird.has_insect,
    dye: dyed_for.map(voice => dye_of(bird, voice)) else transparent,
  }
}

// A bird takes a voice's color if one nearby call would make it dive, and is brighter the more it
// trusts. Otherwise it's dark.
fn dye_of(bird: Bird, voice: Species) -> Rgba {
  trust = bird.mind.trust_in(voice)
  if trust <= bird.mind.doubt { return rgb(0.008, 0.009, 0.014).opaque() }
  (color_of(voice) * (0.3 + 1.7 * F32(trust) / F32(full_trust))).opaque()
}

// Most of the birds in a bush are too deep in it to be seen, but the followed one never is.
pub fn Figure.peeks_out(self, followed: Figure?) -> Bool {
  @pose == :peeking and (@seed < 0.25 or @at == followed?.at)
}

fn pose_of(bird: Bird) -> Pose {
  if bird.is_hidden() { return :peeking }
  match bird.body.gait {
    :flying | :darting => :flying
    :hopping => :hopping
    :standing if bird.species.is_sentinel or bird.has_insect => :upright
    :standing => :pecking
  }
}

fn Figure.size(self) -> F32 { plumages[@species].size * (0.92 + @seed * 0.16) }

// The middle of what shows of it, on the stage.
pub fn Figure.middle(self) -> Vec2 {
  part = if @pose == :peeking { face } else { Vec2.zero() }
  to_stage(@at + vec2(part.x * @facing * @size(), 0), @height + (feet - part.y) * @size())
}

fn Figure.quad(self, scene: Scene) -> Quad {
  size = @size()
  bounce: F32 = if @pose == :hopping { sin(scene.time * 16 + @seed * 40).abs() * 0.6 } else { 0 }
  half = size * scale_at(@at)
  Quad {
    center: to_stage(@at, @height + bounce + feet * size),
    across: vec2(half * @facing, 0),
    down: vec2(0, half),
  }
}

// How far the head is lowered, from 0 to 1.
fn Figure.stoop(self, scene: Scene) -> F32 {
  if @pose != :pecking { return 0 }
  0.3 + smoothstep(0, 0.9, sin(scene.time * (6 + @seed * 4) + @seed * 90)) * 0.7
}

fn Figure.wing(self, point: Vec2, scene: Scene) -> F32 {
  if @pose != :flying {
    return taper(point, vec2(0, 0.03), vec2(-0.42, 0.05), 0.16, 0.03)
  }

  beat = sin(scene.time * 34 + @seed * 70)
  taper(point, vec2(0, beat * 0.16 - 0.04), vec2(-0.25, beat * 0.85 - 0.04), 0.21, 0.04)
}

fn Figure.color_at(self, point: Vec2, scene: Scene) -> Rgba {
  plumage = plumages[@species]
  blur = scene.pixel / (plumage.size * scale_at(@at))
  stoop = @stoop(scene)
  head = vec2(0.27, -0.25).mix(vec2(0.42, 0.16), stoop)
  beak_tip = head + vec2(0.38, 0).mix(vec2(0.22, 0.3), stoop)

  var color = paint(transparent, gray(0.03), legs(point, @pose), blur)
  color = paint(color, plumage.wing, tail(point, plumage, stoop), blur)
  color = paint(color, rgb(0.25, 0.14, 0.04), taper(point, head, beak_tip, 0.11, 0.005), blur)
  color = paint_body(color, point, head, plumage, blur)
  color = paint(color, plumage.wing, @wing(point, scene), blur)
  color = color.mix(@dye * color.a, @dye.a)
  if @has_insect {
    color = paint(color, insect_color, circle(point, beak_tip, 0.09), blur)
  }

  // The leaves hide all of a bird in a bush but its head.
  if @pose == :peeking { color *= smoothstep(0.5, 0.25, (point - face).length()) }

  veil = light.mist(to_stage(@at), @at.y)
  color.mix(veil.rgb().opaque() * color.a, min(veil.a * 2.5, 0.5))
}

fn legs(point: Vec2, pose: Pose) -> F32 {
  foot = if pose == :flying { vec2(0.05, 0.3) } else { vec2(0.08, feet) }
  taper(vec2(point.x.abs(), point.y), vec2(0.04, 0.2), foot, 0.02, 0.02)
}

fn tail(point: Vec2, plumage: Plumage, stoop: F32) -> F32 {
  (root, tip, fork) =
    (vec2(-0.2, 0.05), vec2(-plumage.tail + 0.05, 0.1 - stoop * 0.4), vec2(0, plumage.fork))
  min(taper(point, root, tip + fork, 0.1, 0.04), taper(point, root, tip - fork, 0.1, 0.04))
}

fn paint_body(under: Rgba, point: Vec2, head: Vec2, plumage: Plumage, blur: F32) -> Rgba {
  chest = vec2(0.05, 0.04)
  outline =
    min(taper(point, chest, vec2(-0.3, 0.05), 0.3, 0.12), taper(point, chest, head, 0.28, 0.2))
  feathers = plumage.body
    .mix(plumage.belly, smoothstep(0.05, 0.35, point.y + point.x * 0.3))
    .mix(plumage.cap, coverage(circle(point, head - vec2(0.05, 0.2), 0.17), blur))
    .mix(gray(0.005), coverage(circle(point, head + vec2(0.08, -0.02), 0.04), blur))
  paint(under, feathers * (1.35 - point.y * 1.2), outline, blur)
}

pub fn draw(edit pass: RenderPass, figures: gpu.Buffer<Figure>, scene: Scene) {
  pass.draw_quads(
    figures,
    :premultiplied,
    figure => figure.quad(scene),
    (pixel, figure) => figure.color_at(pixel.uv * 2 - 1, scene),
  )
}

pub fn draw_shadows(edit pass: RenderPass, figures: gpu.Buffer<Figure>) {
  pass.draw_quads(
    figures,
    :multiply,
    figure => quad_on_ground(figure.at + vec2(0.3, -0.3) * (1 + figure.height), 1.5),
    (pixel, _) => white.mix(rgb(0.4, 0.46, 0.55), smoothstep(0.5, 0.1, (pixel.uv - 0.5).length()))
      .opaque(),
  )
}
