// Bushes, ferns, grass and the boughs overhead, which are all made of the same swaying leaf.
import gpu
import graphics { RenderPass }
import math { pi }
import random { Rng }
import shading {
  Quad, Rgb, Rgba, Vec2, direction, noise, rgb, saturate, sin, smoothstep, sqrt, vec2, white,
}
import ../forest/ground { between }
import ../forest/wood { Bush, Wood }
import ./light
import ./stage { Scene, quad_on_ground, scale_at, to_ground, to_stage }

// `span` runs from the leaf's base to its tip, on the stage. `breadth` is a share of its length,
// and `sway` is the angle that the wind turns it by.
pub data Leaf { base: Vec2, span: Vec2, breadth: F32, color: Rgb, sway: F32 = 0.14 }

// A leaf of the plant at `root`. `offset` and `span` are in the ground's units, with y downward.
fn leaf_of(root: Vec2, offset: Vec2, span: Vec2, breadth: F32, color: Rgb) -> Leaf {
  base = to_stage(root) + offset * scale_at(root)
  Leaf {
    base,
    span: span * scale_at(root),
    breadth,
    color: light.through_mist(color, base, root.y),
  }
}

pub fn bushes(wood: Wood, edit rng: Rng) -> gpu.Buffer<Leaf> {
  var leaves = List<Leaf>()
  for bush in wood.bushes.sorted_by(bush => -bush.at.y) {
    leaves += heart(bush) + dome(bush, edit rng)
  }

  gpu.Buffer.of(leaves)
}

// A few large, dark leaves keep the ground from showing through a bush.
fn heart(bush: Bush) -> List<Leaf> {
  List.filled_by(3, k => {
    half = direction(F32(k - 1) * 0.5) * (bush.radius * 0.95)
    leaf_of(bush.at, vec2(0, bush.radius * -0.25) - half, half * 2, 0.7, rgb(0.004, 0.016, 0.006))
  })
}

// Later leaves cover earlier ones, so they're lighter, most of all on the side toward the sun.
fn dome(bush: Bush, edit rng: Rng) -> List<Leaf> {
  count = 300
  tint = rgb(0.03, 0.17, 0.065).mix(rgb(0.11, 0.22, 0.035), between(edit rng, 0, 1))
  List.filled_by(count, k => {
    outward = direction(between(edit rng, -pi, pi)) * sqrt(between(edit rng, 0, 1))
    offset = vec2(outward.x, min(outward.y, outward.y * 0.5) - 0.1) * (bush.radius * 0.85)
    angle = (outward.y - 0.1).atan2(outward.x) + between(edit rng, -0.9, 0.9)
    sun = saturate(0.5 - outward.x * 0.35 - outward.y * 0.6) * F32(k) / F32(count)
    color = tint * (0.1 + sun * between(edit rng, 0.7, 1.3)) + rgb(0.14, 0.1, 0) * sun.powi(3)
    leaf_of(bush.at, offset, direction(angle) * between(edit rng, 1.8, 2.9), 0.5, color)
  })
}

pub fn undergrowth(edit rng: Rng) -> gpu.Buffer<Leaf> {
  var leaves = List<Leaf>()
  for k in 0..1500 {
    root = to_ground(vec2(between(edit rng, -162, 162), F32(k) * 0.15))
    if noise(root * 0.03) < 0.45 { continue }
    leaves += if k % 11 == 0 { fern(root, edit rng) } else { tuft(root, edit rng) }
  }

  gpu.Buffer.of(leaves)
}

fn tuft(root: Vec2, edit rng: Rng) -> List<Leaf> {
  List.filled_by(6, _ => {
    span = direction(between(edit rng, -2.3, -0.8)) * between(edit rng, 1.2, 2.8)
    leaf_of(
      root,
      vec2(span.x * 0.4, 0),
      span,
      0.13,
      rgb(0.075, 0.14, 0.03) * between(edit rng, 0.4, 1.2),
    )
  })
}

fn fern(root: Vec2, edit rng: Rng) -> List<Leaf> {
  var leaves = List<Leaf>()
  for frond in 0..7 {
    color = rgb(0.06, 0.14, 0.035) * between(edit rng, 0.5, 1.4)
    var stem = Vec2.zero(), heading = direction(F32(frond) * -0.4 - between(edit rng, 0.2, 0.5))
    for pair in 0..11 {
      // The frond droops as it goes, and its leaflets shrink toward the tip.
      heading = (heading + vec2(heading.x * 0.06, 0.1)).normalize_or_zero()
      stem += heading * 0.55
      size = 1.4 - F32(pair) * 0.1
      leaves.push(leaf_of(root, stem, heading.rotate(direction(1.1)) * size, 0.36, color))
      leaves.push(leaf_of(root, stem, heading.rotate(direction(-1.1)) * size, 0.36, color))
    }
  }

  leaves
}

// Sprays of leaves hang along the top of the stage, and lower in its corners.
pub fn boughs(edit rng: Rng) -> gpu.Buffer<Leaf> {
  var leaves = List<Leaf>()
  for spray in 0..150 {
    nearness = F32(spray) / 150
    x = between(edit rng, -170, 170)
    center = vec2(x, between(edit rng, -4, 19 + (x / 160).powi(4) * 26 - nearness * 8))
    color = rgb(0.3, 0.4, 0.07).mix(rgb(0.008, 0.035, 0.02), sqrt(nearness))
    for _ in 0..26 {
      leaves.push(Leaf {
        base: center + vec2(between(edit rng, -8, 8), between(edit rng, -3, 3)),
        span: direction(between(edit rng, 0, pi)) * (2.2 + nearness * 3),
        breadth: 0.48,
        color: color * between(edit rng, 0.7, 1.4),
      })
    }
  }

  gpu.Buffer.of(leaves)
}

fn Leaf.quad(self, scene: Scene) -> Quad {
  gust = sin(scene.time * 0.6 - @base.x * 0.03) * 0.5 + 0.6
  half = @span.rotate(direction(sin(scene.time * 2.3 + @base.x * 0.7 + @base.y) * gust * @sway)) / 2
  Quad { center: @base + half, across: half, down: half.perpendicular() * @breadth }
}

// `at` runs from -1 to 1, along the leaf and across it.
fn leaf_color(color: Rgb, at: Vec2) -> Rgba {
  midrib = smoothstep(0.15, 0, at.y.abs())
  (color * (1 + at.y * 0.2 - midrib * 0.25)).with_alpha(
    smoothstep(0, 0.25, 1 - at.x * at.x - at.y.abs())
  )
}

const corners: [Vec2; 6] = [
  vec2(-1, -1), vec2(1, -1), vec2(-1, 1), vec2(-1, 1), vec2(1, -1), vec2(1, 1),
]

// All the leaves go in one list of triangles, because tens of thousands of separate quads take
// seconds on the software GPU that tests use.
pub fn draw(edit pass: RenderPass, leaves: gpu.Buffer<Leaf>, scene: Scene) {
  camera = pass.camera
  pass.draw(
    :triangles,
    leaves.size * 6,
    1,
    :alpha,
    (vertex, _) => {
      (leaf, corner) = (leaves.items()[u32(vertex) / 6], corners[u32(vertex) % 6])
      quad = leaf.quad(scene)
      point = quad.center + quad.across * corner.x + quad.down * corner.y
      (camera.project(point), (leaf.color, corner))
    },
    (_, (color, at), _) => leaf_color(color, at),
  )
}

pub fn draw_shadows(edit pass: RenderPass, wood: Wood) {
  pass.draw_quads(
    gpu.Buffer.of(wood.bushes),
    :multiply,
    bush => quad_on_ground(bush.at + vec2(2.5, -1.5), bush.radius * 1.6),
    (pixel, _) => white.mix(rgb(0.25, 0.32, 0.42), smoothstep(0.5, 0.22, (pixel.uv - 0.5).length()))
      .opaque(),
  )
}
