// A burst of feathers marks the place where a bird was taken, in the color of its species.
import gpu
import graphics { RenderPass }
import math { tau }
import shading { Quad, Rgb, Rgba, Vec2, black, direction, exp, sin, smoothstep, transparent, vec2 }
import ../forest/bird { Bird }
import ../rules/ticks { tick_seconds }
import ./plumage
import ./shapes { paint, taper }
import ./stage { Scene, to_stage }

const burst_seconds: F32 = 3
const feather_count = 20

// These are on the stage, and aren't scaled by distance, so that a far burst is as plain as a near
// one.
const burst_radius: F32 = 13
const feather_size: F32 = 3.2

// `age` is in seconds.
data Burst { center: Vec2, color: Rgb, age: F32 }

// `span` runs from its middle to its tip.
data Feather { center: Vec2, span: Vec2, color: Rgb, opacity: F32 }

// This is none for a living bird, or one whose feathers have settled.
fn Burst.of(bird: Bird, now: Int, blend: F32) -> Burst? {
  fate = try bird.fate
  age = (F32(now - fate.tick) + blend) * tick_seconds
  if age >= burst_seconds { return none }

  Burst {
    center: to_stage(bird.body.at, bird.body.height + 1),
    color: plumage.color_of(bird.species),
    age,
  }
}

fn Burst.opacity(self) -> F32 { smoothstep(burst_seconds, burst_seconds * 0.6, @age) }

// Each is flung outward, and then rocks as it sinks.
fn Burst.feather(self, k: Int) -> Feather {
  angle = F32(k) * tau / F32(feather_count)
  reach = burst_radius * (0.4 + F32(k * 2 % 5) * 0.15) * (1 - exp(@age * -7) * 0.7)
  rocking = sin(@age * 5 + F32(k) * 2) * smoothstep(0.2, 1.2, @age)
  Feather {
    center: @center + direction(angle) * reach + vec2(rocking * 0.7, @age * @age * 0.4),
    span: direction(angle + sin(F32(k * k)) * min(@age * 4, 1.3) + rocking * 0.6) * feather_size,
    color: @color,
    opacity: @opacity(),
  }
}

// A color with no alpha is added to what's behind it.
fn Burst.glow_at(self, point: Vec2) -> Rgba {
  strength = smoothstep(1, 0, point.length()).powi(3) * (0.5 + exp(@age * -3) * 2.5)
  (@color * (strength * @opacity())).with_alpha(0)
}

// A dark edge sets it off from birds of the same color.
fn Feather.color_at(self, point: Vec2, scene: Scene) -> Rgba {
  blur = scene.pixel / feather_size
  bent = point + vec2(0, point.x * point.x * 0.25)
  quill = taper(bent, vec2(-0.88, 0), Vec2.zero(), 0.03, 0.04)
  vane = taper(vec2((bent.x - 0.2).abs(), bent.y), vec2(0.15, 0), vec2(0.62, 0), 0.24, 0.05)
  outline = min(quill, vane)
  shade = 1.5 - smoothstep(0.06, 0, bent.y.abs()) * 0.8
  paint(paint(transparent, black, outline - 0.08, blur), @color * shade, outline, blur) * @opacity
}

pub fn draw(edit pass: RenderPass, birds: [Bird], now: Int, blend: F32, scene: Scene) {
  bursts = birds.filter_map(bird => Burst.of(bird, now, blend))
  feathers = bursts.flat_map(burst => List.filled_by(feather_count, k => burst.feather(k)))
  pass.draw_quads(
    gpu.Buffer.of(bursts),
    :premultiplied,
    burst => Quad.square(burst.center, burst_radius * 1.3),
    (pixel, burst) => burst.glow_at(pixel.uv * 2 - 1),
  )
  pass.draw_quads(
    gpu.Buffer.of(feathers),
    :premultiplied,
    feather => Quad {
      center: feather.center,
      across: feather.span,
      down: feather.span.perpendicular(),
    },
    (pixel, feather) => feather.color_at(pixel.uv * 2 - 1, scene),
  )
}
