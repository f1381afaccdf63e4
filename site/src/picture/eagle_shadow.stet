// The eagle's shadow, which is wide and faint while it's high, and sharpens as it comes down.
import gpu
import graphics { RenderPass }
import shading { Rgba, Vec2, direction, exp, mix, rgb, sin, smoothstep, vec2 }
import ../forest/eagle { Eagle }
import ./shapes { coverage, taper }
import ./stage { Scene, quad_on_ground, to_ground }

const half_span: F32 = 29

data Shadow { at: Vec2, heading: Vec2, nearness: F32, size: F32 }

// The eagle faces positive x, and its wing tips are at y = -1 and 1. `sweep` bends its wings back.
fn outline(point: Vec2, sweep: F32) -> F32 {
  side = vec2(point.x, point.y.abs())
  body = taper(side, vec2(0.08, 0), vec2(-0.25, 0), 0.1, 0.06)
  head = taper(side, vec2(0.1, 0), vec2(0.29, 0), 0.08, 0.052)
  beak = taper(side, vec2(0.3, 0), vec2(0.39, 0), 0.035, 0.005)
  min(min(body, min(head, beak)), min(wing(side, sweep), tail(side)))
}

// An arm, with broad feathers behind it and long fingers beyond the wrist.
fn wing(point: Vec2, sweep: F32) -> F32 {
  (shoulder, wrist) = (vec2(0.06, 0.05), vec2(0.13, 0.52 - sweep * 0.1))
  var nearest = taper(point, shoulder, wrist, 0.09, 0.085)
  for k in 0..7 {
    along = F32(k) / 6
    root = shoulder.mix(wrist, 0.12 + along * 0.88)
    nearest =
      min(nearest, taper(point, root, root + vec2(-0.22 - along * 0.06, along * 0.06), 0.08, 0.05))
    finger =
      direction(1.48 + along * 1.2 + sweep * (0.5 - along * 0.4)) * (0.45 - along * along * 0.13)
    nearest = min(nearest, taper(point, wrist, wrist + finger, 0.065, 0.012 + along * 0.022))
  }

  nearest
}

fn tail(point: Vec2) -> F32 {
  var nearest: F32 = 1
  for k in 0..3 {
    tip = vec2(-0.18, 0) + direction(3.06 - F32(k) * 0.17) * 0.3
    nearest = min(nearest, taper(point, vec2(-0.18, 0), tip, 0.04, 0.035))
  }

  nearest
}

fn Shadow.color_at(self, place: Vec2, scene: Scene) -> Rgba {
  offset = (place - @at) / @size
  distance =
    outline(vec2(offset.dot(@heading), offset.cross(@heading)), sin(scene.time * 4) * 0.35 + 0.3)
  depth = coverage(distance, mix(0.25, 0.025, @nearness)) * @nearness

  // A fringe of sunlight keeps its outline clear, even over a dark bush.
  fringe =
    (exp(distance.abs() * -60) * 0.5 + smoothstep(0.2, 0, distance).powi(2) * 0.07) * (1 - depth)
  (rgb(1, 0.8, 0.35) * (fringe * @nearness.powi(4)) + rgb(0.001, 0.002, 0.008) * depth).with_alpha(
    depth * 0.95
  )
}

pub fn draw(edit pass: RenderPass, eagle: Eagle, blend: F32, scene: Scene) {
  shadow = Shadow {
    at: eagle.was_at.mix(eagle.at, blend),
    heading: eagle.heading,
    nearness: eagle.nearness,
    size: half_span * (1.5 - eagle.nearness * 0.5),
  }

  pass.draw_quads(
    gpu.Buffer.of([shadow]),
    :premultiplied,
    cast => quad_on_ground(cast.at, cast.size * 1.3),
    (pixel, cast) => cast.color_at(to_ground(pixel.position_2d()), scene),
  )
}
