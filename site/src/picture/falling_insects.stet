// Dropped insects glint as they flutter down, and go dull once they've landed.
import gpu
import graphics { RenderPass }
import shading { Quad, Rgba, Vec2, exp, gray, rgb, sin, vec2 }
import ../forest/insects { Insect }
import ./shapes { paint, taper }
import ./stage { Scene, scale_at, to_stage }

pub const insect_color = rgb(0.9, 2.6, 0.1)

data Glint { point: Vec2, size: F32, phase: F32, visibility: F32 }

fn Glint.of(insect: Insect) -> Glint {
  Glint {
    point: to_stage(insect.at(), insect.height()),
    size: scale_at(insect.at()) * 2,
    phase: F32(insect.number % 100),
    visibility: insect.visibility(),
  }
}

fn Glint.color_at(self, point: Vec2, scene: Scene) -> Rgba {
  blur = scene.pixel / @size
  liveliness = @visibility.powi(12)
  wing_tip = vec2(0.34, sin(scene.time * 45 + @phase) * 0.2 * liveliness)
  wings = taper(vec2(point.x.abs(), point.y), Vec2.zero(), wing_tip, 0.02, 0.07)
  body = taper(point, vec2(0, -0.12), vec2(0, 0.12), 0.1, 0.15)

  // A color with no alpha is added to what's behind it.
  glow = (insect_color * (exp(point.length_squared() * -6) * 0.14 * liveliness)).with_alpha(0)
  paint(paint(glow, gray(0.9), wings, blur), insect_color, body, blur) * @visibility.powi(3)
}

pub fn draw(edit pass: RenderPass, insects: [Insect], scene: Scene) {
  pass.draw_quads(
    gpu.Buffer.of(insects.map(Glint.of)),
    :premultiplied,
    glint => Quad.square(glint.point, glint.size),
    (pixel, glint) => glint.color_at(pixel.uv * 2 - 1, scene),
  )
}
