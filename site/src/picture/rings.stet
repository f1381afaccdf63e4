// Each alarm is a glowing ring on the ground, in the color of the voice that it's in.
import gpu
import graphics { Fragment, RenderPass }
import shading { Rgb, Rgba, Vec2, exp, smoothstep }
import ../forest/call { Call, Motive, range_of, ring_growth }
import ./plumage
import ./stage { quad_on_ground, stage, to_ground }

// `progress` runs from 0 to 1 as the ring spreads.
data Ring { center: Vec2, radius: F32, progress: F32, color: Rgb, motive: Motive }

fn Ring.of(call: Call, blend: F32) -> Ring {
  radius = call.radius() + blend * ring_growth
  Ring {
    center: call.from,
    radius,
    progress: radius / range_of(call.voice),
    color: plumage.color_of(call.voice),
    motive: call.motive,
  }
}

table thickness_of(motive: Motive) -> F32 {
  :sighting => 0.38
  :hearsay  => 0.2
  :lie      => 0.65
}

// A bright line leads, and a rippling wash of color trails behind it. A lie's line is broken.
fn Ring.color_at(self, pixel: Fragment, fineness: F32) -> Rgba {
  offset = to_ground(pixel.position_2d()) - @center
  behind = @radius - offset.length()
  thickness = thickness_of(@motive) * fineness
  blur = pixel.width_of(near => (to_ground(near.position_2d()) - @center).length())
  line = smoothstep(thickness + blur * 0.6, thickness - blur * 0.6, behind.abs())
  wash = exp(-max(behind * 0.3, behind * -1.5)) * (0.15 + (behind * 2.2).cos() * 0.05)
  dashes = if @motive == :lie {
    smoothstep(-0.6, -0.2, (offset.y.atan2(offset.x) * 26).sin())
  } else {
    1
  }

  strength = max(line * dashes, wash) * smoothstep(1, 0.55, @progress)
  (@color * (strength * (0.9 + line * 0.6))).with_alpha(strength * 0.8)
}

pub fn draw(edit pass: RenderPass, calls: [Call], blend: F32) {
  // Lines grow more slowly than the rest as the camera closes in, or they'd hide the birds.
  fineness = (pass.camera.size.y / stage.size.y).pow(0.6)
  pass.draw_quads(
    gpu.Buffer.of(calls.map(call => Ring.of(call, blend))),
    :premultiplied,
    ring => quad_on_ground(ring.center, ring.radius + 3),
    (pixel, ring) => ring.color_at(pixel, fineness),
  )
}
