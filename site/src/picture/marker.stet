// An arrow that hangs over the bird whose mind the page shows.
import gpu
import graphics { RenderPass }
import shading { Quad, Rgba, Vec2, black, gray, sin, transparent, vec2 }
import ./birds { Figure }
import ./shapes { paint, taper }
import ./stage { Scene, to_stage }

fn arrow(point: Vec2, blur: F32) -> Rgba {
  distance = taper(vec2(point.x.abs(), point.y), vec2(0, 0.35), vec2(0.55, -0.35), 0.22, 0.15)
  paint(paint(transparent, black, distance - 0.12, blur), gray(6), distance, blur)
}

// It's the same size on the screen, however close the camera is.
pub fn draw(edit pass: RenderPass, bird: Figure, scene: Scene) {
  size = pass.camera.size.y * 0.015
  lift = size * (1 + sin(scene.time * 4) * 0.15)
  pass.draw_quads(
    gpu.Buffer.of([to_stage(bird.at, bird.height + 3) - vec2(0, lift)]),
    :premultiplied,
    point => Quad.square(point, size),
    (pixel, _) => arrow(pixel.uv * 2 - 1, scene.pixel / size),
  )
}
