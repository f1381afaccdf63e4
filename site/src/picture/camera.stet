// Which part of the stage the canvas shows. A `uv` runs from (0, 0) to (1, 1) across the canvas.
import shading { Camera2d, Vec2, clamp, exp, mix, saturate, vec2 }
import ./stage { stage }

const home = vec2(0, 114)
const closest_zoom: F32 = 6

// `aspect` is the canvas's width over its height.
pub type Camera { center: Vec2 = home, zoom: F32 = 1, aspect: F32 = stage.size.x / stage.size.y }

pub fn Camera.new() -> Camera { Camera {} }

pub fn Camera.resize(edit self, aspect: F32) { @aspect = aspect }

// The stage always fills the canvas, so whatever doesn't fit is cropped.
pub fn Camera.shown(self) -> Camera2d {
  size = vec2(@aspect, 1) * (min(stage.size.y, stage.size.x / @aspect) / @zoom)
  top_left = (@center - size / 2).min(stage.top_left + stage.size - size).max(stage.top_left)
  Camera2d { top_left, size }
}

// A pointer that has been dragged off the canvas counts as being at its edge.
pub fn Camera.point_at(self, uv: Vec2) -> Vec2 {
  shown = @shown()
  shown.top_left + uv.map(saturate) * shown.size
}

// Whatever was shown at `uv - moved` ends up at `uv`, and `scale` times as large.
pub fn Camera.drag_and_zoom(edit self, uv: Vec2, moved: Vec2, scale: F32) {
  held = @point_at(uv - moved)
  @zoom = clamp(@zoom * scale, 1, closest_zoom)
  @center = held - (uv.map(saturate) - 0.5) * @shown().size
}

pub fn Camera.glide(edit self, center: Vec2, zoom: F32, seconds: F32) {
  share = 1 - exp(seconds * -3)
  (@center, @zoom) = (@center.mix(center, share), mix(@zoom, zoom, share))
}

pub fn Camera.glide_home(edit self, seconds: F32) { @glide(home, 1, seconds) }
