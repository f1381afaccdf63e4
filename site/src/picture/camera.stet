// Which part of the stage the canvas shows. A `uv` runs from (0, 0) to (1, 1) across the canvas.
import shading { Camera2d, Vec2, clamp, exp, mix, saturate, vec2 }
import ./stage { stage }

const home = vec2(0, 114)
const closest_zoom: F32 = 6

// `aspect` is the canvas's width over its height. At a `zoom` of 1 the stage just fills the canvas,
// and whatever doesn't fit is cropped.
pub type Camera { center: Vec2 = home, zoom: F32 = 1, aspect: F32 = stage.size.x / stage.size.y }

pub fn Camera.new() -> Camera { Camera {} }

pub fn Camera.resize(edit self, aspect: F32) {
  @aspect = aspect
  @zoom = max(@zoom, @widest_zoom())
}

// The zoom at which the whole stage just fits.
fn Camera.widest_zoom(self) -> F32 {
  stretch = @aspect * stage.size.y / stage.size.x
  min(stretch, 1 / stretch)
}

// It stays within the stage, except along an axis where it's the larger. There it's centered.
pub fn Camera.shown(self) -> Camera2d {
  size = vec2(@aspect, 1) * (min(stage.size.y, stage.size.x / @aspect) / @zoom)
  middle = stage.top_left + stage.size / 2
  leeway = (stage.size - size).max(Vec2.zero()) / 2
  Camera2d { top_left: @center.min(middle + leeway).max(middle - leeway) - size / 2, size }
}

// A pointer that's in a band, or has been dragged off the canvas, counts as at the picture's edge.
pub fn Camera.point_at(self, uv: Vec2) -> Vec2 {
  shown = @shown()
  point = shown.top_left + uv.map(saturate) * shown.size
  point.min(stage.top_left + stage.size).max(stage.top_left)
}

// Whatever was shown at `uv - moved` ends up at `uv`, and `scale` times as large.
pub fn Camera.drag_and_zoom(edit self, uv: Vec2, moved: Vec2, scale: F32) {
  held = @point_at(uv - moved)
  @zoom = clamp(@zoom * scale, @widest_zoom(), closest_zoom)
  @center = held - (uv.map(saturate) - 0.5) * @shown().size
}

pub fn Camera.glide(edit self, center: Vec2, zoom: F32, seconds: F32) {
  share = 1 - exp(seconds * -3)
  (@center, @zoom) = (@center.mix(center, share), mix(@zoom, zoom, share))
}

pub fn Camera.glide_home(edit self, seconds: F32) { @glide(home, 1, seconds) }
