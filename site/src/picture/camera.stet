// Which part of the stage the canvas shows.
import shading { Camera2d, Vec2, saturate, vec2 }
import ./stage { stage }

// `aspect` is the canvas's width over its height.
pub type Camera { center: Vec2 = vec2(0, 118), aspect: F32 = 1.5 }

pub fn Camera.new() -> Camera { Camera {} }

pub fn Camera.resize(edit self, aspect: F32) { @aspect = aspect }

// The stage always fills the canvas, so whatever doesn't fit is cropped.
pub fn Camera.shown(self) -> Camera2d {
  size = vec2(@aspect, 1) * min(stage.size.y, stage.size.x / @aspect)
  top_left = (@center - size / 2).min(stage.top_left + stage.size - size).max(stage.top_left)
  Camera2d { top_left, size }
}

// The point of the stage that's shown at `uv`, which runs from (0, 0) to (1, 1) across the canvas.
pub fn Camera.point_at(self, uv: Vec2) -> Vec2 {
  shown = @shown()
  shown.top_left + uv.map(saturate) * shown.size
}
