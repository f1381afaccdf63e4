// The stage is the flat picture of the forest, with x to the right of its middle and y down from
// its top. Things that are farther away are drawn higher up and smaller.
import shading { Camera2d, Quad, Vec2, vec2 }

pub const stage = Camera2d { top_left: vec2(-160, 0), size: vec2(320, 220) }

// At this distance, a unit of the ground is one unit wide on the stage.
const focal_length: F32 = 390
const eye_height: F32 = 215
const horizon: F32 = -110

// What every shader needs to know of a frame. `pixel` is one pixel's width on the stage.
pub data Scene { time: F32, pixel: F32 }

pub fn scale_at(place: Vec2) -> F32 { focal_length / place.y }

// Where a place on the ground, or a point that's `height` above it, is drawn.
pub fn to_stage(place: Vec2, height: F32 = 0) -> Vec2 {
  vec2(place.x, eye_height - height) * scale_at(place) + vec2(0, horizon)
}

// The place on the ground that's drawn at this point.
pub fn to_ground(point: Vec2) -> Vec2 {
  vec2(point.x, focal_length) * (eye_height / (point.y - horizon))
}

// A quad that covers a circle on the ground.
pub fn quad_on_ground(center: Vec2, radius: F32) -> Quad {
  (nearest, farthest) = (center - vec2(0, radius), center + vec2(0, radius))
  Quad {
    center: to_stage(nearest).mix(to_stage(farthest), 0.5),
    across: vec2(radius * scale_at(nearest), 0),
    down: (to_stage(nearest) - to_stage(farthest)) * 0.5,
  }
}
