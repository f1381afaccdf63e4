// The patch of forest floor that the birds live on. In a place on it, x runs to the right and y
// away from the viewer, and a small bird is about three units long. The patch widens with distance,
// as the view does.
import random { Rng }
import shading { Vec2, clamp, mix, vec2 }

pub const near: F32 = 268
pub const far: F32 = 540

// The patch reaches this far to each side, for each unit of distance.
const spread: F32 = 0.39

// The closest place to `at` that's at least `margin` inside the patch, along each axis.
pub fn keep_inside(at: Vec2, margin: F32 = 0) -> Vec2 {
  y = clamp(at.y, near + margin, far - margin)
  half_width = y * spread - margin
  vec2(clamp(at.x, -half_width, half_width), y)
}

pub fn is_within(a: Vec2, b: Vec2, distance: F32) -> Bool {
  (across, along) = (a.x - b.x, a.y - b.y)
  across * across + along * along <= distance * distance
}

// A rectangle whose sides lie along the axes.
pub data Bounds { left: F32, right: F32, front: F32, back: F32 }

pub fn Bounds.around(at: Vec2) -> Bounds {
  Bounds { left: at.x, right: at.x, front: at.y, back: at.y }
}

pub spec fn Bounds.has(self, at: Vec2) -> Bool {
  not (at.x < @left or at.x > @right or at.y < @front or at.y > @back)
}

pub fn Bounds.stretch_to(edit self, at: Vec2) {
  if at.x < @left { @left = at.x }
  if at.x > @right { @right = at.x }
  if at.y < @front { @front = at.y }
  if at.y > @back { @back = at.y }
}

pub fn Bounds.is_beyond(self, from: Vec2, distance: F32) -> Bool {
  @left - from.x > distance
    or @right - from.x < -distance
    or @front - from.y > distance
    or @back - from.y < -distance
}

// A circle lies inside a square that has a unit to spare, however the floats are rounded.
pub proof fn beyond_is_not_within(bounds: Bounds, at: Vec2, from: Vec2, radius: F32) {
  require 0 <= radius <= 100, bounds.has(at), bounds.is_beyond(from, radius + 1)
  claim not is_within(at, from, radius)

  (across, along) = (at.x - from.x, at.y - from.y)
  if is_within(at, from, radius) {
    prove (-across) * (-across) == across * across and (-along) * (-along) == along * along
    legs_are_short(across, along, radius)
    legs_are_short(-across, -along, radius)
    span_is_near(bounds.left, at.x, bounds.right, from.x, radius + 1)
    span_is_near(bounds.front, at.y, bounds.back, from.y, radius + 1)
  }
}

proof fn legs_are_short(across: F32, along: F32, radius: F32) {
  require 0 <= radius <= 100, across * across + along * along <= radius * radius
  claim across <= radius + 1 and along <= radius + 1
}

proof fn span_is_near(low: F32, at: F32, high: F32, from: F32, distance: F32) {
  require not (at < low), not (at > high)
  require 0 <= distance, at - from <= distance, -(at - from) <= distance
  claim not (low - from > distance)
  claim not (high - from < -distance)
}

pub fn between(edit rng: Rng, low: F32, high: F32) -> F32 { mix(low, high, F32(rng.float())) }

pub fn random_place(edit rng: Rng, margin: F32) -> Vec2 {
  loop {
    at = vec2(between(edit rng, -far * spread, far * spread), between(edit rng, near, far))
    if keep_inside(at, margin) == at { return at }
  }
}

// Of several random places, the one that's farthest from any that's taken. That spreads things
// evenly, but not in rows.
pub fn roomy_place(edit rng: Rng, taken: [Vec2], margin: F32) -> Vec2 {
  candidates = List.filled_by(12, _ => random_place(edit rng, margin))
  roomiest = candidates.max_by(at => taken.map(other => (other - at).length()).min() else 0)
  roomiest else panic("there are twelve candidates")
}
