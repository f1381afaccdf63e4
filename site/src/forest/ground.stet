// The patch of forest floor that the birds live on. In a place on it, x runs to the right and y
// away from the viewer, and a small bird is about three units long. The patch widens with distance,
// as the view does.
import random { Rng }
import shading { Vec2, clamp, mix, vec2 }

pub const near: F32 = 268
pub const far: F32 = 540

// The patch reaches this far to each side, for each unit of distance.
const spread: F32 = 0.39

// The closest place to `at` that's at least `margin` inside the patch, along each axis.
pub fn keep_inside(at: Vec2, margin: F32 = 0) -> Vec2 {
  y = clamp(at.y, near + margin, far - margin)
  half_width = y * spread - margin
  vec2(clamp(at.x, -half_width, half_width), y)
}

pub fn is_within(a: Vec2, b: Vec2, distance: F32) -> Bool {
  (across, along) = (a.x - b.x, a.y - b.y)
  across * across + along * along <= distance * distance
}

pub fn between(edit rng: Rng, low: F32, high: F32) -> F32 { mix(low, high, F32(rng.float())) }

pub fn random_place(edit rng: Rng, margin: F32) -> Vec2 {
  loop {
    at = vec2(between(edit rng, -far * spread, far * spread), between(edit rng, near, far))
    if keep_inside(at, margin) == at { return at }
  }
}

// Of several random places, the one that's farthest from any that's taken. That spreads things
// evenly, but not in rows.
pub fn roomy_place(edit rng: Rng, taken: [Vec2], margin: F32) -> Vec2 {
  candidates = List.filled_by(12, _ => random_place(edit rng, margin))
  roomiest = candidates.max_by(at => taken.map(other => (other - at).length()).min() else 0)
  roomiest else panic("there are twelve candidates")
}
