// The sunlight that comes through the canopy, and the mist that it shines in.
import shading { Rgb, Rgba, Vec2, exp, noise, rgb, sin, smoothstep, vec2 }
import ./stage { Scene, to_ground }

const shade = rgb(0.42, 0.6, 0.68)
const sunshine = rgb(2.1, 1.7, 0.95)

// How brightly a place on the ground is lit. Wide pools of sun drift by, and the swaying leaves
// overhead break them into flecks.
pub fn daylight(place: Vec2, scene: Scene) -> Rgb {
  pools = noise(place * 0.016 + vec2(scene.time * 0.012, 3))
  sway = vec2(sin(scene.time * 0.7 + place.y * 0.03), sin(scene.time * 0.5 + place.x * 0.04)) * 0.12
  flecks = noise(place.rotate(vec2(0.09, 0.06)) + sway) * 0.6
    + noise(place.rotate(vec2(0.16, -0.23)) - sway * 2) * 0.4
  shade.mix(sunshine, smoothstep(0.5, 0.72, pools * 0.5 + flecks * 0.5) * 0.7 + pools * 0.3)
}

// The mist between the viewer and something that's drawn at `point` and is `distance` away. It's
// golden toward the sun, which is beyond the top left corner.
pub fn mist(point: Vec2, distance: F32) -> Rgba {
  color = rgb(0.1, 0.24, 0.24).mix(rgb(0.95, 0.85, 0.45), nearness_to_sun(point))
  color.with_alpha(smoothstep(300, 730, distance).powi(4) * 0.95)
}

pub fn through_mist(color: Rgb, point: Vec2, distance: F32) -> Rgb {
  veil = mist(point, distance)
  color.mix(veil.rgb(), veil.a)
}

pub fn mist_on_ground(point: Vec2) -> Rgba { mist(point, to_ground(point).y) }

fn nearness_to_sun(point: Vec2) -> F32 {
  exp(-((point - vec2(-70, -20)) / vec2(150, 90)).length_squared())
}

// The light that slanting sunbeams add to a point of the picture.
pub fn sunbeams(point: Vec2, scene: Scene) -> Rgb {
  slant = (point.x + 230) / (point.y + 260)
  beams =
    noise(vec2(slant * 13, scene.time * 0.05)) * noise(vec2(slant * 37, scene.time * 0.08 + 7))
  rgb(1, 0.82, 0.42) * (beams * beams * smoothstep(190, -30, point.y) * 0.3)
}

// Darkens the corners, and lets bright colors ease toward white.
pub fn develop(light: Rgb, uv: Vec2) -> Rgb {
  exposure = 1.55 - (uv - vec2(0.48, 0.42)).length_squared() * 1.2
  light.map(amount => 1 - exp(-amount * exposure))
}
