// Shapes are given by a point's distance from their outline, which is negative inside.
import shading { Rgb, Rgba, Vec2, mix, saturate }

pub fn circle(point: Vec2, center: Vec2, radius: F32) -> F32 { (point - center).length() - radius }

// A stroke with round ends, which tapers from one radius to the other.
pub fn taper(point: Vec2, from: Vec2, to: Vec2, from_radius: F32, to_radius: F32) -> F32 {
  along = saturate((point - from).dot(to - from) / max((to - from).length_squared(), 0.0001))
  circle(point, from.mix(to, along), mix(from_radius, to_radius, along))
}

// How much of a pixel a shape covers, if its edge is blurred over `blur`.
pub fn coverage(distance: F32, blur: F32) -> F32 { saturate(0.5 - distance / blur) }

// Paints a shape over what's `under` it. Both that and the result are premultiplied.
pub fn paint(under: Rgba, color: Rgb, distance: F32, blur: F32) -> Rgba {
  under.mix(color.opaque(), coverage(distance, blur))
}
