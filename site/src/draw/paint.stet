// Shapes and blends that the shaders share. A shape is a distance, which is negative inside it.
import shading { Rgb, Rgba, Vec2, exp, rgb, saturate }

// Spare time has this color, whether it's sitting at a desk or running along a chain.
pub const spare_time = rgb(1, 0.92, 0.72)

// How much of a pixel a shape covers.
pub fn cover(distance: F32, pixel: F32) -> F32 { saturate(0.5 - distance / pixel) }

// How much of a pixel a line of this width covers, where `distance` is from its middle.
pub fn stroke(distance: F32, width: F32, pixel: F32) -> F32 {
  cover(distance.abs() - max(width, pixel) / 2, pixel) * min(width / pixel, 1)
}

// A soft fall from 1.0 at no distance to about a third at `radius`.
pub fn falloff(distance: F32, radius: F32) -> F32 { exp(-(distance / radius).powi(2)) }

pub fn to_segment(point: Vec2, from: Vec2, to: Vec2) -> F32 {
  along = saturate((point - from).dot(to - from) / max((to - from).length_squared(), 0.0001))
  (point - from.mix(to, along)).length()
}

pub fn to_rounded_box(point: Vec2, half_size: Vec2, radius: F32) -> F32 {
  corner = point.abs() - half_size + radius
  corner.max(Vec2.zero()).length() + min(max(corner.x, corner.y), 0) - radius
}

// Paints over a premultiplied color.
pub fn over(below: Rgba, color: Rgb, coverage: F32) -> Rgba { below.mix(color.opaque(), coverage) }

// A premultiplied color that adds light and hides nothing.
pub fn light(color: Rgb) -> Rgba { color.with_alpha(0) }
