// Shapes for the shaders. Each says how much of a pixel it covers, given the pixel's size, so that
// fine details fade smoothly as the camera pulls back.
import shading { Rgb, Rgba, Vec2, fract, saturate }

// The side of an edge on which `distance` is negative.
pub fn inside(distance: F32, pixel: F32) -> F32 { saturate(0.5 - distance / pixel) }

// A stripe that reaches `half` to each side of 0.
pub fn stripe(x: F32, half: F32, pixel: F32) -> F32 {
  saturate((min(x + pixel / 2, half) - max(x - pixel / 2, -half)) / pixel)
}

// The same stripe, repeated at each multiple of `period`.
pub fn stripes(x: F32, period: F32, half: F32, pixel: F32) -> F32 {
  stripe(repeated(x, period), half, min(pixel, period))
}

// How far x is from the nearest multiple of `period`.
pub fn repeated(x: F32, period: F32) -> F32 { (fract(x / period + 0.5) - 0.5) * period }

pub fn box(at: Vec2, half_width: F32, half_height: F32, pixel: F32) -> F32 {
  stripe(at.x, half_width, pixel) * stripe(at.y, half_height, pixel)
}

pub fn disc(at: Vec2, radius: F32, pixel: F32) -> F32 {
  inside(at.length() - radius, pixel) * saturate(2 * radius / pixel)
}

// A line with round ends.
pub fn stroke(at: Vec2, from: Vec2, to: Vec2, radius: F32, pixel: F32) -> F32 {
  stripe(distance_to_line(at, from, to), radius, pixel)
}

pub fn distance_to_line(at: Vec2, from: Vec2, to: Vec2) -> F32 {
  along = saturate((at - from).dot(to - from) / max((to - from).length_squared(), 1e-6))
  (at - from.mix(to, along)).length()
}

// Paints over a premultiplied colour.
pub fn over(under: Rgba, color: Rgb, coverage: F32) -> Rgba { under.mix(color.opaque(), coverage) }
