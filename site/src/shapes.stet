// Small formulas that the shaders and the motion share.
import shading { Vec2, exp, saturate, smoothstep }

// A smooth hump, which is 1 at x = 0 and about a third of that at x = width.
pub fn hump(x: F32, width: F32) -> F32 { exp(-x * x / (width * width)) }

// How much of a pixel a thin line covers. A line that's thinner than a pixel gets fainter instead,
// so that it doesn't flicker.
pub fn line(distance: F32, width: F32, pixel: F32) -> F32 {
  drawn = max(width, pixel * 0.7)
  hump(distance, drawn) * width / drawn
}

// 1 inside a shape and 0 outside it, given the distance beyond its edge.
pub fn inside(distance: F32, pixel: F32) -> F32 { smoothstep(pixel, -pixel, distance) }

pub fn distance_to_stroke(at: Vec2, from: Vec2, to: Vec2) -> F32 {
  span = to - from
  (at - from - span * saturate((at - from).dot(span) / max(span.length_squared(), 1e-6))).length()
}
