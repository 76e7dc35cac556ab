// Distances from a point to the outlines of simple shapes. They're negative inside.
import shading { Quad, Vec2, mix, saturate, vec2 }

fn share_along(at: Vec2, from: Vec2, to: Vec2) -> F32 {
  saturate((at - from).dot(to - from) / max((to - from).length_squared(), 0.000001))
}

pub fn from_line(at: Vec2, from: Vec2, to: Vec2) -> F32 {
  (at - from.mix(to, share_along(at, from, to))).length()
}

// The quad that holds all that's within `reach` of a line. A dot, a ring or a resting place has
// both ends at one point, so one end is nudged, by less than a pixel, to give the quad a direction.
pub fn quad_around(from: Vec2, to: Vec2, reach: F32) -> Quad {
  Quad.stroke(from, to + vec2(0.001, 0), reach)
}

// A line with round ends, whose radius changes evenly along it.
pub fn limb(at: Vec2, from: Vec2, to: Vec2, from_radius: F32, to_radius: F32) -> F32 {
  from_line(at, from, to) - mix(from_radius, to_radius, share_along(at, from, to))
}

pub fn circle(at: Vec2, x: F32, y: F32, radius: F32) -> F32 { (at - vec2(x, y)).length() - radius }

// This is exact only for a circle, but near enough to smooth an edge by.
pub fn oval(at: Vec2, x: F32, y: F32, half_width: F32, half_height: F32) -> F32 {
  (((at - vec2(x, y)) / vec2(half_width, half_height)).length() - 1) * min(half_width, half_height)
}

// A rectangle that stands on `bottom`, with its middle over `x`.
pub fn wall(at: Vec2, x: F32, bottom: F32, half_width: F32, height: F32) -> F32 {
  max((at.x - x).abs() - half_width, max(bottom - at.y, at.y - bottom - height))
}

// A doorway with a pointed top.
pub fn arch(at: Vec2, x: F32, bottom: F32, half_width: F32, height: F32) -> F32 {
  spring = bottom + height - half_width * 1.4
  from_far_side = vec2((at.x - x).abs() + half_width * 0.5, max(at.y - spring, 0))
  max(from_far_side.length() - half_width * 1.5, bottom - at.y)
}
