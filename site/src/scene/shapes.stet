// Distances from a point to the outlines of simple shapes. They're negative inside.
import shading { Vec2, saturate }

fn share_along(at: Vec2, from: Vec2, to: Vec2) -> F32 {
  saturate((at - from).dot(to - from) / max((to - from).length_squared(), 0.000001))
}

pub fn from_line(at: Vec2, from: Vec2, to: Vec2) -> F32 {
  (at - from.mix(to, share_along(at, from, to))).length()
}
