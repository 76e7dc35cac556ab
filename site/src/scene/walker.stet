// A camel or a driver in the picture. The rules only say which stretch its caravan is on, so it
// finds its own feet.
import math
import shading { Vec2, mix, saturate, sign }
import ./art/animals { Pose }

// This is in cells an hour. It's more than a road's pace, so that a straggler can catch up.
const top_speed: F32 = 0.9
const strides_per_cell: F32 = 17

// `presence` grows to 1.0 as it appears, and `load` follows the share of a full load that it has.
pub data Walker {
  at: Vec2,
  seed: F32,
  is_driver: Bool,
  heading: F32 = 1,
  pose: Pose = Pose {},
  presence: F32 = 0,
  load: F32 = 0,
}

// Walks for some hours, and stops `gap` short of the goal.
pub fn Walker.approach(edit self, goal: Vec2, gap: F32, hours: F32) {
  way = goal - @at
  distance = shading.clamp(way.length() - gap, 0, top_speed * hours)
  @at += way.normalize_or_zero() * distance
  if distance > 0 and way.x.abs() > way.length() * 0.15 + 0.005 { @heading = sign(way.x) }

  @pose.stride = shading.modulo(@pose.stride + distance * strides_per_cell, math.tau)
  @pose.pace = ease(@pose.pace, saturate(distance / max(hours, 0.0001) * 8), hours * 2)
}

// Moves most of the way to a goal in an hour.
pub fn ease(value: F32, goal: F32, hours: F32) -> F32 { mix(value, goal, saturate(hours * 3)) }
