// Camels and the people who lead them. They're drawn facing right.
import shading { Rgb, Vec2, cos, mix, sin, srgb, vec2 }
import ../shapes
import ./iceworks
import ./sketch { Sketch }
import ./town

const dark_coat = srgb(0x7d4a2a)
const light_coat = srgb(0xb47642)
const linen = srgb(0xfff6e4)
const skin = srgb(0x9a6240)

// `stride` is the angle that the legs have reached in their cycle. `pace` is 0.0 for standing still
// and `crouch` is 1.0 for lying down.
pub data Pose { stride: F32 = 0, pace: F32 = 0, crouch: F32 = 0 }

fn leg(at: Vec2, hip: Vec2, stride: F32, pace: F32) -> F32 {
  hoof = vec2(hip.x + sin(stride) * 0.2 * pace, 0.03 + max(cos(stride), 0) * 0.09 * pace)
  knee = hip.mix(hoof, 0.55) + vec2(max(cos(stride), 0) * 0.08 * pace, 0)
  min(shapes.limb(at, hip, knee, 0.1, 0.045), shapes.limb(at, knee, hoof, 0.045, 0.04))
}

// `load` is the share of a full load that's on its back.
pub fn camel(edit sketch: Sketch, pose: Pose, cloth: Rgb, load: F32, seed: F32) {
  coat = dark_coat.mix(light_coat, seed)
  back = mix(0.76, 0.2, pose.crouch) + sin(pose.stride * 2) * 0.015 * pose.pace

  // A camel swings both legs of one side together.
  for k in 0..2 {
    stride = pose.stride + F32(k) * 3.14
    fore = leg(sketch.at, vec2(0.2, back - 0.06), stride, pose.pace)
    hind = leg(sketch.at, vec2(-0.42, back - 0.04), stride + 0.4, pose.pace)
    sketch.fill(min(fore, hind), coat * (0.6 + F32(k) * 0.4), 0.5)
  }

  at = sketch.at - vec2(-0.1, back)
  poll = vec2(0.76, 0.46 + sin(sketch.light.time * 1.3 + seed * 30) * 0.03)
  body = min(shapes.oval(at, 0, 0, 0.47, 0.22), shapes.oval(at, -0.03, 0.14, 0.28, 0.25))
  throat = shapes.limb(at, vec2(0.3, 0), vec2(0.64, 0.04), 0.15, 0.085)
  neck = shapes.limb(at, vec2(0.64, 0.04), poll, 0.085, 0.065)
  head = shapes.limb(at, poll, poll + vec2(0.21, -0.03), 0.09, 0.055)
  sketch.fill(min(min(body, throat), min(neck, head)), coat, 0.65 + at.y)

  blanket = max(body - 0.02, max((at.x + 0.03).abs() - 0.25, -0.14 - at.y))
  sketch.fill(blanket, cloth.mix(linen, sketch.coverage(at.y + 0.08) * 0.7), 0.8)
  if load > 0.005 {
    iceworks.block(edit sketch, vec2(-0.13, back + 0.3 - load * 0.14), 0.44 * load.pow(0.8))
  }
}

// After dark, the driver holds out a lantern.
pub fn driver(edit sketch: Sketch, pose: Pose, cloth: Rgb) {
  shoulder = vec2(0, mix(0.68, 0.36, pose.crouch))
  for k in 0..2 {
    foot = vec2(sin(pose.stride + F32(k) * 3.14) * 0.16 * pose.pace, 0.04)
    sketch.fill(shapes.limb(sketch.at, vec2(0, 0.3), foot, 0.05, 0.04), dark_coat, 0.5)
  }

  robe = shapes.limb(sketch.at, shoulder, vec2(-0.02, mix(0.32, 0.15, pose.crouch)), 0.11, 0.17)
  sketch.fill(robe, cloth, sketch.facing(sketch.at.x * 4) + 0.2)
  sketch.fill(shapes.circle(sketch.at, 0.03, shoulder.y + 0.17, 0.09), skin, 0.7)
  sketch.fill(shapes.oval(sketch.at, 0, shoulder.y + 0.26, 0.13, 0.09), linen, 1)

  hand = shoulder + vec2(0.32, -0.08)
  sketch.fill(shapes.limb(sketch.at, shoulder, hand, 0.05, 0.035), cloth, 0.6)
  lantern =
    shapes.circle(sketch.at, hand.x + 0.03, hand.y - 0.13, 0.11 * sketch.light.darkness - 0.02)
  sketch.fill(lantern, linen, 0)
  sketch.shine(lantern, town.lamplight * 2.5)
}
