// Date palms and desert scrub.
import shading { direction, noise, saturate, sin, srgb, vec2 }
import ../shapes
import ./sketch { Sketch }

const bark = srgb(0x7d5638)
const dates = srgb(0xe0902c)
const old_frond = srgb(0x1f6b48)
const young_frond = srgb(0x63b04f)
const sage = srgb(0x8d9464)

pub fn palm(edit sketch: Sketch, seed: F32) {
  (x, y) = (sketch.at.x, sketch.at.y)
  breeze = sin(sketch.light.time * 1.4 + seed * 20) * (0.02 + sketch.light.wind * 0.05)
  lean = (seed - 0.5) * 0.4 + breeze
  trunk = max((x - lean * y * y).abs() - 0.055 + y * 0.02, max(-y, y - 1.05))
  sketch.fill(trunk, bark * (1 + sin(y * 55) * 0.15), 0.5)

  from_crown = sketch.at - vec2(lean * 1.1, 1.05)
  sketch.fill(shapes.oval(from_crown, 0, -0.09, 0.11, 0.08), dates, 0.6)
  for k in 0..8 {
    // The fronds go from the lowest to the highest, on each side in turn.
    rise = F32(k / 2) / 3
    hand = F32(k % 2 * 2 - 1)
    drooping =
      vec2(from_crown.x * hand, from_crown.y + from_crown.x.powi(2) * (0.9 + breeze * hand * 4))
    along = drooping.rotate(direction(0.3 - rise * 1.5 - hand * 0.07))
    width =
      sin(saturate(along.x / (0.68 - rise * 0.14)) * 3.14) * (0.085 + sin(along.x * 60) * 0.015)
    frond = max(along.y.abs() - width + 0.01, max(-along.x, along.x - 0.66 + rise * 0.14))
    sketch.fill(frond, old_frond.mix(young_frond, rise), sketch.facing(hand * 0.5) + rise * 0.3)
  }
}

pub fn shrub(edit sketch: Sketch, seed: F32) {
  twigs = noise(vec2(sketch.at.x / (sketch.at.y + 0.5) * 5, seed * 50))
  outline = max(shapes.oval(sketch.at, 0, 0.1, 0.9, 0.9) + twigs * 0.45, -sketch.at.y)
  sketch.fill(outline, sage * (0.7 + sketch.at.y * 0.6), 0.6)
}
