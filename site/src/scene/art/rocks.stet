// Mountains, red cliffs and boulders. No two are alike, since each has its own `seed`.
import shading { fract, noise, saturate, sin, smoothstep, srgb, vec2 }
import ./sketch { Sketch }

const granite = srgb(0x8f8499)
const scree = srgb(0xb0a6a2)
const snow = srgb(0xf7faff)
const red_rock = srgb(0xc4653f)
const pale_rock = srgb(0xe39a66)

pub fn peak(edit sketch: Sketch, seed: F32) {
  (x, y) = (sketch.at.x, sketch.at.y)
  crags = noise(vec2(x * 5, seed * 50)) * 0.2 + noise(vec2(x * 13, seed * 90)) * 0.06
  skyline = 1.25 * saturate(1 - x.abs()).pow(1.25) + (crags - 0.13) * saturate(x.abs() * 5)
  outline = max((y - skyline) * 0.6, (x * x - 1) * 0.22 - y)

  // A crooked ridge runs down from the summit, and gullies fan out on both sides of it.
  ridge = (noise(vec2(y * 3.5, seed * 70)) - 0.5) * (1.25 - y) * 0.55
  gullies = noise(vec2((x - ridge) / (1.5 - y) * 7, y * 1.5 + seed * 30))
  turn = (1 - 2 * sketch.coverage(x - ridge)) * (1 - smoothstep(0.58, 0.64, gullies) * 0.6)
  rock = scree.mix(granite, smoothstep(-0.2, 0.35, y))
  color = rock.mix(snow, sketch.coverage(0.42 + seed * 0.25 + gullies * 0.35 - y))
  sketch.fill(outline, color, sketch.facing(turn))
}

pub fn mesa(edit sketch: Sketch, seed: F32) {
  (x, y) = (sketch.at.x, sketch.at.y)
  ledges = smoothstep(0.42, 0.5, noise(vec2(x * 2.2, seed * 80)))
  top = 0.55 + seed * 0.35 + ledges * 0.22 + noise(vec2(x * 8, seed * 20)) * 0.04
  half_width = 0.76 - y * 0.14 + noise(vec2(y * 7, seed * 40 + x)) * 0.08
  flutes = noise(vec2(x * 9 + seed * 60, y * 0.8))
  strata = red_rock.mix(pale_rock, smoothstep(0.2, 0.9, sin(y * 21 + seed * 9 + flutes)) * 0.55)
  turn = x * 1.2 + smoothstep(0.45, 0.55, flutes) * 0.7 - 0.35
  cliff = max(x.abs() - half_width, max(y - top, 0.05 - y))
  sketch.fill(cliff, strata, sketch.facing(turn) * 0.8)
  sketch.fill(max(cliff, top - 0.05 - flutes * 0.1 - y), pale_rock, 1)

  rubble = y - min(0.06 + flutes * 0.2, (0.97 - x.abs()) * 0.75)
  sketch.fill(
    max(rubble, (x * x - 1) * 0.2 - y),
    red_rock.mix(pale_rock, 0.55),
    sketch.facing(x) + 0.15,
  )
}

pub fn boulder(edit sketch: Sketch, seed: F32) {
  (x, y) = (sketch.at.x, sketch.at.y)
  lean = fract(seed * 7) - 0.5
  outline = max(max(x.abs() + y * 0.5 - 0.85, y - 0.75 + x * lean), x.abs() * 0.2 - 0.2 - y)
  turn = 1 - 2 * sketch.coverage(x - lean * y)
  sketch.fill(outline, scree.mix(red_rock, 0.35), sketch.facing(turn))
}
