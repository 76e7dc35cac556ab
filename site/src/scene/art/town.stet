// The buildings of the market towns.
import shading { Rgb, fract, rgb, saturate, sin, smoothstep, srgb, vec2 }
import ../shapes
import ./sketch { Sketch }

const adobe = srgb(0xd9a070)
const whitewash = srgb(0xfaeedb)
const turquoise = srgb(0x27b5b0)
const lapis = srgb(0x2652a8)
const gold = srgb(0xf2c14e)
const madder = srgb(0xc93f3a)
const opening = srgb(0x3d2a30)

pub const lamplight = rgb(1, 0.5, 0.14)

fn window(edit sketch: Sketch, distance: F32, bedtime: F32) {
  sketch.fill(distance, opening, 0)
  sketch.shine(
    distance,
    lamplight * (smoothstep(bedtime, bedtime + 0.1, sketch.light.darkness) * 1.4),
  )
}

// A box that shows its front, one side and its flat roof.
fn box(edit sketch: Sketch, x: F32, bottom: F32, half_width: F32, height: F32, color: Rgb) {
  corner = x + half_width * 0.45
  turn = 0.8 - sketch.coverage(sketch.at.x - corner) * 1.3
  sketch.fill(
    shapes.wall(sketch.at, x, bottom, half_width, height),
    color,
    sketch.facing(turn) * 0.75,
  )
  roof = shapes.wall(sketch.at, x, bottom + height - 0.03, half_width, half_width * 0.3 + 0.03)
  sketch.fill(roof, color.mix(whitewash, 0.35), 1.15)
}

// Some houses have a little dome, and some a tower to catch the wind.
pub fn house(edit sketch: Sketch, seed: F32) {
  color = adobe.mix(whitewash, smoothstep(0.2, 0.9, fract(seed * 7)))
  height = 0.6 + fract(seed * 13) * 0.4
  box(edit sketch, 0, 0, 0.85, height, color)
  if seed < 0.35 {
    cupola = max(shapes.circle(sketch.at, -0.1, height + 0.1, 0.45), height + 0.1 - sketch.at.y)
    sketch.fill(cupola, color, sketch.facing(sketch.at.x * 2))
  } else if seed < 0.65 {
    box(edit sketch, 0.35, height + 0.08, 0.24, 0.52, color)
    slots = vec2((sketch.at.x - 0.33).abs(), sketch.at.y)
    sketch.fill(shapes.wall(slots, 0.09, height + 0.28, 0.035, 0.25), opening, 0)
  }

  window(edit sketch, shapes.arch(sketch.at, -0.4, 0, 0.15, 0.46), 0.15 + seed * 0.6)
  window(edit sketch, shapes.wall(sketch.at, 0.08, height - 0.36, 0.1, 0.2), fract(seed * 5) * 0.8)
}

// A tiled dome, behind a tall porch.
pub fn palace(edit sketch: Sketch, seed: F32) {
  (x, y) = (sketch.at.x, sketch.at.y)
  bulb = 0.43 * saturate(1 - ((y - 1) / 0.46).powi(2)).sqrt()
  point = (1.56 - y) * 0.9 * smoothstep(1.7, 1.2, y)
  radius = if y > 1 { max(bulb, point * saturate(1 - (1.56 - y) * 1.2)) } else { bulb }
  tiles = smoothstep(0.5, 0.9, sin(x / max(radius, 0.05) * 9) * sin(y * 38))
  glaze = (if seed < 0.5 { turquoise } else { gold }).mix(whitewash, tiles * 0.45)
  sketch.fill(shapes.limb(sketch.at, vec2(0, 1.4), vec2(0, 1.66), 0.025, 0.012), gold, 1)
  sketch.fill(max(x.abs() - radius, (y - 1.1).abs() - 0.42), glaze, sketch.facing(x * 2.2) + 0.3)
  sketch.fill(shapes.wall(sketch.at, 0, 0.5, 0.34, 0.26), lapis, sketch.facing(x * 2.5))

  box(edit sketch, 0, 0, 0.92, 0.38, whitewash.mix(adobe, 0.4))
  arcade = vec2((fract(x * 4 + 0.5) - 0.5) / 4, y)
  window(edit sketch, max(shapes.arch(arcade, 0, 0.03, 0.065, 0.27), x.abs() - 0.87), 0.3)
  sketch.fill(shapes.wall(sketch.at, 0, -0.03, 0.3, 0.68), whitewash, 0.6)
  sketch.fill(shapes.wall(sketch.at, 0, -0.03, 0.25, 0.63), turquoise.mix(lapis, 0.5), 0.6)
  window(edit sketch, shapes.arch(sketch.at, 0, -0.03, 0.16, 0.54), 0.1)
}

pub fn minaret(edit sketch: Sketch) {
  (x, y) = (sketch.at.x, sketch.at.y)
  exposure = sketch.facing(x * 10) + 0.15
  bands = smoothstep(0.6, 0.8, sin(y * 24))
  sketch.fill(
    shapes.wall(sketch.at, 0, 0, 0.1 - y * 0.025, 1.45),
    whitewash.mix(turquoise, bands),
    exposure,
  )
  sketch.fill(shapes.wall(sketch.at, 0, 1.17, 0.13, 0.08), adobe, exposure)
  sketch.fill(shapes.arch(sketch.at, 0, 1.45, 0.09, 0.19), turquoise, exposure)
  window(edit sketch, shapes.arch(sketch.at, 0, 1.27, 0.035, 0.14), 0.1)
}

// A fort's tower, with a length of wall on each side.
pub fn keep(edit sketch: Sketch) {
  (x, y) = (sketch.at.x, sketch.at.y)
  battlements = smoothstep(-0.3, 0.3, sin(x * 36 + 1.57)) * 0.08
  sketch.fill(shapes.wall(sketch.at, 0, 0, 0.95, 0.45 + battlements), adobe * 0.9, 0.45)
  tower = shapes.wall(sketch.at, 0, -0.05, 0.4 - y * 0.08, 1.15 + battlements)
  sketch.fill(tower, adobe, sketch.facing(x * 3) + 0.1)
  window(edit sketch, shapes.arch(sketch.at, 0, -0.05, 0.14, 0.42), 0.2)
  window(edit sketch, shapes.arch(sketch.at, 0, 0.72, 0.05, 0.2), 0.4)

  sketch.fill(shapes.wall(sketch.at, 0, 1.15, 0.015, 0.5), opening, 0)
  flutter = sin(x * 14 - sketch.light.time * 5) * x * 0.12
  sketch.fill(max((y - 1.54 - flutter).abs() - 0.1 + x * 0.22, -x), madder, 0.9)
}

// An ice seller's striped awning.
pub fn stall(edit sketch: Sketch, seed: F32) {
  (x, y) = (sketch.at.x, sketch.at.y)
  window(edit sketch, shapes.wall(sketch.at, 0, 0, 0.7, 0.85), 0.3)
  sketch.fill(shapes.wall(sketch.at, 0, 0, 0.76, 0.3), adobe * 0.7, 0.5)
  across = x / (1.25 - y * 0.4) * 11
  cloth =
    (if seed < 0.5 { madder } else { lapis }).mix(whitewash, smoothstep(-0.3, 0.3, sin(across)))
  hem = 0.74 - sin(across).abs() * 0.08
  sketch.fill(max(x.abs() - 1.25 + y * 0.4, max(hem - y, y - 1.25)), cloth, 1)
}

// A fishing boat with a lateen sail.
pub fn dhow(edit sketch: Sketch, seed: F32) {
  at = sketch.at.rotate(shading.direction(sin(sketch.light.time * 1.2 + seed * 20) * 0.05))
  sail = max(max(at.y - 0.95 + at.x * 0.85, 0.34 - at.y), -at.x - 0.55 - sin(at.y * 2) * 0.12)
  sketch.fill(sail, whitewash, 0.8 + at.x * 0.4)
  hull = max(shapes.oval(at, 0, 0.4, 0.9, 0.45), at.y - 0.2 - at.x * at.x * 0.2)
  sketch.fill(hull, adobe * 0.35, 0.6)
  window(edit sketch, shapes.circle(at, -0.72, 0.42, 0.06), 0.3)
}
