// The ice makers' buildings, and the ice itself.
import shading { Vec2, floor, fract, noise, rgb, saturate, sin, smoothstep, srgb, vec2 }
import ../shapes
import ./sketch { Sketch }

const mud_brick = srgb(0xc98d62)
const pale_brick = srgb(0xfff0d4)
const doorway = srgb(0x33222a)
const pond_water = srgb(0x2a86a8)
const ice_top = srgb(0xc4f0ff)
const ice_side = srgb(0x46b9f7)
const ice_depth = srgb(0x1f80e0)

// Ice is what the player watches, so it gives out a little light of its own.
pub const ice_glow = rgb(0.1, 0.42, 0.8)

// A beehive of mud brick, built in steps. Its door glows when there's ice inside.
pub fn ice_house(edit sketch: Sketch, fullness: F32) {
  (x, y) = (sketch.at.x, sketch.at.y)

  // The courses curve, since they're seen from a little above.
  course = (y + 0.14 * saturate(1 - x * x * 1.8)) * 7
  radius = 0.76 * saturate(1 - (max(floor(course) + fract(course) * 0.4, 0) / 11).pow(1.9)).pow(0.8)
  cone = max(x.abs() - radius, max(-course, course - 10.6) / 7)
  sketch.fill(cone - 0.02, mud_brick * 0.45, 0.3)
  ledge = smoothstep(0.6, 0.75, fract(course))
  sketch.fill(
    cone,
    mud_brick.mix(pale_brick, ledge),
    sketch.facing(x / max(radius, 0.1)) + ledge * 0.2,
  )

  sketch.fill(shapes.wall(sketch.at, 0, -0.18, 0.24, 0.56), pale_brick, 0.55)
  door = shapes.arch(sketch.at, 0, -0.18, 0.14, 0.45)
  sketch.fill(door, doorway, 0)
  sketch.shine(door, ice_glow * (saturate(fullness * 8) * (1.5 - y * 2)))
}

// A long wall keeps the sun off a shallow basin. Ice creeps in from the basin's edges.
pub fn pond(edit sketch: Sketch, frozen: F32) {
  (x, y) = (sketch.at.x, sketch.at.y)
  basin = shapes.limb(sketch.at, vec2(-0.58, -0.32), vec2(0.58, -0.32), 0.3, 0.3)
  sketch.fill(basin - 0.07, pale_brick, 0.8)
  shimmer = smoothstep(0.6, 0.8, noise(vec2(x * 4 + sketch.light.time * 0.4, y * 22)))
  sketch.fill(basin, pond_water.mix(ice_side, shimmer * 0.25), smoothstep(-0.25, -0.35, y))

  sheet = max(basin, -basin + noise(sketch.at * vec2(9, 14)) * 0.1 - frozen * 0.5)
  sketch.fill(sheet, ice_side.mix(ice_top, noise(vec2((x + y) * 6, y * 3))), 0.8)
  sketch.shine(sheet, ice_glow * (sketch.light.darkness * 0.55))

  height = 0.42 + sin(x * 21).abs() * 0.04
  sketch.fill(shapes.wall(sketch.at, 0, 0, 0.8, height), mud_brick, 0.25 + y * 0.7)
  niches = vec2((fract(x * 3.2 + 0.5) - 0.5) / 3.2, y)
  sketch.fill(max(shapes.arch(niches, 0, 0.03, 0.09, 0.32), x.abs() - 0.75), mud_brick * 0.7, 0.1)
}

// A cube with one edge toward the viewer, which stands on `base` and is twice `half` wide.
pub fn block(edit sketch: Sketch, base: Vec2, half: F32) {
  at = sketch.at - base
  slope = at.x.abs() * 0.4
  outline = max(at.x.abs() - half, max(slope - at.y, at.y + slope - half * 2.1))
  sides = ice_side.mix(ice_depth, sketch.coverage(at.x) * 0.6)
  color = sides.mix(ice_top, sketch.coverage(half * 1.3 + slope - at.y))
  sketch.fill(outline, color, 1)
  sketch.shine(outline, color * (0.12 + sketch.light.darkness * 0.6))
}
