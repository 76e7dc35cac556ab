// The ground itself: sand, dunes, salt, the frost hollow and the sea.
import shading { Rgb, Vec2, fract, mix, noise, rgb, saturate, sin, smoothstep, sqrt, srgb, vec2 }
import ./layout
import ./light { Light }
import ./patterns { billows, cracks, speckles }
import ./soil { Soil }

const pale_sand = srgb(0xeecb94)
const warm_sand = srgb(0xdfa968)
const dune_sand = srgb(0xe8ac68)
const red_earth = srgb(0xcf8257)
const trodden_earth = srgb(0xe9d2ab)
const gravel = srgb(0xb9b0a6)
const rime = srgb(0xdcecf5)
const salt = srgb(0xf4f6f6)
const salt_crack = srgb(0xd9bfb4)
const dust = srgb(0xf7dcae)
const shallows = srgb(0x55c9bd)
const deeps = srgb(0x1f7f9e)

// `exposure` is how squarely a surface faces the sun, and is 1.0 for flat ground.
pub data Surface { color: Rgb, exposure: F32 = 1 }

pub fn surface_at(at: Vec2, soil: Soil, light: Light) -> Surface {
  var surface = open_sand(at, soil, light)
  if soil.hollow > 0 {
    surface.color = with_hollow(surface.color, at, soil.hollow, light)
  }

  if soil.dunes > 0 { surface = with_dunes(surface, at, soil.dunes, light) }
  if soil.salt > 0 { surface = with_salt(surface, at, soil.salt, light) }
  if soil.sea > 0 { surface = with_sea(surface, at, soil.sea, light) }
  surface
}

fn open_sand(at: Vec2, soil: Soil, light: Light) -> Surface {
  swell = billows(at * vec2(0.3, 0.5))
  sand = pale_sand.mix(warm_sand, smoothstep(0.3, 0.7, swell))
  earth = sand.mix(red_earth, soil.cliffs * 0.7).mix(trodden_earth, soil.town * 0.8)

  (distance, luck) = speckles(at * vec2(5, 7))
  pebble = light.coverage(distance / 6 - 0.022 * luck) * smoothstep(0.6, 1, luck)
  ripples = sin(at.y * 34 + at.x * 9 + swell * 60) * smoothstep(0.45, 0.7, noise(at * 0.7 + 9))
  shelter = smoothstep(0.3, 0.7, soil.cliffs) * 0.3
  slope = (swell - billows((at + vec2(0.25, 0)) * vec2(0.3, 0.5))) * light.side
  Surface {
    color: earth * (1 - pebble * 0.3),
    exposure: 1 + ripples * 0.07 + slope * 2.4 - shelter,
  }
}

// Rime spreads over the hollow toward dawn, and melts away in the morning.
fn with_hollow(sand: Rgb, at: Vec2, share: F32, light: Light) -> Rgb {
  grain = billows(at * vec2(2.5, 4))
  stony =
    (gravel * (0.88 + grain * 0.24)).mix(rime, smoothstep(0.1, 0.7, light.frost - grain * 0.6))
  sand.mix(stony, smoothstep(0.15, 0.85, share + grain * 0.3 - 0.15) * smoothstep(0, 0.1, share))
}

// Each dune has a long slope that the wind climbs, and then a steep face.
fn with_dunes(sand: Surface, at: Vec2, share: F32, light: Light) -> Surface {
  wave =
    at.y * 1.15 + at.x * 0.3 + noise(at * vec2(0.75, 0.5)) * 1.5 + sin(at.x * 2.1 + at.y) * 0.14
  along = fract(wave)
  crest = 0.25 + noise(at * 0.9 + 5) * 0.65
  face = light.coverage((crest - along) * 0.7) * sqrt(smoothstep(1, crest, along))
  slope = smoothstep(0, crest, along) * light.coverage((along - crest) * 0.7)
  exposure = 0.95 + slope * 0.3 - face * (0.65 + light.side * 0.15) + sin(wave * 75) * slope * 0.04

  depth = smoothstep(0.15, 0.75, share)
  Surface {
    color: sand.color.mix(dune_sand * (1 - face * 0.25), depth),
    exposure: mix(sand.exposure, exposure, depth),
  }
}

fn with_salt(sand: Surface, at: Vec2, share: F32, light: Light) -> Surface {
  crack = light.coverage(cracks(at * vec2(2, 3.2)) * 0.2 - 0.004)
  blush = smoothstep(0.45, 0.8, billows(at * vec2(0.5, 0.9) + 3))
  crust = salt.mix(salt_crack, crack * 0.55 + blush * 0.3)
  shore = sand.color.mix(salt_crack, smoothstep(0.05, 0.45, share) * 0.75)
  inside = light.coverage((0.45 - share) * 0.7)
  Surface { color: shore.mix(crust, inside), exposure: mix(sand.exposure, 1, inside) }
}

fn with_sea(sand: Surface, at: Vec2, share: F32, light: Light) -> Surface {
  depth = share - 0.45 + sin(light.time * 0.9 + at.y * 1.3) * 0.04
  beach = sand.color.mix(pale_sand * 0.8, smoothstep(0.15, 0.45, share))
  offshore = saturate(depth * 0.9 + max(at.x - layout.width + 1.5, 0) * 0.3 * depth)
  crests = noise(vec2(at.x * 2.5 + light.time * 0.25, at.y * 13 + sin(light.time + at.x * 3) * 0.4))
  foam = smoothstep(0.1, 0.03, depth) + smoothstep(0.82, 0.9, crests) * 0.35
  water = shallows.mix(deeps, offshore).mix(rgb(0.95, 1, 1), saturate(foam))
  inside = light.coverage(depth * -0.7)
  Surface { color: beach.mix(water, inside), exposure: mix(sand.exposure, 1, inside) }
}

// How much of the direct light gets past the clouds.
pub fn clear_sky(at: Vec2, light: Light) -> F32 {
  thickness = billows(at * vec2(0.16, 0.3) - vec2(light.time * 0.02, 0)) + light.cloud * 0.25
  1 - smoothstep(0.66, 0.76, thickness) * (0.2 + light.cloud * 0.4)
}

// A hot wind drives long streamers of dust over the ground.
pub fn with_dust(color: Rgb, at: Vec2, light: Light) -> Rgb {
  if light.wind == 0 { return color }
  streamers =
    billows(vec2(at.x * 0.3 - light.time * 0.7, at.y * 3.2 + sin(at.x * 0.6 + light.time) * 0.5))
  color.mix(dust, (0.1 + smoothstep(0.5, 0.8, streamers) * 0.5) * light.wind)
}

// The far ground fades into the sky.
pub fn with_haze(color: Rgb, at: Vec2, light: Light) -> Rgb {
  color.mix(light.palette.horizon, smoothstep(2.5, layout.horizon, at.y).powi(2) * 0.3)
}
