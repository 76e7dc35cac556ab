// The sky, with the sun or the moon, and the far ranges along the horizon.
import math { pi }
import shading { Rgb, Vec2, exp, noise, rgb, saturate, sin, smoothstep, srgb, vec2 }
import ./layout
import ./light { Light }
import ./patterns { billows, speckles }

const far_rock = srgb(0x9a7384)

// The middle of the sun or the moon.
fn orb(light: Light) -> Vec2 {
  vec2(layout.width * (0.2 + light.arc * 0.68), layout.horizon + 0.35 - sin(light.arc * pi) * 1.85)
}

pub fn color_at(at: Vec2, light: Light) -> Rgb {
  altitude = layout.horizon - at.y
  clearness = 1 - exp(max(altitude, 0) * (light.wind * 0.75 - 1.1))
  air = light.palette.horizon.mix(light.palette.zenith, clearness)
  open = with_orb(air + stars(at, light) * saturate(altitude), at, light)
  with_ranges(with_clouds(open, at, light), at, light)
}

fn stars(at: Vec2, light: Light) -> Rgb {
  (distance, luck) = speckles(at * 4.5 - vec2(light.time * 0.02, 0))
  twinkle = 0.75 + 0.25 * sin(light.time * 3 + luck * 90)
  spark = light.coverage(distance / 4.5 - 0.012 * luck) * luck.powi(3) * twinkle
  milky_way = exp(-(at.y + 1.6 + sin(at.x * 0.16) * 0.9).powi(2) * 3) * billows(at * 1.7).powi(2)
  (rgb(1, 0.95, 0.9) * spark + rgb(0.07, 0.06, 0.12) * milky_way) * light.darkness.powi(2)
}

fn with_orb(air: Rgb, at: Vec2, light: Light) -> Rgb {
  offset = at - orb(light)
  distance = offset.length()
  risen = smoothstep(0, 0.12, sin(light.arc * pi))
  if light.is_moon {
    crescent = max(distance - 0.3, 0.27 - (offset - vec2(0.14, -0.07)).length())
    halo = rgb(0.05, 0.07, 0.12) * (exp(distance * -1.6) * risen)
    return (air + halo).mix(rgb(1, 0.97, 0.85), light.coverage(crescent))
  }

  halo = rgb(0.7, 0.4, 0.12) * (exp(distance * -1.3) * risen)
  (air + halo).mix(rgb(1.6, 1.3, 0.8), light.coverage(distance - 0.3))
}

fn with_clouds(air: Rgb, at: Vec2, light: Light) -> Rgb {
  thickness = billows(vec2(at.x * 0.3 - light.time * 0.025, at.y * 1.9)) + light.cloud * 0.26
  cloud = light.shade(shading.white, smoothstep(0.9, 0.6, thickness), shading.black)
  air.mix(cloud.mix(light.palette.horizon, 0.3), smoothstep(0.6, 0.72, thickness) * 0.85)
}

// The ranges sink toward the sea in the east.
fn with_ranges(air: Rgb, at: Vec2, light: Light) -> Rgb {
  var color = air
  inland = smoothstep(layout.width - 1.5, layout.width - 12, at.x)
  for k in 0..2 {
    nearness = F32(k)
    crags = 1 - (noise(vec2(at.x * (0.55 + nearness * 0.3), nearness * 7)) * 2 - 1).abs()
    ridge = (crags * 0.62 + noise(vec2(at.x * 3.1, nearness)) * 0.16) * (1 - nearness * 0.55)
    rock =
      light.shade(far_rock, 0.3, shading.black).mix(light.palette.horizon, 0.55 - nearness * 0.25)
    color = color.mix(rock, light.coverage(layout.horizon - ridge * inland - at.y))
  }

  color
}
