// The light at one moment. Everything is colored by it, which makes the picture one place.
import math { pi }
import shading { Rgb, Vec2, cos, exp, mix, modulo, rgb, sin, smoothstep, srgb, vec2 }
import ../rules/weather { Weather }
import ./amounts { one_if }

// `ambient` reaches everything, and `direct` comes from the sun or the moon.
pub data Palette { ambient: Rgb, direct: Rgb, zenith: Rgb, horizon: Rgb }
pub Palette is vector

const night = Palette {
  ambient: rgb(0.048, 0.08, 0.26),
  direct: rgb(0.05, 0.095, 0.2),
  zenith: srgb(0x070b26),
  horizon: srgb(0x27386e),
}

const twilight = Palette {
  ambient: rgb(0.3, 0.21, 0.42),
  direct: rgb(0, 0, 0),
  zenith: srgb(0x2c2a66),
  horizon: srgb(0xf0825a),
}

const golden = Palette {
  ambient: rgb(0.4, 0.36, 0.54),
  direct: rgb(0.68, 0.48, 0.24),
  zenith: srgb(0x5b83bd),
  horizon: srgb(0xffcf94),
}

const noon = Palette {
  ambient: rgb(0.42, 0.42, 0.56),
  direct: rgb(0.58, 0.53, 0.38),
  zenith: srgb(0x4b97d6),
  horizon: srgb(0xd3e8ea),
}

// `arc` runs from 0.0 to 1.0 as the sun crosses the sky, and again as the moon does. `shadow` is
// where the top of something 1.0 tall casts its shadow. `side` is -1.0 when the light is from the
// left. `pixel` is the size of one, and `time` is in seconds. The rest go from 0.0 to 1.0.
pub data Light {
  palette: Palette,
  arc: F32,
  is_moon: Bool,
  shadow: Vec2,
  side: F32,
  darkness: F32,
  cloud: F32,
  wind: F32,
  frost: F32,
  pixel: F32,
  time: F32,
}

// The sun's disk is on the horizon half an hour outside the hours in which it melts ice.
const dawn = F32(weather.sunrise) - 0.5

// `hours` is the world's clock, with its fraction.
pub fn Light.new(hours: F64, time: F32, pixel: F32) -> Light {
  since_dawn = modulo(F32(hours - (hours / 24.0).floor() * 24.0) - dawn, 24)
  height = sin(since_dawn / 12 * pi)
  arc = modulo(since_dawn, 12) / 12
  cloud = share_of(:overcast, hours)
  var palette = palette_at(height)
  palette.ambient += palette.direct * (cloud * 0.2)
  palette.direct *= 1 - cloud * 0.45
  wind = share_of(:hot_wind, hours)
  palette.horizon *= shading.white.mix(rgb(1.2, 0.8, 0.5), wind)
  Light {
    palette,
    arc,
    is_moon: since_dawn >= 12,
    shadow: vec2(cos(arc * pi) * 1.15, 0.8 - height.abs() * 0.35),
    side: -cos(arc * pi),
    darkness: smoothstep(0.2, -0.2, height),
    cloud,
    wind,
    frost: smoothstep(17, 22, since_dawn) * mix(0.45, 1, share_of(:hard_frost, hours))
      + smoothstep(2, 0, since_dawn) * mix(0.45, 1, share_of(:hard_frost, hours)),
    pixel,
    time,
  }
}

// The direct light is out as the sun's `height` passes zero, so the shadows never jump.
fn palette_at(height: F32) -> Palette {
  if height < 0 {
    return twilight + (night - twilight) * smoothstep(0, -0.42, height)
  }

  low = twilight + (golden - twilight) * smoothstep(0, 0.3, height)
  low + (noon - low) * smoothstep(0.35, 0.9, height)
}

// One day's weather fades into the next's over the hours around midnight.
fn share_of(kind: Weather, hours: F64) -> F32 {
  (earlier, later) = (max(hours - 2.0, 0.0).to_int_clamped(), (hours + 2.0).to_int_clamped())
  progress = smoothstep(0, 4, F32(hours + 2.0 - F64(later / 24 * 24)))
  mix(one_if(weather.at(earlier) == kind), one_if(weather.at(later) == kind), progress)
}

// The color of a surface that gets `exposure` of the direct light, and some from `lamps`.
pub fn Light.shade(self, color: Rgb, exposure: F32, lamps: Rgb) -> Rgb {
  // Eyes lose their colors in the dark, but not by lamplight.
  gray = shading.gray(color.r * 0.3 + color.g * 0.6 + color.b * 0.1)
  seen = color.mix(gray, @darkness * 0.72)

  // A crowd of lamps is brighter than one, but not without limit.
  seen * (@palette.ambient + @palette.direct * exposure)
    + color * (lamps / (lamps * 0.55 + 1) * 1.2)
}

// How much of a pixel is inside a shape, given the distance outside its edge.
pub fn Light.coverage(self, distance: F32) -> F32 { smoothstep(@pixel, -@pixel, distance) }

// A soft spot of light, which is 1.0 in its middle and gone at a `distance` of 1.0.
pub fn glow(distance: F32) -> F32 { exp(distance * -3) * smoothstep(1, 0.5, distance) }
