// One pixel of a figure, as shapes are laid over it from back to front.
import shading { Rgb, Vec2, black, mix, saturate, smoothstep }
import ../light { Light }

// `at` is measured from the figure's foot in its own units, with y running up. `side` is the
// light's, as the figure faces. The last four are scaled by `cover`, which is the pixel's alpha.
pub data Sketch {
  at: Vec2,
  pixel: F32,
  side: F32,
  light: Light,
  color: Rgb = black,
  exposure: F32 = 0,
  glow: Rgb = black,
  cover: F32 = 0,
}

pub fn Sketch.coverage(self, distance: F32) -> F32 { smoothstep(@pixel, -@pixel, distance) }

// Paints a shape, which gets `exposure` of the direct light.
pub fn Sketch.fill(edit self, distance: F32, color: Rgb, exposure: F32) {
  share = @coverage(distance)
  @color = @color.mix(color, share)
  @exposure = mix(@exposure, exposure, share)
  @glow *= 1 - share
  @cover = mix(@cover, 1, share)
}

// Makes a shape that's been painted give out light of its own.
pub fn Sketch.shine(edit self, distance: F32, glow: Rgb) { @glow += glow * @coverage(distance) }

// The exposure of a face that's turned to the left, at -1.0, or to the right, at 1.0.
pub fn Sketch.facing(self, turn: F32) -> F32 { saturate(0.55 + turn * (@side * 0.6 - 0.15)) }
