// Anything that stands on the ground. Each is a flat quad, which a shader cuts a drawing out of.
import shading { Quad, Rgb, Rgba, Vec2, vec2 }
import ../light { Light }
import ./plants
import ./rocks
import ./sketch { Sketch }

pub type Kind = peak | mesa | boulder | shrub | palm

// `seed` runs from 0.0 to 1.0, and `heading` is -1.0 for a figure that faces left.
pub data Figure { kind: Kind, foot: Vec2, size: F32, seed: F32 = 0, heading: F32 = 1 }

// In its own units, a drawing reaches 1.0 to each side of its foot, and from `bottom` to `top`.
const bottom: F32 = -0.7
const top: F32 = 1.7

pub fn Figure.quad(self) -> Quad { @leaning(vec2(0, -1)) }

// A shadow is the same drawing, laid along the ground.
pub fn Figure.shadow_quad(self, light: Light) -> Quad { @leaning(light.shadow) }

fn Figure.leaning(self, up: Vec2) -> Quad {
  Quad {
    center: @foot + up * (@size * (top + bottom) / 2),
    across: vec2(@size * @heading, 0),
    down: up * (@size * (bottom - top) / 2),
  }
}

fn Figure.sketch(self, uv: Vec2, pixel: F32, light: Light) -> Sketch {
  at = vec2(uv.x * 2 - 1, top + (bottom - top) * uv.y)
  var sketch = Sketch { at, pixel: pixel / @size, side: light.side * @heading, light }
  match @kind {
    :peak => rocks.peak(edit sketch, @seed)
    :mesa => rocks.mesa(edit sketch, @seed)
    :boulder => rocks.boulder(edit sketch, @seed)
    :shrub => plants.shrub(edit sketch, @seed)
    :palm => plants.palm(edit sketch, @seed)
  }

  sketch
}

// The color is premultiplied by its alpha.
pub fn Figure.color_at(self, uv: Vec2, light: Light, lamps: Rgb) -> Rgba {
  sketch = @sketch(uv, light.pixel * 0.7, light)
  lit = light.shade(sketch.color, sketch.exposure / max(sketch.cover, 0.001), lamps)
  (lit + sketch.glow).with_alpha(sketch.cover)
}

// Whatever is drawn below the foot lies flat, and casts no shadow.
pub fn Figure.shadow_at(self, uv: Vec2, light: Light) -> F32 {
  sketch = @sketch(uv, light.pixel * 1.5, light)
  if sketch.at.y < 0 { 0 } else { sketch.cover }
}
