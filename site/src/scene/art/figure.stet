// Anything that stands on the ground. Each is a flat quad, which a shader cuts a drawing out of.
import shading { Quad, Rgb, Rgba, Vec2, black, saturate, vec2 }
import ../light { Light }
import ./animals { Pose }
import ./iceworks
import ./plants
import ./rocks
import ./sketch { Sketch }
import ./town

pub type Kind =
  | peak
  | mesa
  | boulder
  | shrub
  | palm
  | ice_house
  | pond
  | house
  | palace
  | minaret
  | keep
  | stall
  | dhow
  | camel
  | driver

// `seed` runs from 0.0 to 1.0, and `heading` is -1.0 for a figure that faces left. `amount`
// says how full of ice it is, from 0.0 to 1.0.
pub data Figure {
  kind: Kind,
  foot: Vec2,
  size: F32,
  seed: F32 = 0,
  heading: F32 = 1,
  amount: F32 = 0,
  pose: Pose = Pose {},
  cloth: Rgb = black,
  opacity: F32 = 1,
}

// In its own units, a drawing reaches 1.0 to each side of its foot, and from `bottom` to `top`.
const bottom: F32 = -0.7
const top: F32 = 1.9

pub fn Figure.quad(self) -> Quad { @leaning(vec2(0, -1)) }

// A shadow is the same drawing, laid along the ground.
pub fn Figure.shadow_quad(self, light: Light) -> Quad { @leaning(light.shadow) }

fn Figure.leaning(self, up: Vec2) -> Quad {
  Quad {
    center: @foot + up * (@size * (top + bottom) / 2),
    across: vec2(@size * @heading, 0),
    down: up * (@size * (bottom - top) / 2),
  }
}

fn Figure.sketch(self, uv: Vec2, pixel: F32, light: Light) -> Sketch {
  at = vec2(uv.x * 2 - 1, top + (bottom - top) * uv.y)
  var sketch = Sketch { at, pixel: pixel / @size, side: light.side * @heading, light }
  match @kind {
    :peak => rocks.peak(edit sketch, @seed)
    :mesa => rocks.mesa(edit sketch, @seed)
    :boulder => rocks.boulder(edit sketch, @seed)
    :shrub => plants.shrub(edit sketch, @seed)
    :palm => plants.palm(edit sketch, @seed)
    :ice_house => iceworks.ice_house(edit sketch, @amount)
    :pond => iceworks.pond(edit sketch, @amount)
    :house => town.house(edit sketch, @seed)
    :palace => town.palace(edit sketch, @seed)
    :minaret => town.minaret(edit sketch)
    :keep => town.keep(edit sketch)
    :stall => town.stall(edit sketch, @seed)
    :dhow => town.dhow(edit sketch, @seed)
    :camel => animals.camel(edit sketch, @pose, @cloth, @amount, @seed)
    :driver => animals.driver(edit sketch, @pose, @cloth)
  }

  sketch
}

// The color is premultiplied by its alpha.
pub fn Figure.color_at(self, uv: Vec2, light: Light, lamps: Rgb) -> Rgba {
  sketch = @sketch(uv, light.pixel * 0.7, light)
  lit = light.shade(sketch.color, sketch.exposure / max(sketch.cover, 0.001), lamps)
  (lit + sketch.glow).with_alpha(sketch.cover) * @opacity
}

// Whatever is drawn below the foot lies flat, and casts no shadow.
pub fn Figure.shadow_at(self, uv: Vec2, light: Light) -> F32 {
  sketch = @sketch(uv, light.pixel * 1.5, light)
  if sketch.at.y < 0 { 0 } else { sketch.cover * @opacity }
}

// Whether the drawing comes within `margin` of a point. This is for the pointer, and runs on the
// CPU, where any hour's light will do.
pub fn Figure.is_near(self, point: Vec2, margin: F32) -> Bool {
  quad = @quad()
  from_center = (point - quad.center) / vec2(quad.across.x, quad.down.y)
  if from_center.x.abs() > 1 or from_center.y.abs() > 1 { return false }
  @sketch(from_center * 0.5 + 0.5, margin, Light(0.0, 0, margin)).cover > 0
}

// The light that a figure throws on what's around it after dark.
pub fn Figure.lamp(self) -> Rgb {
  match @kind {
    :house | :dhow => town.lamplight * 0.22
    :stall | :keep | :palace => town.lamplight * 0.7
    :ice_house => town.lamplight * 0.5 + iceworks.ice_glow * saturate(@amount * 4)
    :pond => iceworks.ice_glow * (@amount * 0.9)
    :camel => iceworks.ice_glow * (@amount * 0.4)
    :driver => town.lamplight * 0.9
    else => black
  }
}

pub fn Figure.lamp_quad(self) -> Quad {
  reach = if @lamp() == black { 0 } else { 0.7 + @size * 1.5 }
  Quad { center: @foot, across: vec2(reach, 0), down: vec2(0, reach * 0.75) }
}
