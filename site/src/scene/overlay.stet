// Lines and rings on the ground, which aren't part of the world and so ignore its light.
import shading { Quad, Rgb, Rgba, Vec2, srgb, vec2 }
import ../rules/hexes { Cell }
import ../rules/land { Work }
import ./art/figure { Figure }
import ./layout
import ./light { Light }
import ./settlements
import ./shapes

const allowed = srgb(0xffffff)
const refused = srgb(0xf03a3a)
const outline = srgb(0x221d40)

// What the player is about to do: draw a `road`, or put a `work` in a `cell`.
pub data Preview {
  cell: Cell? = none,
  work: Work? = none,
  road: List<Cell> = [],
  is_allowed: Bool = true,
}

// A line of some thickness, at `radius` from the one between two points. With a radius it's a ring.
pub data Stroke { from: Vec2, to: Vec2, color: Rgb, half_width: F32, radius: F32 = 0 }

pub fn dot(at: Vec2, radius: F32, color: Rgb) -> Stroke {
  Stroke { from: at, to: at, color, half_width: radius }
}

pub fn ring(at: Vec2, radius: F32, color: Rgb) -> Stroke {
  Stroke { from: at, to: at, color, half_width: 0.028, radius }
}

pub fn Preview.strokes(self) -> List<Stroke> {
  color = if @is_allowed { allowed } else { refused }
  var strokes = List<Stroke>()
  if @cell is some(cell) { strokes.push(ring(layout.center(cell), 0.44, color)) }
  for k in 1..@road.size {
    (from, to) = (layout.center(@road[k - 1]), layout.center(@road[k]))
    strokes.push(Stroke { from, to, color, half_width: 0.06 })
  }

  strokes + @road.map(cell => dot(layout.center(cell), 0.1, color))
}

pub fn Preview.ghosts(self) -> List<Figure> {
  (some(work), some(cell), true) = (@work, @cell, @is_allowed) else return []
  ghost(work, cell)
}

pub fn ghost(work: Work, cell: Cell) -> List<Figure> {
  settlements.of_work(work, cell, 0).map(figure => Figure { ..figure, opacity: 0.55 })
}

pub fn Stroke.quad(self) -> Quad { shapes.quad_around(@from, @to, @radius + @half_width + 0.08) }

// A dark edge sets it off from pale ground.
pub fn Stroke.color_at(self, at: Vec2, light: Light) -> Rgba {
  flattened = if @radius > 0 { @from + (at - @from) / vec2(1, layout.row_height) } else { at }
  distance = (shapes.from_line(flattened, @from, @to) - @radius).abs() - @half_width
  inside = light.coverage(distance)
  outline.mix(@color, inside).with_alpha(max(inside, light.coverage(distance - 0.02) * 0.6))
}
