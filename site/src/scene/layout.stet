// Where the map's cells are in the picture. A cell is 1.0 wide, and y runs down the screen.
import shading { Vec2, random, vec2 }
import ../rules/hexes { Cell }

// Rows are a little closer than true hexagons' would be, as if the land were seen from a hill.
pub const row_height: F32 = 0.8
pub const width: F32 = F32(hexes.columns) + 0.5
pub const height: F32 = F32(hexes.rows) * row_height

// The land goes on a little way behind the first row, and then the sky begins.
pub const horizon: F32 = -0.45

pub fn center(cell: Cell) -> Vec2 {
  (column, row) = (hexes.column_of(cell), hexes.row_of(cell))
  vec2(F32(column) + 0.5 + F32(row % 2) * 0.5, (F32(row) + 0.5) * row_height)
}

// The cell whose middle is nearest to a point, unless the point is off the map.
pub fn cell_under(point: Vec2) -> Cell? {
  row = try (point.y / row_height).floor().to_int()
  rough = try hexes.find(try (point.x - F32(row % 2) * 0.5).floor().to_int(), row)
  nearest = try hexes.neighbors(rough).min_by(cell => (center(cell) - point).length())
  if (center(nearest) - point).length() < (center(rough) - point).length() {
    nearest
  } else {
    rough
  }
}

// The same, for a point that may be anywhere.
pub fn nearest_cell(point: Vec2) -> Cell {
  var nearest: Cell = 0
  for cell in 1..hexes.count {
    if (center(cell) - point).length() < (center(nearest) - point).length() { nearest = cell }
  }

  nearest
}

// A point within `reach` of the origin, which depends on the seed alone.
pub fn scatter(seed: Int, reach: F32) -> Vec2 {
  vec2(random(seed * 2) - 0.5, (random(seed * 2 + 1) - 0.5) * row_height) * (reach * 2)
}
