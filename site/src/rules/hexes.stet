// The map is a grid of hexagons, in rows. Each odd row sits half a cell further east.

pub const columns = 26
pub const rows = 15
pub const count = columns * rows

pub type Cell = Int where 0 <= it < count

pub fn at(column: Int, row: Int) -> Cell { row * columns + column }
pub fn column_of(cell: Cell) -> Int { cell % columns }
pub fn row_of(cell: Cell) -> Int { cell / columns }

// The cell at this column and row, unless that's off the map.
pub fn find(column: Int, row: Int) -> Cell? {
  if 0 <= column < columns and 0 <= row < rows { at(column, row) } else { none }
}

pub fn neighbors(cell: Cell) -> List<Cell> {
  (column, row) = (column_of(cell), row_of(cell))
  west = column - 1 + row % 2
  [
    find(column + 1, row),
    find(west + 1, row + 1),
    find(west + 1, row - 1),
    find(west, row + 1),
    find(west, row - 1),
    find(column - 1, row),
  ].filter_map(neighbor => neighbor)
}

// The fewest stretches from one cell to another, if nothing were in the way.
pub fn distance(from: Cell, to: Cell) -> Int {
  down = (row_of(to) - row_of(from)).abs()
  half_cells_across = (half_columns(to) - half_columns(from)).abs()
  down + max(half_cells_across - down, 0) / 2
}

fn half_columns(cell: Cell) -> Int { column_of(cell) * 2 + row_of(cell) % 2 }
