import ./hexes { Cell }
import ./land { Land, Stretch }

// A road along one row of the map.
pub fn pave_row(edit land: Land, row: Int, from_column: Int, to_column: Int) {
  for column in from_column..to_column {
    land.roads.add(Stretch.between(hexes.at(column, row), hexes.at(column + 1, row)))
  }
}
