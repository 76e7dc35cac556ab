expect neighbors(at(0, 0)) == [at(1, 0), at(0, 1)]
expect distance(at(2, 2), at(7, 4)) == 6
expect find(columns, 0) is none and find(0, -1) is none

test "a cell's neighbors are just the cells that are at a distance of one" {
  for cell in 0..count {
    near = List.filled_by(count, other => other).filter(other => distance(cell, other) == 1)
    expect neighbors(cell).sorted() == near.map(other => Cell(other))
  }
}
