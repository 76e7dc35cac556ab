expect cells.size == hexes.count
expect chart.lines().all(line => line.bytes.filter_map(from_symbol).size == hexes.columns)
expect at(hexes.at(12, 7)) == :salt and at(hexes.at(0, 0)) == :peak

test "every place that a caravan can stand is joined to every other" {
  var reached: List<Cell> = [hexes.at(12, 7)], next = 0
  while next < reached.size {
    for neighbor in hexes.neighbors(reached[next]) {
      if is_passable(neighbor) and not reached.has(neighbor) { reached.push(neighbor) }
    }

    next += 1
  }

  expect reached.size == cells.count(terrain => terrain.pace is not none)
}
