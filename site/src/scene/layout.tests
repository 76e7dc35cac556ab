test "a point near a cell's middle is in that cell" {
  for cell in 0..hexes.count {
    for offset in [vec2(0.45, 0), vec2(-0.45, 0), vec2(0, 0.35), vec2(0, -0.35)] {
      expect cell_under(center(cell) + offset) == cell
    }
  }
}

expect cell_under(center(hexes.at(4, 4)) + vec2(0, 0.47)) == hexes.at(4, 4)
expect cell_under(vec2(5, -0.1)) is none and cell_under(vec2(-0.1, 0.4)) is none
expect cell_under(vec2(5, height + 0.1)) is none
