fn drawn_through(places: [(Int, Int)]) -> Draft {
  var draft = Draft { cells: [hexes.at(places[0].0, places[0].1)] }
  for (column, row) in places { draft.reach(hexes.at(column, row)) }
  draft
}

test "a quick drag leaves no gaps, and going back rubs out" {
  expect drawn_through([(8, 4), (11, 4)]).cells == [8, 9, 10, 11].map(it => hexes.at(it, 4))
  expect drawn_through([(8, 4), (11, 4), (9, 4)]) == drawn_through([(8, 4), (9, 4)])
  expect drawn_through([(8, 4), (11, 4), (8, 4)]).cells == [hexes.at(8, 4)]
}

test "a wobble between two rows makes no corners" {
  expect drawn_through([(8, 4), (8, 5), (9, 4), (9, 5), (10, 4)])
    == drawn_through([(8, 4), (10, 4)])
}

test "a draft stops at the sea, and doesn't pay for road that's there" {
  draft = drawn_through([(22, 10), (25, 10)])
  expect draft.cells.size == 3 and draft.orders(Land {}).size == 2

  var land = Land {}
  land.roads.add(Stretch.between(hexes.at(22, 10), hexes.at(23, 10)))
  expect draft.orders(land) == [:pave(Stretch.between(hexes.at(23, 10), hexes.at(24, 10)))]
}

test "any drag makes a chain of neighbors that never crosses itself" (
  start: Cell,
  goals: List<Cell>,
) {
  var draft = Draft { cells: [start] }
  for goal in goals { draft.reach(goal) }
  expect Set.of(draft.cells).size == draft.cells.size
  for k in 1..draft.cells.size {
    expect hexes.distance(draft.cells[k - 1], draft.cells[k]) == 1
  }
}
