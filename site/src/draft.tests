import random
import shading { Vec2, black, vec2 }
import ./rules/markets { Market }
import ./rules/milestones
import ./rules/opening
import ./rules/world { World }
import ./scene/art/figure { Figure }
import ./scene/light { Light }
import ./scene/settlements

fn drawn_through(places: [(Int, Int)]) -> Draft {
  var draft = Draft { cells: [hexes.at(places[0].0, places[0].1)] }
  for (column, row) in places { draft.reach(hexes.at(column, row)) }
  draft
}

test "a quick drag leaves no gaps, and going back rubs out" {
  expect drawn_through([(8, 4), (11, 4)]).cells == [8, 9, 10, 11].map(it => hexes.at(it, 4))
  expect drawn_through([(8, 4), (11, 4), (9, 4)]) == drawn_through([(8, 4), (9, 4)])
  expect drawn_through([(8, 4), (11, 4), (8, 4)]).cells == [hexes.at(8, 4)]
}

test "a wobble between two rows makes no corners" {
  expect drawn_through([(8, 4), (8, 5), (9, 4), (9, 5), (10, 4)])
    == drawn_through([(8, 4), (10, 4)])
}

test "a draft stops at the sea, and doesn't pay for road that's there" {
  draft = drawn_through([(22, 10), (25, 10)])
  expect draft.cells.size == 3 and draft.orders(Land {}).size == 2

  var land = Land {}
  land.roads.add(Stretch.between(hexes.at(22, 10), hexes.at(23, 10)))
  expect draft.orders(land) == [:pave(Stretch.between(hexes.at(23, 10), hexes.at(24, 10)))]
}

test "any drag makes a chain of neighbors that never crosses itself" (
  start: Cell,
  goals: List<Cell>,
) {
  var draft = Draft { cells: [start] }
  for goal in goals { draft.reach(goal) }
  expect Set.of(draft.cells).size == draft.cells.size
  for k in 1..draft.cells.size {
    expect hexes.distance(draft.cells[k - 1], draft.cells[k]) == 1
  }
}

// The pointer is over this column of row 4, on the picture of a work in that row, if one is given.
fn spot_over(column: Int, work_in: Int? = none) -> Spot {
  Spot { ground: hexes.at(column, 4), thing: work_in.map(it => Thing.work(hexes.at(it, 4))) }
}

test "a road ends at the work that the pointer is on, and is rubbed out on the one it began from" {
  var drag = Drag.begin(spot_over(7, work_in: 8)) else panic("it can't begin there")
  for (spot, end) in [
    (spot_over(10), 10),
    (spot_over(11, work_in: 13), 13),
    (spot_over(12, work_in: 13), 13),
    (spot_over(11), 11),
    (spot_over(7, work_in: 8), 8),
  ] {
    drag.move_to(spot)
    expect drag.road() == drawn_through([(8, 4), (end, 4)])
  }
}

fn along(from: Vec2, to: Vec2, moves: Int) -> List<Vec2> {
  List.filled_by(moves, k => from.mix(to, F32(k + 1) / F32(moves)))
}

// The road that a straight drag shows.
fn dragged(from: Vec2, to: Vec2, moves: Int, world: World) -> List<Cell> {
  var drag = Drag.begin(picking.spot_at(from, world, Land {})) else return []
  for point in along(from, to, moves) { drag.move_to(picking.spot_at(point, world, Land {})) }
  drag.road().cells
}

// The cells that a road can cross, and whose middles no picture hides.
fn open_ground(world: World) -> List<Cell> {
  List.filled_by(hexes.count, k => Cell.of(k)).filter_map(cell => cell).filter(cell => {
    terrain.is_passable(cell)
      and picking.spot_at(layout.center(cell), world, Land {}) == Spot { ground: cell }
  })
}

fn joins(road: [Cell], from: Cell, to: Cell) -> Bool {
  road.first() == from
    and road.last() == to
    and Set.of(road).size == road.size
    and road.all(terrain.is_passable)
    and every k in 1..road.size { hexes.distance(road[k - 1], road[k]) == 1 }
}

// Points that the painter gives to a figure.
fn painted_points(figure: Figure) -> List<Vec2> {
  (quad, light) = (figure.quad(), Light(12.0, 0, 0.002))
  List
    .filled_by(15 * 15, k => vec2(F32(k % 15), F32(k / 15)) / 14)
    .filter(uv => figure.color_at(uv, light, black).a > 0.5)
    .map(uv => quad.center + quad.across * (uv.x * 2 - 1) + quad.down * (uv.y * 2 - 1))
}

test "a drag between open ground and any part of any town's building joins that town's bazaar" {
  set_time_limit(2m)
  var world = opening.new_world(), rng = random.new(1)
  while milestones.next(world.demand(:city).bought) is not none { world.pass_hour() }
  cells = open_ground(world)
  for figure in settlements.towns() + settlements.monuments(world, 0) {
    if figure.kind is not :house | :keep | :palace | :minaret { continue }
    town: Market = if figure.foot.x < 13 {
      :anar
    } else if figure.foot.x < 20 {
      :qaleh
    } else {
      :city
    }

    for point in painted_points(figure) {
      (cell, moves) = (cells[rng.below(cells.size)], 1 + rng.below(12))
      expect joins(dragged(layout.center(cell), point, moves, world), cell, town.cell)
      expect joins(dragged(point, layout.center(cell), moves, world), town.cell, cell)
    }
  }
}

test "a drag from open ground to open ground follows the ground, whatever it passes over" {
  set_time_limit(2m)
  world = opening.new_world()
  cells = open_ground(world)
  var rng = random.new(2)
  for _ in 0..500 {
    (first, moves) = (cells[rng.below(cells.size)], 1 + rng.below(60))
    (from, to) = (layout.center(first), layout.center(cells[rng.below(cells.size)]))
    var plain = Draft { cells: [first] }
    for cell in along(from, to, moves).filter_map(layout.cell_under) { plain.reach(cell) }
    expect dragged(from, to, moves, world) == plain.cells
  }
}
