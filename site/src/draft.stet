// A road as it's being drawn, before it's paid for.
import ./rules/building { Order }
import ./rules/hexes { Cell }
import ./rules/land { Land, Stretch }
import ./rules/terrain
import ./scene/layout
import ./scene/picking { Spot, Thing }

pub data Draft { cells: List<Cell> } where cells.size > 0

// Draws on toward a cell, as far as the ground allows. Going back over the draft rubs it out.
pub fn Draft.reach(edit self, goal: Cell) { @draw_on(goal, cell => hexes.distance(cell, goal)) }

// The same, but by the shortest way round whatever can't be crossed.
fn Draft.go_round_to(edit self, goal: Cell) {
  distances = distances_to(goal)
  @draw_on(goal, cell => distances[cell])
}

fn Draft.draw_on(edit self, goal: Cell, distance_left: fn(Cell) -> Int) {
  while next_toward(@cells[@cells.size - 1], goal, distance_left) is some(next) {
    // Joining the earliest cell that's next to it takes out loops and needless corners.
    joint = @cells.find_where(cell => hexes.distance(cell, next) <= 1) else panic("it's a neighbor")
    @cells.truncate(joint + 1)
    if @cells[joint] != next { @cells.push(next) }
  }
}

fn next_toward(from: Cell, goal: Cell, distance_left: fn(Cell) -> Int) -> Cell? {
  hexes.neighbors(from)
    .filter(cell => terrain.is_passable(cell))
    .filter(cell => distance_left(cell) < distance_left(from))
    .min_by(cell => (layout.center(cell) - layout.center(goal)).length())
}

// The fewest stretches of road from each cell to `goal`, or `hexes.count` if there's no way.
fn distances_to(goal: Cell) -> List<Int> {
  var distances: List<Int> = List.filled(hexes.count, hexes.count), waiting = Deque<Cell>()
  distances[goal] = 0
  waiting.push_back(goal)
  while waiting.pop_front() is some(cell) {
    for next in hexes.neighbors(cell) {
      if terrain.is_passable(next) and distances[next] == hexes.count {
        distances[next] = distances[cell] + 1
        waiting.push_back(next)
      }
    }
  }

  distances
}

// What's already paved is left out, and so isn't paid for twice.
pub fn Draft.orders(self, land: Land) -> List<Order> {
  List
    .filled_by(@cells.size - 1, k => Stretch.between(@cells[k], @cells[k + 1]))
    .filter(stretch => not land.roads.has(stretch))
    .map(stretch => Order.pave(stretch))
}

// A road that follows a pointer. `trail` keeps to the ground that the pointer has passed over, and
// `road` is the same unless the pointer is now on a work or a town, so that only the two ends are
// drawn to one. `from` is what the pointer began on, and `over` is what it's on now.
pub type Drag { pub readonly road: Draft, trail: Draft, from: Thing?, over: Thing? }

pub fn Drag.begin(spot: Spot) -> Drag? {
  cell = try spot.road_end()
  if not terrain.is_passable(cell) { return none }
  start = Draft { cells: [cell] }
  Drag { road: start, trail: start, from: spot.thing, over: spot.thing }
}

pub fn Drag.move_to(edit self, spot: Spot) {
  // The road leaves the trail where that came to the thing, and not from the ground behind it.
  if spot.thing is not none and spot.thing != @over and spot.road_end() is some(end) {
    @road = @trail
    @road.go_round_to(end)
  }

  @over = spot.thing
  if @over is not none and @over == @from {
    // On the thing that it began from, the pointer has gone nowhere.
    @trail = @road
  } else if spot.ground is some(cell) {
    // A bazaar's own houses may stand between it and the pointer.
    if @from is some(:town(_)) and terrain.is_passable(cell) {
      @trail.go_round_to(cell)
    } else {
      @trail.reach(cell)
    }
  }

  if @over is none { @road = @trail }
}
