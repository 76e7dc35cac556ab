// A road as it's being drawn, before it's paid for.
import ./rules/building { Order }
import ./rules/hexes { Cell }
import ./rules/land { Land, Stretch }
import ./rules/terrain
import ./scene/layout
import ./scene/picking { Spot, Thing }

pub data Draft { cells: List<Cell> } where cells.size > 0

// Draws on toward a cell, as far as the ground allows. Going back over the draft rubs it out.
fn Draft.reach(edit self, goal: Cell) { @draw_on(goal, cell => hexes.distance(cell, goal)) }

// The same, but by the shortest way round whatever can't be crossed.
fn Draft.go_round_to(edit self, goal: Cell) {
  distances = distances_to(goal)
  @draw_on(goal, cell => distances[cell])
}

fn Draft.draw_on(edit self, goal: Cell, distance_left: fn(Cell) -> Int) {
  while next_toward(@cells[@cells.size - 1], goal, distance_left) is some(next) {
    // Joining the earliest cell that's next to it takes out loops and needless corners.
    joint = @cells.find_where(cell => hexes.distance(cell, next) <= 1) else panic("it's a neighbor")
    @cells.truncate(joint + 1)
    if @cells[joint] != next { @cells.push(next) }
  }
}

fn next_toward(from: Cell, goal: Cell, distance_left: fn(Cell) -> Int) -> Cell? {
  hexes.neighbors(from)
    .filter(cell => terrain.is_passable(cell))
    .filter(cell => distance_left(cell) < distance_left(from))
    .min_by(cell => (layout.center(cell) - layout.center(goal)).length())
}

// The fewest stretches of road from each cell to `goal`, or `hexes.count` if there's no way.
fn distances_to(goal: Cell) -> List<Int> {
  var distances: List<Int> = List.filled(hexes.count, hexes.count), waiting = Deque<Cell>()
  distances[goal] = 0
  waiting.push_back(goal)
  while waiting.pop_front() is some(cell) {
    for next in hexes.neighbors(cell) {
      if terrain.is_passable(next) and distances[next] == hexes.count {
        distances[next] = distances[cell] + 1
        waiting.push_back(next)
      }
    }
  }

  distances
}

// What's already paved is left out, and so isn't paid for twice.
pub fn Draft.orders(self, land: Land) -> List<Order> {
  List
    .filled_by(@cells.size - 1, k => Stretch.between(@cells[k], @cells[k + 1]))
    .filter(stretch => not land.roads.has(stretch))
    .map(stretch => Order.pave(stretch))
}

// A road that follows a pointer. `from` is the work or the town that the pointer began on, if any,
// and `trail` keeps to the ground that it has passed over since. While it's on another work or
// town, a `detour` is shown instead. That leaves the trail as it is, so passing over bends nothing.
pub type Drag { from: Thing?, trail: Draft, detour: Detour? = none }

data Detour { to: Thing, road: Draft }

pub fn Drag.begin(spot: Spot) -> Drag? {
  cell = try spot.road_end()
  if not terrain.is_passable(cell) { return none }
  Drag { from: spot.thing, trail: Draft { cells: [cell] } }
}

pub fn Drag.road(self) -> Draft { @detour?.road else @trail }

pub fn Drag.move_to(edit self, spot: Spot) {
  (@trail, @detour) = match spot.thing {
    none => (@trail_to(spot.ground), none)

    // On the thing that it began from, the pointer has gone nowhere.
    some(thing) if thing == @from => (Draft { cells: [@trail.cells[0]] }, none)
    some(thing) => (@trail_to(spot.ground), @detour_to(thing))
  }
}

fn Drag.trail_to(self, ground: Cell?) -> Draft {
  cell = ground else return @trail
  var trail = @trail

  // A bazaar's own houses may stand between it and the pointer.
  if @from is some(:town(_)) and terrain.is_passable(cell) {
    trail.go_round_to(cell)
  } else {
    trail.reach(cell)
  }

  trail
}

// A detour leaves the trail where that came to the thing, and not from the ground behind it.
fn Drag.detour_to(self, thing: Thing) -> Detour {
  if @detour is some(detour) and detour.to == thing { return detour }
  var road = @trail
  road.go_round_to(thing.road_end())
  Detour { to: thing, road }
}
