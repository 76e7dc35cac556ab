// A road as it's being drawn, before it's paid for.
import ./rules/building { Order }
import ./rules/hexes { Cell }
import ./rules/land { Land, Stretch }
import ./rules/terrain
import ./scene/layout

pub data Draft { cells: List<Cell> } where cells.size > 0

// Draws on toward a cell, as far as the ground allows. Going back over the draft rubs it out.
pub fn Draft.reach(edit self, goal: Cell) {
  while next_toward(@cells[@cells.size - 1], goal) is some(next) {
    // Joining the earliest cell that's within a step takes out loops and needless corners.
    joint = @cells.find_where(cell => hexes.distance(cell, next) <= 1) else panic("it's a neighbor")
    @cells.truncate(joint + 1)
    if @cells[joint] != next { @cells.push(next) }
  }
}

fn next_toward(from: Cell, goal: Cell) -> Cell? {
  hexes.neighbors(from)
    .filter(cell => terrain.is_passable(cell))
    .filter(cell => hexes.distance(cell, goal) < hexes.distance(from, goal))
    .min_by(cell => (layout.center(cell) - layout.center(goal)).length())
}

// What's already paved is left out, and so isn't paid for twice.
pub fn Draft.orders(self, land: Land) -> List<Order> {
  List
    .filled_by(@cells.size - 1, k => Stretch.between(@cells[k], @cells[k + 1]))
    .filter(stretch => not land.roads.has(stretch))
    .map(stretch => Order.pave(stretch))
}
