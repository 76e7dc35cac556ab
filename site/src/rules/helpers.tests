import ./blueprint { Blueprint }
import ./building { Order }
import ./hexes { Cell }
import ./land { Land, Stretch, Work }
import ./world { World }

// A road along one row of the map.
pub fn pave_row(edit land: Land, row: Int, from_column: Int, to_column: Int) {
  for column in from_column..to_column {
    land.roads.add(Stretch.between(hexes.at(column, row), hexes.at(column + 1, row)))
  }
}

// The orders for such a road.
pub fn road(row: Int, from_column: Int, to_column: Int) -> List<Order> {
  List.filled_by(to_column - from_column, k => {
    Order.pave(Stretch.between(hexes.at(from_column + k, row), hexes.at(from_column + k + 1, row)))
  })
}

pub fn build(work: Work, column: Int, row: Int) -> List<Order> {
  [:build(work, hexes.at(column, row))]
}

pub fn clear(column: Int, row: Int) -> List<Order> { [:clear(hexes.at(column, row))] }

// A plan of these steps, none of which may be refused.
pub fn plan_of(steps: List<List<Order>>, world: World) -> Blueprint {
  var plan = Blueprint {}
  for orders in steps { expect plan.add(orders, world) is none }
  plan
}
