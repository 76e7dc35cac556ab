// Orders, plans and games that many tests begin from.
import random
import ./building { Order }
import ./hexes { Cell }
import ./journey { Journey }
import ./land { Land, Stretch, Work }
import ./opening
import ./plans { Plan }
import ./world { World }

// A road along one row of the map.
pub fn pave_row(edit land: Land, row: Int, from_column: Int, to_column: Int) {
  for column in from_column..to_column {
    land.roads.add(Stretch.between(hexes.at(column, row), hexes.at(column + 1, row)))
  }
}

// The orders for such a road.
pub fn road(row: Int, from_column: Int, to_column: Int) -> List<Order> {
  List.filled_by(to_column - from_column, k => {
    Order.pave(Stretch.between(hexes.at(from_column + k, row), hexes.at(from_column + k + 1, row)))
  })
}

pub fn build(work: Work, column: Int, row: Int) -> List<Order> {
  [:build(work, hexes.at(column, row))]
}

pub fn clear(column: Int, row: Int) -> List<Order> { [:clear(hexes.at(column, row))] }

// A plan of these steps, none of which may be refused.
pub fn plan_of(steps: List<List<Order>>, world: World) -> Plan {
  var plan = Plan {}
  for orders in steps { expect plan.add(orders, world) is none }
  plan
}

// Any order for the ground that a caravan is on, since that's where building changes the most.
pub fn some_order_under(journey: Journey, edit rng: random.Rng) -> Order {
  match rng.below(3) {
    0 => :pave(journey.stretch())
    1 => :build(Work.all[rng.below(3)], journey.cell)
    else => :clear(journey.cell)
  }
}

// The same, under any of the world's caravans.
pub fn some_order(world: World, edit rng: random.Rng) -> Order {
  caravans = world.ledger.caravans
  some_order_under(caravans[rng.below(caravans.size)].journey, edit rng)
}

// The game in which an ice house was built at (12, 11) at the opening, and nothing since.
pub fn with_ice_house(hours_later: Int = 0) -> World {
  var world = opening.new_world()
  expect world.obey(:build(:ice_house, hexes.at(12, 11))) is none
  for _ in 0..hours_later { world.pass_hour() }
  world
}

// It's 22:00 on day 1, so there's ice on every pond.
pub fn at_night() -> World {
  var world = opening.new_world()
  for _ in 0..6 { world.pass_hour() }
  world
}

// This is `with_ice_house()`, as the game saved it before there were plans.
pub const save_before_plans: Str = embed "../golden/save_before_plans.json"
