// The player's plan: orders that are judged and priced now, and built later or not at all. It's a
// blueprint here, since a Plan is a caravan's.
import ./building { Order, Refusal }
import ./land { Land, Work }
import ./verges { Verges }
import ./world { World }

// A tap gives one order, and a drawn road gives one for each stretch. `clears` is the work that a
// clearing was meant to take away, and is none if it was meant for roads.
pub data Step { orders: List<Order>, clears: Work? = none }

pub data Blueprint { steps: List<Step> = [] }

pub fn Blueprint.is_empty(self) -> Bool { @steps.is_empty() }

pub fn Blueprint.orders(self) -> List<Order> { @steps.flat_map(step => step.orders) }

// ## Judging and pricing

// What some orders come to. `land` is as they'd leave it, `cost` is their prices less their
// refunds, and `needed` is the least silver that wouldn't run out on the way. `fits` is false if
// the land would refuse any of them.
pub data Estimate { land: Land, cost: Int = 0, needed: Size = 0, fits: Bool = true }

fn Estimate.add(edit self, order: Order, verges: Verges) {
  @fits = @fits and building.obstacle(order, @land) is none
  @cost += building.cost(order, @land, verges)
  @needed = max(@needed, @cost)
  @cost -= building.refund(order, @land)
  building.carry_out(order, edit @land)
}

pub fn Blueprint.estimate(self, world: World) -> Estimate {
  var estimate = Estimate { land: world.land }
  for order in @orders() { estimate.add(order, world.verges) }
  estimate
}

fn work_cleared(order: Order, land: Land) -> Work? {
  if order is :clear(cell) { land.works.get(cell) } else { none }
}

// Adds these orders as one step, or else says why not. Silver doesn't come into it.
pub fn Blueprint.add(edit self, orders: [Order], world: World) -> Refusal? {
  first = orders.first() else return none
  var land = @estimate(world).land
  clears = work_cleared(first, land)
  for order in orders {
    if building.obstacle(order, land) is some(refusal) { return refusal }
    building.carry_out(order, edit land)
  }

  @steps.push(Step { orders, clears })
  none
}

pub fn Blueprint.undo(edit self) { _ = @steps.pop() }

// What's left of the plan on land that may have changed since it was made.
pub fn Blueprint.refitted(self, world: World) -> Blueprint {
  var kept = Blueprint {}, land = world.land
  for step in @steps {
    var orders = List<Order>()
    for order in step.orders {
      if building.obstacle(order, land) is none and work_cleared(order, land) == step.clears {
        building.carry_out(order, edit land)
        orders.push(order)
      }
    }

    if not orders.is_empty() { kept.steps.push(Step { ..step, orders }) }
  }

  kept
}

// The plan's own works and roads, without any that a later step would clear again.
pub fn Blueprint.additions(self, world: World) -> Land {
  orders = @orders()
  var land = @estimate(world).land
  land.works.retain((cell, work) => orders.has(:build(work, cell)))
  land.roads.retain(road => orders.has(:pave(road)))
  land
}

// ## Building

// The world with all of the plan built, or none if any order would be refused.
pub fn Blueprint.built_in(self, take world: World) -> World? {
  for order in @orders() {
    if world.obey(order) is not none { return none }
  }

  world
}
