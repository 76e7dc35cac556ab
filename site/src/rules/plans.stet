// The player's plan: orders that are judged and priced now, and built later or not at all.
import ./building { Order, Refusal }
import ./land { Land, Work }
import ./tallies { stays_refused, tally }
import ./verges { Verges }
import ./world { World }

// A tap gives one order, and a drawn road gives one for each stretch. `clears` is the work that a
// clearing was meant to take away, and is none if it was meant for roads.
pub data Step { orders: List<Order>, clears: Work? = none }

pub data Plan { steps: List<Step> = [] }

pub fn Plan.is_empty(self) -> Bool { @steps.is_empty() }

pub fn Plan.orders(self) -> List<Order> { @steps.flat_map(step => step.orders) }

spec fn orders_in(steps: [Step]) -> [Order] { steps.flat_map(step => step.orders) }

// ## Judging and pricing

// What some orders come to. `land` is as they'd leave it, `cost` is their prices less their
// refunds, and `needed` is the least silver that wouldn't run out on the way. `fits` is false if
// the land would refuse any of them.
pub data Estimate { land: Land, cost: Int = 0, needed: Size = 0, fits: Bool = true }

spec fn Estimate.is_for(self, orders: [Order], world: World) -> Bool {
  tally(orders, world.land, world.verges) is some(sum)
    and identical(@land, sum.land)
    and (@cost, @needed, @fits) == (sum.cost, sum.needed, sum.fits)
}

fn Estimate.add(edit self, order: Order, verges: Verges) {
  @fits = @fits and building.obstacle(order, @land) is none
  @cost += building.cost(order, @land, verges)
  @needed = max(@needed, @cost)
  @cost -= building.refund(order, @land)
  building.carry_out(order, edit @land)
}

pub fn Plan.estimate(self, world: World) -> Estimate {
  claim result.is_for(@orders(), world)

  var estimate = Estimate { land: world.land }
  orders = @orders()
  for k, order in orders {
    invariant estimate.is_for(orders[..k], world)

    estimate.add(order, world.verges)
  }

  estimate
}

fn work_cleared(order: Order, land: Land) -> Work? {
  if order is :clear(cell) { land.works.get(cell) } else { none }
}

// Adds these orders as one step, or else says why not. Neither silver nor the night's ice comes
// into it, since both only put off the building.
pub fn Plan.add(edit self, orders: [Order], world: World) -> Refusal? {
  claim result != :too_poor and result != :ice_on_pond
  claim if result is not none or orders.is_empty() { self == old self }
  claim if result is none and not orders.is_empty() {
    @steps.size == (old @steps).size + 1
      and @steps[..@steps.size - 1] == old @steps
      and @steps[@steps.size - 1].orders == orders
  }

  // In a plan that fits, a step is refused just when the land that the others leave won't take it.
  claim if tally((old self).orders(), world.land, world.verges) is some(before)
      and before.fits
      and tally((old self).orders() + orders, world.land, world.verges) is some(after) {
    (result is none) == after.fits
  }

  first = orders.first() else return none
  var land = @estimate(world).land
  clears = work_cleared(first, land)
  for k, order in orders {
    invariant if tally(@orders(), world.land, world.verges) is some(before) and before.fits {
      fit_and_leave(@orders() + orders[..k], world, land)
    }

    if building.obstacle(order, land) is some(refusal) {
      proof stays_refused(@orders() + orders, @orders().size + k + 1, world.land, world.verges)
      return refusal
    }

    building.carry_out(order, edit land)
  }

  @steps.push(Step { orders, clears })
  none
}

pub fn Plan.undo(edit self) { _ = @steps.pop() }

// Whether the land allows each of these orders in turn, and is left as `land`.
spec fn fit_and_leave(orders: [Order], world: World, land: Land) -> Bool {
  tally(orders, world.land, world.verges) is some(sum) and sum.fits and identical(sum.land, land)
}

// What's left of the plan on land that may have changed since it was made.
pub fn Plan.refitted(self, world: World) -> Plan {
  claim tally(orders_in(result.steps), world.land, world.verges) is some(sum) and sum.fits

  // It never holds an order that the player didn't give.
  claim every order in orders_in(result.steps) { orders_in(@steps).has(order) }

  var kept = Plan {}, land = world.land
  for step in @steps {
    invariant fit_and_leave(orders_in(kept.steps), world, land)

    var orders = List<Order>()
    for order in step.orders {
      invariant fit_and_leave(orders_in(kept.steps) + orders, world, land)

      if building.obstacle(order, land) is none and work_cleared(order, land) == step.clears {
        building.carry_out(order, edit land)
        orders.push(order)
      }
    }

    if not orders.is_empty() { kept.steps.push(Step { ..step, orders }) }
  }

  kept
}

// The plan's own works and roads, without any that a later step would clear again.
pub fn Plan.additions(self, world: World) -> Land {
  orders = @orders()
  var land = @estimate(world).land
  land.works.retain((cell, work) => orders.has(:build(work, cell)))
  land.roads.retain(road => orders.has(:pave(road)))
  land
}

// ## Building

// Whether it would fill in a pond that still has the night's ice on it.
pub fn Plan.waits_for_sunrise(self, world: World) -> Bool {
  @orders().any(order => world.would_strand_ice(order))
}

// Why a plan wasn't built. `lacks` is the least silver that would make up the difference.
pub type Holdup = lacks(silver: Int) | refused(Refusal)

// Builds all of the plan, or else none of it, and says why not.
pub fn Plan.build_in(self, edit world: World) -> Holdup? {
  // It's built just when the land allows every order, the silver never runs out and no ice is in
  // the way. Then all of it stands, for just its cost, and no ice has been made or lost.
  spec start = old world
  spec total = tally(@orders(), start.land, start.verges)
  claim if total is some(sum) {
    (result is none) == (sum.fits and sum.needed <= start.silver and not @waits_for_sunrise(start))
  }

  claim if result is none {
    total is some(sum)
      and identical(world.land, sum.land)
      and world.silver == start.silver - sum.cost
  }

  claim if start.land.has_a_pond() { world.land.has_a_pond() }
  claim if @is_empty() { result is none }
  claim if @is_empty() or result is not none { identical(world, start) }
  claim (world.hour, world.ledger.made, world.ledger.sold, world.ledger.melted)
    == (start.hour, start.ledger.made, start.ledger.sold, start.ledger.melted)

  // The player is told just how much silver is lacking, if any is.
  claim total is some(sum)
    and if result is some(:lacks(silver)) {
      0 < silver == sum.needed - start.silver
    } else {
      sum.needed <= start.silver
    }

  // These two are about the plan as a whole, so the silver is the reason whichever step would fail
  // first. Nor do they wait for a trial, which for a large plan takes a third of a second.
  lacking = @estimate(world).needed - world.silver
  if lacking > 0 { return :lacks(lacking) }
  if @waits_for_sunrise(world) { return :refused(:ice_on_pond) }
  :refused(try world.obey_all(@orders()))
}

// The world with all of the plan built, or none if it's held up.
pub fn Plan.built_in(self, take world: World) -> World? {
  if @build_in(edit world) is none { world } else { none }
}
