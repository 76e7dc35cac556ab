// The player's plan: orders that are judged and priced now, and built later or not at all.
import ./building { Order, Refusal }
import ./land { Land, Work }
import ./verges { Verges }
import ./world { World }

// A tap gives one order, and a drawn road gives one for each stretch. `clears` is the work that a
// clearing was meant to take away, and is none if it was meant for roads.
pub data Step { orders: List<Order>, clears: Work? = none }

pub data Plan { steps: List<Step> = [] }

pub fn Plan.is_empty(self) -> Bool { @steps.is_empty() }

pub fn Plan.orders(self) -> List<Order> { @steps.flat_map(step => step.orders) }

spec fn orders_in(steps: [Step]) -> [Order] { steps.flat_map(step => step.orders) }

// ## Judging and pricing

// What some orders come to. `land` is as they'd leave it, `cost` is their prices less their
// refunds, and `needed` is the least silver that wouldn't run out on the way. `fits` is false if
// the land would refuse any of them.
pub data Estimate { land: Land, cost: Int = 0, needed: Size = 0, fits: Bool = true }

// What the orders come to, if each is judged and priced on the land that the earlier ones leave.
spec data Tally { land: Land, cost: Int, needed: Int, fits: Bool }

spec fn tally(orders: [Order], land: Land, verges: Verges) -> Tally? {
  last = orders.last() else return Tally { land, cost: 0, needed: 0, fits: true }
  before = try tally(orders[..orders.size - 1], land, verges)
  spent = before.cost + building.cost(last, before.land, verges)
  Tally {
    land: try building.carried_out(last, before.land),
    cost: spent - building.refund(last, before.land),
    needed: max(before.needed, spent),
    fits: before.fits and building.is_allowed(last, before.land),
  }
}

spec fn Estimate.is_for(self, orders: [Order], world: World) -> Bool {
  tally(orders, world.land, world.verges) is some(sum)
    and identical(@land, sum.land)
    and (@cost, @needed, @fits) == (sum.cost, sum.needed, sum.fits)
}

fn Estimate.add(edit self, order: Order, verges: Verges) {
  @fits = @fits and building.obstacle(order, @land) is none
  @cost += building.cost(order, @land, verges)
  @needed = max(@needed, @cost)
  @cost -= building.refund(order, @land)
  building.carry_out(order, edit @land)
}

pub fn Plan.estimate(self, world: World) -> Estimate {
  claim result.is_for(@orders(), world)

  var estimate = Estimate { land: world.land }
  orders = @orders()
  for k, order in orders {
    invariant estimate.is_for(orders[..k], world)

    estimate.add(order, world.verges)
  }

  estimate
}

fn work_cleared(order: Order, land: Land) -> Work? {
  if order is :clear(cell) { land.works.get(cell) } else { none }
}

// Adds these orders as one step, or else says why not. Neither silver nor the night's ice comes
// into it, since both only put off the building.
pub fn Plan.add(edit self, orders: [Order], world: World) -> Refusal? {
  claim result != :too_poor and result != :ice_on_pond
  claim if result is not none or orders.is_empty() { self == old self }
  claim if result is none and not orders.is_empty() {
    @steps.size == (old @steps).size + 1
      and @steps[..@steps.size - 1] == old @steps
      and @steps[@steps.size - 1].orders == orders
  }

  // In a plan that fits, a step is refused just when the land that the others leave won't take it.
  claim if tally((old self).orders(), world.land, world.verges) is some(before)
      and before.fits
      and tally((old self).orders() + orders, world.land, world.verges) is some(after) {
    (result is none) == after.fits
  }

  first = orders.first() else return none
  var land = @estimate(world).land
  clears = work_cleared(first, land)
  for k, order in orders {
    invariant if tally(@orders(), world.land, world.verges) is some(before) and before.fits {
      fit_and_leave(@orders() + orders[..k], world, land)
    }

    if building.obstacle(order, land) is some(refusal) {
      proof stays_refused(@orders() + orders, @orders().size + k + 1, world.land, world.verges)
      return refusal
    }

    building.carry_out(order, edit land)
  }

  @steps.push(Step { orders, clears })
  none
}

pub fn Plan.undo(edit self) { _ = @steps.pop() }

// Whether the land allows each of these orders in turn, and is left as `land`.
spec fn fit_and_leave(orders: [Order], world: World, land: Land) -> Bool {
  tally(orders, world.land, world.verges) is some(sum) and sum.fits and identical(sum.land, land)
}

// What's left of the plan on land that may have changed since it was made.
pub fn Plan.refitted(self, world: World) -> Plan {
  claim tally(orders_in(result.steps), world.land, world.verges) is some(sum) and sum.fits

  // It never holds an order that the player didn't give.
  claim every order in orders_in(result.steps) { orders_in(@steps).has(order) }

  var kept = Plan {}, land = world.land
  for step in @steps {
    invariant fit_and_leave(orders_in(kept.steps), world, land)

    var orders = List<Order>()
    for order in step.orders {
      invariant fit_and_leave(orders_in(kept.steps) + orders, world, land)

      if building.obstacle(order, land) is none and work_cleared(order, land) == step.clears {
        building.carry_out(order, edit land)
        orders.push(order)
      }
    }

    if not orders.is_empty() { kept.steps.push(Step { ..step, orders }) }
  }

  kept
}

// The plan's own works and roads, without any that a later step would clear again.
pub fn Plan.additions(self, world: World) -> Land {
  orders = @orders()
  var land = @estimate(world).land
  land.works.retain((cell, work) => orders.has(:build(work, cell)))
  land.roads.retain(road => orders.has(:pave(road)))
  land
}

// ## Building

// Whether it would fill in a pond that still has the night's ice on it.
pub fn Plan.waits_for_sunrise(self, world: World) -> Bool {
  @orders().any(order => world.would_strand_ice(order))
}

// The world with all of the plan built, or none if any order would be refused.
pub fn Plan.built_in(self, take world: World) -> World? {
  // It's built just when the land allows every order, the silver never runs out and no ice is in
  // the way. Then all of it stands, for just its cost, and no ice has been made or lost.
  spec start = old world
  spec total = tally(@orders(), start.land, start.verges)
  claim if total is some(sum) {
    (result is not none)
      == (sum.fits and sum.needed <= start.silver and not @waits_for_sunrise(start))
  }

  claim if result is some(built) {
    total is some(sum)
      and identical(built.land, sum.land)
      and built.silver == start.silver - sum.cost
  }

  claim if result is some(built) and start.land.has_a_pond() { built.land.has_a_pond() }
  claim if @is_empty() { identical(result, some(start)) }
  claim if result is some(built) {
    (built.hour, built.ledger.made, built.ledger.sold, built.ledger.melted)
      == (start.hour, start.ledger.made, start.ledger.sold, start.ledger.melted)
  }

  orders = @orders()
  for k, order in orders {
    invariant identical(world.verges, start.verges)
    invariant tally(orders[..k], start.land, start.verges) is some(sum)
      and sum.fits
      and sum.needed <= start.silver
      and identical(world.land, sum.land)
      and world.silver == start.silver - sum.cost

    if world.obey(order) is not none {
      proof stays_refused(orders, k + 1, start.land, start.verges)
      return none
    }
  }

  world
}

// No later order makes up for one that the land refuses, or that there's too little silver for.
proof fn stays_refused(orders: [Order], done: Size, land: Land, verges: Verges) {
  require done <= orders.size
  claim if tally(orders, land, verges) is some(whole) {
    tally(orders[..done], land, verges) is some(part)
      and part.needed <= whole.needed
      and (part.fits or not whole.fits)
  }

  if done < orders.size { stays_refused(orders[..orders.size - 1], done, land, verges) }
}
