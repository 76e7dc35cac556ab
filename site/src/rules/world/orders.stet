// The player's orders: what refuses one, and what carrying it out does.
part of world

pub fn World.cost(self, order: Order) -> Size { building.cost(order, @land, @verges) }

// Building can't move or melt the night's ice, so its pond has to stay until it's loaded.
pub fn World.would_strand_ice(self, order: Order) -> Bool {
  order is :clear(cell) and @ledger.sheets[cell] > 0
}

pub fn World.refusal(self, order: Order) -> Refusal? {
  if building.obstacle(order, @land) is some(obstacle) { return obstacle }
  if @would_strand_ice(order) { return :ice_on_pond }
  if @cost(order) > @silver { :too_poor } else { none }
}

// Carries out an order, or else says why not.
pub fn World.obey(edit self, order: Order) -> Refusal? {
  claim ledger.has_same_ice(@ledger, old @ledger)
  claim (result is none)
    == old (building.is_allowed(order, @land)
      and (if order is :clear(cell) { @ledger.sheets[cell] == 0 })
      and @cost(order) <= @silver)
  claim if result is none { building.is_carried_out(order, old @land, @land) }
  claim if result is none {
    identical(building.carried_out(order, old @land), some(@land))
  }

  claim identical(@verges, old @verges) and @hour == old @hour

  claim if result is none {
    every caravan in @ledger.caravans { is_really_covered(caravan.journey, @land) }
  }

  // If an order makes a caravan think again, the rule for waiting holds of its new itinerary.
  claim every k, caravan in @ledger.caravans {
    if caravan.journey.is_resting() and caravan != (old @ledger.caravans)[k] {
      @guide is some(guide) and waits_for_more(caravan, guide.value, @hour)
    }
  }

  // No order takes away the last pond, or one from under its ice.
  claim if (old @land).has_a_pond() { @land.has_a_pond() }
  claim every cell: Cell {
    if (old @land).has(:pond, cell) and @ledger.sheets[cell] > 0 { @land.has(:pond, cell) }
  }

  claim if result is not none { identical(self, old self) }
  claim if result is none {
    old @cost(order) <= old @silver
      and @silver == old (@silver - @cost(order) + building.refund(order, @land))
  }

  if @refusal(order) is some(refusal) { return refusal }
  @silver = @silver - @cost(order) + building.refund(order, @land)
  building.carry_out(order, edit @land)
  @guide = none

  // A survey is slow, and a road is many orders. So most news can wait for the next hour, but not
  // news of what's over a load.
  if @ledger.caravans.any(it => has_other_cover(it.journey, @land)) {
    guide = Frozen.of(Guide(@land))
    @guide = guide
    @choose_itineraries(guide)
  }

  none
}

// Whether a caravan that's resting, or just setting off, expected other cover than its cell has.
fn has_other_cover(journey: Journey, land: Land) -> Bool {
  if journey.is_resting() {
    return journey.leg().cover != land.resting_cover(journey.cell)
  }

  not journey.is_between_cells() and journey.leg().cover != land.walking_cover(journey.cell)
}

// Carries out all of these orders, or else none of them, and says why the first to fail did.
pub fn World.obey_all(edit self, orders: [Order]) -> Refusal? {
  claim if result is not none { identical(self, old self) }
  claim if result is none { identical(after_orders(old self, orders), some(self)) }
  claim (result is none) == are_all_obeyed(old self, orders)

  // That's just when the land allows each in turn, the silver never runs out and no ice is in the
  // way. The land and the silver are then as their tally says, and no ice has been made or lost.
  spec start = old self
  spec total = tally(orders, start.land, start.verges)
  claim if total is some(sum) {
    (result is none)
      == (sum.fits
        and sum.needed <= start.silver
        and not orders.any(order => start.would_strand_ice(order)))
  }

  claim if result is none {
    total is some(sum) and identical(@land, sum.land) and @silver == start.silver - sum.cost
  }

  claim if start.land.has_a_pond() { @land.has_a_pond() }
  claim (@hour, @ledger.made, @ledger.sold, @ledger.melted)
    == (start.hour, start.ledger.made, start.ledger.sold, start.ledger.melted)

  var next = copy self
  for k, order in orders {
    invariant identical(after_orders(self, orders[..k]), some(next))
    invariant are_all_obeyed(self, orders[..k])
    invariant identical(next.verges, start.verges)
    invariant tally(orders[..k], start.land, start.verges) is some(sum)
      and sum.fits
      and sum.needed <= start.silver
      and identical(next.land, sum.land)
      and next.silver == start.silver - sum.cost

    if next.obey(order) is some(refusal) {
      proof stays_refused(orders, k + 1, start.land, start.verges)
      return refusal
    }
  }

  self = next
  none
}

// Whether none would be refused, if they were given one by one.
spec fn are_all_obeyed(start: World, orders: [Order]) -> Bool {
  every k, order in orders {
    after_orders(start, orders[..k]) is some(before) and before.refusal(order) is none
  }
}

// This is for claims, where it's none if the call would panic.
fn after_order(take world: World, order: Order) -> World? {
  _ = world.obey(order)
  world
}

// The world once these orders have been given, whether or not they were refused.
spec fn after_orders(start: World, orders: [Order]) -> World? {
  last = orders.last() else return start
  after_order(try after_orders(start, orders[..orders.size - 1]), last)
}
