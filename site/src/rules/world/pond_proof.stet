// The proof that nobody gets rich by digging ponds and filling them in.
part of world

// Whichever ponds are dug and filled in, and in whatever order, a player who ends with as many as
// before has no more silver. Any order may come between, but for one that builds or clears an ice
// house.
pub proof fn ponds_never_pay(start: World, orders: [Order]) {
  require every order in orders { leaves_ice_houses_alone(order, start.land) }
  claim if after_orders(start, orders) is some(end)
      and end.land.pond_count() >= start.land.pond_count() {
    end.silver <= start.silver
  }

  // Silver and the ponds' worth together never grow, and that worth hasn't fallen.
  wealth_never_grows(start, orders)
  if after_orders(start, orders) is some(end) and end.land.pond_count() >= start.land.pond_count() {
    building.more_ponds_are_worth_more(start.land.pond_count(), end.land.pond_count())
  }
}

spec fn leaves_ice_houses_alone(order: Order, land: Land) -> Bool {
  order is not :build(:ice_house, _) and not (order is :clear(cell) and land.has(:ice_house, cell))
}

spec fn World.wealth(self) -> Int { @silver + building.ponds_worth(@land.pond_count()) }

proof fn wealth_never_grows(start: World, orders: [Order]) {
  require every order in orders { leaves_ice_houses_alone(order, start.land) }
  claim if after_orders(start, orders) is some(end) {
    end.wealth() <= start.wealth() and every cell: Cell {
      end.land.has(:ice_house, cell) == start.land.has(:ice_house, cell)
    }
  }

  if orders.size > 0 { wealth_never_grows(start, orders[..orders.size - 1]) }
}
