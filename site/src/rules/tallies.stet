// What a run of orders comes to, written plainly for the claims about orders and plans. None of
// this runs, and it has to stay apart from the code that it checks.
import ./building { Order }
import ./land { Land }
import ./verges { Verges }

// What the orders come to, if each is judged and priced on the land that the earlier ones leave.
pub spec data Tally { land: Land, cost: Int, needed: Int, fits: Bool }

pub spec fn tally(orders: [Order], land: Land, verges: Verges) -> Tally? {
  last = orders.last() else return Tally { land, cost: 0, needed: 0, fits: true }
  before = try tally(orders[..orders.size - 1], land, verges)
  spent = before.cost + building.cost(last, before.land, verges)
  Tally {
    land: try building.carried_out(last, before.land),
    cost: spent - building.refund(last, before.land),
    needed: max(before.needed, spent),
    fits: before.fits and building.is_allowed(last, before.land),
  }
}

// No later order makes up for one that the land refuses, or that there's too little silver for.
pub proof fn stays_refused(orders: [Order], done: Size, land: Land, verges: Verges) {
  require done <= orders.size
  claim if tally(orders, land, verges) is some(whole) {
    tally(orders[..done], land, verges) is some(part)
      and part.needed <= whole.needed
      and (part.fits or not whole.fits)
  }

  if done < orders.size { stays_refused(orders[..orders.size - 1], done, land, verges) }
}
