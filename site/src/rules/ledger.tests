import ./helpers { pave_row }
import ./land { Land }
import ./routes { Guide, Start }

const gate = hexes.at(21, 8)

// Two loads stand at an ice house, one walk from the city.
fn two_loads(hour: Int) -> Ledger {
  var land = Land {}, ledger = Ledger()
  pave_row(edit land, 8, 21, 22)
  land.works[gate] = :ice_house
  guide = Guide(land)
  for ice in [141 * kilogram, 100 * kilogram] {
    ledger.freeze(gate, ice)
    ledger.load(journey.decide(guide, Start { market: :city, cell: gate, hour }, ice, []))
  }

  ledger
}

test "combined loads keep their ice and their camels" {
  var ledger = two_loads(12)
  ledger.combine(0, 1)
  expect ledger.caravans.map(it => (it.id, it.ice, it.camels)) == [(1, 241 * kilogram, 3)]
}

test "ice is stored while it's on a pond or in an ice house, and carried once it leaves" {
  var at_noon = two_loads(12)
  at_noon.freeze(0, 5)
  expect at_noon.accounts() == Accounts { stored: 241_005, carried: 0, sold: 0, melted: 0 }
  expect two_loads(3).accounts() == Accounts { stored: 0, carried: 241_000, sold: 0, melted: 0 }
}

// Each hour has a heat of 9, and the surfaces are 833,000 and then 829,784.
test "a load melts on the way, and the rest is sold" {
  var ledger = two_loads(3)
  expect [ledger.pass_hour(1), ledger.pass_hour(1)] == [536, 534]
  ledger.sell(1)
  expect ledger.accounts() == Accounts { stored: 0, carried: 141_000, sold: 98_930, melted: 1070 }
}

expect Accounts { stored: 1600, carried: 2600, sold: 3600, melted: 4600 }.in_kilograms()
  == Accounts { stored: 1, carried: 2, sold: 3, melted: 6 }
