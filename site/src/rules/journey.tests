import ./helpers { pave_row }
import ./land { Land }
import ./melting { kilogram }
import ./weather

const house = hexes.at(6, 8)
const at_dusk = Start { market: :city, cell: house, hour: 19 }

fn road_with(work: land.Work) -> Guide {
  var country = Land {}
  pave_row(edit country, 8, 3, 22)
  country.works[house] = work
  Guide(country)
}

test "a small load gives up most of a night for a large one, but a large one won't for a scrap" {
  guide = road_with(:ice_house)
  (scrap, stack) = (5 * kilogram, 900 * kilogram)
  expect not decide(guide, at_dusk, 100 * kilogram, []).is_resting()
  expect decide(guide, at_dusk, 100 * kilogram, [Company { hours: 8, ice: stack }]).is_resting()
  expect not decide(guide, at_dusk, stack, [Company { hours: 8, ice: scrap }]).is_resting()
}

test "nobody waits for company that's weeks away, or anywhere but in an ice house" {
  (late, soon) = (Company { hours: 2000, ice: 900_000 }, Company { hours: 1, ice: 900_000 })
  expect not decide(road_with(:ice_house), at_dusk, 100 * kilogram, [late]).is_resting()
  expect decide(road_with(:palms), at_dusk, 100 * kilogram, [soon]).choice.itinerary.company is none
}

test "a walk along a road takes two hours, as the caravan tells those who wait for it" {
  var journey = decide(road_with(:ice_house), Start { ..at_dusk, hour: 23 }, 100 * kilogram, [])
  next = hexes.at(7, 8)
  left = melting.after_hours(100 * kilogram, [10, 8])
  expect journey.coming_to(next, 100 * kilogram) == Company { hours: 2, ice: left }
  expect journey.coming_to(hexes.at(3, 8), 100 * kilogram) is none

  journey.pass_hour()
  expect journey.is_between_cells() and journey.cell == house
  journey.pass_hour()
  expect not journey.is_between_cells() and journey.cell == next
}

test "a caravan waits for company that's due at noon, and the two then wait for the dark" {
  var country = Land {}
  pave_row(edit country, 8, 18, 22)
  country.works[hexes.at(18, 8)] = :ice_house
  (guide, at_dawn) = (Guide(country), Start { market: :city, cell: hexes.at(18, 8), hour: 6 })
  company = Company { hours: 6, ice: 100 * kilogram }
  itinerary = decide(guide, at_dawn, 300 * kilogram, [company]).choice.itinerary
  expect itinerary.company == company

  rest = itinerary.legs.find_where(leg => leg.stage != :resting) else panic("it never leaves")
  expect weather.is_dark(6 + rest)
  expect itinerary.legs[6..] == guide.best_route(Start { ..at_dawn, hour: 12 })
}
