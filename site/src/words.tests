import ./rules/hexes
import ./rules/itineraries { Company }
import ./rules/journey
import ./rules/land { Land }
import ./rules/routes { Guide, Start }

const first_midnight = 7 * 24

// The ice house is three hours' walk from the city.
fn from_the_gate(hour: Hour, coming: [Company]) -> Journey {
  var land = Land {}
  land.works[hexes.at(21, 8)] = :ice_house
  journey.decide(Guide(land), Start { market: :city, cell: hexes.at(21, 8), hour }, 100_000, coming)
}

expect weight(1_234_999) == "1,234 kg"

expect [1866, 0, -1537].map(change) == ["+1,866", "0", "−1,537"]
expect holdup(:lacks(1156)) == "You need 1,156 more silver."
expect verdict(:at_once) == "It pays at once."
expect verdict(:after(1)) == "It pays for itself in about 1 day."

expect [5, 30, 60].map(it => when(first_midnight + it, first_midnight + 4))
  == ["05:00", "06:00 tomorrow", "12:00 on day 3"]

// Three hours at a heat of 9 melt 536, 534 and 532 grams.
test "a walking caravan says what it will deliver, and when" {
  now = first_midnight + 2
  expect doing(from_the_gate(now, []), now) == "Walking through the night."
  expect outlook(from_the_gate(now, []), now) == "It expects to deliver 98 kg at 05:00."
}

// Leaving at noon meets a heat of 133, and waiting meets 72. Each melts about 59 grams.
test "a resting caravan says what it gains by waiting" {
  now = first_midnight + 12
  expect doing(from_the_gate(now, []), now) == "Resting in an ice house until 18:00."
  expect outlook(from_the_gate(now, []), now)
    == "It expects to deliver 95 kg at 21:00, which is 3 kg more than if it left now."
}

test "a caravan that waits for company says so" {
  now = first_midnight + 2
  expect doing(from_the_gate(now, [Company { hours: 1, ice: 900_000 }]), now)
    == "Waiting in an ice house to combine with 900 kg, due at 03:00."
}
