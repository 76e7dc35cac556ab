import ./melting { after_hour, kilogram }

fn resting(heat: Heat) -> Leg { Leg { cell: 0, stage: :resting, cover: :vault, heat } }
fn walking(heat: Heat) -> Leg { Leg { cell: 0, stage: :walking, cover: :open, heat } }

const load = 300 * kilogram

test "a load that waits for its equal expects half of what the stack delivers" {
  own = after_hour(load, 3)
  waiting = Itinerary { legs: [resting(3), walking(100)], company: Company { hours: 1, ice: own } }
  expect waiting.expected_ice(load) == after_hour(2 * own, 100) / 2
}

test "a caravan takes the best of the ways to wait" {
  at_once = Itinerary { legs: [walking(100)] }
  (good, best) =
    (Itinerary { legs: [resting(3), walking(50)] }, Itinerary { legs: [resting(3), walking(9)] })
  expect choose(load, at_once, [good, best, good]).itinerary == best
  expect choose(load, at_once, []).itinerary == at_once
}

test "a caravan leaves if waiting is no better" {
  at_once = Itinerary { legs: [walking(3), walking(9)] }
  tie = Itinerary { legs: [resting(3), walking(9)] }
  expect tie.expected_ice(load) == at_once.expected_ice(load)
  expect choose(load, at_once, [tie]).itinerary == at_once
}

test "a load that would melt either way leaves" {
  doomed = Itinerary { legs: [resting(3), walking(9)], company: Company { hours: 1, ice: 0 } }
  expect choose(1, Itinerary { legs: [walking(100)] }, [doomed]).itinerary.legs == [walking(100)]
}
