import ./melting { after_hour, kilogram }

fn resting(heat: Heat) -> Leg { Leg { cell: 0, stage: :resting, cover: :vault, heat } }
fn walking(heat: Heat) -> Leg { Leg { cell: 0, stage: :walking, cover: :open, heat } }

const load = 300 * kilogram

test "a load that waits for its equal is forecast half of what the stack delivers" {
  own = after_hour(load, 3)
  plan = Plan { legs: [resting(3), walking(100)], company: Company { hours: 1, ice: own } }
  expect plan.forecast(load) == after_hour(2 * own, 100) / 2
}

test "a caravan takes the best of the ways to wait" {
  at_once = Plan { legs: [walking(100)] }
  (good, best) = (Plan { legs: [resting(3), walking(50)] }, Plan { legs: [resting(3), walking(9)] })
  expect choose(load, at_once, [good, best, good]).plan == best
  expect choose(load, at_once, []).plan == at_once
}

test "a caravan leaves if waiting is no better" {
  at_once = Plan { legs: [walking(3), walking(9)] }
  tie = Plan { legs: [resting(3), walking(9)] }
  expect tie.forecast(load) == at_once.forecast(load)
  expect choose(load, at_once, [tie]).plan == at_once
}

test "a load that would melt either way leaves" {
  doomed = Plan { legs: [resting(3), walking(9)], company: Company { hours: 1, ice: 0 } }
  expect choose(1, Plan { legs: [walking(100)] }, [doomed]).plan.legs == [walking(100)]
}
