import random
import ./helpers { at_night, build, clear, plan_of, road }
import ./hexes
import ./opening

test "each step is priced and judged on the land that the earlier ones would leave" {
  world = opening.new_world()
  var plan = plan_of([build(:pond, 3, 3)], world)
  expect plan.estimate(world).cost == 200
  expect plan.add(build(:pond, 2, 8), world) is none
  expect plan.add(build(:palms, 3, 3), world) == :occupied
  expect plan.steps.size == 2 and plan.estimate(world).cost == 500
  expect plan.estimate(world).needed == 344 + 156 and plan.built_in(world) is none
}

test "a whole road is one step, and a road with nothing to pave is none" {
  world = opening.new_world()
  var plan = plan_of([road(4, 7, 19), road(0, 20, 22), [], build(:palms, 22, 3)], world)
  for cost in [124, 84, 72, 0, 0] {
    expect plan.estimate(world).cost == cost
    plan.undo()
  }
}

test "a refund pays only for the steps after it" {
  world = opening.new_world()
  works = [build(:ice_house, 12, 11), build(:ice_house, 7, 4), build(:palms, 18, 5)]
  (last, first) = (plan_of(works + [clear(6, 6)], world), plan_of([clear(6, 6)] + works, world))
  expect (last.estimate(world).cost, last.estimate(world).needed) == (280, 344 + 16)
  expect (first.estimate(world).cost, first.estimate(world).needed) == (280, 280)
  expect last.built_in(world) is none and first.built_in(world)?.silver == 64
}

test "what has since been built over, paved or cleared is dropped" {
  var world = opening.new_world()
  plan = plan_of([build(:ice_house, 12, 11), road(5, 17, 20), clear(6, 6)], world)
  expect plan.refitted(world) == plan
  for order in build(:palms, 12, 11) + road(5, 17, 18) + clear(6, 6) {
    expect world.obey(order) is none
  }

  kept = plan.refitted(world)
  expect world.silver == 398 and kept == plan_of([road(5, 18, 20)], world)
  built = kept.built_in(world) else panic("it was refused")
  expect built.silver == 386 and built.land.is_paved(opening.old_ice_house)
}

test "a step that rested on a dropped one goes with it" {
  var world = opening.new_world()
  plan = plan_of([build(:palms, 18, 5), clear(18, 5), build(:ice_house, 18, 5)], world)
  expect world.obey(:build(:ice_house, hexes.at(18, 5))) is none
  expect plan.refitted(world).is_empty()
}

test "a clearing of roads is dropped once a work stands on them" {
  var world = opening.new_world()
  plan = plan_of([clear(5, 5)], world)
  expect world.obey(:build(:palms, hexes.at(5, 5))) is none
  expect plan.refitted(world).is_empty()
}

test "filling in a pond is priced as a step, and one that the plan dug isn't dropped" {
  world = opening.new_world()
  var moved = plan_of([clear(2, 7)], world)
  expect moved.estimate(world).cost == -50
  expect moved.add(build(:pond, 3, 5), world) is none and moved.estimate(world).cost == 50
  built = moved.built_in(world) else panic("it was refused")
  expect (built.silver, built.land.pond_count()) == (294, 4)

  plan = plan_of([build(:pond, 3, 3), build(:pond, 2, 8), clear(2, 8)], world)
  expect (plan.estimate(world).cost, plan.estimate(world).needed) == (350, 344 + 156)
  expect plan.refitted(world) == plan and plan.additions(world).works.keys() == [hexes.at(3, 3)]
}

test "a plan can't take the last pond, and drops a step that has since come to" {
  var world = opening.new_world()
  var plan = plan_of([clear(2, 7), clear(3, 4), clear(3, 10)], world)
  expect plan.estimate(world).cost == -150 and plan.add(clear(4, 2), world) == :last_pond
  expect world.obey(:clear(hexes.at(4, 2))) is none

  kept = plan.refitted(world)
  expect kept.orders() == clear(2, 7) + clear(3, 4)
  built = kept.built_in(world) else panic("it was refused")
  expect built.silver == 494 and built.land.pond_count() == 1
  expect built.land.has(:pond, hexes.at(3, 10))
}

test "a plan to fill in a frozen pond can be made and kept, but is built only from sunrise" {
  var world = opening.new_world()
  for _ in 0..3 { world.pass_hour() }
  plan = plan_of([build(:pond, 3, 5), clear(2, 7)], world)
  expect not plan_of([build(:pond, 3, 5), clear(3, 5), clear(6, 6)], world).waits_for_sunrise(world)
  for _ in 0..12 {
    expect plan.refitted(world) == plan and plan.waits_for_sunrise(world)
    expect plan.built_in(world) is none
    world.pass_hour()
  }

  expect not plan.waits_for_sunrise(world) and plan.built_in(world)?.silver == world.silver - 100
}

test "a plan that's held up by both a frozen pond and its silver gives the silver as the reason" {
  night = at_night()
  plan = plan_of([clear(2, 7), build(:ice_house, 12, 11)], night)
  for (silver, holdup) in [(109, Holdup.lacks(1)), (110, Holdup.refused(:ice_on_pond))] {
    var world = night.with_silver(silver)
    expect plan.build_in(edit world) == holdup and world == night.with_silver(silver)
  }
}

test "a plan's additions are what it builds and doesn't clear again, each counted once" {
  world = opening.new_world()
  gone = [build(:palms, 18, 5), clear(18, 5), road(0, 20, 22), clear(22, 0)]
  again = [clear(6, 6), build(:ice_house, 6, 6), clear(6, 6), build(:ice_house, 6, 6)]
  added = plan_of(gone[..] + again, world).additions(world)
  expect added.works.keys() == [opening.old_ice_house]
  expect added.roads.map(it => Order.pave(it)) == road(0, 20, 21)
}

// These fall on a few cells by the ponds, so that they often meet each other and a resting load.
fn some_orders(edit rng: random.Rng) -> List<Order> {
  column = 2 + rng.below(4)
  match rng.below(5) {
    0 => road(4, column, column + 1)
    1 | 2 => build(Work.all[rng.below(3)], column, 4)
    else => clear(column, 4)
  }
}

test "a plan refuses, costs and builds just what its orders would, given one by one" {
  set_time_limit(2m)
  start = opening.new_world()
  var rng = random.new(each(0..6)), plan = Plan {}, by_hand = start.with_silver(100_000)
  var lowest = by_hand.silver
  for _ in 0..25 {
    orders = some_orders(edit rng)
    expect plan.add(orders, start) == by_hand.obey(orders[0])
    lowest = min(lowest, by_hand.silver)
  }

  estimate = plan.estimate(start)
  expect (estimate.cost, estimate.needed) == (100_000 - by_hand.silver, 100_000 - lowest)
  expect estimate.land == by_hand.land and plan.built_in(start.with_silver(100_000)) == by_hand
  expect plan.built_in(start.with_silver(estimate.needed)) is not none
  expect plan.built_in(start.with_silver(estimate.needed - 1)) is none
}
