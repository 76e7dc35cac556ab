import random
import ./building { Order }
import ./helpers { build, clear, plan_of, road, some_order }
import ./hexes
import ./milestones
import ./opening
import ./saves

// The five figures for a plan at the opening, and what it would leave unused.
fn tried(steps: List<List<Order>>) -> (List<Int>, Land) {
  world = opening.new_world()
  plan = plan_of(steps, world)
  forecast = with_plan(world, plan)
  (forecast.figures.listed(), forecast.unused(plan.additions(world)))
}

const as_it_is: List<Int> = [30_160, 14_304, 16_103, 6771, 1845]

test "one ice house earns 218 silver, another loses 29, and a third goes unused" {
  expect of(opening.new_world()).figures.listed() == as_it_is
  expect tried([build(:ice_house, 12, 11)]) == ([30_160, 14_626, 15_566, 8637, 2063], Land {})
  expect tried([build(:ice_house, 5, 2)]).0 == [30_160, 14_637, 15_510, 6736, 1816]
  (figures, unused) = tried([build(:ice_house, 22, 3)])
  expect figures == as_it_is and unused.works.keys() == [hexes.at(22, 3)]
}

test "a road that nobody walks and palms that nobody passes change nothing, and are unused" {
  (figures, unused) = tried([road(4, 7, 19), road(0, 20, 22), build(:palms, 22, 3)])
  expect figures == [30_160, 16_050, 14_270, 10_739, 2301]
  expect unused.works.keys() == [hexes.at(22, 3)]
  expect unused.roads.map(it => Order.pave(it)) == road(0, 20, 22)
  expect tried([road(4, 7, 19)]) == (figures, Land {})
}

test "a plan is forecast whether or not there's the silver for it" {
  expect tried([build(:pond, 3, 3), build(:pond, 2, 8)])
    == ([45_240, 21_156, 23_120, 10_315, 2548], Land {})

  works = [build(:ice_house, 12, 11), build(:ice_house, 7, 4), build(:palms, 18, 5)]
  expect tried(each([clear(6, 6)][..] + works, works[..] + [clear(6, 6)])).0
    == [30_160, 14_961, 15_231, 8265, 2044]
}

test "a pond that's filled in makes no more ice, and one that's moved to (3, 5) sells 771 kg more" {
  expect tried([clear(2, 7)]).0 == [22_620, 10_926, 12_537, 5130, 1409]
  expect tried([clear(2, 7), build(:pond, 3, 5)]) == ([30_160, 15_075, 15_228, 6635, 1846], Land {})
  expect tried([build(:pond, 3, 3), build(:pond, 2, 8), clear(2, 8)])
    == ([37_700, 17_439, 20_000, 8196, 2139], Land {})
}

test "a plan that's built comes to just what was forecast, and the rewards are extra" {
  start = opening.new_world()
  var world = plan_of([build(:ice_house, 12, 11)], start).built_in(start) else panic("it's refused")
  expect world.silver == 184
  for _ in 0..672 { world.pass_hour() }
  expect (world.ledger.made, world.ledger.sold, world.ledger.melted)
    == (38_260_000, 17_040_876, 18_795_185)
  expect (world.demand(:city).bought, world.silver) == (9_518_858, 184 + 2063 + 180)
}

fn plan_among_the_caravans(world: World, edit rng: random.Rng) -> Plan {
  var plan = Plan {}
  for _ in 0..12 { _ = plan.add([some_order(world, edit rng)], world) }
  plan
}

// The four accounts in grams, and the silver that didn't come from the city's rewards.
fn totals(world: World) -> List<Int> {
  bought = world.demand(:city).bought
  rewards = milestones.reached(bought).sum(it => Int(it.reward))
  [world.ledger.made, world.ledger.sold, world.ledger.melted, bought, world.silver - rewards]
}

test "at any hour, a penniless player's forecast is what a rich one gets by building, with reloads" {
  set_time_limit(2m)
  var rng = random.new(each(0..4)), world = opening.new_world().with_silver(100_000)
  for _ in 0..rng.below(200) { world.pass_hour() }
  plan = plan_among_the_caravans(world, edit rng)
  forecast = with_plan(world.with_silver(0), plan).figures.listed()
  expect plan.steps.size >= 3

  for order in plan.orders() { expect world.obey(order) is none }
  before = totals(world)
  for hour in 0..672 {
    if hour % 200 == 0 {
      world = saves.read(saves.write(world))?.world else panic("it's refused")
    }

    world.pass_hour()
  }

  after = totals(world)
  expect forecast == List.filled_by(5, k => (after[k] - before[k]) / (if k < 4 { 1000 } else { 1 }))
}

test "a plan to fill in a frozen pond is forecast for the same 28 days, and built at sunrise" {
  set_time_limit(2m)
  var world = opening.new_world()
  wait = each(12, 7, 1)
  for _ in 0..15 - wait { world.pass_hour() }
  plan = plan_of([clear(2, 7), build(:pond, 3, 5)], world)
  forecast = with_plan(world.with_silver(0), plan).figures.listed()

  before = totals(world)
  for _ in 0..wait { world.pass_hour() }
  for order in plan.orders() { expect world.obey(order) is none }
  for _ in wait..672 { world.pass_hour() }
  after = totals(world)
  expect forecast[..4] == List.filled_by(4, k => (after[k] - before[k]) / 1000)
  expect forecast[4] == after[4] - before[4] + 50
}

test "a work is used by a load that rests in its cell or walks from it, and a road only by a walk" {
  (here, east, west) = (hexes.at(18, 5), hexes.at(19, 5), hexes.at(17, 5))
  var built = Land {}
  built.works[here] = :palms
  built.roads.add(Stretch.between(here, east))
  (from, to, works, roads) =
    each((here, here, 0, 1), (west, here, 0, 1), (east, here, 0, 0), (east, east, 1, 1))
  figures = Figures { made: 0, sold: 0, melted: 0, bought: 0, silver: 0 }
  unused = Forecast { figures, trodden: Set.of([Stretch.between(from, to)]) }.unused(built)
  expect (unused.works.size, unused.roads.size) == (works, roads)
}

test payback {
  160, 218 => :after(21)
  124, 456 => :after(8)
  500, 703 => :after(20)
  100, 100 => :after(28)
  160, -29 => :nothing_more
  160, 0   => :nothing_more
  -80, 0   => :nothing_more
  -80, 1   => :at_once
  0, 1     => :at_once
}
