import random
import ./helpers { pave_row }
import ./melting { kilogram }
import ./opening
import ./terrain

// The old land, with a road and ice houses along the north of the salt.
fn improved_land() -> Land {
  var land = opening.old_land()
  pave_row(edit land, 4, 5, 19)
  pave_row(edit land, 8, 19, 22)
  for (column, row) in [(11, 4), (17, 4), (20, 7)] {
    land.works[hexes.at(column, row)] = :ice_house
  }

  land
}

fn after_days(take land: Land, days: Int) -> World {
  var world = World(land, 0)
  for _ in 0..days * 24 { world.pass_hour() }
  world
}

fn with_ponds(cells: [Cell]) -> Land {
  var land = Land {}
  for cell in cells { land.works[cell] = :pond }
  land
}

test "a pond freezes only in the dark, and is loaded at sunrise" {
  var world = World(with_ponds([hexes.at(3, 4)]), 0)
  for _ in 0..6 { world.pass_hour() }
  expect world.ledger.accounts().stored == 120 * kilogram and world.ledger.caravans.is_empty()
  world.pass_hour()
  expect world.ledger.caravans.map(it => it.ice) == [140 * kilogram]
  for _ in 7..18 { world.pass_hour() }
  expect world.ledger.made == 140 * kilogram
}

test "a lone caravan delivers just what it expected, and is paid for it" {
  var world = World(with_ponds([hexes.at(3, each(4, 7, 10))]), 0)
  for _ in 0..7 { world.pass_hour() }
  world.land.works.clear()
  journey = copy world.ledger.caravans[0].journey
  for _ in 1..journey.legs_ahead().size { expect world.pass_hour().is_empty() }

  (market, arriving) = (journey.market, journey.choice.arriving)
  expect world.pass_hour() == [:sold(market, arriving, market.offer(arriving, 0))]
  expect world.silver == market.offer(arriving, 0) > 0
}

test "a caravan that stays where it is has found, that very hour, that waiting pays" {
  var world = World(improved_land(), 0), waits = 0
  guide = Guide(world.land)
  for _ in 0..14 * 24 {
    world.pass_hour()
    for caravan in world.ledger.caravans.filter(it => it.journey.is_resting()) {
      start = Start { market: caravan.journey.market, cell: caravan.journey.cell, hour: world.hour }
      at_once = melting.after_hours(caravan.ice, guide.route(start, 0).map(leg => leg.heat))
      expect caravan.journey.hours_done == 0 and caravan.journey.choice.arriving > at_once
      if world.land.has(:ice_house, start.cell) { waits += 1 }
    }
  }

  expect waits > 100
}

test "most caravans that wait for company do get it, and none grows too long" {
  var world = World(improved_land(), 0), waiting = Set<Int>(), joined = Set<Int>()
  for _ in 0..21 * 24 {
    for event in world.pass_hour() {
      if event is :combined(keeper, joiner) {
        joined.add(keeper)
        joined.add(joiner)
      }
    }

    for caravan in world.ledger.caravans {
      expect caravan.camels <= ledger.most_camels
      if caravan.journey.choice.itinerary.company is not none { waiting.add(caravan.id) }
    }
  }

  var met = 0
  for id in waiting {
    if joined.has(id) { met += 1 }
  }

  expect waiting.size >= 10 and met * 10 >= waiting.size * 8
}

// The old land, with ponds and ice houses wherever the seed puts them.
fn crowded_land(seed: Int) -> Land {
  var rng = random.new(seed), land = opening.old_land()
  for cell in 0..hexes.count {
    work: land.Work = if terrain.at(cell) == :hollow { :pond } else { :ice_house }
    if rng.below(10) == 0 and building.obstacle(:build(work, cell), land) is none {
      land.works[cell] = work
    }
  }

  land
}

// Everyone keeps to their itineraries until a caravan is joined. Returns the hours that took, and
// the ice that it gained.
fn World.first_meeting(take self, id: Int) -> Company? {
  for hours in 1..10_000 {
    @move_caravans()
    _ = @end_journeys()
    own = try @ledger.caravans.first_where(it => it.id == id)?.ice
    for event in @combine_loads() {
      if event is :combined(keeper, joiner) and (id == keeper or id == joiner) {
        stack = try @ledger.caravans.first_where(it => it.id == keeper)?.ice
        return Company { hours, ice: stack - own }
      }
    }
  }

  none
}

test "if everyone keeps to their itineraries, a caravan that waits for company gets just that" {
  set_time_limit(120s)
  var world = World(crowded_land(each(1, 2, 3)), 0), waits = 0
  for _ in 0..21 * 24 {
    world.pass_hour()
    for host in world.ledger.caravans {
      company = host.journey.choice.itinerary.company else continue

      // Someone may have changed itineraries since it decided, which it will notice in an hour.
      if not world.company_for(host).has(company) { continue }
      expect (copy world).first_meeting(host.id) == company
      waits += 1
    }
  }

  expect waits > 30
}

test "every market is served, and no caravan is on the road for a fortnight" {
  world = after_days(opening.old_land(), 28)
  newest = world.ledger.caravans.map(it => it.id).max() else 0
  expect world.ledger.caravans.all(it => newest - it.id < 14 * world.ponds().size)
  expect Market.all.all(market => world.demand(market).bought > 1000 * kilogram)
  expect Market.all.sum(market => Int(world.demand(market).bought)) == world.ledger.sold
}

test "roads and ice houses save ice, and send more of it to the city" {
  (before, after) = (after_days(opening.old_land(), 21), after_days(improved_land(), 21))
  expect after.ledger.made == before.ledger.made
  expect after.ledger.melted * 4 < before.ledger.melted * 3
  expect after.demand(:city).bought > 2 * before.demand(:city).bought
}

test "the verges are greenest where the most ice has melted" {
  var world = World(opening.old_land(), 0), losses = Map<land.Stretch, Int>()
  for _ in 0..7 * 24 {
    for caravan in world.ledger.caravans {
      left = melting.after_hour(caravan.ice, caravan.journey.leg().heat)
      losses.get_or_insert(caravan.journey.stretch(), 0) += caravan.ice - left
    }

    world.pass_hour()
  }

  water = world.verges.water
  expect losses.values().sum() == world.ledger.melted
  expect water.all((stretch, grams) => grams <= (losses.get(stretch) else 0))
  expect losses.all((stretch, lost) => lost < kilogram or (water.get(stretch) else 0) > lost / 2)
}

test "the old roads join neighbors, on ground that can be crossed" {
  for road in opening.old_land().roads {
    expect hexes.distance(road.from, road.to) == 1
    expect terrain.is_passable(road.from) and terrain.is_passable(road.to)
  }
}

test "loads combine only while they stand in one cell, and only if they're for one market" {
  var world = World(improved_land(), 0), pairs = 0
  for _ in 0..21 * 24 {
    var journeys = Map.of(world.ledger.caravans, it => (it.id, it.journey))
    for _, edit journey in journeys { journey.pass_hour() }
    for event in world.pass_hour() {
      :combined(keeper, joiner) = event else continue

      // A load that left its pond in this very hour has no journey here.
      (some(a), some(b)) = (journeys.get(keeper), journeys.get(joiner)) else continue
      expect a.market == b.market and a.cell == b.cell
      expect not a.is_between_cells() and not b.is_between_cells()
      pairs += 1
    }
  }

  expect pairs > 10
}

// ## Caravans that are set on the road by hand

const house = hexes.at(6, 8)
const up_the_road = hexes.at(3, 8)

// One straight road to the city, with ice houses on it and no ponds.
fn one_road(hour: Hour, houses: [Cell] = [house]) -> World {
  var land = Land {}
  pave_row(edit land, 8, 3, 22)
  for cell in houses { land.works[cell] = :ice_house }
  World { land, silver: 0, hour, guide: Frozen.of(Guide(land)) }
}

fn World.set_out(edit self, cell: Cell, ice: Grams, market: Market = :city) {
  guide = @guide else panic("the land hasn't been surveyed")
  @ledger.freeze(cell, ice)
  @ledger.load(journey.decide(guide, Start { market, cell, hour: @hour }, ice, []))
  @choose_itineraries(guide)
}

fn World.company_of(self, index: Size) -> Company? {
  @ledger.caravans[index].journey.choice.itinerary.company
}

test "company comes when it was expected, with the ice that was expected, and the share arrives" {
  var world = one_road(each(0, 12, 19, 3 * 24 + 22))
  world.set_out(house, 100 * kilogram)
  world.set_out(up_the_road, 900 * kilogram)
  company = world.company_of(0) else panic("the small load doesn't wait")
  arriving = copy world.ledger.caravans[0].journey.choice.arriving

  for _ in 1..company.hours { expect world.pass_hour().is_empty() }
  expect world.pass_hour() == [:combined(1, 2)]
  own = melting.after_hours(100 * kilogram, List.filled(company.hours, 6))
  expect world.ledger.caravans.map(it => it.ice) == [own + company.ice]

  while not world.ledger.caravans.is_empty() { world.pass_hour() }
  expect world.ledger.sold * own / (own + company.ice) == arriving > 0
}

// A camel carries 140 kg.
test "loads wait for each other and combine to make nine camels, but not ten" {
  (small, large) = each((1, 8), (2, 7), (1, 9), (2, 8))
  var world = one_road(19)
  world.set_out(house, small * 140 * kilogram)
  world.set_out(up_the_road, large * 140 * kilogram)
  expect (world.company_of(0) is not none) == (small + large == 9)

  var together = one_road(12)
  together.set_out(house, small * 140 * kilogram)
  together.set_out(house, large * 140 * kilogram)
  together.pass_hour()
  expect together.ledger.caravans.map(it => Int(it.camels))
    == if small + large == 9 { [9] } else { [small, large] }
}

test "nobody waits for a load that's bound for another market, or that has gone by" {
  var world = one_road(19)
  world.set_out(house, 100 * kilogram, market: :qaleh)
  world.set_out(up_the_road, 900 * kilogram)
  world.set_out(house + 1, 900 * kilogram, market: :qaleh)
  expect world.ledger.caravans[1].journey.coming_to(house, 900 * kilogram) is not none
  expect world.company_of(0) is none
}

test "nobody waits for a load that will have joined another by then, and have no room left" {
  var world = one_road(19, houses: [house, house + 1])
  world.set_out(house, 100 * kilogram)
  world.set_out(up_the_road, 8 * 140 * kilogram)
  world.set_out(house + 1, 100 * kilogram)
  expect world.company_of(0) is not none
  expect world.company_of(2) is none
}

test "a third load is no reason not to wait, if it can join neither or comes later" {
  var world = one_road(19)
  match each("another market", "too long", "later") {
    "another market" => world.set_out(up_the_road + 1, 100 * kilogram, market: :qaleh)
    "too long" => world.set_out(up_the_road + 1, 9 * 140 * kilogram)
    else => world.set_out(up_the_road - 1, 100 * kilogram)
  }

  world.set_out(up_the_road + 1, 900 * kilogram)
  world.set_out(house, 100 * kilogram)
  expect world.company_of(2)?.hours == 4
}

test "a third load that's only partway through a walk toward one of the two stops no wait" {
  var world = opening.new_world()
  new_house = hexes.at(7, 4)
  expect world.obey(:build(:ice_house, new_house)) is none
  for _ in 0..15 { world.pass_hour() }
  inside =
    world.ledger.caravans.filter(it => it.journey.cell == new_house and it.journey.is_resting())
  expect inside.map(it => (it.ice, it.journey.choice.itinerary.company, it.journey.choice.arriving))
    == [(540_659, Company { hours: 24, ice: 288_647 }, 275_063)]
}

// Two hours at heats of 12 and 11 leave 993.5 kg. The city pays 20 for 100 kg, times
// 3000 / (3000 + glut), and the gluts here are 0, 500, 1000 and 3000 kg.
test "half of the ice that's bound for a market counts against its price, and no other ice does" {
  var world = one_road(19)
  world.set_out(hexes.at(21, 8), 1000 * kilogram)
  offered = copy world.ledger.caravans[0].journey
  expect offered.choice.arriving / kilogram == 993

  expect one_road(19).expected_offer(offered) == 198
  expect world.expected_offer(offered) == 170
  world.set_out(house, 1000 * kilogram, market: :anar)
  expect world.expected_offer(offered) == 170
  world.set_out(house, 1000 * kilogram)
  expect world.expected_offer(offered) == 149
  world.demands[Int(Market.city)].glut = 2000 * kilogram
  expect world.expected_offer(offered) == 99
}

test "a new load turns to another market when plenty is already bound for its first choice" {
  var quiet = World(with_ponds([hexes.at(3, 10)]), 0)
  for _ in 0..6 { quiet.pass_hour() }
  var crowded = copy quiet
  quiet.pass_hour()
  first_choice = quiet.ledger.caravans[0].journey.market

  for _ in 0..3 {
    crowded.set_out(house, 1200 * kilogram, market: first_choice)
  }

  crowded.pass_hour()
  expect crowded.ledger.caravans.size == 4
  expect crowded.ledger.caravans[3].journey.market != first_choice
}

test "a load that melts away on the road is disbanded, and sells nothing" {
  var world = one_road(12)
  world.set_out(up_the_road, 20)
  for _ in 0..12 { expect world.pass_hour().is_empty() }
  expect world.ledger.caravans.is_empty() and world.ledger.melted == 20
}

test "as the hours pass, a town works through its glut and the verges dry" {
  var world = one_road(19)
  world.set_out(hexes.at(21, 8), 1000 * kilogram)
  for _ in 0..2 { world.pass_hour() }
  (glut, water) = (world.demand(:city).glut, world.verges.water_at(hexes.at(21, 8)))
  expect glut == world.ledger.sold > 0 and water > 0

  for _ in 0..24 { world.pass_hour() }
  expect world.demand(:city).glut * 100 / glut == 50
  expect world.verges.water_at(hexes.at(21, 8)) * 100 / water == 93
}

test "each night's ice leaves its pond at sunrise" {
  var world = World(with_ponds([hexes.at(3, 4)]), 0), loads = List<(Int, Int)>()
  for _ in 0..4 * 24 {
    world.pass_hour()
    if world.ledger.caravans.last() is some(newest) and newest.id > loads.size {
      loads.push((world.hour, newest.ice / kilogram))
    }
  }

  // A night has six hours of one day's frost, and seven of the next's.
  expect loads == [(7, 7 * 20), (31, 6 * 20 + 7 * 32), (55, 6 * 32 + 7 * 20), (79, 6 * 20 + 7 * 9)]
}

// Takes the only caravan to its end. The guide counts heat and the caravan counts grams, so it
// may find that a rest which it meant to take doesn't pay. Nothing else moves what it expects.
fn World.deliver_as_expected(edit self) {
  var earlier = copy @ledger.caravans[0].journey
  loop {
    @pass_hour()
    now = @ledger.caravans.first()?.journey else break
    earlier.pass_hour()
    if earlier.is_resting() and not now.is_resting() {
      expect now.choice.arriving >= earlier.choice.arriving
    } else {
      expect now.choice.arriving == earlier.choice.arriving
    }

    earlier = copy now
  }

  expect @ledger.sold == earlier.choice.arriving
}

type Load = Int where 1 <= it <= 9 * 140 * kilogram

test "from anywhere, a lone caravan delivers at least what it first expected" (
  cell: Cell,
  market: Market,
  hour: u16,
  ice: Load,
) {
  set_time_limit(120s)
  if not terrain.is_passable(cell) or cell == market.cell { return }
  var world = one_road(hour)
  world.set_out(cell, ice, market: market)
  world.deliver_as_expected()
}

test "a load that's nearly gone can beat what it expected by a few grams, by skipping a rest" {
  var world = one_road(46_230)
  world.set_out(131, 25_083, market: :qaleh)
  expect world.ledger.caravans[0].journey.choice.arriving == 1
  world.deliver_as_expected()
  expect world.ledger.sold == 21
}
