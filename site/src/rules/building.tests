import random
import ./helpers { at_night, build, clear, road, some_order_under }
import ./ledger
import ./melting
import ./opening
import ./saves
import ./weather
import ./world { World }

const sand = hexes.at(9, 4)
const next_door = hexes.at(10, 4)

test "each thing is built where it's ordered, at its price" {
  var world = World(opening.old_land(), 500)
  expect world.obey(:pave(Stretch.between(sand, next_door))) is none and world.silver == 494
  expect world.obey(:build(:palms, sand)) is none and world.silver == 454
  expect world.obey(:build(:ice_house, next_door)) is none and world.silver == 294
  expect world.obey(:build(:pond, hexes.at(2, 8))) is none and world.silver == 94
  expect world.cost(:build(:pond, hexes.at(2, 9))) == 300
  expect world.land.has_road(sand, next_door) and world.land.has(:palms, sand)
  expect world.land.has(:ice_house, next_door) and world.land.has(:pond, hexes.at(2, 8))
}

test "a road is paved whole with just enough silver, and not at all with one less" {
  var poor = World(Land {}, 59), exact = World(Land {}, 60)
  expect poor.obey_all(road(4, 8, 18)) == :too_poor and poor == World(Land {}, 59)
  expect exact.obey_all(road(4, 8, 18)) is none
    and exact.silver == 0
    and exact.land.roads.size == 10
}

test "a pond costs 100, and from the fifth on, 100 more than the last" {
  var land = Land {}, costs = List<Size>()
  for cell in 0..7 {
    costs.push(cost(:build(:pond, cell), land, Verges {}))
    land.works[cell] = :pond
  }

  expect costs == [100, 100, 100, 100, 200, 300, 400]
}

test "an order that can't be carried out says why" {
  world = World(opening.old_land(), 159)
  expect world.refusal(:build(:ice_house, sand)) == :too_poor
  expect World(Land {}, 160).refusal(:build(:ice_house, sand)) is none
  expect world.refusal(:build(:palms, hexes.at(12, 7))) == :soft_ground
  expect world.refusal(:build(:pond, sand)) == :too_warm
  expect world.refusal(:build(:palms, opening.old_ice_house)) == :occupied
  expect world.refusal(:pave(Stretch.between(hexes.at(0, 7), hexes.at(1, 7)))) == :no_way
  expect world.refusal(:pave(Stretch.between(sand, sand + 2))) == :no_way
  expect world.refusal(:pave(Stretch.between(hexes.at(3, 7), hexes.at(4, 7)))) == :already_paved
  expect world.refusal(:clear(sand)) == :nothing_there
}

test "palms are refused under the cliffs, but an ice house or a road isn't" {
  var world = opening.new_world()
  (lee, far_lee) = (hexes.at(11, 3), hexes.at(20, 4))
  expect world.obey(:build(:palms, lee))?.reason == "The cliffs shade that ground already."
  expect world.obey(:build(:palms, far_lee)) == :shaded_already and world.silver == 344
  expect world.obey(:build(:ice_house, lee)) is none and world.silver == 184
  expect world.obey(:build(:palms, lee))?.reason == "Something stands there already."
  expect world.obey(:pave(Stretch.between(lee, lee + 1))) is none
}

test "the cliffs' shade is the reason on just their eight cells, even for someone with no silver" {
  world = World(Land {}, 0)
  var shaded = List<(Int, Int)>()
  for cell in 0..hexes.count {
    if world.refusal(:build(:palms, cell)) == :shaded_already {
      shaded.push((hexes.column_of(cell), hexes.row_of(cell)))
    }
  }

  expect shaded == [(9, 2), (10, 2), (11, 2), (11, 3), (12, 3), (20, 4), (17, 11), (18, 11)]
}

test "clearing takes the ice house first, for half its price, and then the roads" {
  var world = World(opening.old_land(), 0)
  roads = world.land.roads.size
  expect world.obey(:clear(opening.old_ice_house)) is none
  expect world.silver == 80 and world.land.roads.size == roads
  expect world.obey(:clear(opening.old_ice_house)) is none
  expect world.silver == 80 and world.land.roads.size == roads - 2
}

// The silver that's left after each of these orders, none of which may be refused.
fn silver_after(orders: [Order], edit world: World) -> List<Int> {
  var left = List<Int>()
  for order in orders {
    expect world.obey(order) is none
    left.push(world.silver)
  }

  left
}

fn next_pond_cost(world: World) -> Int { world.cost(:build(:pond, hexes.at(2, 9))) }

test "clearing fills in a pond first, for half the price of a new one, and then takes its roads" {
  var world = opening.new_world()
  pond = hexes.at(2, 7)
  expect silver_after(clear(2, 7), edit world) == [394] and next_pond_cost(world) == 100
  expect not world.land.works.has(pond) and world.land.has_road(pond, pond + 1)
  expect Work.all.all(work => world.refusal(:build(work, pond)) is none)
  expect silver_after(clear(2, 7), edit world) == [394] and not world.land.is_paved(pond)
  expect world.obey(:clear(pond)) == :nothing_there
}

test "a pond's refund goes by how many there are, and not by which one it is" {
  var world = opening.new_world()
  expect silver_after(
    build(:pond, 3, 3) + clear(3, 3) + clear(2, 7) + build(:pond, 2, 7),
    edit world,
  ) == [144, 244, 294, 194]
  expect next_pond_cost(world) == 200

  var rich = world.with_silver(500)
  orders = build(:pond, 3, 3) + build(:pond, 2, 8) + clear(4, 2) + clear(3, 4) + clear(2, 8)
  expect silver_after(orders, edit rich) == [300, 0, 150, 250, 300]
}

test "the only pond that's left is refused, until another is dug" {
  var world = opening.new_world()
  expect silver_after(clear(2, 7) + clear(3, 4) + clear(3, 10), edit world) == [394, 444, 494]
  before = copy world
  expect world.obey(:clear(hexes.at(4, 2)))?.reason
    == "The ice makers won't give up their last pond."
  expect world == before
  expect silver_after(build(:pond, 3, 3) + clear(4, 2), edit world) == [394, 444]

  // Sunrise wouldn't help, so its ice isn't given as the reason.
  while world.hour % 24 != 0 { world.pass_hour() }
  expect world.refusal(:clear(hexes.at(3, 3))) == :last_pond
}

test "a pond is refused just while the night's ice is on it, and the game always reads back" {
  set_time_limit(2m)
  var world = opening.new_world(), refused = List<Int>()
  for _ in 0..24 {
    var tried = copy world
    if tried.obey(:clear(hexes.at(2, 7))) is some(refusal) {
      expect refusal == :ice_on_pond and tried == world
      refused.push(world.hour % 24)
    }

    expect saves.read(saves.write(tried)) is not none
    world.pass_hour()
  }

  expect refused == [19, 20, 21, 22, 23, 0, 1, 2, 3, 4, 5, 6]
}

test "a pond that's dug by mistake at night can be filled in before it freezes" {
  var world = at_night().with_silver(200)
  expect silver_after(build(:pond, 3, 3) + clear(3, 3), edit world) == [0, 100]
}

test "palms are half the price on a green verge" {
  var verges = Verges {}
  verges.drip(Stretch.between(sand, sand), 50_000)
  expect [sand, next_door].map(cell => cost(:build(:palms, cell), Land {}, verges)) == [20, 40]
}

test "caravans take to a new ice house, and leave one that's pulled down" {
  var world = World(opening.old_land(), 500)
  while not world.ledger.caravans.any(it => it.journey.is_in_ice_house()) { world.pass_hour() }
  expect world.obey(:clear(opening.old_ice_house)) is none
  world.pass_hour()
  expect not world.ledger.caravans.any(it => it.journey.is_in_ice_house())

  expect world.obey(:build(:ice_house, hexes.at(5, 5))) is none
  for _ in 0..35 { world.pass_hour() }
  expect world.ledger.caravans.any(it => it.journey.is_in_ice_house())
}

test "ice is no longer stored, or kept cool, once its ice house has been cleared" {
  var world = World(opening.old_land(), 0)
  while not world.ledger.caravans.any(it => it.journey.is_in_ice_house()) { world.pass_hour() }
  expect world.obey(:clear(opening.old_ice_house)) is none
  expect world.ledger.accounts().stored == world.ledger.sheets.sum()
  expect world.ledger.caravans.all(it => it.journey.leg().cover != :vault)
}

test "what's cleared or built over a resting load counts in that very hour" {
  grove = hexes.at(12, 11)
  var world = World(opening.old_land(), 500)
  expect world.obey(:build(:palms, grove)) is none
  while world.hour % 24 != 12 or resting_in(grove, world) is none { world.pass_hour() }
  caravan = resting_in(grove, world) else panic("it has gone")

  cover = each(weather.Cover.open, weather.Cover.vault)
  expect world.obey(:clear(grove)) is none
  left = melting.after_hour(caravan.ice, weather.heat(cover, world.hour))
  if cover == :vault { expect world.obey(:build(:ice_house, grove)) is none }
  world.pass_hour()
  expect world.ledger.caravans.first_where(it => it.id == caravan.id)?.ice == left
}

fn resting_in(cell: Cell, world: World) -> ledger.Caravan? {
  world.ledger.caravans.first_where(it => it.journey.cell == cell and it.journey.is_resting())
}

test "the trade goes on while someone builds and clears under the caravans' feet" {
  set_time_limit(120s)
  var rng = random.new(each(1, 2)), world = World(opening.old_land(), 100_000)
  for hour in 0..8 * 24 {
    world.pass_hour()
    expect world.ledger.accounts().total() == world.ledger.made
    for caravan in world.ledger.caravans {
      journey = caravan.journey
      is_housed = journey.is_resting() and world.land.has(:ice_house, journey.cell)
      expect journey.is_in_ice_house() == is_housed
      expect 0 < caravan.ice <= caravan.camels * 140_000 and caravan.camels <= 9
    }

    if hour % 4 != 0 { continue }
    for caravan in copy world.ledger.caravans {
      _ = world.obey(some_order_under(caravan.journey, edit rng))
    }
  }

  expect world.ledger.sold > 0
}
