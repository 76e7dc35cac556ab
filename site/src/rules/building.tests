import random
import ./ledger
import ./melting
import ./opening
import ./weather
import ./world { World }

const sand = hexes.at(9, 4)
const next_door = hexes.at(10, 4)

test "each thing is built where it's ordered, at its price" {
  var world = World(opening.old_land(), 500)
  expect world.obey(:pave(Stretch.between(sand, next_door))) is none and world.silver == 494
  expect world.obey(:build(:palms, sand)) is none and world.silver == 454
  expect world.obey(:build(:ice_house, next_door)) is none and world.silver == 294
  expect world.obey(:build(:pond, hexes.at(2, 8))) is none and world.silver == 94
  expect world.cost(:build(:pond, hexes.at(2, 9))) == 300
  expect world.land.has_road(sand, next_door) and world.land.has(:palms, sand)
  expect world.land.has(:ice_house, next_door) and world.land.has(:pond, hexes.at(2, 8))
}

test "a pond costs 100, and from the fifth on, 100 more than the last" {
  var land = Land {}, costs = List<Size>()
  for cell in 0..7 {
    costs.push(pond_cost(land))
    land.works[cell] = :pond
  }

  expect costs == [100, 100, 100, 100, 200, 300, 400]
}

test "an order that can't be carried out says why" {
  world = World(opening.old_land(), 159)
  expect world.refusal(:build(:ice_house, sand)) == :too_poor
  expect World(Land {}, 160).refusal(:build(:ice_house, sand)) is none
  expect world.refusal(:build(:palms, hexes.at(12, 7))) == :soft_ground
  expect world.refusal(:build(:pond, sand)) == :too_warm
  expect world.refusal(:build(:palms, opening.old_ice_house)) == :occupied
  expect world.refusal(:pave(Stretch.between(hexes.at(0, 7), hexes.at(1, 7)))) == :no_way
  expect world.refusal(:pave(Stretch.between(sand, sand + 2))) == :no_way
  expect world.refusal(:pave(Stretch.between(hexes.at(3, 7), hexes.at(4, 7)))) == :already_paved
  expect world.refusal(:clear(sand)) == :nothing_there
  expect world.refusal(:clear(hexes.at(2, 7))) == :pond_in_use
}

test "palms are refused under the cliffs, but an ice house or a road isn't" {
  var world = opening.new_world()
  (lee, far_lee) = (hexes.at(11, 3), hexes.at(20, 4))
  expect world.obey(:build(:palms, lee))?.reason == "The cliffs shade that ground already."
  expect world.obey(:build(:palms, far_lee)) == :shaded_already and world.silver == 344
  expect world.obey(:build(:ice_house, lee)) is none and world.silver == 184
  expect world.obey(:build(:palms, lee))?.reason == "Something stands there already."
  expect world.obey(:pave(Stretch.between(lee, lee + 1))) is none
}

test "the cliffs' shade is the reason on just their eight cells, even for someone with no silver" {
  world = World(Land {}, 0)
  var shaded = List<(Int, Int)>()
  for cell in 0..hexes.count {
    if world.refusal(:build(:palms, cell)) == :shaded_already {
      shaded.push((hexes.column_of(cell), hexes.row_of(cell)))
    }
  }

  expect shaded == [(9, 2), (10, 2), (11, 2), (11, 3), (12, 3), (20, 4), (17, 11), (18, 11)]
}

test "clearing takes the ice house first, for half its price, and then the roads" {
  var world = World(opening.old_land(), 0)
  roads = world.land.roads.size
  expect world.obey(:clear(opening.old_ice_house)) is none
  expect world.silver == 80 and world.land.roads.size == roads
  expect world.obey(:clear(opening.old_ice_house)) is none
  expect world.silver == 80 and world.land.roads.size == roads - 2
}

test "palms are half the price on a green verge" {
  var verges = Verges {}
  verges.drip(Stretch.between(sand, sand), 50_000)
  expect [sand, next_door].map(cell => cost(:build(:palms, cell), Land {}, verges)) == [20, 40]
}

test "caravans take to a new ice house, and leave one that's pulled down" {
  var world = World(opening.old_land(), 500)
  while not world.ledger.caravans.any(it => it.journey.is_in_ice_house()) { world.pass_hour() }
  expect world.obey(:clear(opening.old_ice_house)) is none
  world.pass_hour()
  expect not world.ledger.caravans.any(it => it.journey.is_in_ice_house())

  expect world.obey(:build(:ice_house, hexes.at(5, 5))) is none
  for _ in 0..35 { world.pass_hour() }
  expect world.ledger.caravans.any(it => it.journey.is_in_ice_house())
}

test "ice is no longer stored, or kept cool, once its ice house has been cleared" {
  var world = World(opening.old_land(), 0)
  while not world.ledger.caravans.any(it => it.journey.is_in_ice_house()) { world.pass_hour() }
  expect world.obey(:clear(opening.old_ice_house)) is none
  expect world.ledger.accounts().stored == world.ledger.sheets.sum()
  expect world.ledger.caravans.all(it => it.journey.leg().cover != :vault)
}

test "what's cleared or built over a resting load counts in that very hour" {
  grove = hexes.at(12, 11)
  var world = World(opening.old_land(), 500)
  expect world.obey(:build(:palms, grove)) is none
  while world.hour % 24 != 12 or resting_in(grove, world) is none { world.pass_hour() }
  caravan = resting_in(grove, world) else panic("it has gone")

  cover = each(weather.Cover.open, weather.Cover.vault)
  expect world.obey(:clear(grove)) is none
  left = melting.after_hour(caravan.ice, weather.heat(cover, world.hour))
  if cover == :vault { expect world.obey(:build(:ice_house, grove)) is none }
  world.pass_hour()
  expect world.ledger.caravans.first_where(it => it.id == caravan.id)?.ice == left
}

fn resting_in(cell: Cell, world: World) -> ledger.Caravan? {
  world.ledger.caravans.first_where(it => it.journey.cell == cell and it.journey.is_resting())
}

test "the trade goes on while someone builds and clears under the caravans' feet" {
  set_time_limit(120s)
  var rng = random.new(each(1, 2)), world = World(opening.old_land(), 100_000)
  for hour in 0..8 * 24 {
    world.pass_hour()
    expect world.ledger.accounts().total() == world.ledger.made
    for caravan in world.ledger.caravans {
      journey = caravan.journey
      is_housed = journey.is_resting() and world.land.has(:ice_house, journey.cell)
      expect journey.is_in_ice_house() == is_housed
      expect 0 < caravan.ice <= caravan.camels * 140_000 and caravan.camels <= 9
    }

    if hour % 4 != 0 { continue }
    for caravan in copy world.ledger.caravans {
      cell = caravan.journey.cell
      orders: List<Order> = [
        :pave(caravan.journey.stretch()),
        :build(Work.all[rng.below(3)], cell),
        :clear(cell),
      ]
      _ = world.obey(orders[rng.below(3)])
    }
  }

  expect world.ledger.sold > 0
}
