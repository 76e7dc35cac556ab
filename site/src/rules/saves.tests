import random
import ./helpers { build, clear, plan_of, road, save_before_plans, some_order, with_ice_house }
import ./hexes
import ./ledger { Accounts }
import ./opening

fn reopened(world: World) -> World {
  read(write(world))?.world else panic("a real save was refused")
}

test "with two breaks, the game comes to just the figures that it would have without them" {
  var world = reopened(with_ice_house())
  expect (world.hour, world.silver) == (opening.first_hour, 184)
  for _ in 0..20 { world.pass_hour() }
  world = reopened(world)
  for _ in 0..48 { world.pass_hour() }
  expect (world.silver, world.ledger.caravans.size, world.ledger.made) == (327, 9, 11_536_000)
  expect world.ledger.accounts()
    == Accounts { stored: 1_447_315, carried: 1_797_024, sold: 3_502_885, melted: 4_788_776 }
  expect world.demand(:city).bought == 1_461_680
}

test "a game with a pond filled in reads back, and goes on with the other three" {
  var world = opening.new_world()
  expect world.obey(:clear(hexes.at(2, 7))) is none
  world = reopened(world)
  expect (world.land.pond_count(), world.silver) == (3, 394)
  for _ in 0..28 * 24 { world.pass_hour() }
  expect (world.ledger.made, world.ledger.sold, world.ledger.melted, world.silver)
    == (30_720_000, 13_340_713, 15_765_769, 1983)
}

// A survey is slow, so the game is really broken off only now and then.
test "whatever is built, every save reads back, and the game goes on from it as if unbroken" {
  set_time_limit(5m)
  var rng = random.new(each(1, 2)), unbroken = World(opening.old_land(), 100_000)
  for _ in 0..24 { unbroken.pass_hour() }
  var broken = reopened(unbroken), milestones = 0
  for hour in 0..22 * 24 {
    events = unbroken.pass_hour()
    expect broken.pass_hour() == events and broken == unbroken
    milestones += events.count(it => it is :reached(_))
    if hour % 6 == 0 {
      order = some_order(unbroken, edit rng)
      expect broken.obey(order) == unbroken.obey(order)
    }

    again = reopened(broken)
    expect write(again) == write(unbroken)
    if rng.below(12) == 0 { broken = again }
  }

  expect milestones == 1
}

test "a plan comes back with its game, step for step" {
  world = with_ice_house()
  plan = plan_of([road(5, 17, 20), build(:palms, 18, 5), clear(6, 6), clear(6, 6)], world)
  expect read(write(world, plan)) == Game { world, plan }
}

test "a game that was saved before there were plans opens with none" {
  expect read(save_before_plans) == Game { world: with_ice_house(), plan: Plan {} }
}

test "a save that's cut short can't be read" {
  text = write(with_ice_house())
  expect read(text.first_bytes(each(0, 1, text.size / 2, text.size - 1))) is none
}

test "a save whose ice is a kilogram out, either way and in any account, can't be read" {
  world = with_ice_house()
  (name, grams) = each(
    ("made", world.ledger.made),
    ("sold", world.ledger.sold),
    ("melted", world.ledger.melted),
    ("ice", world.ledger.caravans[0].ice),
    ("bought", world.demand(:city).bought),
  )

  text = write(world)
  expect read(text.replace("\"{name}\":{grams}", "\"{name}\":{grams + each(-1000, 1000)}")) is none
}

test "a save can't be read if its ice adds up, but it isn't a game that could be played" {
  world = with_ice_house()
  (hour, caravan) = (world.hour, world.ledger.caravans[0])
  (was, damaged): (Text, Text) = each(
    ("\"hour\":{hour}", "\"hour\":{hour + 1}"),
    (`"silver":184`, `"silver":9007199254740991`),
    (`"silver":184`, `"silver":-1`),
    (`"demands":[`, `"demands":[{"glut":0,"bought":0},`),
    (`"roads":`, `"toads":`),
    (`"roads":[`, `"roads":[{"from":0,"to":389},`),
    (`"water":[`, `"water":[[{"from":0,"to":389},5],`),
    (`[56,"pond"]`, "[{hexes.at(22, 8)},\"pond\"]"),
    (`[239,"palms"]`, `[0,"palms"]`),
    ("\"camels\":{caravan.camels}", `"camels":10`),
    ("\"id\":{caravan.id},", `"id":-1,`),
    ("\"cell\":{caravan.journey.cell},\"decided_at\"", `"cell":0,"decided_at"`),
    ("\"cell\":{caravan.journey.cell},\"decided_at\"", `"cell":7,"decided_at"`),
  )

  text = write(world)
  expect text.contains(was) and read(text.replace(was, damaged)) is none
}

test "a save can't be read if it counts ice as stored where there's no pond or ice house" {
  var world = opening.new_world()
  while world.ledger.sheets[56] == 0 or not world.ledger.caravans.any(is_in_old_ice_house) {
    world.pass_hour()
  }

  (was, damaged) = each((`[56,"pond"]`, `[56,"palms"]`), (`[162,"ice_house"]`, `[162,"palms"]`))

  text = write(world)
  expect text.contains(was) and read(text.replace(was, damaged)) is none
}

test "a save can be read with one pond, but not with none" {
  var land = Land {}
  expect read(write(World(land, 0))) is none
  land.works[hexes.at(3, 3)] = :pond
  expect read(write(World(land, 0))) is not none
}

fn is_in_old_ice_house(caravan: Caravan) -> Bool {
  caravan.journey.is_in_ice_house() and caravan.journey.cell == opening.old_ice_house
}
