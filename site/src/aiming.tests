// Which cell the pointer means, and where a dragged road begins and ends.
import shading { vec2 }
import test_tabs { BrowserTab, css, wait }
import ./playing {
  build_ice_house, drag, draw_road, open_paused, open_planning, open_with, point_at, press_all,
  press_on_map, tap, touch, use_tool,
}
import ./reading { advice, new_roads, planned_orders, saved_world, silver }
import ./rules/building { Order }
import ./rules/helpers
import ./rules/hexes
import ./rules/opening
import ./rules/saves
import ./rules/world { World }
import ./viewing { brightness, color_at, draw, middle_of, pixel }

with test_tabs

const old_dome = pixel(259, 298)

test "Clear on the old ice house's dome takes the ice house and no road, on a phone too" {
  set_time_limit(5m)
  (width, height, x, y) = each((1060, 652, 259.0, 298.0), (390, 800, 221.0, 371.0))
  tab = open_paused()
  tab.resize(width, height)
  wait(500ms)
  tab.click("Clear")
  touch(tab, x, y)
  land = saved_world(tab).land
  expect silver(tab) == 424 and not land.works.has(opening.old_ice_house)
  expect land.roads == opening.old_land().roads
}

test "Clear on the sand beside the dome takes the roads there" {
  set_time_limit(5m)
  tab = open_paused()
  tab.click("Clear")
  tap(tab, pixel(228, 290))
  (land, old_land) = (saved_world(tab).land, opening.old_land())
  expect silver(tab) == 344 and land.works == old_land.works
  expect land.roads.size == old_land.roads.size - 3 and not land.is_paved(hexes.at(5, 5))
}

test "a pond's water and a grove's leaves can't be built on, and can be cleared" {
  set_time_limit(5m)
  tab = open_paused()
  for (tool, point) in [("Pond", pixel(132, 337)), ("Palms", pixel(682, 450))] {
    tab.click(tool)
    tap(tab, point)
    expect tab.has_text(css(".toast"), "Something stands there already.") and silver(tab) == 344
    wait(4s)
  }

  tab.click("Clear")
  for point in [pixel(320, 200), pixel(240, 388), pixel(682, 450)] { tap(tab, point) }
  expect not saved_world(tab).land.works.any((_, work) => work == :palms)
  for point in [pixel(132, 337), pixel(165, 179), pixel(150, 243)] { tap(tab, point) }
  expect silver(tab) == 494 and tab.count(css(".toast")) == 0

  tap(tab, pixel(152, 435))
  expect tab.has_text(css(".toast"), "The ice makers won't give up their last pond.")
  land = saved_world(tab).land
  expect land.works.keys().sorted() == [opening.old_ice_house, hexes.at(3, 10)]
  expect land.roads == opening.old_land().roads
}

test "in a plan, a dome means its ice house, even one that's to be cleared or is only a ghost" {
  set_time_limit(5m)
  ghost_dome = middle_of(12, 11) - vec2(0, 0.9)
  tab = open_planning()
  tab.click("Clear")
  tap(tab, old_dome)
  expect tab.texts(css(".plan h2")) == ["1 step costs −80 silver"]
  expect planned_orders(tab) == helpers.clear(6, 6)

  tab.click("Palms")
  tap(tab, old_dome)
  expect planned_orders(tab)[1..] == helpers.build(:palms, 6, 6)

  build_ice_house(tab)
  point_at(tab, ghost_dome)
  expect advice(tab) == "Something stands there already."

  // A plan that's put aside isn't drawn, which leaves the salt.
  tab.press("b")
  expect advice(tab) == "Nothing will stand on that ground."
}

test "a road to or from a dome ends at its ice house" {
  set_time_limit(5m)
  (from, to) = each((middle_of(8, 6), old_dome), (old_dome, middle_of(8, 6)))
  tab = open_paused()
  drag(tab, from, to, moves: each(1, 12))
  expect advice(tab) == "This road costs 12 silver."
  tab.pointer_up()
  expect silver(tab) == 332
  expect new_roads(tab).sorted_by(it => it.from).map(it => Order.pave(it)) == helpers.road(6, 6, 8)
}

test "a road that only passes over a grove's leaves isn't bent" {
  set_time_limit(5m)
  tab = open_paused()
  drag(tab, middle_of(14, 10), middle_of(17, 10) + vec2(0.3, -0.3), moves: 20)
  tab.pointer_up()
  expect new_roads(tab).map(it => Order.pave(it)) == helpers.road(10, 14, 17)
}

// Whether the new roads are one line between these two cells, with no break and no branch.
fn joins(tab: BrowserTab, from: (Int, Int), to: (Int, Int)) -> Bool {
  var roads = new_roads(tab), at = hexes.at(from.0, from.1)
  while roads.find_where(road => road.touches(at)) is some(k) {
    road = roads.remove(k)
    at = if road.from == at { road.to } else { road.from }
  }

  roads.is_empty() and at == hexes.at(to.0, to.1)
}

test "a road to Qaleh's keep ends at its bazaar, for the price that was shown" {
  set_time_limit(5m)
  tab = open_paused()
  drag(tab, middle_of(12, 3), pixel(698, 145), moves: each(1, 8, 40))
  expect advice(tab) == "This road costs 24 silver."
  tab.pointer_up()
  expect silver(tab) == 320 and joins(tab, (12, 3), (16, 2))
}

test "a road to or from the city's dome, or to Anar's houses, joins the bazaar" {
  set_time_limit(5m)
  (from, to, far_end, bazaar) = each(
    (middle_of(19, 4), pixel(938, 300), (19, 4), (22, 8)),
    (pixel(938, 300), middle_of(19, 4), (19, 4), (22, 8)),
    (middle_of(12, 11), pixel(396, 473), (12, 11), (8, 12)),
  )
  tab = open_paused()
  drag(tab, from, to, moves: 12)
  shown = advice(tab)
  tab.pointer_up()
  expect joins(tab, far_end, bazaar)
  expect shown == "This road costs {344 - saved_world(tab).silver} silver."
}

test "a road from one town's buildings to another's joins the two bazaars" {
  set_time_limit(5m)
  tab = open_paused()
  drag(tab, pixel(698, 145), pixel(938, 300))
  expect advice(tab) == "This road costs 54 silver."
  tab.pointer_up()
  expect silver(tab) == 290 and new_roads(tab).size == 9 and joins(tab, (16, 2), (22, 8))
}

test "a road stops before a cliff, but goes round it to a dome" {
  set_time_limit(5m)
  tab = open_paused()
  draw_road(tab, 3, 18, 22)
  expect silver(tab) == 338 and joins(tab, (18, 3), (19, 3))
  use_tool(tab, "Ice house", 22, 3)
  expect silver(tab) == 178

  tab.click("Road")
  drag(tab, middle_of(18, 3), pixel(920, 204))
  expect advice(tab) == "This road costs 24 silver."
  tab.pointer_up()
  expect silver(tab) == 154 and joins(tab, (18, 3), (22, 3))
}

test "under a still mouse, the ring and the advice keep up with what a tap would act on" {
  set_time_limit(12m)
  rings = [middle_of(6, 6) + vec2(0.44, 0), middle_of(5, 5) - vec2(0.44, 0)]
  tab = open_paused()
  tab.click("Clear")
  point_at(tab, old_dome)
  draw(tab)
  expect rings.map(point => brightness(color_at(tab, point)) > 240) == [true, false]
  tab.pointer_down()
  tab.pointer_up()
  draw(tab)
  expect rings.map(point => brightness(color_at(tab, point)) > 240) == [false, true]

  tab.click("Look")
  point_at(tab, pixel(132, 337))
  expect advice(tab).starts_with("Ice pond")
  press_on_map(tab, "+ ".repeat(12))
  expect advice(tab).starts_with("Salt flat")
}

test "the keyboard's cursor keeps to a cell that's behind a grove" {
  set_time_limit(5m)
  tab = open_paused()
  tab.click("Look")
  point_at(tab, middle_of(17, 10) - vec2(0.15, 0))
  expect advice(tab).starts_with("Palms")
  press_on_map(tab, "up right")
  expect advice(tab).starts_with("Open sand")
  press_all(tab, "4 enter")
  expect saved_world(tab).land.has(:ice_house, hexes.at(17, 10))
}

fn has_the_ice_house_to_itself(world: World) -> Bool {
  nearby =
    world.ledger.caravans.filter(it => hexes.distance(it.journey.cell, opening.old_ice_house) <= 2)
  nearby.size == 1 and nearby[0].journey.is_in_ice_house()
}

test "a tap on a dome picks out the caravan that rests there" {
  set_time_limit(5m)
  var world = opening.new_world()
  while not has_the_ice_house_to_itself(world) { world.pass_hour() }
  tab = open_with(saves.write(world))
  wait(500ms)
  tap(tab, pixel(260, 279))
  wait(500ms)
  expect tab.has_text(css(".doing"), "in an ice house")
}
