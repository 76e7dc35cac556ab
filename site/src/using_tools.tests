// What each tool does to the land and the silver, and what the toolbar says of it.
import shading { Vec2, vec2 }
import test_tabs { BrowserTab, css, wait }
import ./playing { build_ice_house, drag, open_game, open_paused, point_at, tap, use_tool }
import ./reading { advice, prices, silver }
import ./rules/hexes
import ./scene/layout
import ./viewing { brightness, color_at, draw, is_blue, is_sandy, middle_of, on_screen }

with test_tabs

// ## Roads

test "a road is shown while it's drawn, and is paid for and paved when the drag ends" {
  set_time_limit(12m)
  tab = open_paused()
  (before, on_the_way) = (silver(tab), middle_of(19, 5).mix(middle_of(20, 5), 0.5))
  drag(tab, middle_of(18, 5), middle_of(21, 5))
  draw(tab)
  expect tab.is_visible("This road costs 18 silver.") and silver(tab) == before
  expect brightness(color_at(tab, on_the_way)) == 255

  tab.pointer_up()
  draw(tab)
  expect silver(tab) == before - 18
  expect 255 > color_at(tab, on_the_way).b > color_at(tab, on_the_way - vec2(0, 0.5)).b + 25
}

test "a tap that slips over the edge of a cell paves no road" {
  set_time_limit(5m)
  tab = open_paused()
  (before, edge) = (silver(tab), middle_of(18, 5).mix(middle_of(19, 5), 0.5))
  drag(tab, edge - vec2(0.025, 0), edge + vec2(0.025, 0))
  tab.pointer_up()
  expect silver(tab) == before
}

fn slide(tab: BrowserTab, from: Vec2, to: Vec2) {
  (start, end) = (on_screen(from), on_screen(to))
  tab.finger_down(css("canvas"), start.0, start.1)
  tab.finger_move(css("canvas"), end.0, end.1)
}

test "of all that a finger does over each edge of a cell, only a finished drag paves it" {
  set_time_limit(12m)
  tab = open_paused()
  here = middle_of(18, 5)
  for neighbor in hexes.neighbors(hexes.at(18, 5)) {
    (before, there) = (silver(tab), layout.center(neighbor))
    slide(tab, here.mix(there, 0.46), here.mix(there, 0.54))
    tab.finger_up()
    expect silver(tab) == before

    slide(tab, here, there)
    tab.cancel_touch()
    expect silver(tab) == before

    slide(tab, here, there)
    tab.finger_down(css("canvas"), 300.0, 300.0, finger: 2)
    tab.finger_up()
    tab.finger_up(finger: 2)
    expect silver(tab) == before

    slide(tab, here, there)
    tab.finger_up()
    expect silver(tab) == before - 6
  }
}

// ## Works

test "an ice house is built where it's put, and can be cleared away" {
  set_time_limit(12m)
  tab = open_paused()
  (before, door) = (silver(tab), middle_of(19, 6) - vec2(0, 0.25))
  tab.click("Ice house")
  tap(tab, middle_of(12, 7))
  expect tab.has_text(css(".toast"), "Nothing will stand on that ground.") and silver(tab) == before
  tap(tab, middle_of(19, 6))
  draw(tab)
  expect silver(tab) == before - 160 and brightness(color_at(tab, door)) < 70

  tab.press("6")
  tap(tab, middle_of(19, 6))
  draw(tab)
  expect silver(tab) == before - 80 and is_sandy(color_at(tab, door))
}

test "a pond that's filled in leaves frost hollow and its road, and makes the next one cheaper" {
  set_time_limit(12m)
  (basin, on_road) = (middle_of(2, 7) - vec2(0, 0.44), middle_of(2, 7) + vec2(0.6, 0))
  tab = open_paused()
  tab.click("Clear")
  expect advice(tab) == "Take away palms, an ice house, a pond or a road."
  draw(tab)
  expect is_blue(color_at(tab, basin))
  paving = color_at(tab, on_road)

  tap(tab, middle_of(2, 7))
  expect silver(tab) == 394 and prices(tab)[3] == "100"
  tab.click("Look")
  point_at(tab, middle_of(2, 7))
  expect advice(tab) == "Frost hollow, green with meltwater."
  tab.click("Clear")
  draw(tab)
  expect not is_blue(color_at(tab, basin)) and color_at(tab, on_road) == paving

  for _ in 0..2 { tap(tab, middle_of(2, 7)) }
  draw(tab)
  expect silver(tab) == 394 and color_at(tab, on_road) != paving
  expect advice(tab) == "There's nothing there to clear."
}

test "palms under the cliffs are shown as refused before the tap, and cost nothing" {
  set_time_limit(12m)
  tab = open_paused()
  tab.click("Palms")
  point_at(tab, middle_of(11, 3))
  draw(tab)
  expect advice(tab) == "The cliffs shade that ground already."
  ring = color_at(tab, middle_of(11, 3) + vec2(0.44, 0))
  expect ring.r > 200 and ring.g < 100

  tap(tab, middle_of(11, 3))
  expect tab.has_text(css(".toast"), "The cliffs shade that ground already.") and silver(tab) == 344
}

// ## The toolbar

test "the toolbar has the prices, and palms are cheaper over a verge" {
  set_time_limit(5m)
  tab = open_game()
  wait(500ms)
  expect prices(tab) == ["6", "40", "160", "200"]
  tab.click("Look")
  point_at(tab, middle_of(13, 11))
  expect prices(tab) == ["6", "20", "160", "200"]
  expect tab.is_visible("Open sand, green with meltwater.")
}

fn dimmed(tab: BrowserTab) -> List<Text> { tab.texts(css(".too-dear span")) }

test "a tool is dimmed while it's too dear where the mouse is, unless the plan is open" {
  set_time_limit(5m)
  tab = open_paused()
  expect dimmed(tab) == []
  build_ice_house(tab)
  expect dimmed(tab) == ["Pond"]
  use_tool(tab, "Ice house", 7, 4)
  point_at(tab, middle_of(18, 5))
  expect silver(tab) == 24 and dimmed(tab) == ["Palms", "Ice house", "Pond"]
  point_at(tab, middle_of(13, 11))
  expect prices(tab)[1] == "20" and dimmed(tab) == ["Ice house", "Pond"]
  tab.click("Plan")
  expect dimmed(tab) == []
}
