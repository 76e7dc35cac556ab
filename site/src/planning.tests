import test_tabs { BrowserTab, becomes_true, css, open_tab, wait }
import ./playing {
  agree_to_start_over, build_ice_house, draw_road, hurry_to, open_game, open_paused, open_planning,
  open_with, point_at, press_all, tap, use_tool,
}
import ./reading {
  advice, clock, clock_and_silver, game_key, mark_key, planned_orders, prices, saved_world, silver,
}
import ./rules/helpers
import ./rules/hexes
import ./rules/opening
import ./rules/saves
import ./viewing { middle_of }

with test_tabs

// This is empty while the plan is closed.
fn heading(tab: BrowserTab) -> Text { tab.texts(css(".plan h2")).join("") }

fn is_waiting(tab: BrowserTab) -> Bool { tab.is_visible("waiting") }

test "README's first ice house goes as it says" {
  set_time_limit(5m)
  tab = open_game()
  tab.press("p")
  expect clock_and_silver(tab) == ("Day 1, 16:00", 344)
  tab.click("Plan")
  wait(500ms)
  sales = css(".forecast tbody tr:last-child td")
  expect tab.texts(sales) == ["Sales, silver", "1,845"]

  build_ice_house(tab)
  wait(500ms)
  expect heading(tab) == "1 step costs 160 silver"
  expect tab.is_visible("It pays for itself in about 21 days.") and tab.texts(sales)[2] == "2,063"
  tab.click("Build it")
  expect silver(tab) == 184

  tab.press("p")
  expect becomes_true(30s, () => saved_world(tab).ledger.caravans.any(it => {
    it.journey.is_in_ice_house() and it.journey.cell == hexes.at(12, 11)
  }))
}

test "the clock waits for the plan, which changes nothing until it's built" {
  set_time_limit(5m)
  tab = open_planning()
  expect heading(tab) == "Your plan is empty" and tab.is_disabled("Build it")
  build_ice_house(tab)
  tab.click("Hurry")
  wait(2s)
  expect heading(tab) == "1 step costs 160 silver"
    and clock_and_silver(tab) == ("Day 1, 16:00", 344)
  expect saves.write(saved_world(tab)) == saves.write(opening.new_world())

  tab.click("Build it")
  expect tab.stored(:local, game_key) == saves.write(helpers.with_ice_house())
  expect heading(tab) == "" and not is_waiting(tab) and silver(tab) == 184
  wait(500ms)
  expect clock(tab) == "Day 1, 17:00"
}

test "steps are priced and refused by the plan's land, and too little silver builds none of them" {
  set_time_limit(5m)
  tab = open_planning()
  use_tool(tab, "Pond", 3, 3)
  expect heading(tab) == "1 step costs 200 silver" and prices(tab) == ["6", "40", "160", "300"]
  use_tool(tab, "Pond", 2, 8)
  expect prices(tab)[3] == "400" and tab.count(css(".too-dear")) == 0
  use_tool(tab, "Palms", 3, 3)
  reason = "Something stands there already."
  expect advice(tab) == reason and tab.has_text(css(".toast"), reason)

  tab.click("Build it")
  expect tab.is_visible("You need 156 more silver.") and heading(tab) == "2 steps cost 500 silver"
  expect saves.write(saved_world(tab)) == saves.write(opening.new_world())

  tab.click("Put aside")
  expect prices(tab)[3] == "200" and silver(tab) == 344
}

fn plan_three_works(tab: BrowserTab) {
  build_ice_house(tab)
  use_tool(tab, "Ice house", 7, 4)
  use_tool(tab, "Palms", 18, 5)
}

test "a refund that comes last is too late, and one that comes first pays for the rest" {
  set_time_limit(5m)
  tab = open_planning()
  plan_three_works(tab)
  use_tool(tab, "Clear", 6, 6)
  tab.click("Build it")
  expect tab.is_visible("You need 16 more silver.") and heading(tab) == "4 steps cost 280 silver"
  tab.click("Discard")
  expect heading(tab) == "" and not is_waiting(tab)
  expect tab.stored(:local, game_key) == saves.write(opening.new_world())

  tab.click("Plan")
  use_tool(tab, "Clear", 6, 6)
  expect heading(tab) == "1 step costs −80 silver"
  plan_three_works(tab)
  tab.click("Build it")
  expect heading(tab) == "" and silver(tab) == 64
}

test "a plan that's put aside outlasts a reload, and drops what no longer fits" {
  set_time_limit(5m)
  dropped = "Part of your plan no longer fits, and was dropped."
  tab = open_planning()
  build_ice_house(tab)
  draw_road(tab, 5, 17, 20)
  use_tool(tab, "Clear", 6, 6)
  for button in ["Put aside", "Plan"] { tab.click(button) }
  expect heading(tab) == "3 steps cost 98 silver" and not tab.is_visible(dropped)

  tab.click("Put aside")
  use_tool(tab, "Palms", 12, 11)
  draw_road(tab, 5, 17, 18)
  use_tool(tab, "Clear", 6, 6)
  tab.reload()
  wait(500ms)
  expect heading(tab) == "" and is_waiting(tab) and silver(tab) == 398
  tab.click("Plan")
  expect tab.is_visible(dropped) and heading(tab) == "1 step costs 12 silver"
  expect planned_orders(tab) == helpers.road(5, 18, 20)

  tab.click("Build it")
  expect silver(tab) == 386 and saved_world(tab).land.is_paved(hexes.at(6, 6))
}

test "a plan can't take the last pond, and drops the step that has since come to" {
  set_time_limit(5m)
  tab = open_planning()
  tab.click("Clear")
  for (column, row) in [(2, 7), (3, 4), (3, 10), (4, 2)] { tap(tab, middle_of(column, row)) }
  reason = "The ice makers won't give up their last pond."
  expect advice(tab) == reason and tab.has_text(css(".toast"), reason)
  expect heading(tab) == "3 steps cost −150 silver"

  tab.click("Put aside")
  tap(tab, middle_of(4, 2))
  tab.click("Plan")
  expect tab.is_visible("Part of your plan no longer fits, and was dropped.")
  expect heading(tab) == "2 steps cost −100 silver"
  tab.click("Build it")
  expect silver(tab) == 494 and saved_world(tab).land.has(:pond, hexes.at(3, 10))
}

test "at night, a plan to fill in a pond is kept and forecast, and is built after sunrise" {
  set_time_limit(5m)
  night = helpers.at_night()
  tab = open_with(saves.write(night, helpers.plan_of([helpers.clear(2, 7)], night)))
  tab.click("Plan")
  wait(500ms)
  use_tool(tab, "Clear", 3, 4)
  wait(50ms)
  expect heading(tab) == "2 steps cost −100 silver"
  expect tab.texts(css(".verdict p"))
    == ["This would earn nothing more.", "Nothing is unused.", "It can't be built until sunrise."]
  tab.click("Build it")
  expect tab.is_visible("A pond can't be filled in until its ice is loaded at sunrise.")
  expect heading(tab) == "2 steps cost −100 silver"
  expect saves.write(saved_world(tab)) == saves.write(night)

  tab.click("Put aside")
  hurry_to(tab, "Day 2, 07:00")
  for button in ["Plan", "Build it"] { tab.click(button) }
  expect heading(tab) == "" and saved_world(tab).land.pond_count() == 2
}

test "an older game has an empty plan, which a second tab takes over and Start over discards" {
  set_time_limit(5m)
  first = open_with(helpers.save_before_plans)
  wait(500ms)
  expect first.is_visible("Your game is as you left it.") and not is_waiting(first)
  first.click("Plan")
  expect heading(first) == "Your plan is empty" and silver(first) == 184
  use_tool(first, "Palms", 18, 5)

  second = open_tab("/")
  expect is_waiting(second)
  for button in ["Plan", "Start over", "Keep playing"] { second.click(button) }
  expect heading(second) == "1 step costs 40 silver"
  agree_to_start_over(second)
  for _ in 0..2 {
    expect heading(second) == "" and not is_waiting(second)
    second.click("Plan")
    expect heading(second) == "Your plan is empty"
    second.reload()
  }

  first.click("Play here")
  expect heading(first) == "" and not is_waiting(first)
}

// The storage is full, so that Play here goes on with whatever the tab has kept.
test "a tab that has slept through another's opening can't change its plan, or build it" {
  set_time_limit(5m)
  tab = open_paused()
  tab.set_storage_full(true)
  tab.click("Plan")
  wait(500ms)
  build_ice_house(tab)
  for k, button in ["Undo", "Discard", "Build it", "the map"] {
    if button == "the map" { point_at(tab, middle_of(18, 5)) } else { tab.hover(button) }
    tab.pointer_down()
    tab.store(:local, mark_key, "mark {k}", is_heard: false)
    tab.pointer_up()
    tab.click("Play here")
    expect is_waiting(tab) and silver(tab) == 344
    tab.click("Plan")
    expect heading(tab) == "1 step costs 160 silver"
  }
}

test "the keyboard alone can plan, undo and build, and a half-drawn road is never built" {
  set_time_limit(5m)
  tab = open_game()
  tab.press("p")
  wait(500ms)
  press_all(tab, "tab b up up up enter left left b enter escape")
  expect heading(tab) == "" and not is_waiting(tab) and silver(tab) == 344

  press_all(tab, "b enter left left enter 4 enter 3 left enter")
  expect heading(tab).starts_with("3 steps")
  press_all(tab, "u b u b")
  expect heading(tab) == "2 steps cost 172 silver"

  for _ in 0..20 {
    if not tab.is_focused("Build it") { tab.press("tab") }
  }

  tab.press("enter")
  expect silver(tab) == 172 and tab.is_focused("Plan")
}
