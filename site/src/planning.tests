import test_tabs { BrowserTab, css, open_tab, wait }
import ./playing {
  build_ice_house, clock_and_silver, draw_road, game_key, mark_key, open_planning, open_with,
  saved_world, use_tool,
}
import ./rules/helpers
import ./rules/hexes
import ./rules/opening
import ./rules/saves
import ./viewing { middle_of, open_game, point_at, tap }

with test_tabs

// This is empty while the plan is closed.
fn heading(tab: BrowserTab) -> Text { tab.texts(css(".plan h2")).join("") }

fn is_waiting(tab: BrowserTab) -> Bool { tab.is_visible("waiting") }

fn prices(tab: BrowserTab) -> List<Text> { tab.texts(css(".toolbar button small")) }

test "the clock waits for the plan, which changes nothing until it's built" {
  set_time_limit(5m)
  tab = open_planning()
  expect heading(tab) == "Your plan is empty" and tab.is_disabled("Build it")
  build_ice_house(tab)
  tab.click("Hurry")
  wait(2s)
  expect heading(tab) == "1 step costs 160 silver"
    and clock_and_silver(tab) == ["Day 1, 16:00", "344"]
  expect saves.write(saved_world(tab)) == saves.write(opening.new_world())

  tab.click("Build it")
  var by_hand = opening.new_world()
  expect by_hand.obey(:build(:ice_house, hexes.at(12, 11))) is none
  expect tab.stored(:local, game_key) == saves.write(by_hand)
  expect heading(tab) == "" and not is_waiting(tab) and clock_and_silver(tab)[1] == "184"
  wait(500ms)
  expect clock_and_silver(tab)[0] == "Day 1, 17:00"
}

test "steps are priced and refused by the plan's land, and too little silver builds none of them" {
  set_time_limit(5m)
  tab = open_planning()
  use_tool(tab, "Pond", 3, 3)
  expect heading(tab) == "1 step costs 200 silver" and prices(tab) == ["6", "40", "160", "300"]
  use_tool(tab, "Pond", 2, 8)
  expect prices(tab)[3] == "400" and tab.count(css(".too-dear")) == 0
  use_tool(tab, "Palms", 3, 3)
  reason = "Something stands there already."
  expect tab.texts(css(".advice")) == [reason] and tab.has_text(css(".toast"), reason)

  tab.click("Build it")
  expect tab.is_visible("You need 156 more silver.") and heading(tab) == "2 steps cost 500 silver"
  expect saves.write(saved_world(tab)) == saves.write(opening.new_world())

  tab.click("Put aside")
  expect prices(tab)[3] == "200" and clock_and_silver(tab)[1] == "344"
}

fn plan_three_works(tab: BrowserTab) {
  build_ice_house(tab)
  use_tool(tab, "Ice house", 7, 4)
  use_tool(tab, "Palms", 18, 5)
}

test "a refund that comes last is too late, and one that comes first pays for the rest" {
  set_time_limit(5m)
  tab = open_planning()
  plan_three_works(tab)
  use_tool(tab, "Clear", 6, 6)
  tab.click("Build it")
  expect tab.is_visible("You need 16 more silver.") and heading(tab) == "4 steps cost 280 silver"
  tab.click("Discard")
  expect heading(tab) == "" and not is_waiting(tab)
  expect tab.stored(:local, game_key) == saves.write(opening.new_world())

  tab.click("Plan")
  use_tool(tab, "Clear", 6, 6)
  expect heading(tab) == "1 step costs −80 silver"
  plan_three_works(tab)
  tab.click("Build it")
  expect heading(tab) == "" and clock_and_silver(tab)[1] == "64"
}

test "a plan that's put aside outlasts a reload, and drops what no longer fits" {
  set_time_limit(5m)
  dropped = "Part of your plan no longer fits, and was dropped."
  tab = open_planning()
  build_ice_house(tab)
  draw_road(tab, 5, 17, 20)
  use_tool(tab, "Clear", 6, 6)
  for button in ["Put aside", "Plan"] { tab.click(button) }
  expect heading(tab) == "3 steps cost 98 silver" and not tab.is_visible(dropped)

  tab.click("Put aside")
  use_tool(tab, "Palms", 12, 11)
  draw_road(tab, 5, 17, 18)
  use_tool(tab, "Clear", 6, 6)
  tab.reload()
  wait(500ms)
  expect heading(tab) == "" and is_waiting(tab) and clock_and_silver(tab)[1] == "398"
  tab.click("Plan")
  expect tab.is_visible(dropped) and heading(tab) == "1 step costs 12 silver"
  expect saves.read(tab.stored(:local, game_key) else "")?.plan.orders() == helpers.road(5, 18, 20)

  tab.click("Build it")
  expect clock_and_silver(tab)[1] == "386" and saved_world(tab).land.is_paved(hexes.at(6, 6))
}

test "a plan can't take the last pond, and drops the step that has since come to" {
  set_time_limit(5m)
  tab = open_planning()
  tab.click("Clear")
  for (column, row) in [(2, 7), (3, 4), (3, 10), (4, 2)] { tap(tab, middle_of(column, row)) }
  reason = "The ice makers won't give up their last pond."
  expect tab.texts(css(".advice")) == [reason] and tab.has_text(css(".toast"), reason)
  expect heading(tab) == "3 steps cost −150 silver"

  tab.click("Put aside")
  tap(tab, middle_of(4, 2))
  tab.click("Plan")
  expect tab.is_visible("Part of your plan no longer fits, and was dropped.")
  expect heading(tab) == "2 steps cost −100 silver"
  tab.click("Build it")
  expect clock_and_silver(tab)[1] == "494" and saved_world(tab).land.has(:pond, hexes.at(3, 10))
}

test "at night, a plan to fill in a pond is kept and forecast, and is built after sunrise" {
  set_time_limit(5m)
  night = playing.at_night()
  tab = open_with(saves.write(night, helpers.plan_of([helpers.clear(2, 7)], night)))
  tab.click("Plan")
  wait(500ms)
  use_tool(tab, "Clear", 3, 4)
  wait(50ms)
  expect heading(tab) == "2 steps cost −100 silver"
  expect tab.texts(css(".verdict p"))
    == ["This would earn nothing more.", "Nothing is unused.", "It can't be built until sunrise."]
  tab.click("Build it")
  expect tab.is_visible("A pond can't be filled in until its ice is loaded at sunrise.")
  expect heading(tab) == "2 steps cost −100 silver"
  expect saves.write(saved_world(tab)) == saves.write(night)

  tab.click("Put aside")
  playing.hurry_to(tab, "Day 2, 07:00")
  for button in ["Plan", "Build it"] { tab.click(button) }
  expect heading(tab) == "" and saved_world(tab).land.pond_count() == 2
}

const save_before_plans: Str = embed "golden/save_before_plans.json"

test "an older game has an empty plan, which a second tab takes over and Start over discards" {
  set_time_limit(5m)
  first = open_with(save_before_plans)
  wait(500ms)
  expect first.is_visible("Your game is as you left it.") and not is_waiting(first)
  first.click("Plan")
  expect heading(first) == "Your plan is empty" and clock_and_silver(first)[1] == "184"
  use_tool(first, "Palms", 18, 5)

  second = open_tab("/")
  expect is_waiting(second)
  for button in ["Plan", "Start over", "Keep playing"] { second.click(button) }
  expect heading(second) == "1 step costs 40 silver"
  for button in ["Start over", "Throw it away"] { second.click(button) }
  for _ in 0..2 {
    expect heading(second) == "" and not is_waiting(second)
    second.click("Plan")
    expect heading(second) == "Your plan is empty"
    second.reload()
  }

  first.click("Play here")
  expect heading(first) == "" and not is_waiting(first)
}

// The storage is full, so that Play here goes on with whatever the tab has kept.
test "a tab that has slept through another's opening can't change its plan, or build it" {
  set_time_limit(5m)
  tab = open_game()
  tab.click("Pause")
  tab.set_storage_full(true)
  tab.click("Plan")
  wait(500ms)
  build_ice_house(tab)
  for k, button in ["Undo", "Discard", "Build it", "the map"] {
    if button == "the map" { point_at(tab, middle_of(18, 5)) } else { tab.hover(button) }
    tab.pointer_down()
    tab.store(:local, mark_key, "mark {k}", is_heard: false)
    tab.pointer_up()
    tab.click("Play here")
    expect is_waiting(tab) and clock_and_silver(tab)[1] == "344"
    tab.click("Plan")
    expect heading(tab) == "1 step costs 160 silver"
  }
}

test "the keyboard alone can plan, undo and build, and a half-drawn road is never built" {
  set_time_limit(5m)
  tab = open_game()
  tab.press("p")
  wait(500ms)
  for key in "tab b up up up enter left left b enter escape".split(' ') { tab.press(key) }
  expect heading(tab) == "" and not is_waiting(tab) and clock_and_silver(tab)[1] == "344"

  for key in "b enter left left enter 4 enter 3 left enter".split(' ') { tab.press(key) }
  expect heading(tab).starts_with("3 steps")
  for key in "u b u b".split(' ') { tab.press(key) }
  expect heading(tab) == "2 steps cost 172 silver"

  for _ in 0..20 {
    if not tab.is_focused("Build it") { tab.press("tab") }
  }

  tab.press("enter")
  expect clock_and_silver(tab)[1] == "172" and tab.is_focused("Plan")
}
