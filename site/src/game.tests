import test_tabs { becomes_true, css, wait }
import ./playing {
  build_ice_house, draw_road, hurry_to, open_game, open_paused, open_with, point_at, tap, use_tool,
}
import ./reading {
  advice, clock, clock_and_silver, game_key, is_paused, new_roads, saved_world, silver,
}
import ./rules/helpers
import ./rules/hexes
import ./viewing { middle_of }

with test_tabs

test "an ice house outlasts a reload, which asks nothing, and the game comes back paused" {
  set_time_limit(5m)
  tab = open_paused()
  expect not tab.is_visible("Your game is as you left it.")
  build_ice_house(tab)
  tab.reload()
  wait(5s)
  expect tab.browser_messages() == [] and tab.is_visible("Your game is as you left it.")
  expect clock_and_silver(tab) == ("Day 1, 16:00", 184) and is_paused(tab)
  tab.click("Look")
  point_at(tab, middle_of(12, 11))
  expect tab.has_text(css(".advice"), "Ice house")

  tab.click("Play on")
  wait(1500ms)
  expect clock_and_silver(tab) == ("Day 1, 17:00", 184)
}

test "a pond that's filled in stays so after a reload, and the last one is refused" {
  set_time_limit(5m)
  tab = open_paused()
  use_tool(tab, "Clear", 2, 7)
  tab.reload()
  wait(500ms)
  expect tab.is_visible("Your game is as you left it.")
  expect clock_and_silver(tab) == ("Day 1, 16:00", 394) and saved_world(tab).land.pond_count() == 3

  tab.click("Clear")
  for (column, row) in [(3, 4), (3, 10), (4, 2)] { tap(tab, middle_of(column, row)) }
  expect tab.has_text(css(".toast"), "The ice makers won't give up their last pond.")
  expect silver(tab) == 494 and saved_world(tab).land.has(:pond, hexes.at(4, 2))
}

test "a pond with the night's ice on it is shown as refused before the tap, and stays" {
  set_time_limit(5m)
  text = saves.write(helpers.at_night())
  tab = open_with(text)
  wait(500ms)
  tab.click("Clear")
  point_at(tab, middle_of(2, 7))
  reason = "A pond can't be filled in until its ice is loaded at sunrise."
  expect advice(tab) == reason
  tap(tab, middle_of(2, 7))
  expect tab.has_text(css(".toast"), reason) and tab.stored(:local, game_key) == text
}

test "with two reloads and a week away, the game comes to just what it would have" {
  set_time_limit(12m)
  tab = open_paused()
  build_ice_house(tab)
  tab.reload()
  hurry_to(tab, "Day 2, 12:00")
  tab.close()
  wait(7 * 24h)

  again = open_game()
  expect clock(again) == "Day 2, 12:00"
  hurry_to(again, "Day 4, 12:00")
  expect clock_and_silver(again) == ("Day 4, 12:00", 327)
  expect again.texts(css(".accounts h2, .accounts dd, .goal p")) == [
    "11,536 kg of ice made",
    "1,447",
    "1,797",
    "3,502",
    "4,790",
    "The city has had 1,461 kg of 2,000 kg.",
  ]

  unbroken = helpers.with_ice_house(hours_later: 68)
  expect again.stored(:local, game_key) == saves.write(unbroken)
}

test "an order that's refused saves nothing, and a road that's too dear is refused whole" {
  set_time_limit(5m)
  too_poor = "There isn't enough silver for that yet."
  tab = open_paused()
  tab.click("Pond")
  tap(tab, middle_of(12, 11))
  expect tab.stored(:local, game_key) is none

  build_ice_house(tab)
  tap(tab, middle_of(7, 4))
  before = tab.stored(:local, game_key)
  draw_road(tab, 4, 8, 18)
  expect tab.is_visible(too_poor) and silver(tab) == 24
  expect tab.stored(:local, game_key) == before
  tab.reload()
  wait(500ms)
  expect silver(tab) == 24 and new_roads(tab) == []

  // Just enough will do, and then the same road is free.
  for _ in 0..2 {
    draw_road(tab, 4, 8, 12)
    expect silver(tab) == 0 and not tab.is_visible(too_poor)
    expect new_roads(tab).map(it => Order.pave(it)) == helpers.road(4, 8, 12)
  }

  tab.click("Plan")
  draw_road(tab, 4, 8, 18)
  expect tab.texts(css(".plan h2")) == ["1 step costs 36 silver"]
}

test "a milestone that has been paid is neither announced nor paid again" {
  set_time_limit(5m)
  var trade = opening.new_world(), before = ""
  while trade.demand(:city).bought < 2_000_000 {
    before = saves.write(trade)
    trade.pass_hour()
  }

  news = "The sherbet sellers have set up their stalls. It sends you 60 silver."
  tab = open_with(before)
  tab.click("Play")
  expect becomes_true(2s, () => tab.is_visible(news))
  tab.click("Pause")
  expect silver(tab) == trade.silver and tab.texts(css(".goal h2")) == ["Gardens by the gate"]

  tab.reload()
  wait(1s)
  expect silver(tab) == trade.silver and tab.texts(css(".goal h2")) == ["Gardens by the gate"]
  tab.click("Play")
  wait(1500ms)
  trade.pass_hour()
  expect not tab.is_visible(news) and tab.stored(:local, game_key) == saves.write(trade)
}

test "a save that's cut in half, or whose ice is a kilogram out, gives way to a new game" {
  set_time_limit(5m)
  text = saves.write(helpers.with_ice_house())
  tab = open_with(
    each(text.first_bytes(text.size / 2), text.replace(`"made":8100000`, `"made":8101000`))
  )
  expect tab.is_visible("The saved game couldn't be read, so this is a new one.")
  expect clock_and_silver(tab) == ("Day 1, 16:00", 344)
  wait(2s)
  expect saved_world(tab).hour == opening.first_hour + 1
}

test "while the storage is full, play goes on, the page says so, and a reload asks first" {
  set_time_limit(5m)
  tab = open_paused()
  tab.set_storage_full(true)
  build_ice_house(tab)
  expect clock_and_silver(tab) == ("Day 1, 16:00", 184)
  hurry_to(tab, "Day 1, 18:00")
  expect clock(tab) == "Day 1, 18:00"
  expect tab.is_visible("This game isn't being saved.")
  tab.reload()
  expect tab.browser_messages() == ["Leave site?"]
}

test "once a save succeeds, the warning goes and a reload asks nothing" {
  set_time_limit(5m)
  tab = open_paused()
  tab.set_storage_full(true)
  build_ice_house(tab)
  tab.set_storage_full(false)
  expect tab.is_visible("This game isn't being saved.")
  hurry_to(tab, "Day 1, 17:00")
  expect not tab.is_visible("This game isn't being saved.")
  tab.reload()
  expect tab.browser_messages() == [] and clock_and_silver(tab) == ("Day 1, 17:00", 184)
}

test "someone who has only watched can leave unasked, even if nothing is being saved" {
  set_time_limit(5m)
  tab = open_game()
  is_full = each(false, true)
  tab.set_storage_full(is_full)
  tab.click("Hurry")
  wait(3s)
  expect tab.is_visible("This game isn't being saved.") == is_full
  tab.reload()
  expect tab.browser_messages() == []
}
