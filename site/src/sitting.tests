import shading { vec2 }
import test_tabs { BrowserTab, css, open_tab, wait }
import ./playing { build_ice_house, clock_and_silver, game_key, is_paused, open_paused, open_with }
import ./rules/hexes
import ./viewing { brightness, color_at, colors_around, draw, middle_of, open_game }

with test_tabs

const dome = middle_of(12, 11) - vec2(0, 0.9)

// An ice house was built at (12, 11), and it's now noon on day 4.
fn later_game() -> Text {
  var world = opening.new_world()
  expect world.obey(:build(:ice_house, hexes.at(12, 11))) is none
  for _ in 0..68 { world.pass_hour() }
  saves.write(world)
}

fn agree_to_start_over(tab: BrowserTab) {
  tab.click("Start over")
  tab.click("Throw it away")
}

test "declining to start over changes nothing, and agreeing replaces the game and its save" {
  set_time_limit(5m)
  tab = open_with(later_game())
  tab.click("Start over")
  tab.click("Keep playing")
  wait(2s)
  expect clock_and_silver(tab) == ["Day 4, 12:00", "327"] and is_paused(tab)
  expect tab.stored(:local, game_key) == later_game()

  agree_to_start_over(tab)
  expect tab.stored(:local, game_key) == saves.write(opening.new_world())
  for _ in 0..2 {
    expect clock_and_silver(tab) == ["Day 1, 16:00", "344"]
    expect tab.texts(css(".accounts h2")) == ["8,100 kg of ice made"]
    tab.reload()
  }
}

test "starting over shows just what a first visit does, with the same view, tool and camels" {
  set_time_limit(12m)
  first_visit = open_game(browser: "another")
  first_visit.click("Pause")
  wait(500ms)
  (words, sign) = (first_visit.screen(), first_visit.bounding_box(css(".sign.anar")))
  first_visit.close()

  tab = open_with(later_game())
  draw(tab)
  expect brightness(color_at(tab, dome)) < 200
  for key in ["n", "3", "+", "+", "up"] { tab.press_in(css("canvas"), key) }
  agree_to_start_over(tab)
  expect tab.attribute("Play", "aria-pressed") == "true"
  tab.click("Pause")
  draw(tab)
  expect tab.screen() == words and tab.bounding_box(css(".sign.anar")) == sign

  world = opening.new_world()
  driver = viewing.driver_of(viewing.longest_on_the_move(world), world)
  expect colors_around(tab, driver - vec2(0.7, 0.35)).any(viewing.is_ice)

  // The salt shows where the dome stood.
  expect brightness(color_at(tab, dome)) > 210
}

test "the keyboard can start over, and the clock waits for its answer" {
  set_time_limit(5m)
  tab = open_paused()
  build_ice_house(tab)
  tab.focus("Hurry")
  for key in ["f", "tab", "enter"] { tab.press(key) }
  wait(3s)
  tab.press("escape")
  expect clock_and_silver(tab) == ["Day 1, 16:00", "184"]
  expect tab.attribute("Hurry", "aria-pressed") == "true"

  // The safe answer has the focus, so pressing Enter twice loses nothing.
  for key in ["enter", "enter"] { tab.press(key) }
  expect clock_and_silver(tab)[1] == "184"
  for key in ["enter", "tab", "enter"] { tab.press(key) }
  expect clock_and_silver(tab) == ["Day 1, 16:00", "344"]
}

test "a game that's thrown away while the storage is full doesn't come back" {
  set_time_limit(5m)
  tab = open_with(later_game())
  tab.set_storage_full(true)
  agree_to_start_over(tab)
  expect tab.is_visible("This game isn't being saved.")
  tab.reload()
  expect clock_and_silver(tab) == ["Day 1, 16:00", "344"]
}

test "a tab that loses the game drops its question about starting over" {
  set_time_limit(5m)
  first = open_tab("/")
  first.store(:local, game_key, later_game())
  first.click("Start over")
  expect first.is_visible("Throw this game away?")
  second = open_tab("/")
  wait(500ms)
  expect first.texts(css("dialog button")) == ["Play here"]
  first.click("Play here")
  expect first.count(css("dialog")) == 0 and clock_and_silver(first) == ["Day 4, 12:00", "327"]
  expect second.stored(:local, game_key) == later_game()
}
