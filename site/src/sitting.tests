import shading { vec2 }
import test_tabs { BrowserTab, css, open_tab, wait }
import ./playing {
  agree_to_start_over, build_ice_house, open_paused, open_with, press_all, press_on_map,
}
import ./reading { clock_and_silver, game_key, is_paused, silver }
import ./rules/helpers
import ./viewing {
  brightness, color_at, colors_around, draw, driver_of, is_ice, longest_on_the_move, middle_of,
}

with test_tabs

const dome = middle_of(12, 11) - vec2(0, 0.9)

// It's noon on day 4.
fn later_game() -> Text { saves.write(helpers.with_ice_house(hours_later: 68)) }

test "declining to start over changes nothing, and agreeing replaces the game and its save" {
  set_time_limit(5m)
  tab = open_with(later_game())
  tab.click("Start over")
  tab.click("Keep playing")
  wait(2s)
  expect clock_and_silver(tab) == ("Day 4, 12:00", 327) and is_paused(tab)
  expect tab.stored(:local, game_key) == later_game()

  agree_to_start_over(tab)
  expect tab.stored(:local, game_key) == saves.write(opening.new_world())
  for _ in 0..2 {
    expect clock_and_silver(tab) == ("Day 1, 16:00", 344)
    expect tab.texts(css(".accounts h2")) == ["8,100 kg of ice made"]
    tab.reload()
  }
}

test "starting over shows just what a first visit does, with the same view, tool and camels" {
  set_time_limit(12m)
  first_visit = open_paused(browser: "another")
  (words, sign) = (first_visit.screen(), first_visit.bounding_box(css(".sign.anar")))
  first_visit.close()

  tab = open_with(later_game())
  draw(tab)
  expect brightness(color_at(tab, dome)) < 200
  press_on_map(tab, "n 3 + + up")
  agree_to_start_over(tab)
  expect tab.attribute("Play", "aria-pressed") == "true"
  tab.click("Pause")
  draw(tab)
  expect tab.screen() == words and tab.bounding_box(css(".sign.anar")) == sign

  world = opening.new_world()
  driver = driver_of(longest_on_the_move(world), world)
  expect colors_around(tab, driver - vec2(0.7, 0.35)).any(is_ice)

  // The salt shows where the dome stood.
  expect brightness(color_at(tab, dome)) > 210
}

test "the keyboard can start over, and the clock waits for its answer" {
  set_time_limit(5m)
  tab = open_paused()
  build_ice_house(tab)
  tab.focus("Hurry")
  press_all(tab, "f tab enter")
  wait(3s)
  tab.press("escape")
  expect clock_and_silver(tab) == ("Day 1, 16:00", 184)
  expect tab.attribute("Hurry", "aria-pressed") == "true"

  // The safe answer has the focus, so pressing Enter twice loses nothing.
  press_all(tab, "enter enter")
  expect silver(tab) == 184
  press_all(tab, "enter tab enter")
  expect clock_and_silver(tab) == ("Day 1, 16:00", 344)
}

test "a game that's thrown away while the storage is full doesn't come back" {
  set_time_limit(5m)
  tab = open_with(later_game())
  tab.set_storage_full(true)
  agree_to_start_over(tab)
  expect tab.is_visible("This game isn't being saved.")
  tab.reload()
  expect clock_and_silver(tab) == ("Day 1, 16:00", 344)
}

test "a tab that loses the game drops its question about starting over" {
  set_time_limit(5m)
  first = open_tab("/")
  first.store(:local, game_key, later_game())
  first.click("Start over")
  expect first.is_visible("Throw this game away?")
  second = open_tab("/")
  wait(500ms)
  expect first.texts(css("dialog button")) == ["Play here"]
  first.click("Play here")
  expect first.count(css("dialog")) == 0 and clock_and_silver(first) == ("Day 4, 12:00", 327)
  expect second.stored(:local, game_key) == later_game()
}
