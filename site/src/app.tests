import test_tabs { css, open_tab, wait }
import ./playing { open_game, open_paused, press_on_map }
import ./reading { clock, is_paused }
import ./rules/opening
import ./viewing { brightness, color_at, draw, middle_of }

with test_tabs

test "a browser with no GPU is told so" {
  set_time_limit(5m)
  tab = open_tab("/")
  wait(1s)
  expect tab.is_visible("This page needs WebGPU.")
}

test "the keys zoom in on the salt, and the picture comes back after the GPU is lost" {
  set_time_limit(12m)
  tab = open_game()
  wait(500ms)
  press_on_map(tab, "+ ".repeat(12))
  tab.lose_gpu(missing_for: 1s)
  wait(5s)
  draw(tab)
  (west, east) = (color_at(tab, middle_of(1, 7)), color_at(tab, middle_of(25, 7)))
  expect brightness(west) > 90 and (west.r - east.r).abs() < 30 and (west.b - east.b).abs() < 30
}

test "the page gives the day, the prices and the accounts, as the rules have them" {
  set_time_limit(5m)
  tab = open_game()
  wait(500ms)
  expect clock(tab) == "Day 1, 16:00"
  expect tab.texts(css(".weather")) == ["Clear. Tomorrow: hard frost."]
  wait(10s)
  expect clock(tab) == "Day 2, 00:00"

  // In a week and a day, each of four ponds has had thirteen hours of each day's frost.
  made = 4 * 13 * (20 + 32 + 20 + 9 + 20 + 12 + 32 + 20)
  expect tab.texts(css(".accounts h2")) == ["{made.with_commas()} kg of ice made"]

  var world = opening.new_world()
  for _ in 0..8 { world.pass_hour() }
  parts = world.ledger.accounts().in_kilograms()
  expect tab.texts(css(".accounts dt")) == ["Stored", "Carried", "Sold", "Melted"]
  expect tab.texts(css(".accounts dd"))
    == [parts.stored, parts.carried, parts.sold, parts.melted].map(it => it.with_commas())

  price = 20 * 3_000_000 / (3_000_000 + world.demand(:city).glut)
  expect tab.texts(css(".sign strong")) == ["Anar", "Qaleh", "The Distant City"]
  expect tab.texts(css(".sign.city small")) == ["{price} silver per 100 kg"]
}

test "the game can be paused and hurried" {
  set_time_limit(5m)
  tab = open_paused()
  wait(5s)
  expect clock(tab) == "Day 1, 16:00"
  tab.click("Hurry")
  wait(3s)
  expect clock(tab) == "Day 2, 01:00"
}

test "F and P each turn their own speed on, or go back to Play" {
  set_time_limit(5m)
  tab = open_paused()
  for (key, speed) in [
    ("f", "Hurry"), ("f", "Play"), ("f", "Hurry"), ("p", "Pause"), ("p", "Play"),
  ] {
    tab.press(key)
    expect tab.attribute(css(".speeds [aria-pressed=true]"), "aria-label") == speed
  }
}

test "P goes on pausing while it's held down" {
  set_time_limit(5m)
  tab = open_game()
  tab.key_down("p")
  tab.key_repeat("p")
  expect is_paused(tab)
}
