import shading { vec2 }
import test_tabs { css, wait }
import ../playing { open_game, open_paused, tap }
import ../reading { clock }
import ../rules/hexes
import ../rules/opening
import ../scene/layout
import ../viewing { color_at, draw, driver_of, is_ice, longest_on_the_move }

with test_tabs

test "a tap on a caravan shows its load and its route, until the card is closed" {
  set_time_limit(12m)
  world = opening.new_world()
  caravan = longest_on_the_move(world)
  tab = open_paused()
  tap(tab, driver_of(caravan, world) - vec2(0.5, 0.2))
  draw(tab)
  expect tab.texts(css(".caravan h2")) == ["{caravan.ice / 1000} kg for The Distant City"]
  expect tab.has_text(css(".outlook"), "deliver {caravan.journey.choice.arriving / 1000} kg at")

  night_walk = caravan.journey.legs_ahead().last_where(
    leg => leg.stage == :reaching and leg.heat < 25 and 12 < hexes.column_of(leg.cell) < 16
  ) else panic("it doesn't walk there by night")
  expect is_ice(color_at(tab, layout.center(night_walk.cell)))
  tab.click("Close")
  draw(tab)
  expect not is_ice(color_at(tab, layout.center(night_walk.cell)))
    and tab.count(css(".caravan")) == 0
}

test "the card says what a resting caravan gains, and follows it when it joins another" {
  set_time_limit(5m)
  var world = opening.new_world()
  newest = copy world.ledger.caravans.last() else panic("there are no caravans")
  tab = open_game()
  wait(500ms)
  tab.press("p")
  for _ in world.ledger.caravans { tab.press("n") }
  wait(5s)
  gain = newest.journey.choice.arriving - newest.journey.choice.if_leaving
  expect tab.texts(css(".caravan h2")) == ["292 kg for The Distant City"]
  expect tab.has_text(css(".outlook"), "which is {gain} g more than if it left now.")

  for _ in 0..16 { world.pass_hour() }
  expect world.pass_hour().has(:combined(newest.id - 1, newest.id))
  keeper = world.ledger.caravans.first_where(it => it.id == newest.id - 1) else panic("it's gone")
  tab.press("p")
  wait(21_250ms)
  expect clock(tab) == "Day 2, 09:00"
  expect tab.texts(css(".caravan h2")) == ["{keeper.ice / 1000} kg for The Distant City"]
}

test "N shows each caravan in turn, and then the first again" {
  set_time_limit(5m)
  tab = open_paused()
  var cards = List<List<Text>>()
  for _ in 0..12 {
    tab.press("n")
    cards.push(tab.texts(css(".caravan h2, .doing")))
  }

  expect cards[0] == ["56 kg for The Distant City", "Walking by day, in the open."]
  expect cards[7] == ["292 kg for Anar", "Resting in the shade until 17:00."]
  expect cards[11] == cards[0]
}
