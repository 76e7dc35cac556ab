import shading { vec2 }
import test_tabs { TestColor, becomes_true, css, wait }
import ../playing { open_game, open_with }
import ../reading { clock, clock_and_silver, silver }
import ../rules/opening
import ../rules/saves
import ../viewing { color_at, draw, middle_of }

with test_tabs

// An awning is blue or red between its white stripes.
fn is_striped(color: TestColor) -> Bool { color.b > color.r or color.r > color.g + 90 }

test "the city announces its first milestone, and puts up its stalls" {
  set_time_limit(12m)
  tab = open_game()
  awning = List.filled_by(5, k => middle_of(22, 8) + vec2(1.05 + F32(k) * 0.025, 0.41))
  draw(tab)
  bought = opening.new_world().demand(:city).bought / 1000
  expect tab.texts(css(".goal p")) == ["The city has had {bought.with_commas()} kg of 2,000 kg."]
  expect tab.texts(css(".goal small")) == ["Try a plan before you build."]
  expect not awning.any(point => is_striped(color_at(tab, point)))

  tab.click("Hurry")
  for _ in 0..60 {
    if tab.count(css(".toast")) == 0 { wait(2s) }
  }

  expect tab.has_text(css(".toast"), "It sends you 60 silver.")
  expect tab.texts(css(".goal h2")) == ["Gardens by the gate"]
  for _ in 0..40 {
    if not tab.has_text(css(".clock"), "12:00") { wait(250ms) }
  }

  tab.click("Pause")
  draw(tab)
  expect awning.any(point => is_striped(color_at(tab, point)))
}

test "after the last milestone, the goal only counts the city's ice" {
  set_time_limit(5m)
  var world = opening.new_world()
  for _ in 0..165 * 24 - 8 { world.pass_hour() }
  tab = open_with(saves.write(world))
  expect clock_and_silver(tab) == ("Day 166, 08:00", 11_644)
  expect tab.texts(css(".goal h2, .goal p"))
    == ["The feast of ice", "The city has had 39,825 kg of 40,000 kg."]

  tab.click("Play")
  expect becomes_true(2s, () => clock(tab) == "Day 166, 09:00")
  expect silver(tab) == 12_210
  expect tab.is_visible(
    "The city raises two towers in the ice makers' honor. It sends you 500 silver."
  )
  expect tab.texts(css(".goal h2, .goal p"))
    == ["The city is never without ice", "It has had 40,164 kg."]
}
