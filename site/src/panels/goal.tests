import shading { vec2 }
import test_tabs { TestColor, css, wait }
import ../playing { open_game }
import ../rules/opening
import ../viewing { color_at, draw, middle_of }

with test_tabs

// An awning is blue or red between its white stripes.
fn is_striped(color: TestColor) -> Bool { color.b > color.r or color.r > color.g + 90 }

test "the city announces its first milestone, and puts up its stalls" {
  set_time_limit(12m)
  tab = open_game()
  awning = List.filled_by(5, k => middle_of(22, 8) + vec2(1.05 + F32(k) * 0.025, 0.41))
  draw(tab)
  bought = opening.new_world().demand(:city).bought / 1000
  expect tab.texts(css(".goal p")) == ["The city has had {bought.with_commas()} kg of 2,000 kg."]
  expect tab.texts(css(".goal small")) == ["Try a plan before you build."]
  expect not awning.any(point => is_striped(color_at(tab, point)))

  tab.click("Hurry")
  for _ in 0..60 {
    if tab.count(css(".toast")) == 0 { wait(2s) }
  }

  expect tab.has_text(css(".toast"), "It sends you 60 silver.")
  expect tab.texts(css(".goal h2")) == ["Gardens by the gate"]
  for _ in 0..40 {
    if not tab.has_text(css(".clock"), "12:00") { wait(250ms) }
  }

  tab.click("Pause")
  draw(tab)
  expect awning.any(point => is_striped(color_at(tab, point)))
}
