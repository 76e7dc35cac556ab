// What's drawn: the land, the sky and the caravans.
import shading { vec2 }
import test_tabs { BrowserTab, css, wait }
import ./playing { open_game, open_paused }
import ./rules/opening
import ./scene/art/figure { Figure }
import ./scene/herd { Herd }
import ./scene/layout
import ./scene/tracks
import ./viewing {
  brightness, color_at, colors_around, draw, driver_of, is_blue, is_green, is_ice, is_sandy,
  longest_on_the_move, middle_of,
}

with test_tabs

// ## The land and the sky

test "there's sand, salt, sea and sky, and then night falls on them" {
  set_time_limit(12m)
  tab = open_game()
  draw(tab)
  (sand, salt) = (color_at(tab, middle_of(13, 4)), color_at(tab, middle_of(14, 7)))
  expect is_sandy(sand) and salt.b > sand.b + 30
  expect is_blue(color_at(tab, middle_of(25, 11)))
  expect is_blue(color_at(tab, vec2(12, -2.8)))

  wait(9s)
  draw(tab)
  dark_sand = color_at(tab, middle_of(13, 4))
  expect dark_sand.b > dark_sand.r and brightness(dark_sand) * 3 < brightness(sand) * 2
  expect brightness(color_at(tab, vec2(12, -2.8))) < 80
}

test "mountains have snow on them, and red cliffs cast a shadow" {
  set_time_limit(12m)
  tab = open_game()
  draw(tab)
  expect colors_around(tab, middle_of(1, 3), 3).any(it => brightness(it) > 190 and it.b > 190)
  cliff = color_at(tab, middle_of(20, 3) - vec2(0, 0.15))
  expect cliff.r > cliff.g + 50 and cliff.b < 90

  // It's late afternoon, so the sun is on the right.
  left = color_at(tab, middle_of(20, 3) + vec2(-0.6, 0.45))
  right = color_at(tab, middle_of(20, 3) + vec2(0.6, 0.45))
  expect brightness(left) + 20 < brightness(right)
}

test "a hot wind turns the horizon to dust" {
  set_time_limit(12m)
  tab = open_game()
  tab.click("Hurry")
  wait(21s)
  tab.click("Play")
  draw(tab)
  expect tab.texts(css(".weather")) == ["Hot wind. Tomorrow: clear."]
  expect is_sandy(color_at(tab, vec2(24, -0.6)))
}

test "the old road is drawn, and the wettest stretch has a green verge" {
  set_time_limit(12m)
  tab = open_game()
  draw(tab)
  on_road = middle_of(5, 7).mix(middle_of(6, 6), 0.4)
  expect color_at(tab, on_road).b > color_at(tab, on_road + vec2(0.5, 0.2)).b + 20

  water = opening.new_world().verges.water
  wettest = water.keys().max_by(stretch => water.get(stretch) else 0) else panic("nothing dripped")
  expect colors_around(tab, layout.center(wettest.from).mix(layout.center(wettest.to), 0.5), 3)
      .count(is_green)
    >= 5
  expect not colors_around(tab, middle_of(22, 11)).any(is_green)
}

test "the old ice house and the old palms stand on the road" {
  set_time_limit(12m)
  tab = open_game()
  draw(tab)
  expect brightness(color_at(tab, middle_of(6, 6) - vec2(0, 0.3))) < 70
  expect colors_around(tab, middle_of(16, 11) - vec2(0, 0.8)).count(is_green) >= 8
}

test "ponds freeze overnight, and the city lights its lamps" {
  set_time_limit(12m)
  tab = open_game()
  basin = middle_of(3, 4) - vec2(0, 0.44)
  draw(tab)
  expect is_blue(color_at(tab, basin)) and not is_ice(color_at(tab, basin))
  dome = color_at(tab, middle_of(22, 8) + vec2(0.95, -2.2))
  expect dome.g > dome.r + 30

  wait(14s)
  draw(tab)
  expect is_ice(color_at(tab, basin))
  porch = color_at(tab, middle_of(22, 8) + vec2(0.95, -1.35))
  expect porch.r > 240 and porch.b < 180
}

// ## The caravans

test "a caravan's blue blocks are where the rules have it, and travel with it" {
  set_time_limit(12m)
  var world = opening.new_world()
  first = driver_of(longest_on_the_move(world), world) - vec2(0.7, 0.35)
  for _ in 0..8 { world.pass_hour() }
  later = driver_of(longest_on_the_move(world), world) - vec2(0.4, 0.35)

  tab = open_game()
  draw(tab)
  expect colors_around(tab, first).any(is_ice) and not colors_around(tab, later).any(is_ice)
  wait(9500ms)
  draw(tab)
  expect colors_around(tab, later).any(is_ice)
}

// How many pixels of ice there are, in a line up through a standing camel's load.
fn height_of_block(tab: BrowserTab, camel: Figure) -> Int {
  List
    .filled_by(17, k => camel.foot - vec2(0.045 * camel.heading, 0.28 + F32(k) * 0.025))
    .count(point => is_ice(color_at(tab, point)))
}

test "a block that has come far is drawn smaller than a fresh one" {
  set_time_limit(12m)
  world = opening.new_world()
  var herd = Herd()
  for _ in 0..20 {
    herd.step(world.ledger.caravans, tracks.waypoints(world.land), 0, 0.2)
  }

  camels = herd.figures()
    .filter(it => it.kind == :camel and it.pose.crouch == 0 and it.foot.x > 5)
    .sorted_by(it => it.amount)

  tab = open_paused()
  draw(tab)
  (far, fresh) = (height_of_block(tab, camels[0]), height_of_block(tab, camels[camels.size - 1]))
  expect far >= 2 and fresh >= far + 3
}

test "at noon, drips lie on the ground under the camels that rest at a pond" {
  set_time_limit(12m)
  tab = open_game()
  wait(23s)

  // A drip is small and brief, so this takes finer pixels and more frames.
  tab.resize(1060, 652, pixel_ratio: 2.0)
  tab.set_frame_rate(30)
  wait(2s)
  tab.set_frame_rate(4)
  draw(tab)
  underfoot = List.filled_by(40, k => middle_of(3, 4) + vec2(F32(k) * 0.04 - 0.8, 0.22))
  colors = underfoot.map(point => color_at(tab, point))
  expect colors.any(color => is_blue(color) and color.g > color.r)
}
