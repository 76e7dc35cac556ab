import shading { Vec2, vec2 }
import test_tabs { BoundingBox, BrowserTab, TestColor, css, open_blank_tab, open_tab, wait }
import ./camera { Camera }
import ./playing {
  agree_to_start_over, drag, open_game, open_paused, point_at, press_on_map, tap, touch,
}
import ./reading { advice, clock, game_key, is_paused, mark_key, prices, saved_world, silver }
import ./rules/blueprint { Blueprint }
import ./rules/helpers
import ./rules/hexes
import ./rules/opening
import ./rules/saves
import ./scene/art/figure { Figure }
import ./scene/herd { Herd }
import ./scene/layout
import ./scene/tracks
import ./viewing {
  brightness, color_at, colors_around, draw, driver_of, is_blue, is_green, is_ice, is_sandy,
  longest_on_the_move, middle_of, on_screen,
}

with test_tabs

test "a browser with no GPU is told so" {
  set_time_limit(5m)
  tab = open_tab("/")
  wait(1s)
  expect tab.is_visible("This page needs WebGPU.")
}

test "there's sand, salt, sea and sky, and then night falls on them" {
  set_time_limit(12m)
  tab = open_game()
  draw(tab)
  (sand, salt) = (color_at(tab, middle_of(13, 4)), color_at(tab, middle_of(14, 7)))
  expect is_sandy(sand) and salt.b > sand.b + 30
  expect is_blue(color_at(tab, middle_of(25, 11)))
  expect is_blue(color_at(tab, vec2(12, -2.8)))

  wait(9s)
  draw(tab)
  dark_sand = color_at(tab, middle_of(13, 4))
  expect dark_sand.b > dark_sand.r and brightness(dark_sand) * 3 < brightness(sand) * 2
  expect brightness(color_at(tab, vec2(12, -2.8))) < 80
}

test "the old road is drawn, and the wettest stretch has a green verge" {
  set_time_limit(12m)
  tab = open_game()
  draw(tab)
  on_road = middle_of(5, 7).mix(middle_of(6, 6), 0.4)
  expect color_at(tab, on_road).b > color_at(tab, on_road + vec2(0.5, 0.2)).b + 20

  water = opening.new_world().verges.water
  wettest = water.keys().max_by(stretch => water.get(stretch) else 0) else panic("nothing dripped")
  expect colors_around(tab, layout.center(wettest.from).mix(layout.center(wettest.to), 0.5), 3)
      .count(is_green)
    >= 5
  expect not colors_around(tab, middle_of(22, 11)).any(is_green)
}

test "mountains have snow on them, and red cliffs cast a shadow" {
  set_time_limit(12m)
  tab = open_game()
  draw(tab)
  expect colors_around(tab, middle_of(1, 3), 3).any(it => brightness(it) > 190 and it.b > 190)
  cliff = color_at(tab, middle_of(20, 3) - vec2(0, 0.15))
  expect cliff.r > cliff.g + 50 and cliff.b < 90

  // It's late afternoon, so the sun is on the right.
  left = color_at(tab, middle_of(20, 3) + vec2(-0.6, 0.45))
  right = color_at(tab, middle_of(20, 3) + vec2(0.6, 0.45))
  expect brightness(left) + 20 < brightness(right)
}

test "ponds freeze overnight, and the city lights its lamps" {
  set_time_limit(12m)
  tab = open_game()
  basin = middle_of(3, 4) - vec2(0, 0.44)
  draw(tab)
  expect is_blue(color_at(tab, basin)) and not is_ice(color_at(tab, basin))
  dome = color_at(tab, middle_of(22, 8) + vec2(0.95, -2.2))
  expect dome.g > dome.r + 30

  wait(14s)
  draw(tab)
  expect is_ice(color_at(tab, basin))
  porch = color_at(tab, middle_of(22, 8) + vec2(0.95, -1.35))
  expect porch.r > 240 and porch.b < 180
}

test "the old ice house and the old palms stand on the road" {
  set_time_limit(12m)
  tab = open_game()
  draw(tab)
  expect brightness(color_at(tab, middle_of(6, 6) - vec2(0, 0.3))) < 70
  expect colors_around(tab, middle_of(16, 11) - vec2(0, 0.8)).count(is_green) >= 8
}

test "a caravan's blue blocks are where the rules have it, and travel with it" {
  set_time_limit(12m)
  var world = opening.new_world()
  first = driver_of(longest_on_the_move(world), world) - vec2(0.7, 0.35)
  for _ in 0..8 { world.pass_hour() }
  later = driver_of(longest_on_the_move(world), world) - vec2(0.4, 0.35)

  tab = open_game()
  draw(tab)
  expect colors_around(tab, first).any(is_ice) and not colors_around(tab, later).any(is_ice)
  wait(9500ms)
  draw(tab)
  expect colors_around(tab, later).any(is_ice)
}

test "the keys zoom in on the salt, and the picture comes back after the GPU is lost" {
  set_time_limit(12m)
  tab = open_game()
  wait(500ms)
  press_on_map(tab, "+ ".repeat(12))
  tab.lose_gpu(missing_for: 1s)
  wait(5s)
  draw(tab)
  (west, east) = (color_at(tab, middle_of(1, 7)), color_at(tab, middle_of(25, 7)))
  expect brightness(west) > 90 and (west.r - east.r).abs() < 30 and (west.b - east.b).abs() < 30
}

test "the page gives the day, the prices and the accounts, as the rules have them" {
  set_time_limit(5m)
  tab = open_game()
  wait(500ms)
  expect clock(tab) == "Day 1, 16:00"
  expect tab.texts(css(".weather")) == ["Clear. Tomorrow: hard frost."]
  wait(10s)
  expect clock(tab) == "Day 2, 00:00"

  // In a week and a day, each of four ponds has had thirteen hours of each day's frost.
  made = 4 * 13 * (20 + 32 + 20 + 9 + 20 + 12 + 32 + 20)
  expect tab.texts(css(".accounts h2")) == ["{made.with_commas()} kg of ice made"]

  var world = opening.new_world()
  for _ in 0..8 { world.pass_hour() }
  parts = world.ledger.accounts().in_kilograms()
  expect tab.texts(css(".accounts dt")) == ["Stored", "Carried", "Sold", "Melted"]
  expect tab.texts(css(".accounts dd"))
    == [parts.stored, parts.carried, parts.sold, parts.melted].map(it => it.with_commas())

  price = 20 * 3_000_000 / (3_000_000 + world.demand(:city).glut)
  expect tab.texts(css(".sign strong")) == ["Anar", "Qaleh", "The Distant City"]
  expect tab.texts(css(".sign.city small")) == ["{price} silver per 100 kg"]
}

test "the game can be paused and hurried" {
  set_time_limit(5m)
  tab = open_paused()
  wait(5s)
  expect clock(tab) == "Day 1, 16:00"
  tab.click("Hurry")
  wait(3s)
  expect clock(tab) == "Day 2, 01:00"
}

test "P goes on pausing while it's held down" {
  set_time_limit(5m)
  tab = open_game()
  tab.key_down("p")
  tab.key_repeat("p")
  expect is_paused(tab)
}

test "a road is shown while it's drawn, and is paid for and paved when the drag ends" {
  set_time_limit(12m)
  tab = open_paused()
  (before, on_the_way) = (silver(tab), middle_of(19, 5).mix(middle_of(20, 5), 0.5))
  drag(tab, middle_of(18, 5), middle_of(21, 5))
  draw(tab)
  expect tab.is_visible("This road costs 18 silver.") and silver(tab) == before
  expect brightness(color_at(tab, on_the_way)) == 255

  tab.pointer_up()
  draw(tab)
  expect silver(tab) == before - 18
  expect 255 > color_at(tab, on_the_way).b > color_at(tab, on_the_way - vec2(0, 0.5)).b + 25
}

test "a tap that slips over the edge of a cell paves no road" {
  set_time_limit(5m)
  tab = open_paused()
  (before, edge) = (silver(tab), middle_of(18, 5).mix(middle_of(19, 5), 0.5))
  drag(tab, edge - vec2(0.025, 0), edge + vec2(0.025, 0))
  tab.pointer_up()
  expect silver(tab) == before
}

fn slide(tab: BrowserTab, from: Vec2, to: Vec2) {
  (start, end) = (on_screen(from), on_screen(to))
  tab.finger_down(css("canvas"), start.0, start.1)
  tab.finger_move(css("canvas"), end.0, end.1)
}

test "of all that a finger does over each edge of a cell, only a finished drag paves it" {
  set_time_limit(12m)
  tab = open_paused()
  here = middle_of(18, 5)
  for neighbor in hexes.neighbors(hexes.at(18, 5)) {
    (before, there) = (silver(tab), layout.center(neighbor))
    slide(tab, here.mix(there, 0.46), here.mix(there, 0.54))
    tab.finger_up()
    expect silver(tab) == before

    slide(tab, here, there)
    tab.cancel_touch()
    expect silver(tab) == before

    slide(tab, here, there)
    tab.finger_down(css("canvas"), 300.0, 300.0, finger: 2)
    tab.finger_up()
    tab.finger_up(finger: 2)
    expect silver(tab) == before

    slide(tab, here, there)
    tab.finger_up()
    expect silver(tab) == before - 6
  }
}

test "an ice house is built where it's put, and can be cleared away" {
  set_time_limit(12m)
  tab = open_paused()
  (before, door) = (silver(tab), middle_of(19, 6) - vec2(0, 0.25))
  tab.click("Ice house")
  tap(tab, middle_of(12, 7))
  expect tab.has_text(css(".toast"), "Nothing will stand on that ground.") and silver(tab) == before
  tap(tab, middle_of(19, 6))
  draw(tab)
  expect silver(tab) == before - 160 and brightness(color_at(tab, door)) < 70

  tab.press("6")
  tap(tab, middle_of(19, 6))
  draw(tab)
  expect silver(tab) == before - 80 and is_sandy(color_at(tab, door))
}

test "a pond that's filled in leaves frost hollow and its road, and makes the next one cheaper" {
  set_time_limit(12m)
  (basin, on_road) = (middle_of(2, 7) - vec2(0, 0.44), middle_of(2, 7) + vec2(0.6, 0))
  tab = open_paused()
  tab.click("Clear")
  expect advice(tab) == "Take away palms, an ice house, a pond or a road."
  draw(tab)
  expect is_blue(color_at(tab, basin))
  paving = color_at(tab, on_road)

  tap(tab, middle_of(2, 7))
  expect silver(tab) == 394 and prices(tab)[3] == "100"
  tab.click("Look")
  point_at(tab, middle_of(2, 7))
  expect advice(tab) == "Frost hollow, green with meltwater."
  tab.click("Clear")
  draw(tab)
  expect not is_blue(color_at(tab, basin)) and color_at(tab, on_road) == paving

  for _ in 0..2 { tap(tab, middle_of(2, 7)) }
  draw(tab)
  expect silver(tab) == 394 and color_at(tab, on_road) != paving
  expect advice(tab) == "There's nothing there to clear."
}

test "palms under the cliffs are shown as refused before the tap, and cost nothing" {
  set_time_limit(12m)
  tab = open_paused()
  tab.click("Palms")
  point_at(tab, middle_of(11, 3))
  draw(tab)
  expect advice(tab) == "The cliffs shade that ground already."
  ring = color_at(tab, middle_of(11, 3) + vec2(0.44, 0))
  expect ring.r > 200 and ring.g < 100

  tap(tab, middle_of(11, 3))
  expect tab.has_text(css(".toast"), "The cliffs shade that ground already.") and silver(tab) == 344
}

test "the toolbar has the prices, and palms are cheaper over a verge" {
  set_time_limit(5m)
  tab = open_game()
  wait(500ms)
  expect prices(tab) == ["6", "40", "160", "200"]
  tab.click("Look")
  point_at(tab, middle_of(13, 11))
  expect prices(tab) == ["6", "20", "160", "200"]
  expect tab.is_visible("Open sand, green with meltwater.")
}

test "a tap on a caravan shows its load and its route, until the card is closed" {
  set_time_limit(12m)
  world = opening.new_world()
  caravan = longest_on_the_move(world)
  tab = open_paused()
  tap(tab, driver_of(caravan, world) - vec2(0.5, 0.2))
  draw(tab)
  expect tab.texts(css(".caravan h2")) == ["{caravan.ice / 1000} kg for The Distant City"]
  expect tab.has_text(css(".outlook"), "deliver {caravan.journey.choice.arriving / 1000} kg at")

  night_walk = caravan.journey.legs_ahead().last_where(
    leg => leg.stage == :reaching and leg.heat < 25 and 12 < hexes.column_of(leg.cell) < 16
  ) else panic("it doesn't walk there by night")
  expect is_ice(color_at(tab, layout.center(night_walk.cell)))
  tab.click("Close")
  draw(tab)
  expect not is_ice(color_at(tab, layout.center(night_walk.cell)))
    and tab.count(css(".caravan")) == 0
}

test "the card says what a resting caravan gains, and follows it when it joins another" {
  set_time_limit(5m)
  var world = opening.new_world()
  newest = copy world.ledger.caravans.last() else panic("there are no caravans")
  tab = open_game()
  wait(500ms)
  tab.press("p")
  for _ in world.ledger.caravans { tab.press("n") }
  wait(5s)
  gain = newest.journey.choice.arriving - newest.journey.choice.if_leaving
  expect tab.texts(css(".caravan h2")) == ["292 kg for The Distant City"]
  expect tab.has_text(css(".outlook"), "which is {gain} g more than if it left now.")

  for _ in 0..16 { world.pass_hour() }
  expect world.pass_hour().has(:combined(newest.id - 1, newest.id))
  keeper = world.ledger.caravans.first_where(it => it.id == newest.id - 1) else panic("it's gone")
  tab.press("p")
  wait(21_250ms)
  expect clock(tab) == "Day 2, 09:00"
  expect tab.texts(css(".caravan h2")) == ["{keeper.ice / 1000} kg for The Distant City"]
}

test "the city announces its first milestone, and puts up its stalls" {
  set_time_limit(12m)
  tab = open_game()
  awning = List.filled_by(5, k => middle_of(22, 8) + vec2(1.05 + F32(k) * 0.025, 0.41))
  draw(tab)
  bought = opening.new_world().demand(:city).bought / 1000
  expect tab.texts(css(".goal p")) == ["The city has had {bought.with_commas()} kg of 2,000 kg."]
  expect tab.texts(css(".goal small")) == ["Try a plan before you build."]
  expect not awning.any(point => is_striped(color_at(tab, point)))

  tab.click("Hurry")
  for _ in 0..60 {
    if tab.count(css(".toast")) == 0 { wait(2s) }
  }

  expect tab.has_text(css(".toast"), "It sends you 60 silver.")
  expect tab.texts(css(".goal h2")) == ["Gardens by the gate"]
  for _ in 0..40 {
    if not tab.has_text(css(".clock"), "12:00") { wait(250ms) }
  }

  tab.click("Pause")
  draw(tab)
  expect awning.any(point => is_striped(color_at(tab, point)))
}

// An awning is blue or red between its white stripes.
fn is_striped(color: TestColor) -> Bool { color.b > color.r or color.r > color.g + 90 }

test "a hot wind turns the horizon to dust" {
  set_time_limit(12m)
  tab = open_game()
  tab.click("Hurry")
  wait(21s)
  tab.click("Play")
  draw(tab)
  expect tab.texts(css(".weather")) == ["Hot wind. Tomorrow: clear."]
  expect is_sandy(color_at(tab, vec2(24, -0.6)))
}

test "at noon, drips lie on the ground under the camels that rest at a pond" {
  set_time_limit(12m)
  tab = open_game()
  wait(23s)

  // A drip is small and brief, so this takes finer pixels and more frames.
  tab.resize(1060, 652, pixel_ratio: 2.0)
  tab.set_frame_rate(30)
  wait(2s)
  tab.set_frame_rate(4)
  draw(tab)
  underfoot = List.filled_by(40, k => middle_of(3, 4) + vec2(F32(k) * 0.04 - 0.8, 0.22))
  colors = underfoot.map(point => color_at(tab, point))
  expect colors.any(color => is_blue(color) and color.g > color.r)
}

// Phones both ways up, tablets, and windows on each side of the widths where the layout changes.
const windows: List<(Int, Int)> = [
  (320, 568), (360, 640), (390, 800), (560, 800), (561, 800), (768, 1024), (568, 320), (667, 375),
  (844, 390), (900, 481), (1000, 700), (1001, 700), (1024, 768), (1280, 400), (1920, 1080),
]

fn fits(box: BoundingBox, width: Int, height: Int) -> Bool {
  box.x >= 0.0
    and box.x + box.width <= F64(width)
    and box.y >= 0.0
    and box.y + box.height <= F64(height)
}

test "in any window, the panels fit the screen and keep clear of each other" {
  set_time_limit(5m)
  tab = open_tab("/")

  // Starting over tries a save, and the warning that it failed has to fit too.
  tab.set_storage_full(true)
  agree_to_start_over(tab)
  expect tab.is_visible("This game isn't being saved.")

  // The newest caravan is resting, and so has the longest card.
  for _ in opening.new_world().ledger.caravans { tab.press("n") }
  expect faults_of_layout(tab) == []
}

fn faults_of_layout(tab: BrowserTab) -> List<Text> {
  var faults = List<Text>()
  for (width, height) in windows {
    tab.resize(width, height)
    expect tab.bounding_boxes(css(".panel")).size == 6
    panels = tab.bounding_boxes(css(".panel, .advice, .unsaved"))
    for k, panel in panels {
      if not fits(panel, width, height) {
        faults.push("panel {k} is cut off at {width} by {height}")
      }

      if panels[..k].any(other => other.overlaps(panel)) {
        faults.push("panel {k} overlaps another at {width} by {height}")
      }
    }
  }

  faults
}

// The plan has ponds enough for figures of six digits and an unused ice house, and has to wait for
// sunrise.
fn open_large_plan() -> BrowserTab {
  world = helpers.at_night()
  var plan = Blueprint {}
  for cell in 0..hexes.at(0, 8) { _ = plan.add([:build(:pond, cell)], world) }
  expect plan.add([:clear(hexes.at(2, 7))], world) is none
  expect plan.add([:build(:ice_house, hexes.at(22, 0))], world) is none
  tab = open_blank_tab()
  tab.add_touch_screen()
  tab.store(:local, game_key, saves.write(world, plan))
  tab.visit("/")
  tab.tap("Plan")
  wait(15s)
  expect tab.has_text(css(".verdict"), "1 thing is unused.")
  tab
}

test "in any window, the open plan fits too, with all of its figures and buttons" {
  set_time_limit(5m)
  tab = open_large_plan()
  for (width, height) in windows {
    tab.resize(width, height)
    expect not tab.overflows_horizontally(css(".forecast, .forecast div, .plan, .toolbar"))
  }

  tab.set_storage_full(true)
  tab.tap("Undo")
  for _ in opening.new_world().ledger.caravans { tab.press("n") }
  wait(1s)
  expect tab.is_visible("This game isn't being saved.") and faults_of_layout(tab) == []
}

test "in any window, the open plan leaves room on the map, and any cell can be brought there" {
  set_time_limit(5m)
  tab = open_large_plan()
  for (width, height) in windows {
    tab.resize(width, height)
    panels = tab.bounding_boxes(css(".panel, .advice"))
    expect panels.sum(it => it.width * it.height) < F64(width * height) * 0.6

    var lens = Camera(F64(width), F64(height))
    lens.set_planning(true)
    for cell in 0..hexes.count {
      lens.follow(lens.motion_to_show(layout.center(cell)))
      (x, y) = lens.to_screen(layout.center(cell))
      spot = BoundingBox { x, y, width: 1.0, height: 1.0 }
      is_in_reach = fits(spot, width, height) and not panels.any(it => it.overlaps(spot))

      // A desktop's panels cover the dunes along the bottom, whether or not the plan is open.
      expect is_in_reach or (width > 1000 and height > 480 and hexes.row_of(cell) >= 12)
    }
  }
}

test "on the smallest phone, a finger brings the south up from under the plan, and builds there" {
  set_time_limit(12m)
  tab = open_game()
  tab.resize(320, 568)
  for button in ["Pause", "Plan", "Look"] { tab.tap(button) }
  wait(500ms)
  before = tab.bounding_box(css(".sign.anar"))
  tab.finger_down(css("canvas"), 280.0, 280.0)
  tab.finger_move(css("canvas"), 100.0, 100.0)
  tab.finger_up()

  after = tab.bounding_box(css(".sign.anar"))
  (x, y) = Camera(320.0, 568.0).to_screen(middle_of(12, 11))
  tab.tap("Ice house")
  touch(tab, x + after.x - before.x, y + after.y - before.y)
  wait(500ms)
  expect tab.is_visible("It pays for itself in about 21 days.")
  tab.tap("Build it")
  expect saved_world(tab).land.has(:ice_house, hexes.at(12, 11))
}

test "in any window, each tool's name stays inside its own button" {
  set_time_limit(5m)
  tab = open_tab("/")
  for (width, height) in windows {
    tab.resize(width, height)
    names = tab.bounding_boxes(css(".toolbar button span"))
    for k, button in tab.bounding_boxes(css(".toolbar button")) {
      expect button.x <= names[k].x and names[k].width <= button.width
      expect k == 0 or names[k - 1].x + names[k - 1].width + 6.0 <= names[k].x
      expect fits(button, width, height)
    }
  }
}

test "in any window, a finger can reach Start over, and its question and Play here fit" {
  set_time_limit(5m)
  tab = open_blank_tab()
  tab.add_touch_screen()
  tab.visit("/")
  for (width, height) in windows {
    tab.resize(width, height)
    tab.tap("Start over")
    expect fits(tab.bounding_box(css("dialog")), width, height)
    tab.tap("Throw it away")

    // The save is taken up, so a toast is showing.
    tab.store(:local, mark_key, "another tab's mark")
    expect fits(tab.bounding_box(css("dialog")), width, height)
    tab.tap("Play here")
    wait(500ms)
    controls = tab.bounding_box(css(".controls"))
    expect fits(controls, width, height) and not tab.overflows_horizontally(css(".controls"))
    expect not controls.overlaps(tab.bounding_box(css(".toast")))
  }
}

test "on a small phone, a caravan's card leaves the forecast readable" {
  set_time_limit(5m)
  tab = open_tab("/")
  tab.resize(360, 640)
  tab.press("n")
  expect not tab.bounding_box(css(".caravan")).overlaps(tab.bounding_box(css(".weather")))
}

// How many pixels of ice there are, in a line up through a standing camel's load.
fn height_of_block(tab: BrowserTab, camel: Figure) -> Int {
  List
    .filled_by(17, k => camel.foot - vec2(0.045 * camel.heading, 0.28 + F32(k) * 0.025))
    .count(point => is_ice(color_at(tab, point)))
}

test "a block that has come far is drawn smaller than a fresh one" {
  set_time_limit(12m)
  world = opening.new_world()
  var herd = Herd()
  for _ in 0..20 {
    herd.step(world.ledger.caravans, tracks.waypoints(world.land), 0, 0.2)
  }

  camels = herd.figures()
    .filter(it => it.kind == :camel and it.pose.crouch == 0 and it.foot.x > 5)
    .sorted_by(it => it.amount)

  tab = open_paused()
  draw(tab)
  (far, fresh) = (height_of_block(tab, camels[0]), height_of_block(tab, camels[camels.size - 1]))
  expect far >= 2 and fresh >= far + 3
}
