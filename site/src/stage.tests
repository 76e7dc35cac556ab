import test_tabs { BoundingBox, BrowserTab, css, wait }
import ./playing {
  drag, open_game, open_paused, open_with, point_at, press_all, press_on_map, tap, touch,
}
import ./reading { game_key, mark_key, saved_world, silver }
import ./rules/opening
import ./rules/saves
import ./tools { Tool }
import ./viewing { brightness, color_at, draw, middle_of }

with test_tabs

// The game is paused, and the map has the focus.
fn open_by_keyboard(browser: Str = "tab") -> BrowserTab {
  tab = open_game(browser: browser)
  tab.press("p")
  wait(500ms)
  tab.press("tab")
  tab
}

test "an ice house can be built with the keyboard alone" {
  set_time_limit(5m)
  tab = open_by_keyboard()
  expect silver(tab) == 344
  press_all(tab, "4 up up up enter")
  expect silver(tab) == 184
}

// The first arrow puts the cursor at (13, 6), in the middle of the view. Each tool is used two rows
// above that, and a cell further west than the last, apart from Clear, which takes the ice house.
table keys_for(tool: Tool) -> Str {
  :look      => "up up up enter"
  :road      => "enter left enter"
  :palms     => "left enter"
  :ice_house => "left enter"
  :pond      => "left enter"
  :clear     => "right enter"
}

table column_for(tool: Tool) -> Int {
  :look      => 13
  :road      => 12
  :palms     => 11
  :ice_house => 10
  :pond      => 9
  :clear     => 10
}

fn outcome(tab: BrowserTab) -> (Int, List<Text>) {
  wait(500ms)
  (silver(tab), tab.texts(css(".advice, .caravan h2, .toolbar button small")))
}

test "every tool does the same from the keyboard as from the pointer" {
  set_time_limit(12m)
  by_pointer = open_by_keyboard()
  var outcomes = List<(Int, List<Text>)>()
  for tool in Tool.all {
    by_pointer.click(tool.label)
    from_column = if tool == :road { 13 } else { column_for(tool) }
    drag(by_pointer, middle_of(from_column, 4), middle_of(column_for(tool), 4))
    by_pointer.pointer_up()
    outcomes.push(outcome(by_pointer))
  }

  expect outcomes.map(it => it.0) == [344, 338, 298, 138, 138, 218]
  by_pointer.close()

  by_keys = open_by_keyboard(browser: "another")
  for k, tool in Tool.all {
    press_all(by_keys, "{k + 1} {keys_for(tool)}")
    expect outcome(by_keys) == outcomes[k]
  }
}

test "the keys are explained and the cursor is drawn, and Escape drops a road unpaid" {
  set_time_limit(12m)
  tab = open_by_keyboard()
  expect tab.has_text(css("#map-keys"), "Arrows move.")
  press_all(tab, "up up up enter left left")
  draw(tab)
  expect tab.is_visible("This road costs 12 silver.")
  expect brightness(color_at(tab, middle_of(12, 4).mix(middle_of(13, 4), 0.5))) == 255
  press_all(tab, "escape left")
  expect not tab.has_text(css(".advice"), "This road costs")
  expect silver(tab) == 344
}

test "Enter builds or clears only once while it's held, and Shift with an arrow moves the view" {
  set_time_limit(5m)
  tab = open_by_keyboard()

  // This clears the old ice house. Its road would go next.
  press_all(tab, "6 left left left left left left left left")
  tab.key_down("enter")
  tab.key_repeat("enter")
  tab.key_up("enter")
  expect silver(tab) == 424
  expect tab.is_visible(Tool.clear.advice)

  press_all(tab, "+ + +")
  before = tab.bounding_box(css(".sign.anar")).x
  tab.press("shift+left")
  expect tab.bounding_box(css(".sign.anar")).x > before + 100.0
}

test "a click that slides off a panel doesn't pay for the keyboard's road" {
  set_time_limit(5m)
  tab = open_by_keyboard()
  press_all(tab, "up enter left")
  tab.point_at(css(".accounts"), 20.0, 20.0)
  tab.pointer_down()
  point_at(tab, middle_of(5, 5))
  tab.pointer_up()
  expect tab.is_visible("This road costs 6 silver.") and silver(tab) == 344
}

test "a double tap on Keep playing builds nothing, and a later tap there does" {
  set_time_limit(5m)
  tab = open_paused()
  tab.resize(390, 800)
  wait(500ms)
  for button in ["Ice house", "Start over"] { tab.tap(button) }
  wait(1s)
  box = tab.bounding_box("Keep playing")
  (x, y) = (box.x + box.width / 2.0, box.y + box.height / 2.0)
  tab.tap("Keep playing")
  wait(150ms)
  touch(tab, x, y)
  expect tab.count(css("dialog")) == 0 and silver(tab) == 344

  wait(1s)
  touch(tab, x, y)
  expect silver(tab) == 184
}

// These go when they're pressed. "Plan" stays, and has the map just below it and no tooltip.
fn bring_up(tab: BrowserTab, button: Str) {
  match button {
    "Keep playing" => tab.press_in("Start over", "enter")
    "Close" => tab.press("n")
    "Play here" | "Play on" => {
      tab.store(:local, mark_key, "another tab's mark")
      if button == "Play on" { tab.press_in("Play here", "enter") }
    }
    else => {}
  }

  wait(500ms)
}

fn press_at(tab: BrowserTab, target: Str, x: F64, y: F64, by_finger: Bool) {
  if by_finger {
    tab.finger_down(target, x, y)
    tab.finger_up()
  } else {
    tab.point_at(target, x, y)
    tab.pointer_down()
    tab.pointer_up()
  }
}

test "after any button, the map ignores just the presses within half a second and 30 pixels" {
  set_time_limit(12m)
  tab = open_with(saves.write(opening.new_world()))
  wait(500ms)

  // The window is filled with ground that's too warm, so a press that's heard is refused aloud.
  press_on_map(tab, "5 + + + + + +")
  for button in ["Play on", "Play here", "Keep playing", "Close", "Plan"] {
    for k, (delay, right, down) in [
      (0ms, 0.0, 10.0),
      (450ms, 20.0, 20.0),
      (550ms, 0.0, 10.0),
      (0ms, 22.0, 22.0),
    ] {
      by_finger = (k + button.size) % 2 == 0
      bring_up(tab, button)
      box = tab.bounding_box(button)
      (x, y) = (box.width / 2.0, box.height - 2.0)
      press_at(tab, button, x, y, by_finger)
      wait(delay)
      press_at(tab, css("canvas"), box.x + x + right, box.y + y + down, by_finger)
      expect tab.count(css(".toast", showing: "A pond freezes only")) == if k < 2 { 0 } else { 1 }

      // A toast stays while the mouse is over it.
      point_at(tab, middle_of(12, 7))
      wait(3500ms)
    }
  }
}

test "a drag that begins as a double tap's second press draws no road, even after a slow first" {
  set_time_limit(5m)
  tab = open_paused()
  bring_up(tab, "Keep playing")
  box = tab.bounding_box("Keep playing")
  tab.finger_down("Keep playing", box.width / 2.0, box.height / 2.0)
  wait(600ms)
  tab.finger_up()
  tab.finger_down(css("canvas"), box.x + box.width / 2.0, box.y + box.height / 2.0)
  wait(1s)
  tab.finger_move(css("canvas"), 700.0, 260.0)
  tab.finger_up()
  expect silver(tab) == 344
}

test "the right button builds nothing where the left one does" {
  set_time_limit(5m)
  tab = open_paused()
  tab.click("Ice house")
  point_at(tab, middle_of(12, 11))
  tab.right_click(css("canvas"))
  expect silver(tab) == 344 and tab.count(css(".toast")) == 0
  tap(tab, middle_of(12, 11))
  expect silver(tab) == 184
}

// ## Moving the view

fn anars_sign(tab: BrowserTab) -> BoundingBox {
  wait(500ms)
  tab.bounding_box(css(".sign.anar"))
}

test "a pinch zooms and clears nothing, and a tap on the same dome then takes it" {
  set_time_limit(5m)
  tab = open_paused()
  tab.click("Clear")
  before = anars_sign(tab)
  tab.finger_down(css("canvas"), 239.0, 298.0)
  tab.finger_down(css("canvas"), 279.0, 298.0, finger: 2)
  tab.finger_move(css("canvas"), 199.0, 298.0)
  tab.finger_move(css("canvas"), 319.0, 298.0, finger: 2)
  tab.finger_up()
  tab.finger_up(finger: 2)
  after = anars_sign(tab)
  expect after.x > before.x and after.y > before.y
  expect silver(tab) == 344 and tab.stored(:local, game_key) is none

  touch(tab, 259.0, 298.0)
  land = saved_world(tab).land
  expect silver(tab) == 424 and not land.works.has(opening.old_ice_house)
  expect land.roads == opening.old_land().roads
}

test "the wheel zooms in on the mouse, and out no further than the whole map" {
  set_time_limit(5m)
  tab = open_paused()
  before = anars_sign(tab)
  tab.scroll_by(css("canvas"), 0.0, -400.0)
  zoomed = anars_sign(tab)
  expect zoomed.x < before.x and zoomed.y > before.y
  for _ in 0..2 { tab.scroll_by(css("canvas"), 0.0, 2000.0) }
  expect anars_sign(tab) == before
}
