// What a player does in a page test: opens the game, and uses its tools, keys and buttons. To see
// what came of that, reading.tests has the page's words and the save, and viewing.tests the
// picture.
import shading { Vec2, vec2 }
import test_tabs { BrowserTab, css, open_blank_tab, wait }
import ./reading { clock, game_key }
import ./viewing { middle_of, on_screen }

// ## Opening the game

// The window is the one that viewing.tests measures by.
pub fn open_game(browser: Str = "tab") -> BrowserTab {
  tab = open_blank_tab(browser: browser)
  tab.add_gpu()
  tab.resize(1060, 652)
  tab.set_frame_rate(4)
  tab.set_gpu_drawing(false)
  tab.visit("/")
  tab
}

pub fn open_paused(browser: Str = "tab") -> BrowserTab {
  tab = open_game(browser: browser)
  tab.click("Pause")
  wait(500ms)
  tab
}

// The game is paused at its opening, with the plan open.
pub fn open_planning() -> BrowserTab {
  tab = open_paused()
  tab.click("Plan")
  tab
}

// Opens the page in a browser that has this save.
pub fn open_with(text: Str) -> BrowserTab {
  blank = open_blank_tab()
  blank.store(:local, game_key, text)
  blank.close()
  open_game()
}

// ## The mouse, a finger and the keys

pub fn point_at(tab: BrowserTab, point: Vec2) {
  (x, y) = on_screen(point)
  tab.point_at(css("canvas"), x, y)
}

pub fn tap(tab: BrowserTab, point: Vec2) {
  point_at(tab, point)
  tab.pointer_down()
  tab.pointer_up()
}

// Presses, and moves in a straight line without letting go. A quick hand gives few moves.
pub fn drag(tab: BrowserTab, from: Vec2, to: Vec2, moves: Int = 1) {
  point_at(tab, from)
  tab.pointer_down()
  for k in 1..=moves { point_at(tab, from.mix(to, F32(k) / F32(moves))) }
}

// A finger's tap on the map. It's placed in pixels, so it suits a window of any size.
pub fn touch(tab: BrowserTab, x: F64, y: F64) {
  tab.finger_down(css("canvas"), x, y)
  tab.finger_up()
}

// `keys` has spaces between them. They go to whatever has the focus.
pub fn press_all(tab: BrowserTab, keys: Str) {
  for key in keys.words() { tab.press(key) }
}

pub fn press_on_map(tab: BrowserTab, keys: Str) {
  tab.focus(css("canvas"))
  press_all(tab, keys)
}

// ## The tools and the buttons

// The tap is low in the cell and to its east, since an old pond's wall hides the middle of (3, 3).
pub fn use_tool(tab: BrowserTab, tool: Str, column: Int, row: Int) {
  tab.click(tool)
  tap(tab, middle_of(column, row) + vec2(0.25, 0.1))
}

// At the opening, this gives the game that `helpers.with_ice_house` has.
pub fn build_ice_house(tab: BrowserTab) {
  tab.click("Ice house")
  tap(tab, middle_of(12, 11))
}

pub fn draw_road(tab: BrowserTab, row: Int, from_column: Int, to_column: Int) {
  tab.click("Road")
  drag(tab, middle_of(from_column, row), middle_of(to_column, row))
  tab.pointer_up()
}

pub fn hurry_to(tab: BrowserTab, time: Str) {
  tab.click("Hurry")
  for _ in 0..400 {
    if clock(tab) == time { break }
    wait(250ms)
  }

  tab.click("Pause")
}

pub fn agree_to_start_over(tab: BrowserTab) {
  tab.click("Start over")
  tab.click("Throw it away")
}
