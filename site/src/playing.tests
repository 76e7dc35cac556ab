// Helpers for tests of keeping the game.
import shading { vec2 }
import test_tabs { BrowserTab, css, open_blank_tab, wait }
import ./rules/land { Stretch }
import ./rules/opening
import ./rules/saves
import ./rules/world { World }
import ./viewing { middle_of, open_game, point_at, tap }

pub const game_key = "ice-for-the-distant-city/game"
pub const mark_key = "ice-for-the-distant-city/tab"

pub fn clock_and_silver(tab: BrowserTab) -> List<Text> { tab.texts(css(".clock, .purse b")) }

pub fn is_paused(tab: BrowserTab) -> Bool { tab.attribute("Pause", "aria-pressed") == "true" }

pub fn open_paused() -> BrowserTab {
  tab = open_game()
  tab.click("Pause")
  wait(500ms)
  tab
}

pub fn build_ice_house(tab: BrowserTab) {
  tab.click("Ice house")
  tap(tab, middle_of(12, 11))
}

// The tap is low in the cell and to its east, since an old pond's wall hides the middle of (3, 3).
pub fn use_tool(tab: BrowserTab, tool: Str, column: Int, row: Int) {
  tab.click(tool)
  tap(tab, middle_of(column, row) + vec2(0.25, 0.1))
}

pub fn draw_road(tab: BrowserTab, row: Int, from_column: Int, to_column: Int) {
  tab.click("Road")
  point_at(tab, middle_of(from_column, row))
  tab.pointer_down()
  point_at(tab, middle_of(to_column, row))
  tab.pointer_up()
}

// The game is paused at its opening, with the plan open.
pub fn open_planning() -> BrowserTab {
  tab = open_paused()
  tab.click("Plan")
  tab
}

pub fn hurry_to(tab: BrowserTab, time: Str) {
  tab.click("Hurry")
  for _ in 0..400 {
    if tab.texts(css(".clock")) == [time] { break }
    wait(250ms)
  }

  tab.click("Pause")
}

pub fn saved_world(tab: BrowserTab) -> World {
  saves.read(tab.stored(:local, game_key) else panic("there's no save"))?.world
    else panic("it's damaged")
}

pub fn new_roads(tab: BrowserTab) -> List<Stretch> {
  saved_world(tab).land.roads.difference(opening.old_land().roads).into_list()
}

// It's 22:00 on day 1, so there's ice on every pond.
pub fn at_night() -> World {
  var world = opening.new_world()
  for _ in 0..6 { world.pass_hour() }
  world
}

// Opens the page in a browser that has this save.
pub fn open_with(text: Str) -> BrowserTab {
  blank = open_blank_tab()
  blank.store(:local, game_key, text)
  blank.close()
  open_game()
}
