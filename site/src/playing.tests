// Helpers for tests of keeping the game.
import test_tabs { BrowserTab, css, open_blank_tab, wait }
import ./rules/saves
import ./rules/world { World }
import ./viewing { middle_of, open_game, tap }

pub const game_key = "ice-for-the-distant-city/game"
pub const mark_key = "ice-for-the-distant-city/tab"

pub fn clock_and_silver(tab: BrowserTab) -> List<Text> { tab.texts(css(".clock, .purse b")) }

pub fn is_paused(tab: BrowserTab) -> Bool { tab.attribute("Pause", "aria-pressed") == "true" }

pub fn open_paused() -> BrowserTab {
  tab = open_game()
  tab.click("Pause")
  wait(500ms)
  tab
}

pub fn build_ice_house(tab: BrowserTab) {
  tab.click("Ice house")
  tap(tab, middle_of(12, 11))
}

pub fn hurry_to(tab: BrowserTab, time: Str) {
  tab.click("Hurry")
  for _ in 0..400 {
    if tab.texts(css(".clock")) == [time] { break }
    wait(250ms)
  }

  tab.click("Pause")
}

pub fn saved_world(tab: BrowserTab) -> World {
  saves.read(tab.stored(:local, game_key) else panic("there's no save"))?.world
    else panic("it's damaged")
}

// Opens the page in a browser that has this save.
pub fn open_with(text: Str) -> BrowserTab {
  blank = open_blank_tab()
  blank.store(:local, game_key, text)
  blank.close()
  open_game()
}
