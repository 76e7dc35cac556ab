// What a page test reads back: the page's words and figures, and the game that it has saved.
import test_tabs { BrowserTab, css }
import ./rules/building { Order }
import ./rules/land { Stretch }
import ./rules/opening
import ./rules/saves { Game }
import ./rules/world { World }

// ## The page

fn only_text(tab: BrowserTab, selector: Str) -> Text {
  [text] = tab.texts(css(selector)) else panic("there isn't just one")
  text
}

pub fn clock(tab: BrowserTab) -> Text { only_text(tab, ".clock") }

pub fn silver(tab: BrowserTab) -> Int {
  shown = only_text(tab, ".purse b")
  number = shown.replace(",", "").to_int() else panic("it isn't a number")
  expect shown == number.with_commas()
  number
}

pub fn clock_and_silver(tab: BrowserTab) -> (Text, Int) { (clock(tab), silver(tab)) }

pub fn advice(tab: BrowserTab) -> Text { only_text(tab, ".advice") }

// Of a road, palms, an ice house and a pond.
pub fn prices(tab: BrowserTab) -> List<Text> { tab.texts(css(".toolbar button small")) }

pub fn is_paused(tab: BrowserTab) -> Bool { tab.attribute("Pause", "aria-pressed") == "true" }

// ## The save

pub const game_key = "ice-for-the-distant-city/game"
pub const mark_key = "ice-for-the-distant-city/tab"

fn saved_game(tab: BrowserTab) -> Game {
  saves.read(tab.stored(:local, game_key) else panic("there's no save")) else panic("it's damaged")
}

pub fn saved_world(tab: BrowserTab) -> World { saved_game(tab).world }

pub fn planned_orders(tab: BrowserTab) -> List<Order> { saved_game(tab).plan.orders() }

pub fn new_roads(tab: BrowserTab) -> List<Stretch> {
  saved_world(tab).land.roads.difference(opening.old_land().roads).into_list()
}
