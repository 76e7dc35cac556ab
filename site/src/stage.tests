import test_tabs { BrowserTab, css, wait }
import ./viewing { open_game }

with test_tabs

// The game is paused, and the map has the focus.
fn open_by_keyboard() -> BrowserTab {
  tab = open_game()
  tab.press("p")
  wait(500ms)
  tab.press("tab")
  tab
}

fn press_all(tab: BrowserTab, keys: Str) {
  for key in keys.split(' ') { tab.press(key) }
}

test "an ice house can be built with the keyboard alone" {
  set_time_limit(5m)
  tab = open_by_keyboard()
  expect tab.texts(css(".purse b")) == ["344"]
  press_all(tab, "4 up up up enter")
  expect tab.texts(css(".purse b")) == ["184"]
}
