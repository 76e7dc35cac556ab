import test_tabs { BrowserTab, css, wait }
import ./tools { Tool }
import ./viewing { middle_of, open_game, point_at }

with test_tabs

// The game is paused, and the map has the focus.
fn open_by_keyboard() -> BrowserTab {
  tab = open_game()
  tab.press("p")
  wait(500ms)
  tab.press("tab")
  tab
}

fn press_all(tab: BrowserTab, keys: Str) {
  for key in keys.split(' ') { tab.press(key) }
}

test "an ice house can be built with the keyboard alone" {
  set_time_limit(5m)
  tab = open_by_keyboard()
  expect tab.texts(css(".purse b")) == ["344"]
  press_all(tab, "4 up up up enter")
  expect tab.texts(css(".purse b")) == ["184"]
}

// The first arrow puts the cursor at (13, 6), in the middle of the view. Each tool is used two rows
// above that, and a cell further west than the last, apart from Clear, which takes the ice house.
table keys_for(tool: Tool) -> Str {
  :look      => "up up up enter"
  :road      => "enter left enter"
  :palms     => "left enter"
  :ice_house => "left enter"
  :pond      => "left enter"
  :clear     => "right enter"
}

table column_for(tool: Tool) -> Int {
  :look      => 13
  :road      => 12
  :palms     => 11
  :ice_house => 10
  :pond      => 9
  :clear     => 10
}

fn outcome(tab: BrowserTab) -> List<Text> {
  wait(500ms)
  tab.texts(css(".purse b, .advice, .caravan h2, .toolbar button small"))
}

test "every tool does the same from the keyboard as from the pointer" {
  set_time_limit(12m)
  by_pointer = open_by_keyboard()
  var outcomes = List<List<Text>>()
  for tool in Tool.all {
    by_pointer.click(tool.label)
    point_at(by_pointer, middle_of(if tool == :road { 13 } else { column_for(tool) }, 4))
    by_pointer.pointer_down()
    point_at(by_pointer, middle_of(column_for(tool), 4))
    by_pointer.pointer_up()
    outcomes.push(outcome(by_pointer))
  }

  expect outcomes.map(it => it.filter(text => text.to_int() is not none)[0])
    == ["344", "338", "298", "138", "138", "218"]
  by_pointer.close()

  by_keys = open_by_keyboard()
  for k, tool in Tool.all {
    press_all(by_keys, "{k + 1} {keys_for(tool)}")
    expect outcome(by_keys) == outcomes[k]
  }
}
