// How the panels are laid out, in windows of every size.
import test_tabs { BoundingBox, BrowserTab, css, open_blank_tab, open_tab, wait }
import ./camera { Camera }
import ./playing { agree_to_start_over, open_game, touch }
import ./reading { game_key, mark_key, saved_world }
import ./rules/helpers
import ./rules/hexes
import ./rules/opening
import ./rules/plans { Plan }
import ./rules/saves
import ./scene/layout
import ./viewing { middle_of }

with test_tabs

// Phones both ways up, tablets, and windows on each side of the widths where the layout changes.
const windows: List<(Int, Int)> = [
  (320, 568), (360, 640), (390, 800), (560, 800), (561, 800), (768, 1024), (568, 320), (667, 375),
  (844, 390), (900, 481), (1000, 700), (1001, 700), (1024, 768), (1280, 400), (1920, 1080),
]

fn fits(box: BoundingBox, width: Int, height: Int) -> Bool {
  box.x >= 0.0
    and box.x + box.width <= F64(width)
    and box.y >= 0.0
    and box.y + box.height <= F64(height)
}

fn faults_of_layout(tab: BrowserTab) -> List<Text> {
  var faults = List<Text>()
  for (width, height) in windows {
    tab.resize(width, height)
    expect tab.bounding_boxes(css(".panel")).size == 6
    panels = tab.bounding_boxes(css(".panel, .advice, .unsaved"))
    for k, panel in panels {
      if not fits(panel, width, height) {
        faults.push("panel {k} is cut off at {width} by {height}")
      }

      if panels[..k].any(other => other.overlaps(panel)) {
        faults.push("panel {k} overlaps another at {width} by {height}")
      }
    }
  }

  faults
}

test "in any window, the panels fit the screen and keep clear of each other" {
  set_time_limit(5m)
  tab = open_tab("/")

  // Starting over tries a save, and the warning that it failed has to fit too.
  tab.set_storage_full(true)
  agree_to_start_over(tab)
  expect tab.is_visible("This game isn't being saved.")

  // The newest caravan is resting, and so has the longest card.
  for _ in opening.new_world().ledger.caravans { tab.press("n") }
  expect faults_of_layout(tab) == []
}

test "in any window, each tool's name stays inside its own button" {
  set_time_limit(5m)
  tab = open_tab("/")
  for (width, height) in windows {
    tab.resize(width, height)
    names = tab.bounding_boxes(css(".toolbar button span"))
    for k, button in tab.bounding_boxes(css(".toolbar button")) {
      expect button.x <= names[k].x and names[k].width <= button.width
      expect k == 0 or names[k - 1].x + names[k - 1].width + 6.0 <= names[k].x
      expect fits(button, width, height)
    }
  }
}

test "in any window, a finger can reach Start over, and its question and Play here fit" {
  set_time_limit(5m)
  tab = open_blank_tab()
  tab.add_touch_screen()
  tab.visit("/")
  for (width, height) in windows {
    tab.resize(width, height)
    tab.tap("Start over")
    expect fits(tab.bounding_box(css("dialog")), width, height)
    tab.tap("Throw it away")

    // The save is taken up, so a toast is showing.
    tab.store(:local, mark_key, "another tab's mark")
    expect fits(tab.bounding_box(css("dialog")), width, height)
    tab.tap("Play here")
    wait(500ms)
    controls = tab.bounding_box(css(".controls"))
    expect fits(controls, width, height) and not tab.overflows_horizontally(css(".controls"))
    expect not controls.overlaps(tab.bounding_box(css(".toast")))
  }
}

test "on a small phone, a caravan's card leaves the forecast readable" {
  set_time_limit(5m)
  tab = open_tab("/")
  tab.resize(360, 640)
  tab.press("n")
  expect not tab.bounding_box(css(".caravan")).overlaps(tab.bounding_box(css(".weather")))
}

// ## With the plan open

// The plan has ponds enough for figures of six digits and an unused ice house, and has to wait for
// sunrise.
fn open_large_plan() -> BrowserTab {
  world = helpers.at_night()
  var plan = Plan {}
  for cell in 0..hexes.at(0, 8) { _ = plan.add([:build(:pond, cell)], world) }
  expect plan.add([:clear(hexes.at(2, 7))], world) is none
  expect plan.add([:build(:ice_house, hexes.at(22, 0))], world) is none
  tab = open_blank_tab()
  tab.add_touch_screen()
  tab.store(:local, game_key, saves.write(world, plan))
  tab.visit("/")
  tab.tap("Plan")
  wait(15s)
  expect tab.has_text(css(".verdict"), "1 thing is unused.")
  tab
}

test "in any window, the open plan fits too, with all of its figures and buttons" {
  set_time_limit(5m)
  tab = open_large_plan()
  for (width, height) in windows {
    tab.resize(width, height)
    expect not tab.overflows_horizontally(css(".forecast, .forecast div, .plan, .toolbar"))
  }

  tab.set_storage_full(true)
  tab.tap("Undo")
  for _ in opening.new_world().ledger.caravans { tab.press("n") }
  wait(1s)
  expect tab.is_visible("This game isn't being saved.") and faults_of_layout(tab) == []
}

test "in any window, the open plan leaves room on the map, and any cell can be brought there" {
  set_time_limit(5m)
  tab = open_large_plan()
  for (width, height) in windows {
    tab.resize(width, height)
    panels = tab.bounding_boxes(css(".panel, .advice"))
    expect panels.sum(it => it.width * it.height) < F64(width * height) * 0.6

    var lens = Camera(F64(width), F64(height))
    lens.set_planning(true)
    for cell in 0..hexes.count {
      lens.follow(lens.motion_to_show(layout.center(cell)))
      (x, y) = lens.to_screen(layout.center(cell))
      spot = BoundingBox { x, y, width: 1.0, height: 1.0 }
      is_in_reach = fits(spot, width, height) and not panels.any(it => it.overlaps(spot))

      // A desktop's panels cover the dunes along the bottom, whether or not the plan is open.
      expect is_in_reach or (width > 1000 and height > 480 and hexes.row_of(cell) >= 12)
    }
  }
}

test "on the smallest phone, a finger brings the south up from under the plan, and builds there" {
  set_time_limit(12m)
  tab = open_game()
  tab.resize(320, 568)
  for button in ["Pause", "Plan", "Look"] { tab.tap(button) }
  wait(500ms)
  before = tab.bounding_box(css(".sign.anar"))
  tab.finger_down(css("canvas"), 280.0, 280.0)
  tab.finger_move(css("canvas"), 100.0, 100.0)
  tab.finger_up()

  after = tab.bounding_box(css(".sign.anar"))
  (x, y) = Camera(320.0, 568.0).to_screen(middle_of(12, 11))
  tab.tap("Ice house")
  touch(tab, x + after.x - before.x, y + after.y - before.y)
  wait(500ms)
  expect tab.is_visible("It pays for itself in about 21 days.")
  tab.tap("Build it")
  expect saved_world(tab).land.has(:ice_house, hexes.at(12, 11))
}
