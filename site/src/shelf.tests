import random
import test_tabs { BrowserTab, css, open_tab, wait }
import ./playing {
  agree_to_start_over, build_ice_house, draw_road, hurry_to, open_game, open_paused, point_at,
  press_all, press_on_map,
}
import ./reading { advice, clock, clock_and_silver, is_paused, saved_world, silver }
import ./viewing { middle_of }

with test_tabs

fn is_stopped(tab: BrowserTab) -> Bool { tab.is_visible("This game is open in another tab.") }

test "a second tab takes the game, and Play here takes it back with what was built there" {
  set_time_limit(12m)
  first = open_paused()
  build_ice_house(first)
  first.click("Play")
  expect not is_stopped(first)

  second = open_game()
  wait(500ms)
  draw_road(second, 5, 18, 19)
  press_all(first, "escape escape f")
  wait(3s)
  expect is_stopped(first) and clock_and_silver(first) == ("Day 1, 16:00", 184)
  expect not is_stopped(second) and clock_and_silver(second) == ("Day 1, 16:00", 178)
  expect saved_world(first).silver == 178

  first.click("Play here")
  wait(2s)
  expect not is_stopped(first) and is_paused(first) and is_stopped(second)
  expect clock_and_silver(first) == ("Day 1, 16:00", 178)
  draw_road(first, 5, 18, 19)
  expect clock_and_silver(first) == ("Day 1, 16:00", 178)
}

test "a tab that has slept through another's opening builds nothing, and saves nothing" {
  set_time_limit(5m)
  tab = open_paused()
  tab.click("Ice house")
  is_running = each(false, true)
  if is_running { tab.click("Hurry") }
  point_at(tab, middle_of(12, 11))
  tab.pointer_down()
  tab.store(:local, mark_key, "another tab's mark", is_heard: false)
  tab.store(:local, game_key, "another tab's game", is_heard: false)
  if is_running { wait(2s) } else { tab.pointer_up() }
  expect is_stopped(tab) and clock_and_silver(tab) == ("Day 1, 16:00", 344)
  expect tab.stored(:local, game_key) == "another tab's game"
}

test "three tabs that each hurry in turn play one game, whose clock never goes back" {
  set_time_limit(12m)
  tabs = [open_game(), open_game(), open_game()]
  var hour = 16
  for turn in [0, 2, 1, 0, 1] {
    tabs[turn].click("Play here")
    expect clock(tabs[turn]) == "Day 1, {hour}:00"
    tabs[turn].click("Hurry")
    while clock(tabs[turn]) == "Day 1, {hour}:00" { wait(250ms) }
    hour += 1
    expect saved_world(tabs[turn]).hour % 24 == hour
    expect tabs.map(is_stopped) == [0, 1, 2].map(k => k != turn)
  }
}

test "one tab has the game at a time, even while the storage is full" {
  set_time_limit(5m)
  first = open_tab("/")
  first.set_storage_full(true)
  if each(false, true) { first.store(:local, mark_key, none) }
  second = open_tab("/")
  wait(1s)
  expect is_stopped(first) and not is_stopped(second)
  first.click("Play here")
  wait(1s)
  expect not is_stopped(first) and is_stopped(second)

  first.set_storage_full(false)
  second.click("Play here")
  wait(1s)
  expect is_stopped(first) and not is_stopped(second)
}

test "if nothing could be saved, Play here goes on with what the tab had" {
  set_time_limit(5m)
  first = open_paused()
  first.set_storage_full(true)
  build_ice_house(first)
  open_game().close()
  wait(500ms)
  first.click("Play here")
  expect clock_and_silver(first) == ("Day 1, 16:00", 184)
  expect first.is_visible("This game isn't being saved.")
}

const as_you_left_it = "Your game is as you left it."
const other_tabs_game = "This is the other tab's game. What wasn't saved here is gone."
const not_saved = "This game isn't being saved."

// The save is of 17:00, and doesn't have the ice house.
fn open_with_unsaved_ice_house() -> BrowserTab {
  tab = open_game()
  wait(1500ms)
  tab.click("Pause")
  tab.set_storage_full(true)
  build_ice_house(tab)
  expect saved_world(tab).silver == 344
  tab
}

test "if no tab has saved since this one's save was refused, Play here goes on with what it had" {
  set_time_limit(5m)
  first = open_with_unsaved_ice_house()
  _ = open_game()
  wait(500ms)
  first.click("Play here")
  wait(2s)
  expect clock_and_silver(first) == ("Day 1, 17:00", 184) and is_paused(first)
  expect first.is_visible(not_saved)
  point_at(first, middle_of(12, 11))
  expect advice(first) == "Something stands there already."
}

test "if another tab has saved since, Play here takes up that save, and says what's gone" {
  set_time_limit(5m)
  first = open_with_unsaved_ice_house()
  second = open_game()
  wait(500ms)
  second.set_storage_full(false)
  draw_road(second, 5, 18, 19)
  first.click("Play here")
  expect clock_and_silver(first) == ("Day 1, 17:00", 338) and is_paused(first)
  expect first.is_visible(other_tabs_game)
  expect not first.is_visible(as_you_left_it) and not first.is_visible(not_saved)

  // That stretch is free, and there's room for the ice house again.
  draw_road(first, 5, 18, 19)
  build_ice_house(first)
  expect saved_world(first).silver == 178
}

test "another tab's save is the newer one even if it's the same game, as after Start over" {
  set_time_limit(5m)
  first = open_tab("/")
  agree_to_start_over(first)
  first.set_storage_full(true)
  press_on_map(first, "right ".repeat(8) + "enter right enter")
  expect silver(first) == 338

  first.set_storage_full(false)
  second = open_tab("/")
  agree_to_start_over(second)
  first.click("Play here")
  expect silver(first) == 344 and first.is_visible(other_tabs_game)
}

test "if the browser's data is cleared during play, the game goes on and is saved again" {
  set_time_limit(5m)
  tab = open_paused()
  build_ice_house(tab)
  for key in tab.stored_keys(:local) { tab.store(:local, key, none) }
  hurry_to(tab, "Day 1, 17:00")
  expect not is_stopped(tab) and saved_world(tab).silver == 184
}

test "unsaved play gives way to just a save that has changed since its own was refused" {
  empty = Contents { game: none, saver: none }
  mine = Contents { game: "a game", saver: "this tab" }
  theirs = Contents { ..mine, saver: "another tab" }
  expect handover(empty, none) == :nothing and handover(mine, none) == :save("a game")
  expect handover(mine, mine) == :unsaved_play and handover(empty, mine) == :unsaved_play
  expect handover(theirs, each(mine, empty)) == :newer_save("a game")
}

// ## Two tabs against a model

type Move = pave | plan | plan_and_undo | fill_storage | free_storage | change_tabs

data Play { silver: Int = 344, has_plan: Bool = false }

// `refused_at` is how many saves had succeeded, in any tab, when this one's last was refused.
data Sitter { tab: BrowserTab, play: Play = Play {}, refused_at: Int? = none }

// With no GPU the clock stands still, and the cursor begins at (0, 0). Each tab has a row to pave.
fn sit_down(row: Int) -> Sitter {
  tab = open_tab("/")
  press_on_map(tab, "right ".repeat(8) + "down ".repeat(row))
  Sitter { tab }
}

test "however two tabs play and fail to save, play is lost only to a newer save, and is said to be" {
  set_time_limit(12m)
  var rng = random.new(each(1, 2)), sitters = [sit_down(0), sit_down(4)]
  var turn = 1, saves = 0, saved = Play {}, is_full = false
  for _ in 0..60 {
    move = [Move.all[rng.below(6)], :change_tabs][rng.below(4) / 3]
    if move == :change_tabs { turn = 1 - turn }
    edit sitter = sitters[turn]
    tab = sitter.tab
    match move {
      :fill_storage | :free_storage => {
        is_full = move == :fill_storage
        tab.set_storage_full(is_full)
      }
      :change_tabs => {
        wait(500ms)
        tab.press_in("Play here", "enter")
        is_overtaken = sitter.refused_at is some(count) and count < saves
        if sitter.refused_at != saves { (sitter.play, sitter.refused_at) = (saved, none) }
        expect tab.is_visible(other_tabs_game) == is_overtaken
        expect tab.is_visible(as_you_left_it)
          == (saves > 0 and sitter.refused_at is none and not is_overtaken)
      }
      :pave => {
        press_on_map(tab, "enter right enter")
        sitter.play.silver -= 6
      }
      :plan => {
        press_on_map(tab, "b enter right enter b")
        sitter.play.has_plan = true
      }
      :plan_and_undo => press_on_map(tab, "b enter right enter u left b")
    }

    if move is :pave | :plan | :plan_and_undo {
      if not is_full { (saved, saves) = (sitter.play, saves + 1) }
      sitter.refused_at = if is_full { saves } else { none }
    }

    expect silver(tab) == sitter.play.silver
    expect tab.is_visible("waiting") == sitter.play.has_plan
    expect tab.is_visible(not_saved) == (sitter.refused_at is not none)
    expect saves == 0 or saved_world(tab).silver == saved.silver
  }
}
