// The place in the browser where the saved game is kept. One tab holds it at a time.
//
// A tab takes it by leaving a new mark beside the save. Any other looks at the mark before it acts,
// so one that has slept through the news still finds out in time.
import browser
import page
import storage

const game_key = "ice-for-the-distant-city/game"
const mark_key = "ice-for-the-distant-city/tab"

pub var is_held = true

// Whether the browser refused the latest save.
pub var has_failed = false

var own_mark = ""

// This is the last holder's mark, if the browser wouldn't store this tab's over it.
var mark_left: Text? = none

// A tab that can't leave its mark tells the others by this.
var channel: BroadcastChannel? = BroadcastChannel(mark_key) catch _ { none }

live other_tabs = storage.watch(mark_key, on.outside_change: _ = still_holds())

task hear_unmarked_tabs {
  run while @channel is some(channel)

  loop {
    _ = await channel.next_message()
    @is_held = false
  }
}

// Takes the shelf from any other tab, and returns the newest save.
pub fn take_over() -> Text? {
  claim before Storage.set(_, key, _) { key != game_key }

  @own_mark = page.uuid()
  @mark_left = none
  if not leave_mark() {
    @mark_left = Storage.get(:local, mark_key)
    if @channel is some(channel) { channel.post_message(none) }
  }

  @is_held = true
  Storage.get(:local, game_key)
}

fn leave_mark() -> Bool {
  Storage.get(:local, mark_key) == @own_mark or Storage.set(:local, mark_key, @own_mark)
}

pub fn still_holds() -> Bool {
  if Storage.get(:local, mark_key) is some(mark) and mark != @own_mark and mark != @mark_left {
    @is_held = false
  }

  @is_held
}

// A full browser still lets a save be removed.
pub fn clear() {
  claim before Storage.set(_, _, _) { last still_holds returned true }

  if still_holds() { _ = Storage.set(:local, game_key, none) }
}

pub fn put(text: Str) {
  claim before Storage.set(_, _, _) { last still_holds returned true }

  if still_holds() {
    @has_failed = not (leave_mark() and Storage.set(:local, game_key, text))
  }
}
