// The place in the browser where the saved game is kept. One tab holds it at a time.
//
// A tab takes it by leaving a new mark beside the save. Any other looks at the mark before it acts,
// so one that has slept through the news still finds out in time.
import browser
import page
import storage

const game_key = "ice-for-the-distant-city/game"
const mark_key = "ice-for-the-distant-city/tab"

// This has the mark of the tab that saved last, since two tabs may save the very same game.
const saver_key = "ice-for-the-distant-city/saver"

data Contents { game: Text?, saver: Text? }

pub var is_held = true

// What the shelf had on it when the browser refused this tab's latest save.
var refused_over: Contents? = none

// Whether that save was refused, and this tab has seen no newer one.
pub live has_failed = @refused_over is not none

var own_mark = ""

// This is the last holder's mark, if the browser wouldn't store this tab's over it.
var mark_left: Text? = none

// A tab that can't leave its mark tells the others by this.
var channel: BroadcastChannel? = BroadcastChannel(mark_key) catch _ { none }

// Nothing reads this, but a watch lasts only while a live value holds it. It stops this tab as soon
// as another leaves its mark, and not at the next frame or order.
live mark_watch = storage.watch(mark_key, on.outside_change: _ = still_holds())

task hear_unmarked_tabs {
  run while @channel is some(channel)

  loop {
    _ = await channel.next_message()
    @is_held = false
  }
}

// What a tab has to go on with, once it has taken the shelf.
pub type Handover =
  // There's no save, and the tab has no unsaved play.
  | nothing
  // The newest save, when the tab has no unsaved play.
  | save(Text)
  // The tab's unsaved play stands, since no save is newer.
  | unsaved_play
  // Another tab has saved since this one's was refused, so the unsaved play is lost.
  | newer_save(Text)

// Takes the shelf from any other tab. A `:newer_save` also ends `has_failed`, since the play that
// it was about is gone.
pub fn take_over() -> Handover {
  claim before Storage.set(_, key, _) { key != game_key }

  @own_mark = page.uuid()
  @mark_left = none
  if not leave_mark() {
    @mark_left = Storage.get(:local, mark_key)
    if @channel is some(channel) { channel.post_message(none) }
  }

  @is_held = true
  found = handover(contents(), @refused_over)
  if found is :newer_save(_) { @refused_over = none }
  found
}

fn handover(newest: Contents, at_refusal: Contents?) -> Handover {
  match (newest.game, at_refusal) {
    (none, none) => :nothing
    (some(text), none) => :save(text)
    (some(text), some(earlier)) if newest != earlier => :newer_save(text)
    (_, some(_)) => :unsaved_play
  }
}

fn contents() -> Contents {
  Contents { game: Storage.get(:local, game_key), saver: Storage.get(:local, saver_key) }
}

fn leave_mark() -> Bool {
  Storage.get(:local, mark_key) == @own_mark or Storage.set(:local, mark_key, @own_mark)
}

pub fn still_holds() -> Bool {
  if Storage.get(:local, mark_key) is some(mark) and mark != @own_mark and mark != @mark_left {
    @is_held = false
  }

  @is_held
}

// A full browser still lets a save be removed.
pub fn clear() {
  claim before Storage.set(_, _, _) { last still_holds returned true }

  if still_holds() { _ = Storage.set(:local, game_key, none) }
}

pub fn put(text: Str) {
  claim before Storage.set(_, _, _) { last still_holds returned true }

  if not still_holds() { return }
  if leave_mark() and Storage.set(:local, game_key, text) {
    _ = Storage.set(:local, saver_key, @own_mark)
    @refused_over = none
  } else {
    @refused_over = contents()
  }
}
