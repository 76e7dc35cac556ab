// How a sitting at the game begins.
import widgets/toasts
import ./following
import ./game { Speed }
import ./rules/opening
import ./rules/saves
import ./rules/world { World }
import ./shelf
import ./tools

// With nothing to take up, the game stays the new one that the page begins with.
task open {
  if shelf.take_over() is some(text) { take_up(text, if_new: :normal) }
}

// If no tab has managed to save, this one's game is all that there is to go on with.
pub fn play_here() {
  if shelf.take_over() is some(text) {
    take_up(text, if_new: :paused)
  } else {
    begin(if shelf.has_failed { game.world } else { opening.new_world() }, :paused)
  }
}

fn take_up(text: Str, if_new: Speed) {
  if saves.read(text) is some(world) {
    begin(world, :paused)
    welcome_back()
  } else {
    begin(opening.new_world(), if_new)
    toasts.show(
      "The saved game couldn't be read, so this is a new one.",
      kind: :warning,
      duration: 0s,
    )
  }
}

fn begin(take world: World, speed: Speed) {
  game.begin(world, speed)
  tools.cancel_drag()
  following.stop()
}

action welcome_back() {
  restart if running

  if await toasts.show_with_button("Your game is as you left it.", "Play on") {
    game.set_speed(:normal)
  }
}

task fall_silent {
  run while not shelf.is_held

  welcome_back.stop()
}
