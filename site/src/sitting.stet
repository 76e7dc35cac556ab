// How a sitting at the game begins.
import widgets/toasts
import ./game
import ./rules/saves
import ./shelf

task open { take_up() }

// With nothing to take up, the game stays the new one that the page begins with.
fn take_up() {
  text = shelf.saved_game() else return
  if saves.read(text) is some(world) {
    game.begin(world, :paused)
    welcome_back()
  } else {
    toasts.show("The saved game couldn't be read, so this is a new one.", kind: :warning, duration: 0s)
  }
}

action welcome_back() {
  restart if running

  if await toasts.show_with_button("Your game is as you left it.", "Play on") {
    game.set_speed(:normal)
  }
}
