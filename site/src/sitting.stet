// How a sitting at the game begins: as the page opens, by "Play here" or by "Start over".
import widgets/dialog
import widgets/toasts
import ./following
import ./game { Speed }
import ./planning
import ./rules/opening
import ./rules/plans { Plan }
import ./rules/saves { Game }
import ./shelf
import ./stage
import ./tools

const as_you_left_it = "Your game is as you left it."
const other_tabs_game = "This is the other tab's game. What wasn't saved here is gone."

// With nothing to take up, the game stays the new one that the page begins with.
task open {
  if shelf.take_over() is :save(text) { take_up(text, as_you_left_it, if_new: :normal) }
}

pub fn play_here() {
  match shelf.take_over() {
    :nothing => begin(new_game(), :paused)
    :save(text) => take_up(text, as_you_left_it, if_new: :paused)
    :unsaved_play => begin(Game { world: game.world, plan: game.plan }, :paused)
    :newer_save(text) => take_up(text, other_tabs_game, if_new: :paused)
  }
}

fn take_up(text: Str, greeting: Str, if_new: Speed) {
  if saves.read(text) is some(saved) {
    begin(saved, :paused)
    welcome_back(greeting)
  } else {
    begin(new_game(), if_new)
    toasts.show(
      "The saved game couldn't be read, so this is a new one.",
      kind: :warning,
      duration: 20s,
    )
  }
}

fn new_game() -> Game { Game { world: opening.new_world(), plan: Plan {} } }

fn begin(take next: Game, speed: Speed) {
  planning.put_aside()
  game.begin(next, speed)
  tools.cancel_drag()
  following.stop()
}

pub action offer_to_start_over() {
  skip if running

  is_agreed = await dialog.confirm(
    "Throw this game away?",
    detail: "All that you've built and earned will be gone, and a new game will begin.",
    accept: "Throw it away",
    decline: "Keep playing",
    is_destructive: true,
  )

  if is_agreed { start_over() }
}

// The old save goes first, so that it can't come back even if the new one is refused.
fn start_over() {
  shelf.clear()
  begin(new_game(), :normal)
  game.save()
  tools.pick(tools.first_tool)
  tools.hover(none)
  stage.reset_view()
  welcome_back.stop()
}

action welcome_back(greeting: Text) {
  restart if running

  if await toasts.show_with_button(greeting, "Play on") { game.set_speed(:normal) }
}

// These were about a game that's now another tab's.
task withdraw_offers {
  run while not shelf.is_held

  offer_to_start_over.stop()
  welcome_back.stop()
}
