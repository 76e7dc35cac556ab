// The keyboard's shortcuts.
import widgets/shortcuts { Command }
import ./following
import ./game
import ./planning
import ./tools { Tool }

type Action = pick(Tool) | pause | hurry | follow | plan | undo

const commands: List<Command<Action>> = Tool.all.map(tool => Command {
  id: Action.pick(tool),
  label: tool.label,
  keys: "{Int(tool) + 1}",
})
  + [
    Command { id: Action.pause, label: "Pause or play", keys: "p" },
    Command { id: Action.hurry, label: "Hurry or play", keys: "f" },
    Command { id: Action.follow, label: "Follow the next caravan", keys: "n" },
    Command { id: Action.plan, label: "Open the plan, or put it aside", keys: "b" },
    Command { id: Action.undo, label: "Undo the plan's last step", keys: "u" },
  ]

var listener = shortcuts.Listener()

pub fn press(event: KeyEvent) {
  chosen = @listener.press(event, commands) else return
  if event.repeat { return }
  match chosen {
    :pick(tool) => tools.pick(tool)
    :pause => toggle(:paused)
    :hurry => toggle(:fast)
    :follow => following.pick_next()
    :plan => planning.toggle()
    :undo => planning.undo()
  }
}

fn toggle(speed: game.Speed) {
  game.set_speed(if game.speed == speed { :normal } else { speed })
}
