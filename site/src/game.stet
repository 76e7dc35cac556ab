// The game that's being played, and its clock.
import router
import ./rules/building { Order, Refusal }
import ./rules/opening
import ./rules/world { Event }
import ./scene/scene { Tick }

pub const seconds_per_hour = 1.25

pub table Speed | label: Str | factor: F64 {
  paused        | "Pause"    | 0.0
  normal        | "Play"     | 1.0
  fast          | "Hurry"    | 4.0
}

pub var world = opening.new_world()
pub var speed = Speed.normal

// How far the picture has got through the world's present hour, from 0.0 to 1.0.
pub var progress = 0.0

// Nothing is saved, so what the player has built would go with the page.
task ask_before_leaving {
  run while @world.land != opening.old_land()

  await router.ask_before_leaving("Leave, and lose all that you've built?")
}

pub fn set_speed(chosen: Speed) { @speed = chosen }

pub fn obey(order: Order) -> Refusal? { @world.obey(order) }

pub fn advance(seconds: F64) -> Tick {
  hours = seconds * @speed.factor / seconds_per_hour
  var events = List<Event>()
  @progress += hours
  while @progress >= 1.0 {
    @progress -= 1.0
    events.append(@world.pass_hour())
  }

  Tick { seconds, hours, progress: @progress, events }
}
