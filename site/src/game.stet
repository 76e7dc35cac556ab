// The game that's being played, and its clock.
import ./rules/opening
import ./rules/world { Event }
import ./scene/scene { Tick }

pub const seconds_per_hour = 1.25

pub var world = opening.new_world()

// How far the picture has got through the world's present hour, from 0.0 to 1.0.
pub var progress = 0.0

pub fn advance(seconds: F64) -> Tick {
  hours = seconds / seconds_per_hour
  var events = List<Event>()
  @progress += hours
  while @progress >= 1.0 {
    @progress -= 1.0
    events.append(@world.pass_hour())
  }

  Tick { seconds, hours, progress: @progress, events }
}
