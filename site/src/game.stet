// The game that's being played, and its clock.
import ./rules/opening
import ./rules/world { Event }

pub const seconds_per_hour = 1.25

pub var world = opening.new_world()

// How far the picture has got through the world's present hour, from 0.0 to 1.0.
pub var progress = 0.0

pub fn advance(seconds: F64) -> List<Event> {
  var events = List<Event>()
  @progress += seconds / seconds_per_hour
  while @progress >= 1.0 {
    @progress -= 1.0
    events.append(@world.pass_hour())
  }

  events
}
