// A button may go when it's pressed, and leave a double tap's second press to fall on the map.
import browser

const longest_gap_ms = 500.0
const farthest_pixels = 30.0

data Press { x: F64, y: F64, time: F64 }

var on_buttons: List<Press> = []

// The whole page calls this as a pointer goes down, and again as it lifts, since a button that's
// held for a while acts only then.
pub fn hear(event: PointerEvent) {
  if browser.event_of(event.handle)?.target?.as<Element>()?.closest("button") is none { return }
  @on_buttons.retain(press => press.is_just_before(event))
  @on_buttons.push(Press { x: event.client_x, y: event.client_y, time: event.time_stamp })
}

pub fn follows_a_button(event: PointerEvent) -> Bool {
  @on_buttons.any(press => press.is_just_before(event) and press.is_near(event))
}

fn Press.is_just_before(self, event: PointerEvent) -> Bool {
  event.time_stamp - @time <= longest_gap_ms
}

fn Press.is_near(self, event: PointerEvent) -> Bool {
  (event.client_x - @x).hypot(event.client_y - @y) <= farthest_pixels
}
