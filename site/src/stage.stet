// The canvas, and what the pointer and the keys do on it.
import browser
import extra/gestures { Motion }
import ./camera { Camera }
import ./cursor
import ./double_taps
import ./planning
import ./tools

pub var canvas: HTMLCanvasElement? = none
pub var camera = Camera {}
var pointers = gestures.Pointers.new()
var is_main_button = false

pub fn fit(width: F64, height: F64) {
  if (width, height) != (@camera.width, @camera.height) { @camera.resize(width, height) }
  if planning.is_open != @camera.is_planning { @camera.set_planning(planning.is_open) }
}

pub fn reset_view() { @camera = Camera(@camera.width, @camera.height) }

pub fn move_view(motion: Motion) { @camera.follow(motion) }

// The main button draws a road. Any other drag moves the view, as do two fingers.
fn press(event: PointerEvent) {
  if double_taps.follows_a_button(event) { return }
  @pointers.press(event)
  tools.hover(:pointer(event.x, event.y))
  @is_main_button = event.button == 0
  if @pointers.count() == 1 and @is_main_button { tools.begin_drag() } else { tools.cancel_drag() }
}

// There's no motion while a press may still be a tap, so a slip of the finger draws nothing.
fn move(event: PointerEvent) {
  motion = @pointers.move(event)
  if motion is some(moved) and tools.draft is none { move_view(moved) }
  tools.hover(:pointer(event.x, event.y))
  if motion is not none { tools.drag_on() }
}

fn lift(event: PointerEvent) {
  were_down = @pointers.count()
  is_tap = @pointers.lift(event)

  // A press that began on a panel, or was ignored, mustn't finish a road that's being drawn.
  if @pointers.count() == were_down { return }
  if is_tap and @is_main_button { tap_map(event) }
  tools.end_drag()
}

fn tap_map(event: PointerEvent) {
  match tools.tool {
    :look | :road => tools.pick_caravan(@camera.to_world(event.x, event.y))
    else => tools.give_hovered_order()
  }
}

fn cancel(event: PointerEvent) {
  @pointers.cancel(event)
  tools.cancel_drag()
}

fn press_key(event: KeyEvent) {
  if cursor.press(event) {
    event.prevent_default()
  } else if gestures.key(event, @camera.width, @camera.height) is some(motion) {
    move_view(motion)
  }
}

pub view Stage() {
  <canvas
    role="application"
    aria-label="A desert, with ice ponds under the mountains in the west and a city on the sea in the east. Caravans carry blue blocks of ice between them."
    aria-describedby="map-keys"
    tabindex="0"
    class.building={tools.tool != :look}
    on.mount={@canvas = element}
    on.pointerdown={press(event)}
    on.pointermove={move(event)}
    on.pointerup={lift(event)}
    on.pointercancel={cancel(event)}
    on.pointerleave={tools.hover(none)}
    on.contextmenu.prevent={}
    on.wheel.prevent={move_view(gestures.wheel(event, always_zooms: true))}
    on.keydown={press_key(event)}
  ></canvas>
}
