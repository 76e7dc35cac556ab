// The canvas, and what the pointer does on it.
import browser
import extra/gestures { Motion }
import ./camera { Camera }

pub var canvas: HTMLCanvasElement? = none
pub var camera = Camera {}
var pointers = gestures.Pointers.new()

pub fn fit(width: F64, height: F64) {
  if (width, height) != (@camera.width, @camera.height) { @camera = Camera(width, height) }
}

pub fn move_view(motion: Motion) { @camera.follow(motion) }

pub view Stage() {
  <canvas
    role="img"
    aria-label="A desert, with ice ponds under the mountains in the west and a city on the sea in the east. Caravans carry blue blocks of ice between them."
    tabindex="0"
    on.mount={@canvas = element}
    on.pointerdown={@pointers.press(event)}
    on.pointermove={if @pointers.move(event) is some(motion) { move_view(motion) }}
    on.pointerup={@pointers.lift(event)}
    on.pointercancel={@pointers.cancel(event)}
    on.wheel.prevent={move_view(gestures.wheel(event, always_zooms: true))}
    on.keydown={if gestures.key(event, @camera.width, @camera.height) is some(motion) { move_view(motion) }}
  ></canvas>
}
