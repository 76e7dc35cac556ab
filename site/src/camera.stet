// Which part of the world the window shows.
import shading { Camera2d, vec2 }
import ./scene/layout

// This has the map, the sky over it, and room underneath for the tools.
const whole = Camera2d { top_left: vec2(0, -2.9), size: vec2(layout.width, layout.height + 4.3) }

pub fn showing_all(width: F32, height: F32) -> Camera2d {
  size = vec2(width, height) / min(width / whole.size.x, height / whole.size.y)
  Camera2d { top_left: whole.top_left + (whole.size - size) / 2, size }
}
