// Draws the world.
import browser
import graphics { Frame }
import shading { Camera2d, Rgb, Vec2, black }
import ./ground
import ./layout
import ./light { Light }
import ./sky
import ./soil { SoilMap }

// What the picture keeps from one frame to the next. `time` is in seconds.
pub type Scene { soil: SoilMap, time: F64 = 0.0 }

pub fn Scene.new() -> Scene { Scene { soil: SoilMap() } }

pub fn Scene.step(edit self, seconds: F64) { @time += seconds }

// `hours` is the world's clock, with its fraction.
pub fn Scene.draw(self, canvas: HTMLCanvasElement, camera: Camera2d, hours: F64) {
  frame = Frame(canvas)
  light = Light(hours, F32(@time), camera.size.y / F32(frame.height))
  frame.render_to_screen(black, (edit pass) => {
    pass.camera = camera
    pass.fill(pixel => backdrop(pixel.position_2d(), @soil, light))
  })
}

fn backdrop(at: Vec2, soil: SoilMap, light: Light) -> Rgb {
  if at.y < layout.horizon { return sky.color_at(at, light) }
  surface = ground.surface_at(at, soil.at(at), light)
  exposure = surface.exposure * ground.clear_sky(at, light)
  ground.with_haze(light.shade(surface.color, exposure, black), at, light)
}
