// Draws the world.
import browser
import gpu
import graphics { Frame }
import shading { Camera2d, Rgb, Rgba, Vec2, black, transparent }
import ../rules/world { World }
import ./ground
import ./layout
import ./light { Light }
import ./sky
import ./soil { SoilMap }
import ./tracks

// What the picture keeps from one frame to the next. `time` is in seconds.
pub type Scene { soil: SoilMap, time: F64 = 0.0 }

pub fn Scene.new() -> Scene { Scene { soil: SoilMap() } }

pub fn Scene.step(edit self, seconds: F64) { @time += seconds }

// `progress` is how far the picture has got through the world's present hour.
pub fn Scene.draw(self, canvas: HTMLCanvasElement, camera: Camera2d, world: World, progress: F64) {
  var frame = Frame(canvas)
  light = Light(F64(world.hour) + progress, F32(@time), camera.size.y / F32(frame.height))
  strokes = gpu.Buffer.of(tracks.all(world.land, world.verges, tracks.waypoints(world.land)))
  marks = frame.render_to_texture(frame.width, frame.height, transparent, (edit pass) => {
    pass.camera = camera
    pass.draw_quads(strokes, :max, it => it.quad(), (pixel, it) => it.mark(pixel.position_2d()))
  })

  frame.render_to_screen(black, (edit pass) => {
    pass.camera = camera
    pass.fill(pixel => backdrop(pixel.position_2d(), @soil, marks.sample(pixel.uv), light))
  })
}

fn backdrop(at: Vec2, soil: SoilMap, marks: Rgba, light: Light) -> Rgb {
  if at.y < layout.horizon { return sky.color_at(at, light) }
  surface = ground.surface_at(at, soil.at(at), light)
  color = tracks.paint(surface.color, at, marks, light)
  exposure = surface.exposure * ground.clear_sky(at, light)
  ground.with_haze(light.shade(color, exposure, black), at, light)
}
