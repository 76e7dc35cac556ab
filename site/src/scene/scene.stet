// Draws the world.
import browser
import gpu
import graphics { Frame, RenderPass }
import shading { Camera2d, Rgb, Rgba, Vec2, black, rgba, transparent }
import ../rules/world { World }
import ./art/figure { Figure }
import ./ground
import ./layout
import ./light { Light }
import ./sky
import ./soil { SoilMap }
import ./tracks { Track }
import ./wilds

// What the picture keeps from one frame to the next. `time` is in seconds.
pub type Scene { soil: SoilMap, wilds: List<Figure>, time: F64 = 0.0 }

pub fn Scene.new() -> Scene { Scene { soil: SoilMap(), wilds: wilds.figures() } }

pub fn Scene.step(edit self, seconds: F64) { @time += seconds }

// `progress` is how far the picture has got through the world's present hour.
pub fn Scene.draw(self, canvas: HTMLCanvasElement, camera: Camera2d, world: World, progress: F64) {
  var frame = Frame(canvas)
  light = Light(F64(world.hour) + progress, F32(@time), camera.size.y / F32(frame.height))
  strokes = gpu.Buffer.of(tracks.all(world.land, world.verges, tracks.waypoints(world.land)))
  standing = @wilds.filter(figure => not wilds.is_in_the_way(figure, world.land))
  figures = gpu.Buffer.of(standing.sorted_by(figure => figure.foot.y))

  marks = frame.render_to_texture(frame.width, frame.height, transparent, (edit pass) => {
    pass.camera = camera
    draw_marks(edit pass, strokes, figures, light)
  })

  frame.render_to_screen(black, (edit pass) => {
    pass.camera = camera
    pass.fill(pixel => backdrop(pixel.position_2d(), @soil, marks.sample(pixel.uv), light))
    pass.draw_quads(
      figures,
      :premultiplied,
      figure => figure.quad(),
      (pixel, figure) => figure.color_at(pixel.uv, light, black),
    )
  })
}

// Marks keep the greatest of what's drawn on them, so two shadows are no darker than one.
fn draw_marks(
  edit pass: RenderPass,
  strokes: gpu.Buffer<Track>,
  figures: gpu.Buffer<Figure>,
  light: Light,
) {
  pass.draw_quads(strokes, :max, it => it.quad(), (pixel, it) => it.mark(pixel.position_2d()))
  pass.draw_quads(
    figures,
    :max,
    figure => figure.shadow_quad(light),
    (pixel, figure) => rgba(figure.shadow_at(pixel.uv, light), 0, 0, 0),
  )
}

fn backdrop(at: Vec2, soil: SoilMap, marks: Rgba, light: Light) -> Rgb {
  if at.y < layout.horizon { return sky.color_at(at, light) }
  surface = ground.surface_at(at, soil.at(at), light)
  color = tracks.paint(surface.color, at, marks, light)
  exposure = surface.exposure * ground.clear_sky(at, light) * (1 - marks.r * 0.85)
  ground.with_haze(light.shade(color, exposure, black), at, light)
}
