// Draws the world.
import browser
import gpu
import graphics { Frame, RenderPass }
import shading { Camera2d, Rgb, Rgba, Vec2, black, rgba, transparent, vec2 }
import ../rules/world { Event, World }
import ./art/figure { Figure }
import ./ground
import ./herd { Herd }
import ./layout
import ./light { Light, glow }
import ./settlements
import ./sky
import ./soil { SoilMap }
import ./tracks { Track }
import ./wilds

// Lamplight is soft, so a small texture will do for it.
const lamps_width = 480
const lamps_height = 300

// What the picture keeps from one frame to the next. `time` is in seconds.
pub type Scene { soil: SoilMap, scenery: List<Figure>, herd: Herd = Herd(), time: F64 = 0.0 }

// How the game has moved on since the last frame. `hours` are the world's, and `progress`
// is how far the picture has got through the world's present hour.
pub data Tick { seconds: F64, hours: F64, progress: F64, events: List<Event> = [] }

pub fn Scene.new(world: World, progress: F64) -> Scene {
  var scene = Scene { soil: SoilMap(), scenery: wilds.figures() + settlements.towns() }

  // The camels find their places before they're first seen.
  for _ in 0..20 {
    scene.step(world, Tick { seconds: 0.0, hours: 0.2, progress })
  }

  scene
}

pub fn Scene.step(edit self, world: World, tick: Tick) {
  @time += tick.seconds
  for event in tick.events { @herd.hear(event) }
  points = tracks.waypoints(world.land)
  @herd.step(world.ledger.caravans, points, F32(tick.progress), F32(tick.hours))
}

// They're in order from far to near.
fn Scene.figures(self, world: World) -> List<Figure> {
  scenery = @scenery.filter(figure => not wilds.is_in_the_way(figure, world.land))
  (scenery + settlements.works(world) + @herd.figures()).sorted_by(figure => figure.foot.y)
}

pub fn Scene.draw(self, canvas: HTMLCanvasElement, camera: Camera2d, world: World, progress: F64) {
  var frame = Frame(canvas)
  light = Light(F64(world.hour) + progress, F32(@time), camera.size.y / F32(frame.height))
  strokes = gpu.Buffer.of(tracks.all(world.land, world.verges, tracks.waypoints(world.land)))
  figures = gpu.Buffer.of(@figures(world))

  marks = frame.render_to_texture(frame.width, frame.height, transparent, (edit pass) => {
    pass.camera = camera
    draw_marks(edit pass, strokes, figures, light)
  })

  lamps = frame.render_to_texture(lamps_width, lamps_height, transparent, (edit pass) => {
    pass.camera = camera
    draw_lamps(edit pass, figures, light)
  })

  screen = vec2(F32(frame.width), F32(frame.height))
  frame.render_to_screen(black, (edit pass) => {
    pass.camera = camera
    pass.fill(
      pixel => backdrop(
        pixel.position_2d(),
        @soil,
        marks.sample(pixel.uv),
        lamps.sample(pixel.uv).rgb(),
        light,
      )
    )
    pass.draw_quads(
      figures,
      :premultiplied,
      figure => figure.quad(),
      (pixel, figure) => figure.color_at(
        pixel.uv,
        light,
        lamps.sample(vec2(pixel.x, pixel.y) / screen).rgb(),
      ),
    )
  })
}

// Marks keep the greatest of what's drawn on them, so two shadows are no darker than one.
fn draw_marks(
  edit pass: RenderPass,
  strokes: gpu.Buffer<Track>,
  figures: gpu.Buffer<Figure>,
  light: Light,
) {
  pass.draw_quads(strokes, :max, it => it.quad(), (pixel, it) => it.mark(pixel.position_2d()))
  pass.draw_quads(
    figures,
    :max,
    figure => figure.shadow_quad(light),
    (pixel, figure) => rgba(figure.shadow_at(pixel.uv, light), 0, 0, 0),
  )
}

fn draw_lamps(edit pass: RenderPass, figures: gpu.Buffer<Figure>, light: Light) {
  pass.draw_quads(
    figures,
    :add,
    figure => figure.lamp_quad(),
    (pixel, figure) => figure.lamp().with_alpha(glow((pixel.uv * 2 - 1).length()) * light.darkness),
  )
}

fn backdrop(at: Vec2, soil: SoilMap, marks: Rgba, lamps: Rgb, light: Light) -> Rgb {
  if at.y < layout.horizon { return sky.color_at(at, light) }
  surface = ground.surface_at(at, soil.at(at), light)
  color = tracks.paint(surface.color, at, marks, light)
  exposure = surface.exposure * ground.clear_sky(at, light) * (1 - marks.r * 0.85)
  ground.with_haze(light.shade(color, exposure, lamps), at, light)
}
