// Draws one frame on the GPU, from lists of what's in it.
import gpu
import graphics { Frame, RenderPass, Texture }
import shading { Camera2d, Rgb, Rgba, Vec2, black, rgba, transparent, vec2 }
import ./art/figure { Figure }
import ./ground
import ./layout
import ./light { Light, glow }
import ./motes { Mote }
import ./overlay { Stroke }
import ./sky
import ./soil { SoilMap }
import ./tracks { Track }

// Lamplight is soft, so a small texture will do for it.
const lamps_width = 480
const lamps_height = 300

// `figures` are in order from far to near.
pub data Picture {
  camera: Camera2d,
  light: Light,
  tracks: gpu.Buffer<Track>,
  strokes: gpu.Buffer<Stroke>,
  figures: gpu.Buffer<Figure>,
  motes: gpu.Buffer<Mote>,
}

pub fn Picture.paint(self, take frame: Frame, soil: SoilMap) {
  (width, height, light) = (frame.width, frame.height, @light)
  marks =
    frame.render_to_texture(width, height, transparent, (edit pass) => @paint_marks(edit pass))
  lamps = frame.render_to_texture(
    lamps_width,
    lamps_height,
    transparent,
    (edit pass) => @paint_lamps(edit pass),
  )

  frame.render_to_screen(black, (edit pass) => {
    pass.camera = @camera
    pass.fill(pixel => {
      (marked, lit) = (marks.sample(pixel.uv), lamps.sample(pixel.uv).rgb())
      backdrop(pixel.position_2d(), soil, marked, lit, light)
    })

    pass.draw_quads(
      @strokes,
      :alpha,
      it => it.quad(),
      (pixel, it) => it.color_at(pixel.position_2d(), light),
    )
    @paint_figures(edit pass, lamps, vec2(F32(width), F32(height)))
    pass.draw_quads(@motes, :alpha, it => it.quad(), (pixel, it) => it.color_at(pixel.uv, light))
  })
}

// Marks keep the greatest of what's drawn on them, so two shadows are no darker than one.
fn Picture.paint_marks(self, edit pass: RenderPass) {
  light = @light
  pass.camera = @camera
  pass.draw_quads(@tracks, :max, it => it.quad(), (pixel, it) => it.mark(pixel.position_2d()))
  pass.draw_quads(
    @figures,
    :max,
    figure => figure.shadow_quad(light),
    (pixel, figure) => rgba(figure.shadow_at(pixel.uv, light), 0, 0, 0),
  )
}

fn Picture.paint_lamps(self, edit pass: RenderPass) {
  darkness = @light.darkness
  pass.camera = @camera
  pass.draw_quads(
    @figures,
    :add,
    figure => figure.lamp_quad(),
    (pixel, figure) => figure.lamp().with_alpha(glow((pixel.uv * 2 - 1).length()) * darkness),
  )
}

fn Picture.paint_figures(self, edit pass: RenderPass, lamps: Texture, screen: Vec2) {
  light = @light
  pass.draw_quads(
    @figures,
    :premultiplied,
    figure => figure.quad(),
    (pixel, figure) => {
      figure.color_at(pixel.uv, light, lamps.sample(vec2(pixel.x, pixel.y) / screen).rgb())
    },
  )
}

fn backdrop(at: Vec2, soil: SoilMap, marks: Rgba, lamps: Rgb, light: Light) -> Rgb {
  if at.y < layout.horizon { return sky.color_at(at, light) }
  surface = ground.surface_at(at, soil.at(at), light)
  color = ground.with_dust(tracks.paint(surface.color, at, marks, light), at, light)
  exposure = surface.exposure * ground.clear_sky(at, light) * (1 - marks.r * 0.85)
  ground.with_haze(light.shade(color, exposure, lamps), at, light)
}
