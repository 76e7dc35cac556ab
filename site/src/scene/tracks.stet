// Roads, and the verges that grow where caravans have dripped. Both are first drawn as marks on a
// texture, where they run together, and the ground's shader then paints what the marks call for.
import shading { Quad, Rgb, Rgba, Vec2, fract, noise, rgba, saturate, smoothstep, srgb, vec2 }
import ../rules/hexes
import ../rules/land { Land }
import ../rules/melting { kilogram }
import ../rules/verges { Verges }
import ./layout
import ./light { Light }
import ./patterns { billows, speckles }
import ./shapes

const reach: F32 = 0.7
const road_half_width: F32 = 0.11
const water_for_half_growth = F32(100 * kilogram)

const paving = srgb(0xb98f68)
const worn_paving = srgb(0xf3dfbb)
const dry_grass = srgb(0xb4b45c)
const lush_grass = srgb(0x6aa85a)
const deep_grass = srgb(0x3b8560)
const poppy = srgb(0xe8483c)
const daisy = srgb(0xfff3c8)

// The point in each cell that caravans pass through. A road pulls it toward its neighbors on
// either side, which takes the zigzag out of the hexagons.
pub fn waypoints(land: Land) -> List<Vec2> {
  var pulls = List.filled(hexes.count, Vec2.zero()), roads = List.filled(hexes.count, 0)
  for road in land.roads {
    span = layout.center(road.to) - layout.center(road.from)
    pulls[road.from] += span
    pulls[road.to] -= span
    roads[road.from] += 1
    roads[road.to] += 1
  }

  List.filled_by(hexes.count, cell => {
    is_free = roads[cell] == 2 and not land.works.has(cell)
    layout.center(cell) + (if is_free { pulls[cell] * 0.2 } else { Vec2.zero() })
  })
}

// `paving` is 1.0 for a road, and `growth` runs from 0.0 to 1.0 for a verge.
pub data Track { from: Vec2, to: Vec2, paving: F32 = 0, growth: F32 = 0 }

pub fn all(land: Land, verges: Verges, points: [Vec2]) -> List<Track> {
  var tracks = verges.water.map((stretch, water) => Track {
    from: points[stretch.from],
    to: points[stretch.to],
    growth: F32(water) / (F32(water) + water_for_half_growth),
  })

  for road in land.roads {
    tracks.push(Track { from: points[road.from], to: points[road.to], paving: 1 })
  }

  tracks
}

pub fn Track.quad(self) -> Quad { shapes.quad_around(@from, @to, reach) }

// Green is for grass, blue for a road and alpha for hoofprints. Red is left for shadows.
pub fn Track.mark(self, at: Vec2) -> Rgba {
  wander = vec2(noise(at * 1.4), noise(at * 1.4 + 7)) * 0.16 - 0.08
  nearness = saturate(1 - shapes.from_line(at + wander, @from, @to) / (reach - 0.1))
  rgba(0, nearness * @growth, nearness * @paving, nearness.powi(12) * saturate(@growth * 4))
}

pub fn paint(ground: Rgb, at: Vec2, marks: Rgba, light: Light) -> Rgb {
  var color = ground
  if marks.g > 0 { color = with_verge(color, at, marks.g, light) }
  color = color.mix(paving.mix(worn_paving, 0.5), marks.a * 0.55)

  from_middle = (1 - marks.b) * (reach - 0.1) + (noise(at * 11) - 0.5) * 0.025
  road = worn_paving.mix(paving, smoothstep(0.075, 0.09, from_middle))
  color.mix(road * (0.94 + noise(at * 22) * 0.12), light.coverage(from_middle - road_half_width))
}

// Grass comes up in tufts, which close into a sward and then flower as the ground gets wetter.
fn with_verge(ground: Rgb, at: Vec2, wetness: F32, light: Light) -> Rgb {
  tufts = billows(at * vec2(6, 9))
  growth = wetness * (0.2 + tufts * 1.6)
  blades = 0.92 + smoothstep(0.45, 0.6, noise(at * vec2(45, 18))) * 0.16
  grass = dry_grass
    .mix(lush_grass, smoothstep(0.1, 0.34, growth))
    .mix(deep_grass, smoothstep(0.35, 0.75, growth))
  sward = ground
    .mix(dry_grass, smoothstep(0, 0.2, wetness) * 0.3)
    .mix(grass * blades, light.coverage((0.125 - growth) * 0.5))

  (distance, luck) = speckles(at * 8)
  bloom = light.coverage(distance / 8 - 0.02) * smoothstep(0, 0.05, wetness - 0.25 - luck * 0.9)
  sward.mix(if fract(luck * 40) < 0.5 { poppy } else { daisy }, bloom)
}
