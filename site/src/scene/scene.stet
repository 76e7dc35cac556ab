// Follows the world from frame to frame, and gathers what there is to draw.
import browser
import gpu
import graphics { Frame }
import shading { Camera2d, Vec2, white }
import ../rules/land { Land }
import ../rules/ledger { Caravan }
import ../rules/world { Event, World }
import ./art/figure { Figure }
import ./ghosts { Ghosts }
import ./herd { Herd }
import ./itinerary
import ./light { Light }
import ./lineup { Details }
import ./motes { Motes }
import ./overlay { Preview, Stroke }
import ./painter { Picture }
import ./settlements
import ./soil { SoilMap }
import ./tracks
import ./wilds

// `time` is in seconds, and `progress` is the last tick's.
pub type Scene {
  soil: SoilMap,
  scenery: List<Figure>,
  pub readonly herd: Herd = Herd(),
  motes: Motes = Motes(),
  time: F64 = 0.0,
  progress: F64 = 0.0,
}

// How the game has moved on since the last frame. `hours` are the world's, and `progress`
// is how far the picture has got through the world's present hour.
pub data Tick { seconds: F64, hours: F64, progress: F64, events: List<Event> = [] }

pub fn Scene.new(world: World, progress: F64) -> Scene {
  var scene = Scene { soil: SoilMap(), scenery: wilds.figures() + settlements.towns() }

  // The camels find their places before they're first seen.
  for _ in 0..20 {
    scene.step(world, Tick { seconds: 0.0, hours: 0.2, progress })
  }

  scene
}

pub fn Scene.step(edit self, world: World, tick: Tick) {
  @time += tick.seconds
  @progress = tick.progress
  for event in tick.events {
    @herd.hear(event)
    @motes.hear(event)
  }

  points = tracks.waypoints(world.land)
  @herd.step(world.ledger.caravans, points, F32(tick.progress), F32(tick.hours))
  @motes.step(F32(tick.hours))
  for caravan in world.ledger.caravans { @motes.drip(caravan, @herd, F32(tick.hours)) }
}

fn Scene.figures(self, world: World, planned: Land, preview: Preview) -> List<Figure> {
  details = Details {
    time: F32(@time),
    shows_ice: true,
    camels: @herd.figures(),
    preview: preview.ghosts(),
  }

  standing = lineup.far_to_near(@scenery, world, planned, details, (figure, _) => {
    not wilds.is_in_the_way(figure, world.land)
  })

  standing.map(it => it.figure)
}

fn Scene.strokes_for(self, followed: Caravan?, points: [Vec2]) -> List<Stroke> {
  caravan = followed else return []
  train = @herd.trains.get(caravan.id) else return []
  itinerary.strokes(caravan.journey, points)
    + train.walkers.map(it => overlay.ring(it.at, 0.2, white))
}

pub fn Scene.draw(
  self,
  canvas: HTMLCanvasElement,
  camera: Camera2d,
  world: World,
  plan: Ghosts,
  preview: Preview,
  followed: Caravan?,
) {
  frame = Frame(canvas)
  points = tracks.waypoints(world.land)
  picture = Picture {
    camera,
    light: Light(F64(world.hour) + @progress, F32(@time), camera.size.y / F32(frame.height)),
    tracks: gpu.Buffer.of(tracks.all(world.land, world.verges, points)),
    strokes: gpu.Buffer.of(plan.strokes() + preview.strokes() + @strokes_for(followed, points)),
    figures: gpu.Buffer.of(@figures(world, plan.added, preview)),
    motes: gpu.Buffer.of(@motes.all),
  }

  picture.paint(frame, @soil)
}
