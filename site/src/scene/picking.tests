import random
import shading { black, vec2 }
import ../rules/building
import ../rules/hexes
import ../rules/land { Work }
import ./light { Light }

// About a third of the ground is built on, in no order, and a third of that is only planned.
fn crowded(seed: Int) -> (World, Land) {
  var rng = random.new(seed), all = Land {}, real = Land {}, planned = Land {}
  for _ in 0..250 {
    (work, cell) = (Work.all[rng.below(3)], rng.below(hexes.count))
    if building.obstacle(:build(work, cell), all) is not none { continue }
    all.works[cell] = work
    if rng.below(3) == 0 { planned.works[cell] = work } else { real.works[cell] = work }
  }

  (World(real, 0), planned)
}

// What the painter is given, from far to near, with the cell of the work that each is part of.
fn as_drawn(world: World, planned: Land) -> List<(Figure, Cell?)> {
  var drawn = List<(Figure, Cell?)>()
  for figure in wilds.figures() + settlements.towns() {
    if figure.kind is not :shrub | :boulder { drawn.push((figure, none)) }
  }

  for land in [world.land, planned] {
    for cell, work in land.works {
      for figure in settlements.of_work(work, cell, 0) { drawn.push((figure, cell)) }
    }
  }

  drawn.sorted_by(it => it.0.foot.y)
}

fn place_in_quad(figure: Figure, point: Vec2) -> Vec2? {
  quad = figure.quad()
  uv = (point - quad.center) / vec2(quad.across.x, quad.down.y) * 0.5 + 0.5
  if 0 <= uv.x <= 1 and 0 <= uv.y <= 1 { uv } else { none }
}

// This runs the painter's own shader, to find which work has the pixel.
fn work_shown(point: Vec2, drawn: [(Figure, Cell?)], light: Light) -> Cell? {
  for (figure, cell) in reverse drawn {
    uv = place_in_quad(figure, point) else continue
    if figure.color_at(uv, light, black).a > 0.5 { return cell }
  }

  none
}

fn points_around(point: Vec2, reach: F32) -> List<Vec2> {
  List.filled_by(17 * 17, k => point + vec2(F32(k % 17 - 8), F32(k / 17 - 8)) * (reach / 8))
}

test "on any land and in any wind, a point means the work that's drawn there, or else the ground" {
  set_time_limit(2m)
  seed = each(0..6)
  (world, planned) = crowded(seed)
  drawn = as_drawn(world, planned)
  works = drawn.filter(it => it.1 is not none)
  light = Light(F64(seed) * 24.0 + 12.0, F32(seed) * 1.7, 0.002)
  var rng = random.new(seed)
  for _ in 0..3000 {
    point =
      works[rng.below(works.size)].0.foot + vec2(F32(rng.float()) - 0.5, 0.3 - F32(rng.float())) * 2
    (picked, ground) = (spot_at(point, world, planned).cell(), layout.cell_under(point))
    nearby = drawn.filter(it => (it.0.foot - point).length() < 4)
    if picked == (work_shown(point, nearby, light) else ground) { continue }

    // An outline need only be near. Palms sway, and have gaps between their leaves.
    is_among_palms = nearby.any(it => it.0.kind == :palm and place_in_quad(it.0, point) is not none)
    expect points_around(point, if is_among_palms { 0.2 } else { 0.04 })
      .any(at => picked == (work_shown(at, nearby, light) else ground))
  }
}

test "a tap in the thick of a grove never slips between its leaves" {
  for cell in 0..hexes.count {
    if terrain.at(cell) != :sand { continue }
    for point in points_around(layout.center(cell) - vec2(0, 0.62), 0.15) {
      expect settlements.of_work(:palms, cell, 0).any(figure => is_on_work(figure, cell, point))
    }
  }
}
