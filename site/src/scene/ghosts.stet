// The open plan, drawn over the land.
import shading { Rgb, srgb, vec2 }
import ../rules/hexes { Cell }
import ../rules/land { Land, Stretch }
import ./layout
import ./overlay { Stroke }

const planned = srgb(0x4cc0ff)
const idle = srgb(0xff7ad9)
const doomed = srgb(0xf03a3a)

// `unused` is a part of `added`. `torn_up` has the real roads that the plan's clearings would take.
pub data Ghosts {
  added: Land = Land {},
  unused: Land = Land {},
  cleared: List<Cell> = [],
  torn_up: List<Stretch> = [],
}

// What's unused has a ring of its own, so that it isn't told by color alone.
pub fn Ghosts.strokes(self) -> List<Stroke> {
  var strokes = @torn_up.flat_map(road => dashes(road, doomed))
  for road in @added.roads {
    is_unused = @unused.roads.has(road)
    strokes.append(dashes(road, if is_unused { idle } else { planned }))
    middle = layout.center(road.from).mix(layout.center(road.to), 0.5)
    if is_unused { strokes.push(overlay.ring(middle, 0.24, idle)) }
  }

  for cell, _ in @added.works {
    is_unused = @unused.works.has(cell)
    strokes.push(overlay.ring(layout.center(cell), 0.36, if is_unused { idle } else { planned }))
    if is_unused { strokes.push(overlay.ring(layout.center(cell), 0.54, idle)) }
  }

  strokes + @cleared.flat_map(cross)
}

fn dashes(road: Stretch, color: Rgb) -> List<Stroke> {
  (from, to) = (layout.center(road.from), layout.center(road.to))
  List.filled_by(2, k => {
    start = 0.12 + F32(k) * 0.5
    Stroke { from: from.mix(to, start), to: from.mix(to, start + 0.26), color, half_width: 0.06 }
  })
}

// It lies in front of whatever stands in the cell.
fn cross(cell: Cell) -> List<Stroke> {
  middle = layout.center(cell) + vec2(0, 0.1)
  [vec2(0.26, 0.2), vec2(0.26, -0.2)].map(arm => Stroke {
    from: middle - arm,
    to: middle + arm,
    color: doomed,
    half_width: 0.06,
  })
}
