// The scenery that never changes: mountains, cliffs, and whatever is strewn over the sand.
import shading { random, vec2 }
import ../rules/hexes { Cell }
import ../rules/land { Land }
import ../rules/terrain
import ./art/figure { Figure, Kind }
import ./layout

// Small things are cleared away from a cell that's been built on or paved.
pub fn is_in_the_way(figure: Figure, land: Land) -> Bool {
  if figure.kind is not :shrub | :boulder { return false }
  cell = layout.cell_under(figure.foot) else return false
  land.works.has(cell) or land.is_paved(cell)
}

pub fn figures() -> List<Figure> {
  var found = List<Figure>()
  for cell in 0..hexes.count { found.append(in_cell(cell)) }
  found + beyond_the_west()
}

fn in_cell(cell: Cell) -> List<Figure> {
  luck = random(cell + 9000)
  match terrain.at(cell) {
    :peak => [placed(:peak, cell, 0.2, peak_size(cell) * (0.8 + luck * 0.45))]
    :mesa => [placed(:mesa, cell, 0.1, 0.72 + luck * 0.2)]
    :hollow | :lee if luck < 0.35 => [placed(:boulder, cell, 0.5, 0.08 + luck * 0.2)]
    :sand if hexes.neighbors(cell).any(it => terrain.at(it) is :sea | :salt) => []
    :sand if luck < 0.3 => [placed(:shrub, cell, 0.5, 0.12 + luck * 0.3)]
    :sand if luck > 0.9 => [placed(:boulder, cell, 0.5, luck - 0.82)]
    else => []
  }
}

// Foothills are low, so that they don't hide the ponds.
fn peak_size(cell: Cell) -> F32 {
  if hexes.neighbors(cell).any(terrain.is_passable) { 0.8 } else { 1.35 }
}

fn placed(kind: Kind, cell: Cell, reach: F32, size: F32) -> Figure {
  foot = layout.center(cell) + layout.scatter(cell, reach) + vec2(0, 0.15)
  Figure { kind, foot, size, seed: random(cell) }
}

// A wide window sees past the map's edge, where the range goes on.
fn beyond_the_west() -> List<Figure> {
  List.filled_by(40, k => Figure {
    kind: :peak,
    foot: vec2(-0.7 - F32(k / 10) * 1.6, F32(k % 10) * 1.05 + 0.3) + layout.scatter(k + 700, 0.4),
    size: 1.2 + random(k + 500) * 0.5,
    seed: random(k),
  })
}
