// What a point of the picture means.
import shading { Vec2 }
import ../rules/hexes { Cell }
import ../rules/land { Land }
import ../rules/world { World }
import ./art/figure { Figure }
import ./layout
import ./settlements
import ./wilds

// How near its outline a point has to be. A grove's margin takes in its gaps and its swaying.
const margin: F32 = 0.02
const grove_margin: F32 = 0.07

// These can hide a work. Camels, shrubs and boulders are too small to count.
const scenery: List<Figure> =
  wilds.figures().filter(figure => figure.kind is :peak | :mesa) + settlements.towns()

// `ground` is the cell under a point, and `work` is the cell of any work that's seen there.
pub data Spot { ground: Cell? = none, work: Cell? = none }

pub fn Spot.cell(self) -> Cell? { @work else @ground }

// `planned` has the open plan's ghosts.
pub fn spot_at(point: Vec2, world: World, planned: Land) -> Spot {
  ground = layout.cell_under(point)

  // These are gathered and sorted as the scene's figures are, so the same one wins a tie.
  var found = List<(Figure, Spot)>()
  for figure in scenery + settlements.monuments(world, 0) {
    if figure.is_near(point, margin) { found.push((figure, Spot { ground })) }
  }

  for land in [world.land, planned] {
    for cell, work in land.works {
      for figure in settlements.of_work(work, cell, 0) {
        if figure.is_near(point, if work == :palms { grove_margin } else { margin }) {
          found.push((figure, Spot { ground, work: cell }))
        }
      }
    }
  }

  found.sorted_by(it => it.0.foot.y).last()?.1 else Spot { ground }
}
