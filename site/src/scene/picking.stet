// What a point of the picture means.
import shading { Vec2 }
import ../rules/hexes { Cell }
import ../rules/land { Land }
import ../rules/world { World }
import ./layout

// `planned` has the open plan's ghosts.
pub fn cell_at(point: Vec2, _world: World, _planned: Land) -> Cell? { layout.cell_under(point) }
