// All that stands on the ground, from far to near. The picture and the pointer both go by this one
// lineup, so they agree on what's in front.
import ../rules/hexes { Cell }
import ../rules/land { Land }
import ../rules/world { World }
import ./art/figure { Figure }
import ./overlay
import ./settlements

// `work` is the cell of the work, real or planned, that the figure is part of.
pub data Standing { figure: Figure, work: Cell? }

// What's drawn, but makes no difference to the pointer. `time` is in seconds.
pub data Details {
  time: F32 = 0,
  shows_ice: Bool = false,
  camels: List<Figure> = [],
  preview: List<Figure> = [],
}

// `planned` has the open plan's works. Of two figures that are as near, the one that's gathered
// later is in front.
pub fn far_to_near(
  scenery: [Figure],
  world: World,
  planned: Land,
  details: Details,
  is_wanted: fn(Figure, Cell?) -> Bool,
) -> List<Standing> {
  var found = List<Standing>()
  gather(edit found, scenery, none, is_wanted)
  for cell, work in world.land.works {
    ice = if details.shows_ice { settlements.fullness(world, work, cell) } else { 0 }
    gather(edit found, settlements.of_work(work, cell, ice), cell, is_wanted)
  }

  gather(edit found, settlements.monuments(world, details.time), none, is_wanted)
  gather(edit found, details.camels, none, is_wanted)
  for cell, work in planned.works {
    gather(edit found, overlay.ghost(work, cell), cell, is_wanted)
  }

  gather(edit found, details.preview, none, is_wanted)
  found.sort_by(it => it.figure.foot.y)
  found
}

fn gather(
  edit found: List<Standing>,
  figures: [Figure],
  work: Cell?,
  is_wanted: fn(Figure, Cell?) -> Bool,
) {
  for figure in figures {
    if is_wanted(figure, work) { found.push(Standing { figure, work }) }
  }
}
