// What a point of the picture means.
import shading { Vec2 }
import ../rules/hexes { Cell }
import ../rules/land { Land }
import ../rules/markets { Market }
import ../rules/terrain
import ../rules/world { World }
import ./art/figure { Figure }
import ./layout
import ./lineup { Details, Standing }
import ./settlements
import ./shapes
import ./wilds

// How near its outline a point has to be. A grove's margin takes in its swaying.
const margin: F32 = 0.02
const grove_margin: F32 = 0.07

// These can hide a work. Camels, shrubs and boulders are too small to count.
const scenery: List<Figure> =
  wilds.figures().filter(figure => figure.kind is :peak | :mesa) + settlements.towns()

// What's seen at a point, other than open ground.
pub type Thing = work(Cell) | town(Market)

pub fn Thing.road_end(self) -> Cell {
  match self {
    :work(cell) => cell
    :town(market) => market.cell
  }
}

// `ground` is the cell under the point, whatever hides it.
pub data Spot { ground: Cell? = none, thing: Thing? = none }

pub fn Spot.cell(self) -> Cell? {
  if @thing is some(:work(cell)) { cell } else { @ground }
}

// Only a road has any business with a town.
pub fn Spot.road_end(self) -> Cell? {
  if @thing is some(thing) { thing.road_end() } else { @ground }
}

// `planned` has the open plan's ghosts.
pub fn spot_at(point: Vec2, world: World, planned: Land) -> Spot {
  under = lineup.far_to_near(scenery, world, planned, Details {}, (figure, work) => {
    if work is some(cell) { is_on_work(figure, cell, point) } else { figure.is_near(point, margin) }
  })

  ground = layout.cell_under(point)
  Spot { ground, thing: thing_of(under.last()) else town_on(ground) }
}

// The gaps among a grove's crowns count, so that a tap in the thick of it can't miss.
fn is_on_work(figure: Figure, cell: Cell, point: Vec2) -> Bool {
  if figure.kind != :palm { return figure.is_near(point, margin) }
  shapes.oval(point - layout.center(cell), 0, -0.6, 0.35, 0.25) < 0
    or figure.is_near(point, grove_margin)
}

fn thing_of(front: Standing?) -> Thing? {
  Standing { figure, work } = try front
  if work is some(cell) { return :work(cell) }
  if figure.kind is :house | :keep | :palace | :minaret { nearest_town(figure.foot) } else { none }
}

// A town's bazaar and the lanes between its houses are part of it.
fn town_on(ground: Cell?) -> Thing? {
  cell = try ground
  if terrain.at(cell) is :houses | :bazaar { nearest_town(layout.center(cell)) } else { none }
}

fn nearest_town(point: Vec2) -> Thing? {
  :town(try Market.all.min_by(market => (layout.center(market.cell) - point).length()))
}
