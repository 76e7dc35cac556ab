// Where the towns' buildings and the player's works stand.
import shading { Vec2, random, saturate, vec2 }
import ../rules/hexes { Cell }
import ../rules/land { Work }
import ../rules/markets { Market }
import ../rules/melting { kilogram }
import ../rules/milestones { Milestone }
import ../rules/terrain
import ../rules/world { World }
import ./art/figure { Figure, Kind }
import ./layout

const full_pond = F32(300 * kilogram)
const full_ice_house = F32(1000 * kilogram)

pub fn towns() -> List<Figure> {
  var figures = Market.all.flat_map(bazaar) + landmarks()
  for cell in 0..hexes.count {
    if terrain.at(cell) == :houses { figures.append(houses(cell)) }
  }

  figures
}

fn near(cell: Cell, kind: Kind, offset: Vec2, size: F32, seed: F32 = 0) -> Figure {
  Figure { kind, foot: layout.center(cell) + offset, size, seed }
}

fn bazaar(market: Market) -> List<Figure> {
  [
    near(market.cell, :stall, vec2(-0.22, -0.12), 0.22, seed: 0.2),
    near(market.cell, :stall, vec2(0.26, -0.05), 0.22, seed: 0.8),
    near(market.cell, :palm, vec2(-0.55, -0.3), 0.5, seed: 0.3),
  ]
}

fn landmarks() -> List<Figure> {
  [
    near(Market.anar.cell, :minaret, vec2(0.9, -0.8), 0.65),
    near(Market.qaleh.cell, :keep, vec2(0.95, -0.85), 0.85),
    near(Market.city.cell, :palace, vec2(0.95, -1.1), 1.05),
    near(Market.city.cell, :minaret, vec2(-0.15, -1.15), 1),
  ]
}

// What the city has added for each milestone. `time` is in seconds, and moves the boats.
pub fn monuments(world: World, time: F32) -> List<Figure> {
  milestones.reached(world.demand(:city).bought).flat_map(milestone => monument(milestone, time))
}

fn monument(milestone: Milestone, time: F32) -> List<Figure> {
  city = Market.city.cell
  match milestone {
    :sherbet => List.filled_by(
      3,
      k => near(city, :stall, vec2(0.6 + F32(k) * 0.5, 0.62), 0.22, seed: random(k)),
    )
    :gardens => [hexes.at(21, 5), hexes.at(21, 6)]
      .flat_map(cell => grove(cell))
      .map(palm => Figure { ..palm, foot: palm.foot + vec2(0.3, -0.1) })
    :hospital => [near(city, :palace, vec2(1.9, -0.15), 0.62, seed: 0.9)]
    :harbor => List.filled_by(4, k => boat(k, time))
    :festival => [
      near(city, :minaret, vec2(0.25, -2), 1.1),
      near(city, :minaret, vec2(1.85, -1.9), 1.1),
    ]
  }
}

fn boat(number: Int, time: F32) -> Figure {
  angle = time * 0.04 + F32(number) * 2.1
  foot = vec2(26.05 + angle.sin() * 0.2, 2 + F32(number) * 2.6 + angle.cos() * 0.9)
  Figure { kind: :dhow, foot, size: 0.42, seed: random(number), heading: F32(number % 2 * 2 - 1) }
}

fn houses(cell: Cell) -> List<Figure> {
  spots = [vec2(-0.26, -0.12), vec2(0.26, -0.05), vec2(-0.05, 0.28)]
  List.filled_by(spots.size, k => {
    seed = cell * 3 + k
    near(
      cell,
      :house,
      spots[k] + layout.scatter(seed, 0.07),
      0.24 + random(seed + 77) * 0.07,
      seed: random(seed),
    )
  })
}

// Each stands just behind the middle of its cell, so that caravans pass in front of it.
pub fn of_work(work: Work, cell: Cell, amount: F32) -> List<Figure> {
  match work {
    :ice_house => [Figure { ..near(cell, :ice_house, vec2(0, -0.2), 0.72), amount }]
    :pond => [Figure { ..near(cell, :pond, vec2(-0.05, -0.66), 0.7), amount }]
    :palms => grove(cell)
  }
}

fn grove(cell: Cell) -> List<Figure> {
  spots = [vec2(-0.3, -0.14), vec2(0.04, -0.3), vec2(0.33, -0.12)]
  List.filled_by(spots.size, k => {
    seed = cell * 3 + k
    near(
      cell,
      :palm,
      spots[k] + layout.scatter(seed, 0.05),
      0.45 + random(seed + 5) * 0.2,
      seed: random(seed),
    )
  })
}

pub fn fullness(world: World, work: Work, cell: Cell) -> F32 {
  if work == :pond { return saturate(F32(world.ledger.sheets[cell]) / full_pond) }
  inside =
    world.ledger.caravans.filter(it => it.journey.cell == cell and it.journey.is_in_ice_house())
  saturate(F32(inside.sum(it => Int(it.ice))) / full_ice_house)
}
