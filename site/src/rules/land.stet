// What has been built on the terrain, and what that does for a caravan.
import ./hexes { Cell }
import ./terrain { Pace }
import ./weather { Cover }

pub table Work | label: Str  | cover: Cover {
  palms        | "Palms"     | :shade
  ice_house    | "Ice house" | :vault
  pond         | "Ice pond"  | :shade
}

// The ground between two neighboring cells. It runs both ways, so it has only one spelling. A
// stretch from a cell to itself is a resting place.
pub data Stretch { from: Cell, to: Cell } where from <= to

pub fn Stretch.between(a: Cell, b: Cell) -> Stretch { Stretch { from: min(a, b), to: max(a, b) } }

pub fn Stretch.touches(self, cell: Cell) -> Bool { @from == cell or @to == cell }

pub data Land { works: Map<Cell, Work> = Map(), roads: Set<Stretch> = Set() }

pub fn Land.has_road(self, a: Cell, b: Cell) -> Bool { @roads.has(Stretch.between(a, b)) }

pub fn Land.is_paved(self, cell: Cell) -> Bool {
  hexes.neighbors(cell).any(neighbor => @has_road(cell, neighbor))
}

pub fn Land.has(self, work: Work, cell: Cell) -> Bool { @works.get(cell) == work }

pub fn Land.pond_count(self) -> Size { @works.count((_, work) => work == :pond) }

pub spec fn Land.has_a_pond(self) -> Bool {
  any cell: Cell { @has(:pond, cell) }
}

// The cover over a load that's been set down here.
pub fn Land.resting_cover(self, cell: Cell) -> Cover {
  @works.get(cell)?.cover else terrain.at(cell).cover
}

// A caravan that walks past an ice house gets only the shade of its wall.
pub fn Land.walking_cover(self, cell: Cell) -> Cover {
  if @has(:ice_house, cell) { :shade } else { @resting_cover(cell) }
}

// A walk to a neighboring cell. Its first hours are spent getting out of one, and the rest in the
// other.
pub data Walk { to: Cell, hours_out: Pace, hours_in: Pace, cover_out: Cover, cover_in: Cover }

pub fn Walk.hours(self) -> Int { @hours_out + @hours_in }

pub fn Walk.cover_after(self, hours: Int) -> Cover {
  if hours < @hours_out { @cover_out } else { @cover_in }
}

// Every walk that a caravan could take from a cell. It can cross open country, but a road is
// quicker.
pub fn Land.walks_from(self, from: Cell) -> List<Walk> {
  hexes.neighbors(from).filter_map(to => @walk(from, to))
}

fn Land.walk(self, from: Cell, to: Cell) -> Walk? {
  (pace_out, pace_in) = (try terrain.at(from).pace, try terrain.at(to).pace)
  (hours_out, hours_in) = if @has_road(from, to) { (1, 1) } else { (pace_out, pace_in) }
  Walk { to, hours_out, hours_in, cover_out: @walking_cover(from), cover_in: @walking_cover(to) }
}
