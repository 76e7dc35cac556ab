// The coolest way to each market, from any cell at any hour.
//
// A load's loss depends on its size and on the total heat that it meets, and hardly at all on the
// order of the hours. So the way with the least heat is nearly the best for any load, and one guide
// serves all the caravans, though another way can deliver a few hundred grams more. The guide
// weighs resting against walking, as it does one road against another.
import ./hexes { Cell }
import ./land { Land, Walk }
import ./markets { Market }
import ./melting { Heat }
import ./weather { Cover, Hour, hours_in_week }

// No walk takes longer than this, which is the time from one dune to the next.
const longest_walk = 6
const out_of_reach = 1_000_000

// `least_heat` has a list for each market, which is indexed by `slot`.
pub type Guide { walks: List<List<Walk>>, covers: List<Cover>, least_heat: List<List<Int>> }

fn slot(cell: Cell, hour: Hour) -> Int { hour % hours_in_week * hexes.count + cell }

pub fn Guide.new(land: Land) -> Guide {
  claim every cell: Cell { result.is_ice_house(cell) == land.has(:ice_house, cell) }
  claim every cell: Cell { result.resting_cover(cell) == land.resting_cover(cell) }

  var guide = Guide {
    walks: List.filled_by(hexes.count, cell => land.walks_from(cell)),
    covers: List.filled_by(hexes.count, cell => land.resting_cover(cell)),
    least_heat: [],
  }

  guide.least_heat = Market.all.map(market => guide.survey(market.cell))
  guide
}

// Works backward through time, round and round the week. An hour's answers depend only on the next
// few hours', so once that many in a row have held still, they all have.
fn Guide.survey(self, goal: Cell) -> List<Int> {
  var least = List.filled(hours_in_week * hexes.count, out_of_reach)
  for hour in 0..hours_in_week { least[slot(goal, hour)] = 0 }

  var hour = 0, hours_surveyed = 0, quiet_hours = 0
  while hours_surveyed < hours_in_week or quiet_hours < longest_walk {
    hour = (hour - 1).floor_mod(hours_in_week)
    hours_surveyed += 1
    quiet_hours = if @improve(edit least, hour) { 0 } else { quiet_hours + 1 }
  }

  least
}

// Returns whether any cell found a cooler way at this hour.
fn Guide.improve(self, edit least: List<Int>, hour: Hour) -> Bool {
  var has_improved = false
  for cell in 0..hexes.count {
    var best = @heat_by_resting(least, cell, hour)
    for walk in @walks[cell] { best = min(best, heat_by_walking(least, walk, hour)) }
    if best < least[slot(cell, hour)] {
      least[slot(cell, hour)] = best
      has_improved = true
    }
  }

  has_improved
}

fn Guide.heat_by_resting(self, least: [Int], cell: Cell, hour: Hour) -> Int {
  heat_between(@covers[cell], hour, hour + 1) + least[slot(cell, hour + 1)]
}

fn heat_by_walking(least: [Int], walk: Walk, hour: Hour) -> Int {
  (halfway, end) = (hour + walk.hours_out, hour + walk.hours())
  heat_between(walk.cover_out, hour, halfway)
    + heat_between(walk.cover_in, halfway, end)
    + least[slot(walk.to, end)]
}

// The survey adds up millions of spans of heat, so it keeps running totals for each cover.
const heat_so_far: List<List<Int>> = Cover.all.map(running_totals)

fn running_totals(cover: Cover) -> List<Int> {
  var totals: List<Int> = [0]
  for hour in 0..hours_in_week + longest_walk {
    totals.push(totals[hour] + weather.heat(cover, hour))
  }

  totals
}

// `from` has to be in the first week.
fn heat_between(cover: Cover, from: Hour, to: Hour) -> Int {
  heat_so_far[Int(cover)][to] - heat_so_far[Int(cover)][from]
}

// ## Following the guide

// Where a caravan is standing, and where it's going.
pub data Start { market: Market, cell: Cell, hour: Hour }

pub fn Guide.resting_cover(self, cell: Cell) -> Cover { @covers[cell] }

pub fn Guide.is_ice_house(self, cell: Cell) -> Bool { @covers[cell] == :vault }

// The best walk for a caravan that sets off at once.
fn Guide.best_walk(self, start: Start) -> Walk {
  least = @least_heat[Int(start.market)]
  @walks[start.cell].min_by(walk => heat_by_walking(least, walk, start.hour % hours_in_week))
    else panic("a caravan is walled in")
}

// The hours that a caravan does best to rest for, which are often none.
pub fn Guide.best_rest(self, start: Start) -> Size {
  var hours = 0
  while @is_cooler_to_rest(Start { ..start, hour: start.hour + hours }) { hours += 1 }
  hours
}

fn Guide.is_cooler_to_rest(self, start: Start) -> Bool {
  if start.cell == start.market.cell { return false }
  (least, hour) = (@least_heat[Int(start.market)], start.hour % hours_in_week)
  @heat_by_resting(least, start.cell, hour) < heat_by_walking(least, @best_walk(start), hour)
}

// One hour of a journey. `cell` is where it's resting or the one that it's walking to, and it's
// `reaching` in the last hour of that walk.
pub data Leg { cell: Cell, stage: Stage, cover: Cover, heat: Heat }
pub type Stage = resting | walking | reaching

// Each leg has the heat of its own hour, when the first begins at `hour`. The first condition only
// says that those hours fit in an Int.
spec fn follows_the_weather(legs: [Leg], hour: Hour) -> Bool {
  hour + legs.size <= Int.max_value()
    and every k, leg in legs { leg.heat == weather.heat(leg.cover, hour + k) }
}

// Nobody stops to rest halfway between two cells.
spec fn finishes_each_walk(legs: [Leg]) -> Bool {
  every k, leg in legs {
    if leg.stage == :walking { k + 1 < legs.size and legs[k + 1].stage != :resting }
  }
}

spec fn ends_at(legs: [Leg], cell: Cell) -> Bool {
  legs.last() is some(leg) and leg.cell == cell and leg.stage == :reaching
}

// Whether these legs could really be walked from `hour` on, and go all the way to market.
pub spec fn is_journey(legs: [Leg], hour: Hour, market: Market) -> Bool {
  follows_the_weather(legs, hour)
    and finishes_each_walk(legs)
    and (legs.is_empty() or ends_at(legs, market.cell))
}

// Whether the first `hours` of these legs, at least, are spent resting in a cell.
pub spec fn stays_for(legs: [Leg], hours: Int, cell: Cell) -> Bool {
  hours <= legs.size and every k in 0..hours { legs[k].stage == :resting and legs[k].cell == cell }
}

// If these legs begin with a rest, it's under this cover.
pub spec fn begins_under(legs: [Leg], cover: Cover) -> Bool {
  if legs.first() is some(leg) and leg.stage == :resting { leg.cover == cover }
}

// The whole journey of a caravan that first rests for just this long, and then follows the guide.
pub fn Guide.route(self, start: Start, first_rest: Size) -> List<Leg> {
  claim if first_rest == 0 { result.first()?.stage != :resting }
  claim is_journey(result, start.hour, start.market)
  claim begins_under(result, @resting_cover(start.cell))
  claim result.is_empty() or stays_for(result, first_rest, start.cell)
  claim result.is_empty() == (start.cell == start.market.cell)

  var legs = List<Leg>(), now = start, rest = first_rest
  while now.cell != now.market.cell {
    invariant if legs.is_empty() {
      rest == first_rest
    } else {
      stays_for(legs, first_rest, start.cell)
    }

    invariant now.market == start.market and now.hour == start.hour + legs.size
    invariant if legs.is_empty() {
      now.cell == start.cell
    } else {
      start.cell != start.market.cell and ends_at(legs, now.cell)
    }

    invariant follows_the_weather(legs, start.hour) and finishes_each_walk(legs)
    invariant begins_under(legs, @resting_cover(start.cell))

    legs.append(@rest_legs(now, rest))
    now.hour += rest
    walk = @best_walk(now)
    legs.append(walk_legs(walk, now.hour))
    now = Start { ..now, cell: walk.to, hour: now.hour + walk.hours() }
    rest = @best_rest(now)
  }

  legs
}

pub fn Guide.best_route(self, start: Start) -> List<Leg> { @route(start, @best_rest(start)) }

fn Guide.rest_legs(self, start: Start, hours: Size) -> List<Leg> {
  cover = @resting_cover(start.cell)
  List.filled_by(hours, k => {
    Leg { cell: start.cell, stage: :resting, cover, heat: weather.heat(cover, start.hour + k) }
  })
}

fn walk_legs(walk: Walk, hour: Hour) -> List<Leg> {
  List.filled_by(walk.hours(), k => Leg {
    cell: walk.to,
    stage: if k + 1 == walk.hours() { :reaching } else { :walking },
    cover: walk.cover_after(k),
    heat: weather.heat(walk.cover_after(k), hour + k),
  })
}
