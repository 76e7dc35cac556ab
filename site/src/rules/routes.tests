import random
import ./helpers { pave_row }
import ./land { Stretch, Work }
import ./terrain

fn total_heat(route: [Leg]) -> Int { route.sum(leg => Int(leg.heat)) }

fn hours_on(ground: terrain.Terrain, route: [Leg]) -> Int {
  route.count(leg => terrain.at(leg.cell) == ground)
}

// The plain model: Dijkstra's search forward from one start, an hour at a time, with no tables.
fn least_heat_by_search(land: Land, start: Start) -> Int {
  var open = Heap<(Int, Int, Int)>(), settled = Set<(Int, Int)>()
  open.push((0, start.cell, start.hour), (a, b) => a < b)
  loop {
    (heat, cell, hour) = open.pop((a, b) => a < b) else panic("there's no way")
    if cell == start.market.cell { return heat }
    if settled.has((cell, hour)) { continue }
    settled.add((cell, hour))
    rested = heat + weather.heat(land.resting_cover(cell), hour)
    open.push((rested, cell, hour + 1), (a, b) => a < b)
    for walk in land.walks_from(cell) {
      var walked = heat
      for k in 0..walk.hours() { walked += weather.heat(walk.cover_after(k), hour + k) }
      open.push((walked, walk.to, hour + walk.hours()), (a, b) => a < b)
    }
  }
}

fn random_land(edit rng: random.Rng) -> Land {
  var land = Land {}
  for cell in 0..hexes.count {
    if rng.below(6) == 0 { land.works[cell] = Work.all[rng.below(3)] }
    for neighbor in hexes.neighbors(cell) {
      if rng.below(8) == 0 { land.roads.add(Stretch.between(cell, neighbor)) }
    }
  }

  land
}

test "no route meets less heat than the guide's, whatever has been built" {
  set_time_limit(120s)
  var rng = random.new(each(1, 2, 3))
  land = random_land(edit rng)
  guide = Guide(land)
  for market in Market.all {
    start = Start { market, cell: hexes.at(3, 3 + rng.below(9)), hour: rng.below(1000) }
    expect total_heat(guide.best_route(start)) == least_heat_by_search(land, start)
  }
}

// The brief's own measure: the most grams that any route and rests could deliver. It carries the
// largest load that can be in each cell forward, hour by hour, until none could do better.
fn most_ice_by_search(land: Land, start: Start, ice: Int) -> Int {
  walks = List.filled_by(hexes.count, cell => land.walks_from(cell))
  var largest = Map<(Int, Int), Int>(), most = 0, hour = start.hour
  largest[(start.cell, hour)] = ice
  while not largest.is_empty() {
    for cell in 0..hexes.count {
      left = largest.swap_remove((cell, hour)) else continue
      if cell == start.market.cell { most = max(most, left) }
      if left <= most { continue }
      rested = melting.after_hour(left, weather.heat(land.resting_cover(cell), hour))
      largest[(cell, hour + 1)] = max(largest.get((cell, hour + 1)) else 0, rested)
      for walk in walks[cell] {
        heats = List.filled_by(walk.hours(), k => weather.heat(walk.cover_after(k), hour + k))
        end = (Int(walk.to), hour + walk.hours())
        largest[end] = max(largest.get(end) else 0, melting.after_hours(left, heats))
      }
    }

    hour += 1
  }

  most
}

test "the coolest route delivers within half a kilogram of the most that any could" {
  set_time_limit(120s)
  var rng = random.new(each(7, 8))
  land = random_land(edit rng)
  guide = Guide(land)
  for market in Market.all {
    for ice in [25_000, 300_000, 1_260_000] {
      start = Start { market, cell: hexes.at(3, 3 + rng.below(9)), hour: rng.below(1000) }
      delivered = melting.after_hours(ice, guide.best_route(start).map(leg => leg.heat))
      expect 0 <= most_ice_by_search(land, start, ice) - delivered < 500
    }
  }
}

// Every hour has some heat, so only the true least heats can pass this. It reaches the cells and
// hours that the search above is too slow for.
test "in every cell and hour, the survey has the heat of the best first move and all that follows" {
  set_time_limit(120s)
  var rng = random.new(4)
  land = if each(true, false) { random_land(edit rng) } else { Land {} }
  guide = Guide(land)
  for market in Market.all {
    least = guide.least_heat[Int(market)]
    for cell in 0..hexes.count {
      if not terrain.is_passable(cell) { continue }
      walks = land.walks_from(cell)
      for hour in 0..hours_in_week {
        var best = weather.heat(land.resting_cover(cell), hour) + least[slot(cell, hour + 1)]
        for walk in walks {
          var walked = least[slot(walk.to, hour + walk.hours())]
          for k in 0..walk.hours() { walked += weather.heat(walk.cover_after(k), hour + k) }
          best = min(best, walked)
        }

        expect least[slot(cell, hour)] == if cell == market.cell { 0 } else { best }
      }
    }
  }
}

test "from any cell, the route takes the land's own walks and cover, and meets the least heat" {
  set_time_limit(120s)
  var rng = random.new(each(5, 6))
  land = random_land(edit rng)
  guide = Guide(land)
  for from in 0..hexes.count {
    if not terrain.is_passable(from) { continue }
    start = Start { market: Market.all[rng.below(3)], cell: from, hour: rng.below(100_000) }
    route = guide.best_route(start)
    expect total_heat(route) == guide.least_heat[Int(start.market)][slot(from, start.hour)]

    var cell = from, covers = List<Cover>()
    for leg in route {
      if leg.stage == :resting {
        expect leg.cell == cell and leg.cover == land.resting_cover(cell)
        continue
      }

      covers.push(leg.cover)
      if leg.stage != :reaching { continue }
      walk = land.walks_from(cell).first_where(it => it.to == leg.cell) else panic("it leaps")
      expect covers == List.filled_by(walk.hours(), k => walk.cover_after(k))
      cell = leg.cell
      covers.clear()
    }
  }
}

test "a caravan at an ice house waits for the dark" {
  var land = Land {}
  pave_row(edit land, 8, 17, 22)
  land.works[hexes.at(18, 8)] = :ice_house
  (guide, at_noon) = (Guide(land), Start { market: :city, cell: hexes.at(18, 8), hour: 12 })
  expect weather.is_dark(12 + guide.best_rest(at_noon))
  expect total_heat(guide.best_route(at_noon)) * 3 < total_heat(guide.route(at_noon, 0))
  expect guide.best_rest(Start { ..at_noon, hour: 23 }) == 0
}

test "a long road with ice houses beats the short one over the salt" {
  var land = Land {}
  pave_row(edit land, 8, 3, 22)
  start = Start { market: :city, cell: hexes.at(3, 8), hour: 18 }
  short = Guide(land).best_route(start)

  pave_row(edit land, 10, 4, 17)
  for column in [7, 10, 14, 17] { land.works[hexes.at(column, 10)] = :ice_house }
  long = Guide(land).best_route(start)
  expect hours_on(:salt, short) > 8 and hours_on(:salt, long) < hours_on(:salt, short)
  expect long.size > short.size and total_heat(long) < total_heat(short)
}

test "no walk is longer than the survey allows for" {
  for cell in 0..hexes.count {
    expect Land {}.walks_from(cell).all(walk => walk.hours() <= longest_walk)
  }
}
