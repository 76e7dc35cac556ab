// The trade as the player finds it: a few ponds, an old road toward Anar, and one ice house.
import ./hexes { Cell }
import ./land { Land, Stretch }
import ./world { World }

pub const old_ice_house = hexes.at(6, 6)

// The trade has run for a week already, so that there are caravans on the road from the start.
pub const first_hour = 7 * 24 + 16
const savings = 50

const ponds: [(Int, Int); _] = [(4, 2), (3, 4), (2, 7), (3, 10)]
const palms: [(Int, Int); _] = [(5, 9), (7, 3), (16, 11)]

const old_roads: List<List<(Int, Int)>> = [
  [(4, 2), (4, 3), (5, 4), (5, 5), (6, 6)],
  [(3, 4), (3, 5), (4, 5), (5, 5)],
  [(2, 7), (3, 7), (4, 7), (5, 7), (6, 6)],
  [(5, 7), (5, 8), (5, 9), (6, 10), (6, 11), (7, 12), (8, 12)],
  [(3, 10), (4, 10), (4, 9), (5, 9)],
]

fn cell_at(place: (Int, Int)) -> Cell { hexes.at(place.0, place.1) }

pub fn old_land() -> Land {
  claim result.has(:pond, cell_at(ponds[0]))

  var land = Land {}
  for place in ponds { land.works[cell_at(place)] = :pond }
  for place in palms { land.works[cell_at(place)] = :palms }
  land.works[old_ice_house] = :ice_house
  for road in old_roads {
    for k in 1..road.size {
      land.roads.add(Stretch.between(cell_at(road[k - 1]), cell_at(road[k])))
    }
  }

  land
}

pub fn new_world() -> World {
  claim result.land.has_a_pond()

  var world = World(old_land(), savings)
  while world.hour < first_hour { world.pass_hour() }
  world
}
