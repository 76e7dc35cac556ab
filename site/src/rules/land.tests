const shore = hexes.at(6, 7)
const salt = hexes.at(7, 7)

test "a road halves the hours of a walk, in both directions" {
  var land = Land {}
  expect land.walk(shore, salt)?.hours() == 4
  land.roads.add(Stretch.between(salt, shore))
  expect land.walk(shore, salt)?.hours() == 2 and land.walk(salt, shore)?.hours() == 2
}

test "a walk takes six hours over dunes, and two if they're paved" {
  var land = Land {}
  (from, to) = (hexes.at(3, 14), hexes.at(4, 14))
  expect land.walk(from, to)?.hours() == 6
  land.roads.add(Stretch.between(from, to))
  expect land.walk(from, to)?.hours() == 2
}

test "a walk is under the cover of one cell, and then of the other" {
  var land = Land {}
  land.works[shore] = :palms
  walk = land.walk(shore, salt) else panic("there's no walk")
  expect [0, 1, 2, 3].map(hour => walk.cover_after(hour)) == [:shade, :shade, :glare, :glare]
}

test "only a load that's set down gets the cold of an ice house" {
  var land = Land {}
  land.works[shore] = :ice_house
  expect land.resting_cover(shore) == :vault and land.walking_cover(shore) == :shade
}

test "no walk leads into the mountains or out of them" {
  expect Land {}.walks_from(hexes.at(0, 7)).is_empty()
  expect Land {}.walks_from(hexes.at(1, 7)).all(walk => terrain.at(walk.to) == :hollow)
}
