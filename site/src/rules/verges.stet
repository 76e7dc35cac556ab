// Meltwater soaks into the ground where it drips, and grass grows there until it has dried.
import ./hexes { Cell }
import ./land { Stretch }
import ./melting { Grams, kilogram }

// Half of the water is gone in about ten days.
const hours_to_dry = 360
const enough_for_palms = 40 * kilogram

pub data Verges { water: Map<Stretch, Grams> = Map() }

pub fn Verges.drip(edit self, stretch: Stretch, drips: Grams) {
  @water.get_or_insert(stretch, 0) += drips
}

pub fn Verges.pass_hour(edit self) {
  for _, edit water in @water { water -= water.ceil_div(hours_to_dry) }
  @water.retain((_, water) => water > 0)
}

pub fn Verges.water_at(self, cell: Cell) -> Grams {
  var total = 0
  for stretch, water in @water {
    if stretch.touches(cell) { total += water }
  }

  total
}

pub fn Verges.is_green(self, cell: Cell) -> Bool { @water_at(cell) >= enough_for_palms }
