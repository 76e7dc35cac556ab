// A world and the player's plan as text, to be kept while the page is closed.
//
// A save may hold anything by the time that it's read. Each type's claims are checked as it's read,
// and this module checks the rest of what the trade and its picture take for granted.
import json
import ./hexes { Cell }
import ./journey { Journey }
import ./land { Land }
import ./ledger { Caravan, Ledger }
import ./melting { kilogram }
import ./plans { Plan }
import ./terrain
import ./world { Save, World, is_really_covered }

// Decades of play at Hurry wouldn't count this far, and nothing that's worked out from such a
// number overflows.
const largest_count = 1_000_000_000_000

// `read` doesn't check the plan's steps against the land, since opening the plan does that.
pub data Game { world: World, plan: Plan }

pub fn write(world: World, plan: Plan = Plan {}) -> Text { json.encode(world.save(plan)) }

// Returns none if the text is damaged.
pub fn read(text: Str) -> Game? {
  // Whatever the text held, every gram is stored, carried, sold or melted, and what's stored is
  // on a real pond or in a real ice house.
  claim if result?.world is some(again) {
    again.ledger.accounts().total() == again.ledger.made
      and (every cell: Cell {
        again.ledger.sheets[cell] == 0 or again.land.has(:pond, cell)
      })
      and every caravan in again.ledger.caravans { is_really_covered(caravan.journey, again.land) }
  }

  claim if result?.world is some(again) { again.land.has_a_pond() }

  save = json.decode_saved<Save>(text) catch _ { return none }
  if not is_playable(save) { return none }
  plan = save.plan
  Game { world: try World.restore(save), plan }
}

// A game that's read back is exactly the one that was written, down to the order of its ponds.
pub proof fn reads_back(world: World, plan: Plan) {
  claim if read(write(world, plan)) is some(again) {
    json.is_copy(again.world.save(again.plan), world.save(plan))
  }
}

fn is_playable(save: Save) -> Bool {
  has_modest_numbers(save)
    and could_be_built(save.land)
    and save.land.pond_count() > 0
    and save.verges.water.all((stretch, _) => hexes.distance(stretch.from, stretch.to) <= 1)
    and has_sheets_only_on_ponds(save.ledger, save.land)
    and save.ledger.caravans.all(caravan => can_go_on(caravan, save.land))
}

fn has_modest_numbers(save: Save) -> Bool {
  var counts: List<Int> = [save.hour, save.silver, save.ledger.made / kilogram, save.ledger.next_id]
  for caravan in save.ledger.caravans { counts.push(caravan.id) }
  for demand in save.demands { counts.push(demand.glut) }
  for _, water in save.verges.water { counts.push(water) }
  counts.all(count => 0 <= count <= largest_count)
}

fn could_be_built(land: Land) -> Bool {
  land.roads.all(road => hexes.distance(road.from, road.to) == 1)
    and land.works.all((cell, work) => {
      if work == :pond { terrain.at(cell) == :hollow } else { terrain.at(cell).is_firm }
    })
}

fn has_sheets_only_on_ponds(accounts: Ledger, land: Land) -> Bool {
  every cell, ice in accounts.sheets {
    ice == 0 or (land.has(:pond, cell) and ice <= ledger.most_camels * ledger.camel_load)
  }
}

fn can_go_on(caravan: Caravan, land: Land) -> Bool {
  journey = caravan.journey
  caravan.camels <= ledger.most_camels
    and terrain.is_passable(journey.cell)
    and not journey.has_arrived()
    and goes_cell_by_cell(journey)
    and (not journey.is_resting() or journey.leg().cover == land.resting_cover(journey.cell))
}

// Each hour is spent resting where it is, or walking to a neighboring cell that can be crossed.
fn goes_cell_by_cell(journey: Journey) -> Bool {
  var at = journey.cell
  for leg in journey.legs_ahead() {
    stride = if leg.stage == :resting { 0 } else { 1 }
    if hexes.distance(at, leg.cell) != stride or not terrain.is_passable(leg.cell) { return false }
    if leg.stage == :reaching { at = leg.cell }
  }

  true
}
