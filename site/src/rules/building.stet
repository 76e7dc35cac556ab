// What the player may build where, and what it costs.
import ./hexes { Cell }
import ./land { Land, Stretch, Work }
import ./terrain
import ./verges { Verges }

pub type Order = pave(Stretch) | build(Work, Cell) | clear(Cell)

pub table Refusal | reason: Str {
  too_poor        | "There isn't enough silver for that yet."
  no_way          | "No road can go through there."
  already_paved   | "There's a road there already."
  soft_ground     | "Nothing will stand on that ground."
  too_warm        | "A pond freezes only in the frost hollow, under the mountains."
  occupied        | "Something stands there already."
  shaded_already  | "The cliffs shade that ground already."
  nothing_there   | "There's nothing there to clear."
  last_pond       | "The ice makers won't give up their last pond."
  ice_on_pond     | "A pond can't be filled in until its ice is loaded at sunrise."
}

pub const road_cost = 6
const palms_cost = 40
const ice_house_cost = 160

// Each pond needs a longer channel from the mountains than the last.
fn pond_cost(other_ponds: Int) -> Size { 100 * max(other_ponds - 2, 1) }

// What a work costs unless its cell makes it cheaper.
pub fn full_cost(work: Work, land: Land) -> Size {
  match work {
    :palms => palms_cost
    :ice_house => ice_house_cost
    :pond => pond_cost(land.pond_count())
  }
}

// Palms are half the price where meltwater has greened the ground.
pub fn cost(order: Order, land: Land, verges: Verges) -> Size {
  match order {
    :pave(_) => road_cost
    :build(:palms, cell) if verges.is_green(cell) => palms_cost / 2
    :build(work, _) => full_cost(work, land)
    :clear(_) => 0
  }
}

// An ice house's bricks can be sold again, and so can the longest of the ponds' channels.
pub fn refund(order: Order, land: Land) -> Size {
  match order {
    :clear(cell) if land.has(:ice_house, cell) => ice_house_cost / 2
    :clear(cell) if land.has(:pond, cell) => pond_cost(land.pond_count() - 1) / 2
    else => 0
  }
}

// Nobody gets rich by building a thing and clearing it away. A pond's price goes by how many there
// are, so its refund is held to the price of the latest.
pub proof fn clearing_never_pays(
  work: Work,
  cell: Cell,
  before: Land,
  after: Land,
  verges: Verges,
) {
  require after.has(work, cell)
  require work != :pond or after.pond_count() <= before.pond_count() + 1
  claim refund(:clear(cell), after) * 2 <= cost(:build(work, cell), before, verges)
}

// All that filling in this many ponds would pay back.
pub spec fn ponds_worth(ponds: Int) -> Int {
  if ponds <= 0 { 0 } else { ponds_worth(ponds - 1) + 50 * max(ponds - 3, 1) }
}

pub proof fn more_ponds_are_worth_more(fewer: Int, more: Int) {
  require fewer <= more
  decreases more - fewer
  claim ponds_worth(fewer) <= ponds_worth(more)

  if fewer < more { more_ponds_are_worth_more(fewer, more - 1) }
}

// What may be built where.
pub spec fn is_allowed(order: Order, land: Land) -> Bool {
  match order {
    :pave(stretch) => hexes.distance(stretch.from, stretch.to) == 1
      and terrain.is_passable(stretch.from)
      and terrain.is_passable(stretch.to)
      and not land.roads.has(stretch)
    :build(:pond, cell) => terrain.at(cell) == :hollow and not land.works.has(cell)
    :build(:palms, cell) => terrain.at(cell) is :sand | :hollow and not land.works.has(cell)
    :build(:ice_house, cell) =>
      terrain.at(cell) is :sand | :hollow | :lee and not land.works.has(cell)
    :clear(cell) => if land.works.get(cell) is some(work) {
      work != :pond or land.pond_count() > 1
    } else {
      land.is_paved(cell)
    }
  }
}

// Why the land won't take an order, whatever is paid for it.
pub fn obstacle(order: Order, land: Land) -> Refusal? {
  claim (result is none) == is_allowed(order, land)

  // Nobody pays for palms that leave a load with the cover that it had.
  claim if order is :build(:palms, cell) and result is none { land.resting_cover(cell) != :shade }

  match order {
    :pave(stretch) => obstacle_to_road(stretch, land)
    :build(work, cell) => obstacle_to_work(work, cell, land)
    :clear(cell) => obstacle_to_clearing(cell, land)
  }
}

fn obstacle_to_road(stretch: Stretch, land: Land) -> Refusal? {
  is_open = terrain.is_passable(stretch.from) and terrain.is_passable(stretch.to)
  if not is_open or hexes.distance(stretch.from, stretch.to) != 1 { return :no_way }
  if land.roads.has(stretch) { :already_paved } else { none }
}

fn obstacle_to_work(work: Work, cell: Cell, land: Land) -> Refusal? {
  if land.works.has(cell) { return :occupied }
  if work == :pond and terrain.at(cell) != :hollow { return :too_warm }
  if work == :palms and terrain.at(cell) == :lee { return :shaded_already }
  if terrain.at(cell).is_firm { none } else { :soft_ground }
}

fn obstacle_to_clearing(cell: Cell, land: Land) -> Refusal? {
  if land.has(:pond, cell) and land.pond_count() == 1 { return :last_pond }
  if land.works.has(cell) or land.is_paved(cell) { none } else { :nothing_there }
}

// Whether `after` is `before` with this order carried out, and nothing else changed.
pub spec fn is_carried_out(order: Order, before: Land, after: Land) -> Bool {
  (every cell: Cell { after.works.get(cell) == work_after(order, before, cell) })
    and every stretch: Stretch {
      after.roads.has(stretch) == is_road_after(order, before, stretch)
    }
}

spec fn work_after(order: Order, land: Land, cell: Cell) -> Work? {
  match order {
    :build(work, at) if at == cell => work
    :clear(at) if at == cell => none
    else => land.works.get(cell)
  }
}

spec fn is_road_after(order: Order, land: Land, stretch: Stretch) -> Bool {
  match order {
    :pave(paved) if paved == stretch => true
    :clear(at) if not land.works.has(at) and (at == stretch.from or at == stretch.to) => false
    else => land.roads.has(stretch)
  }
}

// Clearing takes away what stands in a cell, or its roads if nothing does.
pub fn carry_out(order: Order, edit land: Land) {
  claim is_carried_out(order, old land, land)

  match order {
    :pave(stretch) => land.roads.add(stretch)
    :build(work, cell) => land.works[cell] = work
    :clear(cell) if land.works.has(cell) => _ = land.works.swap_remove(cell)
    :clear(cell) => land.roads.retain(road => not road.touches(cell))
  }
}

// This is for claims, where it's none if the call would panic.
pub fn carried_out(order: Order, take land: Land) -> Land? {
  carry_out(order, edit land)
  land
}
