// One caravan's way to market. Whenever it's standing in a cell, it decides afresh what to do.
import json { Json }
import ./hexes { Cell }
import ./itineraries { Choice, Company, Itinerary }
import ./land { Stretch }
import ./markets { Market }
import ./melting { Grams }
import ./routes { Guide, Leg, Start }
import ./weather { Hour }

// `cell` is where it last stood. It made its choice at `decided_at`, for a load of `decided_for`,
// and `hours_done` counts from then.
pub type Journey {
  pub readonly market: Market,
  pub readonly cell: Cell,
  pub readonly decided_at: Hour,
  pub readonly decided_for: Grams,
  pub readonly choice: Choice,
  pub readonly hours_done: Size = 0,
}
  claim routes.is_journey(@choice.itinerary.legs, @decided_at, @market)

  // This doesn't call `has_arrived`, since a save couldn't then be checked against it.
  claim @hours_done < @choice.itinerary.legs.size
    or (@hours_done == @choice.itinerary.legs.size and @cell == @market.cell)

pub Journey is Json

// The hour that it has got to.
pub spec fn Journey.now(self) -> Int { @decided_at + @hours_done }

// It hasn't set off yet, or else its last hour was a rest or the end of a walk.
pub spec fn Journey.is_standing(self) -> Bool {
  @hours_done == 0 or @choice.itinerary.legs[@hours_done - 1].stage is :resting | :reaching
}

// Whether this journey begins just where and when another has got to, and is for the same market.
pub spec fn Journey.takes_over_from(self, earlier: Journey) -> Bool {
  earlier.is_standing()
    and @hours_done == 0
    and (@market, @cell) == (earlier.market, earlier.cell)
    and @decided_at == earlier.now()
}

// `coming` has the caravans that this one could combine with, if it waited for them.
pub fn decide(guide: Guide, start: Start, ice: Grams, coming: [Company]) -> Journey {
  spec at_once = Itinerary { legs: guide.route(start, 0) }
  claim result.cell == start.cell and result.market == start.market and result.hours_done == 0
  claim result.decided_at == start.hour and result.decided_for == ice
  claim routes.begins_under(result.choice.itinerary.legs, guide.resting_cover(start.cell))
  claim if result.choice.itinerary.begins_with_rest() {
    result.choice.itinerary.expected_ice(ice) > at_once.expected_ice(ice)
  }

  claim result.choice.arriving == result.choice.itinerary.expected_ice(ice)
  claim result.choice.if_leaving == at_once.expected_ice(ice)

  // It waits for company only in an ice house, only for company that it was told of, and for long
  // enough to meet it.
  claim if result.choice.itinerary.company is some(company) {
    guide.is_ice_house(start.cell)
      and coming.has(company)
      and (result.has_arrived()
        or routes.stays_for(result.choice.itinerary.legs, company.hours, start.cell))
  }

  // However a caravan waits, it never expects to deliver less for it.
  claim result.choice.itinerary.expected_ice(ice) >= at_once.expected_ice(ice)

  // Nor does it pass up a wait that would pay, whether for cooler hours or for company.
  claim result.choice.arriving >= Itinerary { legs: guide.best_route(start) }.expected_ice(ice)
  claim if guide.is_ice_house(start.cell) {
    every company in coming {
      result.choice.arriving >= meeting(guide, start, company).expected_ice(ice)
    }
  }

  waits = ways_to_wait(guide, start, coming)
  choice = itineraries.choose(ice, Itinerary { legs: guide.route(start, 0) }, waits)
  Journey {
    market: start.market,
    cell: start.cell,
    decided_at: start.hour,
    decided_for: ice,
    choice,
  }
}

// A caravan may wait for cooler hours anywhere, but for company only in an ice house.
fn ways_to_wait(guide: Guide, start: Start, coming: [Company]) -> List<Itinerary> {
  claim every itinerary in result { routes.is_journey(itinerary.legs, start.hour, start.market) }
  claim every itinerary in result {
    routes.begins_under(itinerary.legs, guide.resting_cover(start.cell))
  }

  claim every itinerary in result {
    itinerary.legs.is_empty() == (start.cell == start.market.cell)
  }

  claim every itinerary in result {
    if itinerary.company is some(company) {
      guide.is_ice_house(start.cell)
        and coming.has(company)
        and (itinerary.legs.is_empty()
          or routes.stays_for(itinerary.legs, company.hours, start.cell))
    }
  }

  claim guide.best_rest(start) == 0 or result.has(Itinerary { legs: guide.best_route(start) })
  claim if guide.is_ice_house(start.cell) {
    every company in coming { result.has(meeting(guide, start, company)) }
  }

  var found = List<Itinerary>()
  if guide.best_rest(start) > 0 { found.push(Itinerary { legs: guide.best_route(start) }) }
  if not guide.is_ice_house(start.cell) { return found }

  for company in coming { found.push(meeting(guide, start, company)) }
  found
}

// The itinerary to wait until the company has come, and then for the best hour to leave with it.
fn meeting(guide: Guide, start: Start, company: Company) -> Itinerary {
  claim result.company == company
  claim start.cell == start.market.cell or routes.stays_for(result.legs, company.hours, start.cell)

  rest_together = guide.best_rest(Start { ..start, hour: start.hour + company.hours })
  Itinerary { legs: guide.route(start, company.hours + rest_together), company }
}

pub fn Journey.legs_ahead(self) -> [Leg] { @choice.itinerary.legs[@hours_done..] }

// The hour that it's in the middle of.
pub fn Journey.leg(self) -> Leg { @choice.itinerary.legs[@hours_done] }

// The ground that it's on in this hour.
pub fn Journey.stretch(self) -> Stretch { Stretch.between(@cell, @leg().cell) }

pub fn Journey.is_resting(self) -> Bool { @legs_ahead().first()?.stage == :resting }

pub fn Journey.is_in_ice_house(self) -> Bool { @is_resting() and @leg().cover == :vault }

pub fn Journey.is_between_cells(self) -> Bool {
  @hours_done > 0 and @choice.itinerary.legs[@hours_done - 1].stage == :walking
}

pub fn Journey.has_arrived(self) -> Bool { @cell == @market.cell }

pub fn Journey.pass_hour(edit self) {
  if @leg().stage == :reaching { @cell = @leg().cell }
  @hours_done += 1
}

// Whether, after some more hours, it will just have rested in a cell or finished a walk into it.
pub spec fn Journey.will_stand_in(self, hours: Int, cell: Cell) -> Bool {
  1 <= hours <= @legs_ahead().size
    and @legs_ahead()[hours - 1].cell == cell
    and @legs_ahead()[hours - 1].stage is :resting | :reaching
}

// The cell that it will stand in after some more hours, unless it's then between two or has ended.
pub fn Journey.stands_in(self, hours: Int) -> Cell? {
  claim every cell: Cell { (result == cell) == @will_stand_in(hours, cell) }

  leg = try @legs_ahead().get(hours - 1)
  if leg.stage == :walking { none } else { leg.cell }
}

spec fn Journey.reaches_in(self, hours: Int, cell: Cell) -> Bool {
  1 <= hours <= @legs_ahead().size
    and @legs_ahead()[hours - 1].cell == cell
    and @legs_ahead()[hours - 1].stage == :reaching
}

// Whether a load of `ice` that keeps to this journey will next come to a cell just as `company`
// says.
pub spec fn Journey.will_bring(self, company: Company, cell: Cell, ice: Grams) -> Bool {
  @reaches_in(company.hours, cell)
    and (every hours in 1..company.hours { not @reaches_in(hours, cell) })
    and company.ice == melting.after_hours(ice, itineraries.heats(@legs_ahead()[..company.hours]))
}

// When this journey will bring a load of `ice` to a cell, if it ever does.
pub fn Journey.coming_to(self, cell: Cell, ice: Grams) -> Company? {
  claim if result is some(company) { @will_bring(company, cell, ice) and company.ice <= ice }
  claim if result is none {
    every hours in 1..=@legs_ahead().size { not @reaches_in(hours, cell) }
  }

  hours = 1 + try @legs_ahead().find_where(leg => leg.cell == cell and leg.stage == :reaching)
  Company { hours, ice: melting.after_hours(ice, itineraries.heats(@legs_ahead()[..hours])) }
}
