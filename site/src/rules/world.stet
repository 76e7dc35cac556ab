// The whole ice trade, which moves on an hour at a time.
import json { Json }
import ./blueprint { Blueprint }
import ./building { Order, Refusal }
import ./forecast { Company, Plan }
import ./hexes { Cell }
import ./journey { Journey }
import ./land { Land }
import ./ledger { Caravan, Ledger, can_combine, is_forestalled }
import ./markets { Demand, Market }
import ./melting { Grams }
import ./milestones { Milestone }
import ./routes { Guide, Start }
import ./verges { Verges }
import ./weather { Hour }

// `guide` is none from when the land is changed until it's surveyed again, by the next hour.
pub type World {
  pub readonly hour: Hour = 0,
  pub readonly land: Land,
  pub readonly ledger: Ledger = Ledger(),
  pub readonly verges: Verges = Verges {},
  pub readonly silver: Size,
  demands: List<Demand> = Market.all.map(_ => Demand {}),
  guide: Frozen<Guide>? = none,
}
  // No caravan is steered by a survey of land that has since changed.
  claim if @guide is some(guide) { guide.value == Guide(@land) }
  claim if @guide is some(guide) {
    every cell: Cell {
      guide.is_ice_house(cell) == @land.has(:ice_house, cell)
        and guide.resting_cover(cell) == @land.resting_cover(cell)
    }
  }

  // Every caravan keeps the world's time, and so melts in the weather that the page shows.
  claim every caravan in @ledger.caravans { caravan.journey.now() == @hour }

  claim @demands.size == Market.all.size

  // The towns have bought just the ice that the ledger counts as sold.
  claim @demands.sum(demand => Int(demand.bought)) == @ledger.sold

// Things that happened in an hour, which the picture and the page may want to show.
pub type Event =
  | combined(keeper: Int, joiner: Int)
  | sold(market: Market, ice: Grams, silver: Size)
  | reached(Milestone)

spec fn ice_sold(event: Event) -> Int {
  if event is :sold(_, ice, _) { ice } else { 0 }
}

spec fn silver_earned(event: Event) -> Int {
  match event {
    :combined(_, _) => 0
    :sold(_, _, silver) => silver
    :reached(milestone) => milestone.reward
  }
}

pub fn World.new(take land: Land, silver: Size) -> World { World { land, silver } }

// This is for a forecast, which builds what the player can't yet pay for.
pub fn World.with_silver(self, silver: Size) -> World { World { ..self, silver } }

pub fn World.demand(self, market: Market) -> Demand { @demands[Int(market)] }

// Each resting load has the cover that's really over it, and each that's counted as stored is in
// a real ice house.
pub spec fn is_really_covered(journey: Journey, land: Land) -> Bool {
  (if journey.is_resting() { journey.leg().cover == land.resting_cover(journey.cell) })
    and journey.is_in_ice_house() == (journey.is_resting() and land.has(:ice_house, journey.cell))
}

// ## Saving

// All of a world but its survey, which the land gives again. The player's plan is no part of the
// trade, but is in the same save so that building it can't be half saved.
pub data Save {
  hour: Hour,
  silver: Size,
  demands: List<Demand>,
  land: Land,
  verges: Verges,
  ledger: Ledger,
  plan: Blueprint = Blueprint {},
}

pub Save is Json { is_saved = true }

pub fn World.save(self, plan: Blueprint) -> Save {
  Save {
    hour: @hour,
    silver: @silver,
    demands: @demands,
    land: @land,
    verges: @verges,
    ledger: @ledger,
    plan,
  }
}

// Returns none if the save's parts don't agree with each other.
pub fn World.restore(take save: Save) -> World? {
  claim if result is some(world) { identical(world.save(old save.plan), old save) }

  Save { hour, silver, demands, land, verges, ledger, plan: _ } = take save
  if demands.size != Market.all.size { return none }
  if demands.sum(it => i128(it.bought)) != ledger.sold { return none }
  if ledger.caravans.any(it => it.journey.decided_at != hour - it.journey.hours_done) {
    return none
  }

  World { hour, silver, demands, land, verges, ledger }
}

// Nothing is left out of a save but the survey, and any survey is the one that the land gives.
pub spec fn World.without_survey(self) -> World { World { ..self, guide: none } }

pub proof fn a_save_has_everything(world: World, plan: Blueprint) {
  claim World.restore(world.save(plan)) is some(again) and identical(again, world.without_survey())
}

// ## Building

pub fn World.cost(self, order: Order) -> Size { building.cost(order, @land, @verges) }

// Building can't move or melt the night's ice, so its pond has to stay until it's loaded.
pub fn World.would_strand_ice(self, order: Order) -> Bool {
  order is :clear(cell) and @ledger.sheets[cell] > 0
}

pub fn World.refusal(self, order: Order) -> Refusal? {
  if building.obstacle(order, @land) is some(obstacle) { return obstacle }
  if @would_strand_ice(order) { return :ice_on_pond }
  if @cost(order) > @silver { :too_poor } else { none }
}

// Carries out an order, or else says why not.
pub fn World.obey(edit self, order: Order) -> Refusal? {
  claim ledger.has_same_ice(@ledger, old @ledger)
  claim (result is none)
    == old (building.is_allowed(order, @land)
      and (if order is :clear(cell) { @ledger.sheets[cell] == 0 })
      and @cost(order) <= @silver)
  claim if result is none { building.is_carried_out(order, old @land, @land) }
  claim if result is none {
    identical(building.carried_out(order, old @land), some(@land))
  }

  claim identical(@verges, old @verges) and @hour == old @hour

  claim if result is none {
    every caravan in @ledger.caravans { is_really_covered(caravan.journey, @land) }
  }

  // If an order makes a caravan think again, the rule for waiting holds of its new plan.
  claim every k, caravan in @ledger.caravans {
    if caravan.journey.is_resting() and caravan != (old @ledger.caravans)[k] {
      @guide is some(guide) and waits_for_more(caravan, guide.value, @hour)
    }
  }

  // No order takes away the last pond, or one from under its ice.
  claim if (old @land).has_a_pond() { @land.has_a_pond() }
  claim every cell: Cell {
    if (old @land).has(:pond, cell) and @ledger.sheets[cell] > 0 { @land.has(:pond, cell) }
  }

  claim if result is not none { identical(self, old self) }
  claim if result is none {
    old @cost(order) <= old @silver
      and @silver == old (@silver - @cost(order) + building.refund(order, @land))
  }

  if @refusal(order) is some(refusal) { return refusal }
  @silver = @silver - @cost(order) + building.refund(order, @land)
  building.carry_out(order, edit @land)
  @guide = none

  // A survey is slow, and a road is many orders. So most news can wait for the next hour, but not
  // news of what's over a load.
  if @ledger.caravans.any(it => has_other_cover(it.journey, @land)) {
    guide = Frozen.of(Guide(@land))
    @guide = guide
    @plan_journeys(guide)
  }

  none
}

// Carries out all of these orders, or else none of them, and says why the first to fail did.
pub fn World.obey_all(edit self, orders: [Order]) -> Refusal? {
  claim if result is not none { identical(self, old self) }
  claim if result is none { identical(after_orders(old self, orders), some(self)) }
  claim (result is none) == are_all_obeyed(old self, orders)

  var next = copy self
  for k, order in orders {
    invariant identical(after_orders(self, orders[..k]), some(next))
    invariant are_all_obeyed(self, orders[..k])

    if next.obey(order) is some(refusal) { return refusal }
  }

  self = next
  none
}

// Whether none would be refused, if they were given one by one.
spec fn are_all_obeyed(start: World, orders: [Order]) -> Bool {
  every k, order in orders {
    after_orders(start, orders[..k]) is some(before) and before.refusal(order) is none
  }
}

// This is for claims, where it's none if the call would panic.
fn after_order(take world: World, order: Order) -> World? {
  _ = world.obey(order)
  world
}

// The world once these orders have been given, whether or not they were refused.
spec fn after_orders(start: World, orders: [Order]) -> World? {
  last = orders.last() else return start
  after_order(try after_orders(start, orders[..orders.size - 1]), last)
}

// Whichever ponds are dug and filled in, and in whatever order, a player who ends with as many as
// before has no more silver. Any order may come between, but for one that builds or clears an ice
// house.
pub proof fn ponds_never_pay(start: World, orders: [Order]) {
  require every order in orders { leaves_ice_houses_alone(order, start.land) }
  claim if after_orders(start, orders) is some(end)
      and end.land.pond_count() >= start.land.pond_count() {
    end.silver <= start.silver
  }

  // Silver and the ponds' worth together never grow, and that worth hasn't fallen.
  wealth_never_grows(start, orders)
  if after_orders(start, orders) is some(end) and end.land.pond_count() >= start.land.pond_count() {
    building.more_ponds_are_worth_more(start.land.pond_count(), end.land.pond_count())
  }
}

spec fn leaves_ice_houses_alone(order: Order, land: Land) -> Bool {
  order is not :build(:ice_house, _) and not (order is :clear(cell) and land.has(:ice_house, cell))
}

spec fn World.wealth(self) -> Int { @silver + building.ponds_worth(@land.pond_count()) }

proof fn wealth_never_grows(start: World, orders: [Order]) {
  require every order in orders { leaves_ice_houses_alone(order, start.land) }
  claim if after_orders(start, orders) is some(end) {
    end.wealth() <= start.wealth() and every cell: Cell {
      end.land.has(:ice_house, cell) == start.land.has(:ice_house, cell)
    }
  }

  if orders.size > 0 { wealth_never_grows(start, orders[..orders.size - 1]) }
}

// Whether a caravan that's resting, or just setting off, planned for other cover than its cell has.
fn has_other_cover(journey: Journey, land: Land) -> Bool {
  if journey.is_resting() {
    return journey.leg().cover != land.resting_cover(journey.cell)
  }

  not journey.is_between_cells() and journey.leg().cover != land.walking_cover(journey.cell)
}

// ## The hours

// The ice that all the ponds make in this hour.
spec fn World.frost(self) -> Int {
  if weather.is_dark(@hour) {
    @land.works.keys().count(cell => @land.works.get(cell) == :pond) * weather.at(@hour).frost
  } else {
    0
  }
}

// What a caravan loses in the coming hour. It's for claims, where it's none if the call would
// panic.
fn drips(caravan: Caravan) -> Int? {
  caravan.ice - melting.after_hour(caravan.ice, caravan.journey.leg().heat)
}

// None of the caravans at or after `from` could combine with an earlier one.
spec fn are_all_combined(caravans: [Caravan], from: Size) -> Bool {
  every late in from..caravans.size {
    every early in 0..late { not ledger.may_combine(caravans[early], caravans[late]) }
  }
}

// The brief's rule for waiting. The caravan made its choice in this very hour, and both forecasts
// are for the load and the cover that it has now.
spec fn waits_for_more(caravan: Caravan, guide: Guide, hour: Hour) -> Bool {
  (journey, choice) = (caravan.journey, caravan.journey.choice)
  at_once = Plan {
    legs: guide.route(Start { market: journey.market, cell: journey.cell, hour }, 0),
  }

  journey.hours_done == 0
    and journey.leg().cover == guide.resting_cover(journey.cell)
    and choice.arriving > choice.if_leaving
    and choice.arriving == choice.plan.forecast(caravan.ice)
    and choice.if_leaving == at_once.forecast(caravan.ice)
    and (choice.plan.company is none or guide.is_ice_house(journey.cell))
}

// The caravan chose in this very hour, and expects no less than the coolest way would deliver.
spec fn has_just_chosen(caravan: Caravan, guide: Guide, hour: Hour) -> Bool {
  journey = caravan.journey
  coolest = Plan {
    legs: guide.best_route(Start { market: journey.market, cell: journey.cell, hour }),
  }

  journey.hours_done == 0 and journey.choice.arriving >= coolest.forecast(caravan.ice)
}

pub fn World.pass_hour(edit self) -> ignorable List<Event> {
  claim @hour == old @hour + 1 and identical(@land, old @land)

  // Ice comes only from the night's frost on the ponds, and melts only as each caravan's hour says.
  claim @ledger.made == old (@ledger.made + @frost())
  claim @ledger.melted == old (@ledger.melted + @ledger.caravans.sum(it => drips(it) else 0))

  // No ice is sold, and no silver is earned or lost, but what the events announce.
  claim @ledger.sold == old @ledger.sold + result.sum(ice_sold)
  claim @silver == old @silver + result.sum(silver_earned)

  claim every caravan in @ledger.caravans { is_really_covered(caravan.journey, @land) }

  // No two loads that could be one are left apart.
  claim are_all_combined(@ledger.caravans, 0)

  // Nobody walks on by an old plan, past a wait or a new road that would pay.
  claim @guide is some(guide) and every caravan in @ledger.caravans {
    caravan.journey.is_between_cells() or has_just_chosen(caravan, guide.value, @hour)
  }

  // A caravan rests only if that delivers more, and waits for company only in an ice house.
  claim @guide is some(guide) and every caravan in @ledger.caravans {
    if caravan.journey.is_resting() { waits_for_more(caravan, guide.value, @hour) }
  }

  claim every caravan in @ledger.caravans {
    if caravan.journey.is_resting() and caravan.journey.choice.plan.company is not none {
      @land.has(:ice_house, caravan.journey.cell)
    }
  }

  guide = @guide else Frozen.of(Guide(@land))
  @guide = guide

  @freeze_ponds()
  @move_caravans()
  @verges.pass_hour()
  for edit demand in @demands { demand.pass_hour() }

  var events = @end_journeys()
  if @hour % 24 == weather.sunrise { @load_ponds(guide) }
  events.append(@combine_loads())
  @plan_journeys(guide)
  events
}

fn World.ponds(self) -> List<Cell> {
  claim result.size == @land.works.keys().count(cell => @land.works.get(cell) == :pond)
  claim every cell in result { @land.has(:pond, cell) }

  @land.works.keys().filter(cell => @land.has(:pond, cell))
}

fn World.freeze_ponds(edit self) {
  claim @ledger.made == old (@ledger.made + @frost())
  claim every cell: Cell {
    @land.has(:pond, cell) or @ledger.sheets[cell] == (old @ledger.sheets)[cell]
  }

  claim identical(@ledger.caravans, old @ledger.caravans)
  claim (@ledger.sold, @ledger.melted) == old (@ledger.sold, @ledger.melted)

  if not weather.is_dark(@hour) { return }
  for k, pond in @ponds() {
    invariant @ledger.made == old @ledger.made + k * weather.at(@hour).frost
    invariant every cell: Cell {
      @land.has(:pond, cell) or @ledger.sheets[cell] == (old @ledger.sheets)[cell]
    }

    @ledger.freeze(pond, weather.at(@hour).frost)
  }
}

// The clock moves on with the caravans.
fn World.move_caravans(edit self) {
  claim @hour == old @hour + 1 and identical(@land, old @land)
  claim (@ledger.made, @ledger.sold, @silver) == old (@ledger.made, @ledger.sold, @silver)
  claim @ledger.melted == old (@ledger.melted + @ledger.caravans.sum(it => drips(it) else 0))

  for index in 0..@ledger.caravans.size {
    invariant @ledger.melted
      == old @ledger.melted + (old @ledger.caravans)[..index].sum(it => drips(it) else 0)
    invariant every k in index..@ledger.caravans.size {
      identical(@ledger.caravans[k], (old @ledger.caravans)[k])
    }

    invariant every k, caravan in @ledger.caravans {
      caravan.journey.now() == if k < index { @hour + 1 } else { @hour }
    }

    stretch = @ledger.caravans[index].journey.stretch()
    @verges.drip(stretch, @ledger.pass_hour(index))
  }

  @hour += 1
}

fn World.end_journeys(edit self) -> List<Event> {
  claim (@ledger.made, @ledger.melted) == old (@ledger.made, @ledger.melted)
  claim @ledger.sold == old @ledger.sold + result.sum(ice_sold)
  claim @silver == old @silver + result.sum(silver_earned)

  var events = List<Event>()
  for index in reverse 0..@ledger.caravans.size {
    if @ledger.caravans[index].ice == 0 {
      @ledger.disband(index)
    } else if @ledger.caravans[index].journey.has_arrived() {
      events.append(@sell(index))
    }
  }

  events
}

fn World.sell(edit self, index: Size) -> List<Event> {
  claim @silver == old @silver + result.sum(silver_earned)
  claim @ledger.sold == old @ledger.sold + result.sum(ice_sold)

  // The caravan's own market buys the whole load, at its offer of the moment.
  spec seller = old @ledger.caravans[index]
  spec town = seller.journey.market
  claim result.first() is some(:sold(buyer, weight, paid))
    and (buyer, weight) == (town, seller.ice)
    and paid == town.offer(seller.ice, (old self).demand(town).glut)
  claim @demand(town).bought == (old self).demand(town).bought + seller.ice

  (ice, market) = (@ledger.caravans[index].ice, @ledger.caravans[index].journey.market)
  city_had = @demand(:city).bought
  @ledger.sell(index)
  silver = @demands[Int(market)].buy(market, ice)
  @silver += silver

  var events: List<Event> = [:sold(market, ice, silver)]
  for milestone in milestones.passed(city_had, @demand(:city).bought) {
    @silver += milestone.reward
    events.push(:reached(milestone))
  }

  events
}

fn World.load_ponds(edit self, guide: Guide) {
  for cell in @ponds() {
    ice = @ledger.sheets[cell]
    if ice > 0 { @ledger.load(@first_journey(guide, cell, ice)) }
  }
}

// Each load goes to the market that's forecast to pay the most for what's left of it.
fn World.first_journey(self, guide: Guide, cell: Cell, ice: Grams) -> Journey {
  claim result.cell == cell and result.decided_for == ice
  claim result.decided_at == @hour and result.hours_done == 0 and result.choice.plan.company is none
  claim every market in Market.all {
    @takings(journey.decide(guide, Start { market, cell, hour: @hour }, ice, []))
      <= @takings(result)
  }

  journeys =
    Market.all.map(market => journey.decide(guide, Start { market, cell, hour: @hour }, ice, []))
  journeys.max_by(it => @takings(it)) else panic("there are no markets")
}

// The ice that's already on its way will lower the price, though the town will have used some.
fn World.takings(self, journey: Journey) -> Size {
  on_the_way = @ledger.caravans.sum(other => if other.journey.market == journey.market {
    Int(other.ice)
  } else {
    0
  })

  journey.market.offer(journey.choice.arriving, @demand(journey.market).glut + on_the_way / 2)
}

fn stand_together(a: Journey, b: Journey) -> Bool {
  a.cell == b.cell and not a.is_between_cells() and not b.is_between_cells()
}

fn World.combine_loads(edit self) -> List<Event> {
  claim are_all_combined(@ledger.caravans, 0)
  claim every event in result { event is :combined(_, _) }
  claim (@ledger.made, @ledger.sold, @ledger.melted)
    == old (@ledger.made, @ledger.sold, @ledger.melted)

  var events = List<Event>()
  for joiner in reverse 0..@ledger.caravans.size {
    invariant joiner <= @ledger.caravans.size and are_all_combined(@ledger.caravans, joiner)

    late = @ledger.caravans[joiner]
    keeper = @ledger.caravans[..joiner].find_where(
      early => can_combine(early, late) and stand_together(early.journey, late.journey)
    ) else continue
    events.push(:combined(@ledger.caravans[keeper].id, late.id))
    @ledger.combine(keeper, joiner)
  }

  events
}

fn World.plan_journeys(edit self, guide: Guide) {
  claim @hour == old @hour and identical(@land, old @land)
  claim ledger.has_same_ice(@ledger, old @ledger)
  claim if are_all_combined(old @ledger.caravans, 0) { are_all_combined(@ledger.caravans, 0) }
  claim every caravan in @ledger.caravans {
    if caravan.journey.is_resting() { waits_for_more(caravan, guide, @hour) }
  }

  claim every caravan in @ledger.caravans {
    caravan.journey.is_between_cells() or has_just_chosen(caravan, guide, @hour)
  }

  for index in 0..@ledger.caravans.size {
    invariant ledger.has_same_ice(@ledger, old @ledger)
    invariant if are_all_combined(old @ledger.caravans, 0) { are_all_combined(@ledger.caravans, 0) }
    invariant every k in 0..index {
      if @ledger.caravans[k].journey.is_resting() {
        waits_for_more(@ledger.caravans[k], guide, @hour)
      }
    }

    invariant every k in 0..index {
      @ledger.caravans[k].journey.is_between_cells()
        or has_just_chosen(@ledger.caravans[k], guide, @hour)
    }

    caravan = @ledger.caravans[index]
    if caravan.journey.is_between_cells() { continue }
    start = Start { market: caravan.journey.market, cell: caravan.journey.cell, hour: @hour }
    @ledger.steer(index, journey.decide(guide, start, caravan.ice, @company_for(caravan)))
  }
}

fn World.company_for(self, caravan: Caravan) -> List<Company> {
  claim every company in result { @ledger.is_on_its_way(company, caravan) }

  // Nobody who could be the next to join it is overlooked.
  claim every other in @ledger.caravans {
    if ledger.suit_each_other(caravan, other)
        and other.journey.coming_to(caravan.journey.cell, other.ice) is some(company)
        and not is_forestalled(@ledger.caravans, caravan, other, company.hours) {
      result.has(company)
    }
  }

  @ledger.caravans.filter(other => can_combine(caravan, other)).filter_map(other => {
    company = try other.journey.coming_to(caravan.journey.cell, other.ice)
    if is_forestalled(@ledger.caravans, caravan, other, company.hours) { none } else { company }
  })
}
