// The player's forecast of the next four weeks, with or without a plan. Nothing is estimated: a
// copy of the world is played through them.
import ./land { Land, Stretch }
import ./melting { kilogram }
import ./plans { Plan }
import ./weather
import ./world { Event, World }

pub const days = 28

// The first four are in kilograms, rounded down. `silver` is from sales, without rewards.
pub data Figures { made: Int, sold: Int, melted: Int, bought: Int, silver: Int }

pub fn Figures.listed(self) -> List<Int> { [@made, @sold, @melted, @bought, @silver] }

// `trodden` has each stretch that a caravan walks, and each place where one rests.
pub data Forecast { figures: Figures, trodden: Set<Stretch> }

fn silver_from_sale(event: Event) -> Int {
  if event is :sold(_, _, silver) { silver } else { 0 }
}

// This is for claims, where it's none if the call would panic.
fn next_hour(take world: World) -> (World, List<Event>)? {
  events = world.pass_hour()
  (world, events)
}

// The world once the game has run for some hours with no orders, and what its sales have paid.
spec fn played(start: World, hours: Int) -> (World, Int)? {
  if hours <= 0 { return (start, 0) }
  (before, paid) = try played(start, hours - 1)
  (after, events) = try next_hour(before)
  (after, paid + events.sum(event => if event is :sold(_, _, silver) { Int(silver) } else { 0 }))
}

fn of(start: World) -> Forecast {
  // If nothing is built, the 672 hours come out just as it says.
  claim played(start, 672) is some((end, paid))
    and result.figures.silver == paid
    and result.figures.made == (end.ledger.made - start.ledger.made) / 1000
    and result.figures.sold == (end.ledger.sold - start.ledger.sold) / 1000
    and result.figures.melted == (end.ledger.melted - start.ledger.melted) / 1000
    and result.figures.bought == (end.demand(:city).bought - start.demand(:city).bought) / 1000

  var world = start
  (silver, trodden) = play(edit world, days * 24)
  Forecast { figures: figures_between(start, world, silver), trodden }
}

// Returns the silver from those hours' sales, and the ground that's trodden in them.
fn play(edit world: World, hours: Size) -> (Int, Set<Stretch>) {
  spec start = old world
  claim played(start, hours) is some((end, paid)) and identical(end, world) and paid == result.0

  var silver = 0, trodden = Set<Stretch>()
  for done in 0..hours {
    invariant played(start, done) is some((now, paid)) and identical(now, world) and paid == silver

    for caravan in world.ledger.caravans { trodden.add(caravan.journey.stretch()) }
    silver += world.pass_hour().sum(silver_from_sale)
  }

  (silver, trodden)
}

fn figures_between(start: World, end: World, silver: Int) -> Figures {
  Figures {
    made: (end.ledger.made - start.ledger.made) / kilogram,
    sold: (end.ledger.sold - start.ledger.sold) / kilogram,
    melted: (end.ledger.melted - start.ledger.melted) / kilogram,
    bought: (end.demand(:city).bought - start.demand(:city).bought) / kilogram,
    silver,
  }
}

pub fn with_plan(world: World, plan: Plan) -> Forecast {
  // If the plan can be built, this is the forecast of the very world that building it gives.
  claim if plan.built_in(world) is some(built) { result == of(built) }
  claim if plan.is_empty() { result == of(world) }

  if plan.waits_for_sunrise(world) { return with_plan_at_sunrise(world, plan) }
  of(built_on_credit(world, plan))
}

// The 28 days still begin now, so that they can be compared with the trade as it is.
fn with_plan_at_sunrise(start: World, plan: Plan) -> Forecast {
  wait = 24 - (start.hour - weather.sunrise).floor_mod(24)
  var at_sunrise = start
  (silver_before, _) = play(edit at_sunrise, wait)
  var world = built_on_credit(at_sunrise, plan)
  (silver_after, trodden) = play(edit world, days * 24 - wait)
  Forecast { figures: figures_between(start, world, silver_before + silver_after), trodden }
}

// The copy is lent any silver that it lacks, which no caravan takes any notice of.
fn built_on_credit(world: World, plan: Plan) -> World {
  funded = world.with_silver(max(world.silver, plan.estimate(world).needed))
  plan.built_in(funded) else panic("the plan doesn't fit the land")
}

// Those of these works and roads that no caravan would come to.
pub fn Forecast.unused(self, take built: Land) -> Land {
  built.works.retain((cell, _) => not @trodden.any(stretch => stretch.touches(cell)))
  built.roads.retain(road => not @trodden.has(road))
  built
}

pub type Payback = nothing_more | at_once | after(days: Int)

pub fn payback(cost: Int, gain: Int) -> Payback {
  claim (result == :nothing_more) == (gain <= 0)
  claim (result == :at_once) == (gain > 0 and cost <= 0)

  // It's the first day by which the gain, spread evenly, has covered the cost.
  claim if result is :after(day) { gain * (day - 1) < cost * 28 <= gain * day }

  if gain <= 0 { return :nothing_more }
  if cost <= 0 { :at_once } else { :after((cost * days).ceil_div(gain)) }
}
