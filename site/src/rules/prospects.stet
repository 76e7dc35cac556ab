// The next four weeks of the trade, with or without a plan. Nothing is estimated: a copy of the
// world is played through them.
import ./blueprint { Blueprint }
import ./land { Land, Stretch }
import ./melting { kilogram }
import ./world { Event, World }

pub const days = 28

// The first four are in kilograms, rounded down. `silver` is from sales, without rewards.
pub data Figures { made: Int, sold: Int, melted: Int, bought: Int, silver: Int }

pub fn Figures.listed(self) -> List<Int> { [@made, @sold, @melted, @bought, @silver] }

// `trodden` has each stretch that a caravan walks, and each place where one rests.
pub data Prospect { figures: Figures, trodden: Set<Stretch> }

fn takings(event: Event) -> Int {
  if event is :sold(_, _, silver) { silver } else { 0 }
}

pub fn of(start: World) -> Prospect {
  var world = start, silver = 0, trodden = Set<Stretch>()
  for _ in 0..days * 24 {
    for caravan in world.ledger.caravans { trodden.add(caravan.journey.stretch()) }
    silver += world.pass_hour().sum(takings)
  }

  figures = Figures {
    made: (world.ledger.made - start.ledger.made) / kilogram,
    sold: (world.ledger.sold - start.ledger.sold) / kilogram,
    melted: (world.ledger.melted - start.ledger.melted) / kilogram,
    bought: (world.demand(:city).bought - start.demand(:city).bought) / kilogram,
    silver,
  }

  Prospect { figures, trodden }
}

// The copy is lent any silver that it lacks, which no caravan takes any notice of.
pub fn with_plan(world: World, plan: Blueprint) -> Prospect {
  funded = world.with_silver(max(world.silver, plan.estimate(world).needed))
  of(plan.built_in(funded) else panic("the plan doesn't fit the land"))
}

// Those of these works and roads that no caravan would come to.
pub fn Prospect.unused(self, take built: Land) -> Land {
  built.works.retain((cell, _) => not @trodden.any(stretch => stretch.touches(cell)))
  built.roads.retain(road => not @trodden.has(road))
  built
}

pub type Payback = nothing_more | at_once | after(days: Int)

pub fn payback(cost: Int, gain: Int) -> Payback {
  if gain <= 0 { return :nothing_more }
  if cost <= 0 { :at_once } else { :after((cost * days).ceil_div(gain)) }
}
