// A load's dealings with the markets: its sale at the end, and which one a new load sets out for.
part of world

spec fn ice_sold(event: Event) -> Int {
  if event is :sold(_, ice, _) { ice } else { 0 }
}

spec fn silver_earned(event: Event) -> Int {
  match event {
    :combined(_, _) => 0
    :sold(_, _, silver) => silver
    :reached(milestone) => milestone.reward
  }
}

fn World.end_journeys(edit self) -> List<Event> {
  claim (@ledger.made, @ledger.melted) == old (@ledger.made, @ledger.melted)
  claim @ledger.sold == old @ledger.sold + result.sum(ice_sold)
  claim @silver == old @silver + result.sum(silver_earned)

  var events = List<Event>()
  for index in reverse 0..@ledger.caravans.size {
    if @ledger.caravans[index].ice == 0 {
      @ledger.disband(index)
    } else if @ledger.caravans[index].journey.has_arrived() {
      events.append(@sell(index))
    }
  }

  events
}

fn World.sell(edit self, index: Size) -> List<Event> {
  claim @silver == old @silver + result.sum(silver_earned)
  claim @ledger.sold == old @ledger.sold + result.sum(ice_sold)

  // The caravan's own market buys the whole load, at its offer of the moment.
  spec seller = old @ledger.caravans[index]
  spec town = seller.journey.market
  claim result.first() is some(:sold(buyer, weight, paid))
    and (buyer, weight) == (town, seller.ice)
    and paid == town.offer(seller.ice, (old self).demand(town).glut)
  claim @demand(town).bought == (old self).demand(town).bought + seller.ice

  (ice, market) = (@ledger.caravans[index].ice, @ledger.caravans[index].journey.market)
  city_had = @demand(:city).bought
  @ledger.sell(index)
  silver = @demands[Int(market)].buy(market, ice)
  @silver += silver

  var events: List<Event> = [:sold(market, ice, silver)]
  for milestone in milestones.passed(city_had, @demand(:city).bought) {
    @silver += milestone.reward
    events.push(:reached(milestone))
  }

  events
}

fn World.load_ponds(edit self, guide: Guide) {
  for cell in @ponds() {
    ice = @ledger.sheets[cell]
    if ice > 0 { @ledger.load(@first_journey(guide, cell, ice)) }
  }
}

// Each load goes to the market that's expected to pay the most for what's left of it.
fn World.first_journey(self, guide: Guide, cell: Cell, ice: Grams) -> Journey {
  claim result.cell == cell and result.decided_for == ice
  claim result.decided_at == @hour
    and result.hours_done == 0
    and result.choice.itinerary.company is none
  claim every market in Market.all {
    @expected_offer(journey.decide(guide, Start { market, cell, hour: @hour }, ice, []))
      <= @expected_offer(result)
  }

  journeys =
    Market.all.map(market => journey.decide(guide, Start { market, cell, hour: @hour }, ice, []))
  journeys.max_by(it => @expected_offer(it)) else panic("there are no markets")
}

// The ice that's already on its way will lower the price, though the town will have used some.
fn World.expected_offer(self, journey: Journey) -> Size {
  on_the_way = @ledger.caravans.sum(other => if other.journey.market == journey.market {
    Int(other.ice)
  } else {
    0
  })

  journey.market.offer(journey.choice.arriving, @demand(journey.market).glut + on_the_way / 2)
}
