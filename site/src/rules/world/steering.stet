// What the caravans do wherever they stand: combine, and choose how to go on.
part of world

// None of the caravans at or after `from` could combine with an earlier one.
spec fn are_all_combined(caravans: [Caravan], from: Size) -> Bool {
  every late in from..caravans.size {
    every early in 0..late { not ledger.may_combine(caravans[early], caravans[late]) }
  }
}

// The brief's rule for waiting. The caravan made its choice in this very hour, and both amounts
// are for the load and the cover that it has now.
spec fn waits_for_more(caravan: Caravan, guide: Guide, hour: Hour) -> Bool {
  (journey, choice) = (caravan.journey, caravan.journey.choice)
  at_once = Itinerary {
    legs: guide.route(Start { market: journey.market, cell: journey.cell, hour }, 0),
  }

  journey.hours_done == 0
    and journey.leg().cover == guide.resting_cover(journey.cell)
    and choice.arriving > choice.if_leaving
    and choice.arriving == choice.itinerary.expected_ice(caravan.ice)
    and choice.if_leaving == at_once.expected_ice(caravan.ice)
    and (choice.itinerary.company is none or guide.is_ice_house(journey.cell))
}

// The caravan chose in this very hour, and expects no less than the coolest way would deliver.
spec fn has_just_chosen(caravan: Caravan, guide: Guide, hour: Hour) -> Bool {
  journey = caravan.journey
  coolest = Itinerary {
    legs: guide.best_route(Start { market: journey.market, cell: journey.cell, hour }),
  }

  journey.hours_done == 0 and journey.choice.arriving >= coolest.expected_ice(caravan.ice)
}

fn stand_together(a: Journey, b: Journey) -> Bool {
  a.cell == b.cell and not a.is_between_cells() and not b.is_between_cells()
}

fn World.combine_loads(edit self) -> List<Event> {
  claim are_all_combined(@ledger.caravans, 0)
  claim every event in result { event is :combined(_, _) }
  claim (@ledger.made, @ledger.sold, @ledger.melted)
    == old (@ledger.made, @ledger.sold, @ledger.melted)

  var events = List<Event>()
  for joiner in reverse 0..@ledger.caravans.size {
    invariant joiner <= @ledger.caravans.size and are_all_combined(@ledger.caravans, joiner)

    late = @ledger.caravans[joiner]
    keeper = @ledger.caravans[..joiner].find_where(
      early => can_combine(early, late) and stand_together(early.journey, late.journey)
    ) else continue
    events.push(:combined(@ledger.caravans[keeper].id, late.id))
    @ledger.combine(keeper, joiner)
  }

  events
}

fn World.choose_itineraries(edit self, guide: Guide) {
  claim @hour == old @hour and identical(@land, old @land)
  claim ledger.has_same_ice(@ledger, old @ledger)
  claim if are_all_combined(old @ledger.caravans, 0) { are_all_combined(@ledger.caravans, 0) }
  claim every caravan in @ledger.caravans {
    if caravan.journey.is_resting() { waits_for_more(caravan, guide, @hour) }
  }

  claim every caravan in @ledger.caravans {
    caravan.journey.is_between_cells() or has_just_chosen(caravan, guide, @hour)
  }

  for index in 0..@ledger.caravans.size {
    invariant ledger.has_same_ice(@ledger, old @ledger)
    invariant if are_all_combined(old @ledger.caravans, 0) { are_all_combined(@ledger.caravans, 0) }
    invariant every k in 0..index {
      if @ledger.caravans[k].journey.is_resting() {
        waits_for_more(@ledger.caravans[k], guide, @hour)
      }
    }

    invariant every k in 0..index {
      @ledger.caravans[k].journey.is_between_cells()
        or has_just_chosen(@ledger.caravans[k], guide, @hour)
    }

    caravan = @ledger.caravans[index]
    if caravan.journey.is_between_cells() { continue }
    start = Start { market: caravan.journey.market, cell: caravan.journey.cell, hour: @hour }
    @ledger.steer(index, journey.decide(guide, start, caravan.ice, @company_for(caravan)))
  }
}

fn World.company_for(self, caravan: Caravan) -> List<Company> {
  claim every company in result { @ledger.is_on_its_way(company, caravan) }

  // Nobody who could be the next to join it is overlooked.
  claim every other in @ledger.caravans {
    if ledger.suit_each_other(caravan, other)
        and other.journey.coming_to(caravan.journey.cell, other.ice) is some(company)
        and not is_forestalled(@ledger.caravans, caravan, other, company.hours) {
      result.has(company)
    }
  }

  @ledger.caravans.filter(other => can_combine(caravan, other)).filter_map(other => {
    company = try other.journey.coming_to(caravan.journey.cell, other.ice)
    if is_forestalled(@ledger.caravans, caravan, other, company.hours) { none } else { company }
  })
}
