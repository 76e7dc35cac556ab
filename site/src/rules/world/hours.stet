// One hour of the trade. The ponds freeze and the caravans move here, and selling.stet and
// steering.stet have the rest.
part of world

// The ice that all the ponds make in this hour.
spec fn World.frost(self) -> Int {
  if weather.is_dark(@hour) {
    @land.works.keys().count(cell => @land.works.get(cell) == :pond) * weather.at(@hour).frost
  } else {
    0
  }
}

// What a caravan loses in the coming hour. It's for claims, where it's none if the call would
// panic.
fn drips(caravan: Caravan) -> Int? {
  caravan.ice - melting.after_hour(caravan.ice, caravan.journey.leg().heat)
}

pub fn World.pass_hour(edit self) -> ignorable List<Event> {
  claim @hour == old @hour + 1 and identical(@land, old @land)

  // Ice comes only from the night's frost on the ponds, and melts only as each caravan's hour says.
  claim @ledger.made == old (@ledger.made + @frost())
  claim @ledger.melted == old (@ledger.melted + @ledger.caravans.sum(it => drips(it) else 0))

  // No ice is sold, and no silver is earned or lost, but what the events announce.
  claim @ledger.sold == old @ledger.sold + result.sum(ice_sold)
  claim @silver == old @silver + result.sum(silver_earned)

  claim every caravan in @ledger.caravans { is_really_covered(caravan.journey, @land) }

  // No two loads that could be one are left apart.
  claim are_all_combined(@ledger.caravans, 0)

  // Nobody walks on by an old itinerary, past a wait or a new road that would pay.
  claim @guide is some(guide) and every caravan in @ledger.caravans {
    caravan.journey.is_between_cells() or has_just_chosen(caravan, guide.value, @hour)
  }

  // A caravan rests only if that delivers more, and waits for company only in an ice house.
  claim @guide is some(guide) and every caravan in @ledger.caravans {
    if caravan.journey.is_resting() { waits_for_more(caravan, guide.value, @hour) }
  }

  claim every caravan in @ledger.caravans {
    if caravan.journey.is_resting() and caravan.journey.choice.itinerary.company is not none {
      @land.has(:ice_house, caravan.journey.cell)
    }
  }

  guide = @guide else Frozen.of(Guide(@land))
  @guide = guide

  @freeze_ponds()
  @move_caravans()
  @verges.pass_hour()
  for edit demand in @demands { demand.pass_hour() }

  var events = @end_journeys()
  if @hour % 24 == weather.sunrise { @load_ponds(guide) }
  events.append(@combine_loads())
  @choose_itineraries(guide)
  events
}

fn World.ponds(self) -> List<Cell> {
  claim result.size == @land.works.keys().count(cell => @land.works.get(cell) == :pond)
  claim every cell in result { @land.has(:pond, cell) }

  @land.works.keys().filter(cell => @land.has(:pond, cell))
}

fn World.freeze_ponds(edit self) {
  claim @ledger.made == old (@ledger.made + @frost())
  claim every cell: Cell {
    @land.has(:pond, cell) or @ledger.sheets[cell] == (old @ledger.sheets)[cell]
  }

  claim identical(@ledger.caravans, old @ledger.caravans)
  claim (@ledger.sold, @ledger.melted) == old (@ledger.sold, @ledger.melted)

  if not weather.is_dark(@hour) { return }
  for k, pond in @ponds() {
    invariant @ledger.made == old @ledger.made + k * weather.at(@hour).frost
    invariant every cell: Cell {
      @land.has(:pond, cell) or @ledger.sheets[cell] == (old @ledger.sheets)[cell]
    }

    @ledger.freeze(pond, weather.at(@hour).frost)
  }
}

// The clock moves on with the caravans.
fn World.move_caravans(edit self) {
  claim @hour == old @hour + 1 and identical(@land, old @land)
  claim (@ledger.made, @ledger.sold, @silver) == old (@ledger.made, @ledger.sold, @silver)
  claim @ledger.melted == old (@ledger.melted + @ledger.caravans.sum(it => drips(it) else 0))

  for index in 0..@ledger.caravans.size {
    invariant @ledger.melted
      == old @ledger.melted + (old @ledger.caravans)[..index].sum(it => drips(it) else 0)
    invariant every k in index..@ledger.caravans.size {
      identical(@ledger.caravans[k], (old @ledger.caravans)[k])
    }

    invariant every k, caravan in @ledger.caravans {
      caravan.journey.now() == if k < index { @hour + 1 } else { @hour }
    }

    stretch = @ledger.caravans[index].journey.stretch()
    @verges.drip(stretch, @ledger.pass_hour(index))
  }

  @hour += 1
}
