// The layout of a save, and how a world goes into one and comes back.
part of world

// All of a world but its survey, which the land gives again. The player's plan is no part of the
// trade, but is in the same save so that building it can't be half saved.
pub data Save {
  hour: Hour,
  silver: Size,
  demands: List<Demand>,
  land: Land,
  verges: Verges,
  ledger: Ledger,
  plan: Plan = Plan {},
}

pub Save is Json { is_saved = true }

pub fn World.save(self, plan: Plan) -> Save {
  Save {
    hour: @hour,
    silver: @silver,
    demands: @demands,
    land: @land,
    verges: @verges,
    ledger: @ledger,
    plan,
  }
}

// Returns none if the save's parts don't agree with each other.
pub fn World.restore(take save: Save) -> World? {
  claim if result is some(world) { identical(world.save(old save.plan), old save) }

  Save { hour, silver, demands, land, verges, ledger, plan: _ } = take save
  if demands.size != Market.all.size { return none }
  if demands.sum(it => i128(it.bought)) != ledger.sold { return none }
  if ledger.caravans.any(it => it.journey.decided_at != hour - it.journey.hours_done) {
    return none
  }

  World { hour, silver, demands, land, verges, ledger }
}

// Nothing is left out of a save but the survey, and any survey is the one that the land gives.
spec fn World.without_survey(self) -> World { World { ..self, guide: none } }

pub proof fn a_save_has_everything(world: World, plan: Plan) {
  claim World.restore(world.save(plan)) is some(again) and identical(again, world.without_survey())
}
