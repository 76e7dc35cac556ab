// How much of a load a plan would deliver, and whether waiting beats leaving at once.
import json { Json }
import ./melting { Grams, Heat, after_hours }
import ./routes { Leg }

// Another caravan, which will have `ice` left when it gets here in `hours`.
pub data Company { hours: Size, ice: Grams }

pub data Plan { legs: List<Leg>, company: Company? = none }

pub fn heats(legs: [Leg]) -> List<Heat> { legs.map(leg => leg.heat) }

pub fn Plan.begins_with_rest(self) -> Bool { @legs.first()?.stage == :resting }

// What would reach the market. Of a combined stack, only this load's own share counts.
pub fn Plan.forecast(self, ice: Grams) -> Grams {
  claim result <= ice
  claim if @company is none { result == after_hours(ice, heats(@legs)) }

  company = @company else return after_hours(ice, heats(@legs))
  own = after_hours(ice, heats(@legs[..company.hours]))
  if own == 0 { return 0 }
  stack = own + company.ice
  after_hours(stack, heats(@legs[company.hours..])) * own / stack
}

// A plan, with the two forecasts that it was chosen by.
pub type Choice {
  pub readonly plan: Plan,
  pub readonly arriving: Grams,
  pub readonly if_leaving: Grams,
}
  // Only `choose` and a save can make one, and no caravan can rest without one that says it pays.
  claim if @plan.begins_with_rest() { @arriving > @if_leaving }

pub Choice is Json

// Picks the plan that delivers the most. If waiting is only as good as leaving, the caravan leaves.
pub fn choose(ice: Grams, at_once: Plan, waits: [Plan]) -> Choice {
  proved require not at_once.begins_with_rest()
  claim result.if_leaving == at_once.forecast(ice)
  claim result.arriving == result.plan.forecast(ice)
  claim result.plan == at_once or (waits.has(result.plan) and result.arriving > result.if_leaving)
  claim every plan in waits { plan.forecast(ice) <= result.arriving }

  if_leaving = at_once.forecast(ice)
  if waits.max_by(plan => plan.forecast(ice)) is some(best) and best.forecast(ice) > if_leaving {
    return Choice { plan: best, arriving: best.forecast(ice), if_leaving }
  }

  Choice { plan: at_once, arriving: if_leaving, if_leaving }
}
