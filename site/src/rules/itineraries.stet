// A caravan's ways to market: how much of its load each would deliver, and whether waiting beats
// leaving at once.
import json { Json }
import ./melting { Grams, Heat, after_hours }
import ./routes { Leg }

// Another caravan, which will have `ice` left when it gets here in `hours`.
pub data Company { hours: Size, ice: Grams }

// Each hour of the way, and any load that it means to wait for.
pub data Itinerary { legs: List<Leg>, company: Company? = none }

pub fn heats(legs: [Leg]) -> List<Heat> { legs.map(leg => leg.heat) }

pub fn Itinerary.begins_with_rest(self) -> Bool { @legs.first()?.stage == :resting }

// What would reach the market. Of a combined stack, only this load's own share counts.
pub fn Itinerary.expected_ice(self, ice: Grams) -> Grams {
  claim result <= ice
  claim if @company is none { result == after_hours(ice, heats(@legs)) }

  company = @company else return after_hours(ice, heats(@legs))
  own = after_hours(ice, heats(@legs[..company.hours]))
  if own == 0 { return 0 }
  stack = own + company.ice
  after_hours(stack, heats(@legs[company.hours..])) * own / stack
}

// An itinerary, with the two amounts of expected ice that it was chosen by.
pub type Choice {
  pub readonly itinerary: Itinerary,
  pub readonly arriving: Grams,
  pub readonly if_leaving: Grams,
}
  // Only `choose` and a save can make one, and no caravan can rest without one that says it pays.
  claim if @itinerary.begins_with_rest() { @arriving > @if_leaving }

// Saves have the itinerary under this key.
pub Choice is Json { itinerary as "plan" }

// Picks the one that delivers the most. If waiting is only as good as leaving, the caravan leaves.
pub fn choose(ice: Grams, at_once: Itinerary, waits: [Itinerary]) -> Choice {
  proved require not at_once.begins_with_rest()
  claim result.if_leaving == at_once.expected_ice(ice)
  claim result.arriving == result.itinerary.expected_ice(ice)
  claim result.itinerary == at_once
    or (waits.has(result.itinerary) and result.arriving > result.if_leaving)
  claim every wait in waits { wait.expected_ice(ice) <= result.arriving }

  if_leaving = at_once.expected_ice(ice)
  if waits.max_by(wait => wait.expected_ice(ice)) is some(best)
      and best.expected_ice(ice) > if_leaving {
    return Choice { itinerary: best, arriving: best.expected_ice(ice), if_leaving }
  }

  Choice { itinerary: at_once, arriving: if_leaving, if_leaving }
}
