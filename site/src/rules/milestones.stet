// What the Distant City does with its ice, as more and more of it arrives.
import ./melting { Grams, kilogram }

// The city pays `reward` once it has bought `ice` in all.
pub table Milestone | label: Str               | ice: Grams        | reward: Size | news: Str {
  sherbet           | "Sherbet in the bazaar"  | 2000 * kilogram   | 60           | "The sherbet sellers have set up their stalls."
  gardens           | "Gardens by the gate"    | 5000 * kilogram   | 120          | "The city waters new gardens with its meltwater."
  hospital          | "Ice for the fever ward" | 11_000 * kilogram | 200          | "A hospital has opened, under a golden dome."
  harbor            | "Fish for the harbor"    | 22_000 * kilogram | 300          | "The fishing fleet puts out, with ice in its holds."
  festival          | "The feast of ice"       | 40_000 * kilogram | 500          | "The city raises two towers in the ice makers' honor."
}

pub fn reached(bought: Grams) -> List<Milestone> { Milestone.all.filter(it => it.ice <= bought) }

pub fn next(bought: Grams) -> Milestone? { Milestone.all.first_where(it => it.ice > bought) }

// Those that a sale passes, when it takes what the city has bought from `before` to `after`.
pub fn passed(before: Grams, after: Grams) -> List<Milestone> {
  claim every milestone: Milestone { result.has(milestone) == (before < milestone.ice <= after) }

  reached(after).filter(it => it.ice > before)
}
