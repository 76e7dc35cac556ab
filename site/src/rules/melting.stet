// How fast ice melts. A stack melts from its outside, so a large one keeps better than a small one.

// Ice is counted in whole grams, so that none is ever lost to rounding.
pub type Grams = Int where it >= 0

pub const kilogram = 1000

// The warmth that reaches a stack in one hour. Open sand at noon on a clear day has about 100.
pub type Heat = Int where 1 <= it <= 250

const warmth_to_melt_a_gram = 14_000

// A cube's surface goes as its weight to the power 2/3. These lines are tangents to that curve, so
// the lowest of them follows it closely, and in whole numbers.
fn surface(ice: Grams) -> Int {
  small = min(16 * ice + 33_000, 8 * ice + 131_000)
  middling = min(6 * ice + 233_000, 4 * ice + 524_000)
  large = min(3 * ice + 932_000, 2 * ice + 2_097_000)
  min(small, min(middling, large))
}

// What's left of a stack after one hour.
pub fn after_hour(ice: Grams, heat: Heat) -> Grams {
  claim result < ice or result == ice == 0

  max(ice - (surface(ice) * heat).ceil_div(warmth_to_melt_a_gram), 0)
}

// What's left of a stack after an hour in each of these heats.
pub fn after_hours(ice: Grams, heats: [Heat]) -> Grams {
  claim result <= ice

  var left = ice
  for heat in heats { left = after_hour(left, heat) }
  left
}

// Two loads never keep better apart than they do in one stack.
pub proof fn one_stack_keeps_best(a: Grams, b: Grams, both: Grams, heat: Heat) {
  require both == a + b
  claim after_hour(both, heat) >= after_hour(a, heat) + after_hour(b, heat)
}

// More heat never leaves more ice.
pub proof fn cooler_keeps_more(ice: Grams, cool: Heat, hot: Heat) {
  require cool <= hot
  claim after_hour(ice, cool) >= after_hour(ice, hot)
}
