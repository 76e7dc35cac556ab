// How the page puts the world's numbers into words.
import ./rules/melting { Grams, kilogram }
import ./rules/opening
import ./rules/weather { Hour }

pub fn weight(ice: Grams) -> Text { "{(ice / kilogram).with_commas()} kg" }

pub fn time_of_day(hour: Hour) -> Text { "{(hour % 24).zero_pad(2)}:00" }

// The player's first day is day 1, though the trade began before it.
pub fn day(hour: Hour) -> Text { "Day {hour / 24 - opening.first_hour / 24 + 1}" }
