// How the page puts the world's numbers into words.
import ./rules/forecasts { Payback }
import ./rules/journey { Journey }
import ./rules/melting { Grams, kilogram }
import ./rules/opening
import ./rules/plans { Holdup }
import ./rules/weather { Cover, Hour }

pub fn weight(ice: Grams) -> Text { "{(ice / kilogram).with_commas()} kg" }

pub fn figure(number: Int) -> Text { number.with_commas().replace("-", "−") }

pub fn change(by: Int) -> Text {
  if by > 0 { "+{figure(by)}" } else { figure(by) }
}

pub fn verdict(payback: Payback) -> Text {
  match payback {
    :nothing_more => "This would earn nothing more."
    :at_once => "It pays at once."
    :after(days) => "It pays for itself in about {days.with_noun("day")}."
  }
}

pub fn holdup(why: Holdup) -> Text {
  match why {
    :lacks(silver) => "You need {silver.with_commas()} more silver."
    :refused(refusal) => refusal.reason
  }
}

pub fn unused(things: Int) -> Text {
  if things == 0 {
    "Nothing is unused."
  } else {
    "{things.with_noun("thing is", "things are")} unused."
  }
}

pub fn time_of_day(hour: Hour) -> Text { "{(hour % 24).zero_pad(2)}:00" }

// The player's first day is day 1, though the trade began before it.
pub fn day(hour: Hour) -> Text { "Day {hour / 24 - opening.first_hour / 24 + 1}" }

// A later hour, as someone would say it `now`.
fn when(hour: Hour, now: Hour) -> Text {
  match hour / 24 - now / 24 {
    0 => time_of_day(hour)
    1 => "{time_of_day(hour)} tomorrow"
    else => "{time_of_day(hour)} on {day(hour).lower_ascii()}"
  }
}

table under(cover: Cover) -> Str {
  :glare => "on the salt"
  :open  => "in the open"
  :shade => "in the shade"
  :vault => "in an ice house"
}

pub fn doing(journey: Journey, now: Hour) -> Text {
  place = under(journey.leg().cover)
  if not journey.is_resting() {
    return if weather.is_dark(now) {
      "Walking through the night."
    } else {
      "Walking by day, {place}."
    }
  }

  if journey.choice.itinerary.company is some(company) {
    return "Waiting {place} to combine with {weight(company.ice)}, due at {when(now + company.hours, now)}."
  }

  leaving = now + (journey.legs_ahead().find_where(leg => leg.stage != :resting) else 0)
  "Resting {place} until {when(leaving, now)}."
}

pub fn outlook(journey: Journey, now: Hour) -> Text {
  (arriving, if_leaving) = (journey.choice.arriving, journey.choice.if_leaving)
  delivery =
    "It expects to deliver {weight(arriving)} at {when(now + journey.legs_ahead().size, now)}"
  if not journey.is_resting() { return "{delivery}." }
  gain = arriving - if_leaving
  "{delivery}, which is {if gain < kilogram { "{gain} g" } else { weight(gain) }} more than if it left now."
}
