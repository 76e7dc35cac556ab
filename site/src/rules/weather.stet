// The winter's days and nights. The weather repeats each week, so a caravan knows what's coming.
import ./melting { Grams, Heat, kilogram }

// Time is counted in hours from the midnight that begins the first day.
pub type Hour = Int where it >= 0

pub const sunrise = 7
const sunset = 18

// `sun` and `air` are percentages of a clear day's. `frost` is what a pond makes in a dark hour.
pub table Weather | label: Str   | sun: Int | air: Int | frost: Grams {
  clear           | "Clear"      | 100      | 100      | 20 * kilogram
  hard_frost      | "Hard frost" | 95       | 85       | 32 * kilogram
  hot_wind        | "Hot wind"   | 110      | 130      | 9 * kilogram
  overcast        | "Overcast"   | 70       | 95       | 12 * kilogram
}

const week: [Weather; 7] = [:clear, :hard_frost, :clear, :hot_wind, :clear, :overcast, :hard_frost]
pub const hours_in_week = 7 * 24

pub fn at(hour: Hour) -> Weather { week[hour / 24 % 7] }

pub fn is_dark(hour: Hour) -> Bool { not (sunrise <= hour % 24 < sunset) }

// What stands between a load and the sky. The salt throws the sun back up, which is `glare`.
pub type Cover = glare | open | shade | vault

const sun_by_hour: [Int; 24] = [
  0, 0, 0, 0, 0, 0, 0, 15, 35, 52, 64, 70,
  72, 70, 62, 48, 30, 12, 0, 0, 0, 0, 0, 0,
]

const air_by_hour: [Int; 24] = [
  10, 10, 9, 9, 9, 9, 9, 10, 13, 16, 20, 24,
  27, 28, 28, 26, 22, 17, 13, 12, 11, 11, 10, 10,
]

pub fn heat(cover: Cover, hour: Hour) -> Heat {
  sun = sun_by_hour[hour % 24] * at(hour).sun / 100
  air = air_by_hour[hour % 24] * at(hour).air / 100
  match cover {
    :glare => air + sun * 2
    :open => air + sun
    :shade => air + sun / 4
    :vault => 6
  }
}
