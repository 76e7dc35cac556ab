// The followed caravan's itinerary, drawn in the colors of the heat that it will meet.
import shading { Rgb, Vec2, srgb }
import ../rules/journey { Journey }
import ../rules/melting { Heat }
import ../rules/routes { Leg }
import ./overlay { Stroke }

const cool = srgb(0x8fe0ff)
const warm = srgb(0xffd24a)
const hot = srgb(0xff4a2e)

table color_of(heat: Heat) -> Rgb {
  1..=24  => cool
  25..=59 => warm
  else    => hot
}

pub fn strokes(journey: Journey, points: [Vec2]) -> List<Stroke> {
  walking_dots(journey, points)[journey.hours_done..] + resting_rings(journey.legs_ahead(), points)
}

// There's a dot for the end of each hour of walking, from the cell where it was chosen.
fn walking_dots(journey: Journey, points: [Vec2]) -> List<Stroke> {
  var dots = List<Stroke>(), from = points[journey.cell], heats = List<Heat>()
  for leg in journey.choice.itinerary.legs {
    if leg.stage != :resting { heats.push(leg.heat) }
    if leg.stage != :reaching { continue }
    for k, heat in heats {
      at = from.mix(points[leg.cell], F32(k + 1) / F32(heats.size))
      dots.push(overlay.dot(at, 0.055, color_of(heat)))
    }

    from = points[leg.cell]
    heats.clear()
  }

  dots
}

// Each resting place has a ring, for its hottest hour.
fn resting_rings(legs: [Leg], points: [Vec2]) -> List<Stroke> {
  var hottest = Map<Int, Heat>()
  for leg in legs {
    if leg.stage == :resting {
      hottest[leg.cell] = max(hottest.get(leg.cell) else 1, leg.heat)
    }
  }

  hottest.map((cell, heat) => overlay.ring(points[cell], 0.36, color_of(heat)))
}
