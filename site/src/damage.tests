// Whatever is done to a save, either it's refused or the game can be shown and played from it.
import random
import ./rules/helpers { build, clear, plan_of, road }
import ./rules/hexes
import ./rules/land { Land }
import ./rules/markets { Market }
import ./rules/opening
import ./rules/saves
import ./rules/world { World }
import ./scene/herd { Herd }
import ./scene/itinerary
import ./scene/lineup { Details }
import ./scene/tracks
import ./words

// There's ice on the ponds, and caravans that rest, walk and wait for company.
fn at_dawn() -> World {
  var world = World(opening.old_land(), 500)
  _ = world.obey(:build(:ice_house, hexes.at(7, 4)))
  while world.hour % 24 != 6
      or not world.ledger.caravans.any(it => it.journey.choice.itinerary.company is not none) {
    world.pass_hour()
  }

  world
}

fn saved_with_a_plan(world: World) -> Text {
  saves.write(world, plan_of([road(5, 17, 20), build(:palms, 18, 5), clear(7, 4)], world))
}

// Works out what a frame would, short of drawing it.
fn show(world: World) {
  points = tracks.waypoints(world.land)
  var herd = Herd()
  herd.step(world.ledger.caravans, points, 0, 0.2)
  _ = lineup.far_to_near([], world, Land {}, Details { shows_ice: true }, (_, _) => true)
  _ = tracks.all(world.land, world.verges, points)
  for market in Market.all { _ = market.offer(100_000, world.demand(market).glut) }
  for caravan in world.ledger.caravans {
    _ = (words.doing(caravan.journey, world.hour), words.outlook(caravan.journey, world.hour))
    _ = itinerary.strokes(caravan.journey, points)
  }

  parts = world.ledger.accounts()
  expect parts.stored + parts.carried + parts.sold + parts.melted == world.ledger.made
}

// Returns whether it could be read.
fn try_to_play(text: Str) -> Bool {
  game = saves.read(text) else return false
  var world = game.world
  expect game.plan.refitted(world).estimate(world).fits
  for _ in 0..8 {
    show(world)
    world.pass_hour()
  }

  true
}

// The start and the end of each number in the text, under the name that comes before it.
fn numbers_by_name(text: Str) -> Map<Text, List<(Int, Int)>> {
  var found = Map<Text, List<(Int, Int)>>(), at = 0
  while at < text.size {
    end = text.bytes.skip(at, digits)
    if end > at {
      name = text[..at].cut_last(':').0.cut_last('"').0.cut_last('"').1 else panic("it has no name")
      found.get_or_insert(name, []).push((at, end))
    }

    at = end + 1
  }

  found
}

const digits = ascii_set("0123456789")

test "with any kind of number changed, a save is refused or can be played" {
  set_time_limit(5m)
  text = saved_with_a_plan(at_dawn())
  number = each(-1, 0, 1, 230, 389, 1_000_000_000_000, 9_007_199_254_740_991, Int.max_value())
  var rng = random.new(1), played = 0, refused = 0
  for _, places in numbers_by_name(text) {
    for (start, end) in [places[0], places[rng.below(places.size)], places[places.size - 1]] {
      if try_to_play("{text[..start]}{number}{text[end..]}") { played += 1 } else { refused += 1 }
    }
  }

  expect refused > 0 and (played > 0 or number < 0)
}

test "with a stretch of its text lost, a save is refused or can be played" {
  set_time_limit(5m)
  text = saved_with_a_plan(at_dawn())
  expect try_to_play(text)

  // Cutting from one brace to another often leaves good JSON.
  braces = List.filled_by(text.size, k => k).filter(k => text[k] == '{')
  var rng = random.new(1), played = 0
  for _ in 0..400 {
    first = rng.below(braces.size - 8)
    if try_to_play(text[..braces[first]] + text[braces[first + 1 + rng.below(8)]..]) { played += 1 }
  }

  expect played > 0
}
