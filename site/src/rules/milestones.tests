import ./opening
import ./world { Event }

expect passed(1_999_999, 2_000_000) == [:sherbet] and passed(2_000_000, 2_000_001).is_empty()
expect passed(0, 6_000_000) == [:sherbet, :gardens]
expect next(2_000_000) == :gardens and next(40_000_000) is none

test "the city rewards each milestone once, and only for its own ice" {
  var world = opening.new_world(), events = List<Event>()
  silver = copy world.silver
  expect reached(world.demand(:city).bought).is_empty()
  while world.demand(:city).bought < 6000 * kilogram { events.append(world.pass_hour()) }

  expect events.filter(it => it is :reached(_)) == [:reached(:sherbet), :reached(:gardens)]
  from_sales = events.sum(event => if event is :sold(_, _, paid) { Int(paid) } else { 0 })
  expect world.silver == silver + from_sales + 60 + 120
}
