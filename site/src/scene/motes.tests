import ../rules/markets { Market }
import ../rules/opening
import ./tracks

fn drips_in_the_hour(hours_on: Int) -> Int {
  var world = opening.new_world(), herd = Herd(), motes = Motes()
  for _ in 0..hours_on { world.pass_hour() }
  herd.step(world.ledger.caravans, tracks.waypoints(world.land), 0, 1)
  for _ in 0..50 {
    for caravan in world.ledger.caravans { motes.drip(caravan, herd, 0.02) }
  }

  motes.all.size
}

test "the ice drips far more at noon than at midnight" {
  expect drips_in_the_hour(20) > 3 * drips_in_the_hour(8) > 0
}

test "coins fly up from the bazaar that made the sale, and then land and fade" {
  var motes = Motes()
  bazaar = layout.center(Market.qaleh.cell)
  motes.hear(:sold(:qaleh, 1000, 20))
  for _ in 0..4 { motes.step(0.1) }
  expect motes.all.size == 13 and motes.all.all(it => it.at.y < bazaar.y - 0.3)
  for _ in 0..19 { motes.step(0.1) }
  expect motes.all.all(it => it.at.y == it.ground and (it.at - bazaar).length() < 2)
  motes.step(0.2)
  expect motes.all.is_empty()
}
