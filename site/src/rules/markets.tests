import ./terrain

expect Market.all.all(market => terrain.at(market.cell) == :bazaar)
expect Market.city.offer(500 * kilogram, 0) == 100
expect Market.city.offer(500 * kilogram, 3000 * kilogram) == 50

test "a sale lowers the price, which then recovers" {
  var demand = Demand {}
  expect demand.buy(:anar, 400 * kilogram) == 28
  expect demand.buy(:anar, 400 * kilogram) == 14
  for _ in 0..24 * 30 { demand.pass_hour() }
  expect demand == Demand { glut: 0, bought: 800 * kilogram }
}

test "sales add up to a glut, and a town uses about half of it in a day" {
  var demand = Demand {}
  for _ in 0..3 { _ = demand.buy(:city, 400 * kilogram) }
  expect demand.glut == 1200 * kilogram
  for _ in 0..24 { demand.pass_hour() }
  expect demand.glut / kilogram == 610
}
