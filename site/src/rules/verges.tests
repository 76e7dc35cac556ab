test "drips green both ends of their stretch and nowhere else, and then dry away" {
  var verges = Verges {}
  verges.drip(Stretch.between(5, 6), 30 * kilogram)
  expect not verges.is_green(5)
  verges.drip(Stretch.between(6, 5), 30 * kilogram)
  expect [4, 5, 6, 7].map(cell => verges.is_green(cell)) == [false, true, true, false]

  for _ in 0..10 * 24 { verges.pass_hour() }
  expect 29 * kilogram < verges.water_at(5) < 31 * kilogram
  for _ in 0..100 * 24 { verges.pass_hour() }
  expect verges.water.is_empty()
}

test "a cell is green once all its stretches have 40 kg of water between them" {
  var verges = Verges {}
  verges.drip(Stretch.between(5, 6), 25 * kilogram)
  verges.drip(Stretch.between(5, 5), 15 * kilogram - 1)
  expect verges.water_at(5) == 39_999 and not verges.is_green(5)
  verges.drip(Stretch.between(4, 5), 1)
  expect verges.is_green(5)
}
