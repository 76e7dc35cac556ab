expect Cover.all.map(cover => heat(cover, 12)) == [171, 99, 45, 6]
expect at(3 * 24) == :hot_wind and at(3 * 24 - 1) == :clear
expect is_dark(6) and not is_dark(7) and not is_dark(17) and is_dark(18)

test "better cover is never hotter, and an ice house is always the coolest" {
  for hour in 0..hours_in_week {
    expect heat(:glare, hour) >= heat(:open, hour) >= heat(:shade, hour) > heat(:vault, hour)
    expect (heat(:glare, hour) == heat(:open, hour)) == is_dark(hour)
  }
}

test "the heat repeats each week" (cover: Cover, hour: u16) {
  expect heat(cover, hour) == heat(cover, Int(hour) + hours_in_week)
}
