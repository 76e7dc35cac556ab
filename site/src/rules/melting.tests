// By hand, 300 kg has a surface of 1,724,000, and 1,724,000 * 100 / 14,000 rounds up to 12,315.
expect after_hour(300 * kilogram, 100) == 300 * kilogram - 12_315
expect after_hour(1, 1) == 0
expect after_hours(500, []) == 500

test "a stack that's eight times as heavy loses about half as large a share" {
  small_loss = 150_000 - after_hour(150_000, 100)
  large_loss = 1_200_000 - after_hour(1_200_000, 100)
  expect 38 <= large_loss * 10 / small_loss <= 42
}

test "hours melt a stack one after another" (ice: u32, first: Heat, second: Heat) {
  expect after_hours(ice, [first, second]) == after_hour(after_hour(ice, first), second)
}

// A cube with a side of n weighs n * n * n, and the curve gives it a surface of 384 * n * n.
test "a stack's surface keeps close to a cube's, and each line touches that curve" {
  for side in 16..=160 {
    expect 99 <= surface(side * side * side) * 100 / (384 * side * side) <= 112
  }

  for side in [16, 32, 43, 64, 85, 128] {
    expect (surface(side * side * side) - 384 * side * side).abs() < 500
  }
}
