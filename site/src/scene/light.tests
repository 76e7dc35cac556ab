fn brightness(hours: F64) -> F32 {
  Light(hours, 0, 0.01).shade(shading.white, 1, shading.black).g
}

expect brightness(12.5) > 3 * brightness(0.5)
expect Light(8.0, 0, 0.01).shadow.x > 0 > Light(17.0, 0, 0.01).shadow.x
expect Light(5.0 * 24.0 + 12.0, 0, 0.01).cloud == 1 and Light(12.0, 0, 0.01).cloud == 0

test "the light never jumps, at dawn or when the weather changes" {
  for minute in 0..8 * 24 * 60 {
    hours = F64(minute) / 60.0
    expect (brightness(hours) - brightness(hours + 1.0 / 60.0)).abs() < 0.02
  }
}
