// Kinds of noise that several shaders use.
import shading { Vec2, floor, fract, noise, vec2, vec3 }

// Two numbers from 0.0 to 1.0 that look random, for each point. This is Dave Hoskins's hash.
fn hash(at: Vec2) -> Vec2 {
  start = (vec3(at.x, at.y, at.x) * vec3(0.1031, 0.103, 0.0973)).map(fract)
  mixed = start + start.dot(vec3(start.y, start.z, start.x) + 33.33)
  vec2((mixed.x + mixed.y) * mixed.z, (mixed.x + mixed.z) * mixed.y).map(fract)
}

// Noise at three scales. Rotating by a long vector also scales, and hides the noise's grid.
pub fn billows(at: Vec2) -> F32 {
  noise(at) * 0.57
    + noise(at.rotate(vec2(1.7, 1.2))) * 0.29
    + noise(at.rotate(vec2(1.9, 4.1))) * 0.14
}

// The distance to one dot in each unit square, and a random number that belongs to that dot.
pub fn speckles(at: Vec2) -> (F32, F32) {
  square = at.map(floor)
  random = hash(square)
  ((at - square - 0.25 - random * 0.5).length(), fract(random.x * 37 + random.y * 91))
}

// Nearly the distance to the nearest crack, in a crust of plates that are about 1.0 across.
pub fn cracks(at: Vec2) -> F32 {
  var nearest: F32 = 9, second: F32 = 9
  for k in 0..9 {
    square = at.map(floor) + vec2(F32(k % 3 - 1), F32(k / 3 - 1))
    distance = (square + hash(square) - at).length()
    second = min(second, max(nearest, distance))
    nearest = min(nearest, distance)
  }

  second - nearest
}
