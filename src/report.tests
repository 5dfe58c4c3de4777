import ./helpers { at }

test "an aim is printed in its lowest terms" {
  expect direction(Vector { east: 400, north: -600 }) == "2 east, 3 south"
  expect direction(Vector { east: -7, north: 0 }) == "1 west"
  expect direction(Vector { east: 0, north: 2 }) == "1 north"
}

fn range_of(leftmost: Vector, rightmost: Vector) -> Text {
  pan_range(Setup { camera: at(1, 1), aim: leftmost, leftmost, rightmost })
}

// One across for two along is 26.565 degrees.
test "a pan is rounded inward, and may pass north or south" {
  expect range_of(Vector { east: -1, north: 2 }, Vector { east: 1, north: 2 })
    == "pan 333.5° to 26.5°"
  expect range_of(Vector { east: 1, north: -2 }, Vector { east: -1, north: -2 })
    == "pan 153.5° to 206.5°"
  expect range_of(Vector { east: 1, north: 2 }, Vector { east: 1, north: 2 }) == "no room to pan"
}

test "a pan that ends exactly on a tenth of a degree keeps that end" {
  start = Vector { east: each(-6..=6), north: -7 }
  length = each(1, 3, 40_001)
  expect range_of(start, Vector { east: -length, north: -length }).ends_with(" to 225.0°")
  expect range_of(start, Vector { east: -length, north: 0 }).ends_with(" to 270.0°")
  expect range_of(Vector { east: length, north: -length }, start).starts_with("pan 135.0° ")
}
