import ./helpers { at }

fn toward(bearing: F64) -> Vector { nearest_aim(bearing, 1_000_000_000_000) }

fn setting_between(leftmost: Vector, aim: Vector, rightmost: Vector) -> Degree? {
  setting(Setup { camera: at(1, 1), aim, leftmost, rightmost })
}

fn setting_for(first: F64, aim: F64, last: F64) -> Degree? {
  setting_between(toward(first), toward(aim), toward(last))
}

test "an aim goes to the nearest degree all around the scale, and 360 is 0" {
  for degree in 0..360 {
    for offset in [-0.499, 0.0, 0.499] {
      aim = F64(degree) + offset
      expect setting_for(aim - 2.0, aim, aim + 2.0) == degree
    }
  }
}

test "if the nearest degree is outside the pan, the next nearest is used" {
  expect setting_for(10.05, 10.4, 11.05) == 11
  expect setting_for(9.95, 10.6, 10.95) == 10
  expect setting_for(358.95, 359.6, 359.95) == 359
  expect setting_for(359.05, 359.4, 0.05) == 0
  expect setting_for(179.95, 180.6, 180.95) == 180
}

test "a pan between two degrees has no setting, however near it comes to them" {
  for degree in 0..360 {
    start = F64(degree)
    expect setting_for(start + 1e-9, start + 0.4, start + 1.0 - 1e-9) is none
    expect setting_for(start - 1e-9, start - 1e-9, start + 1e-9) == degree
  }
}

test "a degree that's exactly on an end of the pan counts" {
  compass = [(0, 1), (1, 1), (1, 0), (1, -1), (0, -1), (-1, -1), (-1, 0), (-1, 1)]
  for eighths, (east, north) in compass {
    end = Vector { east: 40_001 * east, north: 40_001 * north }
    degree = 45 * eighths
    expect setting_between(end, end, end) == degree
    expect setting_between(end, toward(F64(degree) + 0.2), toward(F64(degree) + 0.4)) == degree
    expect setting_between(toward(F64(degree) - 0.4), toward(F64(degree) - 0.2), end) == degree
  }
}

test "a single aim that's not a whole degree has no setting" {
  only = Vector { east: 1, north: 2 }
  expect setting_between(only, only, only) is none
}

// The proof takes it on trust that a heading holds its degree.
test "each degree's heading holds it" {
  for degree in 0..360 {
    bearing = F64(if degree > 180 { degree - 360 } else { degree })
    match heading(degree) {
      :exactly(aim) => { expect aim.bearing() == bearing }
      :inside(sliver) => {
        expect sliver.left.bearing() < bearing < sliver.right.bearing()
      }
    }
  }
}
