import ./hundredths { written }

test "a ratio may have decimals, or be a lone number" {
  expect parse("36:50") == Lens { width: 3600, distance: 5000 }
  expect parse("24.89:35") == Lens { width: 2489, distance: 3500 }
  expect parse("0.72") == Lens { width: 72, distance: 100 }
  expect parse("0.01:1000") == Lens { width: 1, distance: 100_000 }
}

test "any ratio in range is read exactly" (width: Hundredths, distance: Hundredths) {
  expect parse("{written(width)}:{written(distance)}") == Lens { width, distance }
  if width <= 400 {
    expect parse(written(width)) == Lens { width, distance: 100 }
  } else {
    expect parse(written(width)) fails :focal_length
  }
}

test "a ratio that's malformed or out of range is refused" {
  expect parse(
    each("", ":", "1:", ":1", "0:1", "1:0", "-1:2", "1:2:3", "50mm", "1.234", "1000.01")
  ) fails :malformed
  expect parse(each("50:", "50:0", "50:1001", "-50", "4.001")) fails :malformed
}

test "a picture twice as wide as its distance spans a right angle" {
  expect Lens { width: 2, distance: 1 }.frame(Vector { east: 0, north: 1 })
    == Arc { left: Vector { east: -2, north: 2 }, right: Vector { east: 2, north: 2 } }
}
