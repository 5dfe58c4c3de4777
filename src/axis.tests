import ./helpers { at }

// A faces east, and a little south.
const slanted = Axis {
  from: Actor { letter: 'A', mark: at(3, 2) },
  to: Actor { letter: 'B', mark: at(7, 4) },
}

test "the line is neutral between the speakers and beyond them, and belongs to both halves" {
  point = each(at(1, 1), at(5, 3), at(9, 5))
  expect slanted.label(point) == "neutral"
  expect Half { line: slanted, side: each(Side.all) }.has(point)
}

test "a point next to the line is on the first speaker's left or right" {
  expect slanted.label(at(6, 3)) == "left"
  expect slanted.label(at(4, 3)) == "right"
  expect Half { line: slanted, side: :left }.has(at(6, 3))
  expect not Half { line: slanted, side: :left }.has(at(4, 3))
}
