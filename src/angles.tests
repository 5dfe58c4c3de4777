const north = Vector { east: 0, north: 1 }
const northeast = Vector { east: 1, north: 1 }
const east = Vector { east: 1, north: 0 }
const southeast = Vector { east: 1, north: -1 }
const south = Vector { east: 0, north: -1 }
const west = Vector { east: -1, north: 0 }

fn arc(left: Vector, right: Vector) -> Arc { Arc { left, right } }

test "an arc contains one that shares its edge, and not the one opposite" {
  expect arc(north, east).contains(arc(north, northeast))
  expect not arc(north, east).contains(arc(northeast, southeast))
  expect not arc(north, east).contains(arc(south, west))
}

test "arcs overlap only if they share more than an edge" {
  expect arc(north, east).overlaps(arc(north, east))
  expect arc(northeast, east).overlaps(arc(north, southeast))
  expect not arc(north, east).overlaps(arc(east, south))
  expect not arc(north, east).overlaps(arc(south, west))
}

test "trimming cuts off the end that's covered" {
  expect arc(north, east).trimmed(arc(west, northeast)) == arc(northeast, east)
  expect arc(north, east).trimmed(arc(northeast, south)) == arc(north, northeast)
  expect arc(north, east).trimmed(arc(east, south)) == arc(north, east)
  expect arc(north, east).trimmed(arc(north, east)) is none
}
