import ./helpers { at, floor_of }

// In these tests the camera is in the top left corner.
fn clear_marks(rows: [Str]) -> List<Point> {
  room = floor_of(rows)
  Vantage(room, at(1, 1)).clear_marks
}

fn equipment(rows: [Str]) -> List<Arc> {
  room = floor_of(rows)
  Vantage(room, at(1, 1)).equipment
}

test "walls, stands and other actors obstruct an actor, and furniture doesn't" {
  expect clear_marks([each(".#A", ".*A")]) == []
  expect clear_marks([".BA"]) == [at(2, 1)]
  expect clear_marks([".=A#"]) == [at(3, 1)]
}

test "an actor who is partly covered is obstructed" { expect clear_marks(["..#..", "....A"]) == [] }

test "a corner that only lines up with an actor's edge doesn't obstruct" {
  expect clear_marks(["...", "#.A"]) == [at(3, 2)]
}

test "a wall hides a stand, and actors and furniture don't" {
  expect equipment([".#*"]) == []
  expect equipment([each(".A*", ".=*", "..*#")]) == [outline(at(1, 1), at(3, 1))]
}

test "nothing shows between two walls that meet at a corner" {
  expect equipment([".#.", "#..", "..*"]) == []
}

test "only the part of a stand that's past the wall is exposed" {
  expect equipment([".#", ".*"])
    == [Arc { left: Vector { east: 1, north: -1 }, right: Vector { east: 1, north: -3 } }]
}
