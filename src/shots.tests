import ./helpers { at, floor_of }

// Seeks a shot of everyone on the floor.
fn outcome(ratio: Str, camera: Point, rows: [Str]) -> Outcome {
  room = floor_of(rows)
  optics = lens.parse(ratio) else panic("the test's ratio is valid")
  Shot { name: "test", lens: optics, actors: room.actors }.seek(View(room, camera))
}

test "a lone actor is centered" {
  expect outcome("1:1", at(1, 1), ["...A"]) is :usable(setup)
    and setup.aim == Vector { east: 1, north: 0 }
}

// The actor's near face is one square wide, and two and a half away.
test "an actor who exactly fills the frame fits, with no room to pan" {
  expect outcome("400:1000", at(1, 1), ["...A"]) is :usable(setup) and setup.pan_degrees() == 0.0
  expect outcome("399.99:1000", at(1, 1), ["...A"]) == :too_tight
}

test "the aim turns away from a stand" {
  expect outcome("2:1", at(1, 1), ["...A", "....", "...*"]) is :usable(setup)
    and setup.aim == Vector { east: 2, north: 1 }
}

test "a stand between the actors or behind one can't be framed out" {
  expect outcome("4:1", at(3, 3), ["A.*.B", ".....", "....."]) == :shows_equipment
  expect outcome("1:1", at(1, 1), ["..A*"]) == :shows_equipment
}

test "no lens sees both ways at once" {
  expect outcome("1000:0.01", at(2, 1), ["A.B"]) == :too_tight
}

test "an obstructed actor is named" {
  expect outcome("2:1", at(1, 1), ["..AB"]) == :obstructed(Actor { letter: 'B', mark: at(4, 1) })
}
