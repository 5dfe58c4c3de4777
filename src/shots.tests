import random
import ./helpers { at, floor_of }
import ./random_scenes { random_floor, random_ratio }
import ./ray_caster { Panorama }

// Seeks a shot of everyone on the floor.
fn outcome(ratio: Str, camera: Point, rows: [Str]) -> Outcome {
  room = floor_of(rows)
  optics = lens.parse(ratio)
  Shot { name: "test", lens: optics, actors: room.actors }.seek(Vantage(room, camera))
}

test "a lone actor is centered" {
  expect outcome("1:1", at(1, 1), ["...A"]) is :usable(setup)
    and setup.aim == Vector { east: 1, north: 0 }
}

// The actor's near face is one square wide, and two and a half away.
test "an actor who exactly fills the frame fits, with no room to pan" {
  expect outcome("400:1000", at(1, 1), ["...A"]) is :usable(setup) and setup.pan_degrees() == 0.0
  expect outcome("399.99:1000", at(1, 1), ["...A"]) == :too_tight
}

// The actor needs 403.882:1000. The wider lens leaves under a thousandth of a degree, and no short
// aim is in the middle of that.
test "a sliver of a pan is found, and aimed at its left end" {
  expect outcome("403.88:1000", at(1, 1), ["....", "...A"]) == :too_tight
  expect outcome("403.88:999.99", at(1, 1), ["....", "...A"]) is :usable(setup)
    and setup.aim == setup.leftmost
    and 0.0 < setup.pan_degrees() < 0.001
}

test "the aim turns away from a stand" {
  expect outcome("2:1", at(1, 1), ["...A", "....", "...*"]) is :usable(setup)
    and setup.aim == Vector { east: 2, north: 1 }
}

test "a stand between the actors or behind one can't be framed out" {
  expect outcome("4:1", at(3, 3), ["A.*.B", ".....", "....."]) == :shows_equipment
  expect outcome("1:1", at(1, 1), ["..A*"]) == :shows_equipment
}

test "no lens sees both ways at once" {
  expect outcome("1000:0.01", at(2, 1), ["A.B"]) == :too_tight
}

test "an obstructed actor is named" {
  expect outcome("2:1", at(1, 1), ["..AB"]) == :obstructed(Actor { letter: 'B', mark: at(4, 1) })
}

test "the aims that are found are just those that a ray caster accepts" (seed: u64) {
  var rng = random.new(seed)
  rows = random_floor(edit rng, :cramped)
  (width, distance) = random_ratio(edit rng)
  letters = "ABC"[..1 + rng.below(3)]
  room = floor_of(rows.map(row => row[..]))
  actors = room.actors.filter(actor => letters.contains("{actor.letter}"))
  shot = Shot { name: "test", lens: Lens { width, distance }, actors }
  half_lens = ray_caster.half_angle(width, distance)

  for camera in room.free {
    panorama = Panorama(rows, camera.column, camera.row)
    found = shot.seek(Vantage(room, camera))
    for bearing in panorama.bearings_to_try(half_lens) {
      is_offered = found is :usable(setup) and pans_through(setup, bearing)
      expect is_offered == panorama.works(letters, half_lens, bearing)
    }
  }
}

fn pans_through(setup: Setup, bearing: F64) -> Bool {
  half_pan = setup.pan_degrees() / 2.0
  off_center = ray_caster.degrees_apart(setup.leftmost.bearing() + half_pan, bearing)
  off_center < half_pan + ray_caster.tolerance
}
