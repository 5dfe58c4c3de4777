import random
import ./angles { Vector }
import ./floor { Actor }
import ./helpers { at }
import ./lens { Lens }

// A shot that works from these columns of row 1. The further east, the more room it has to pan.
fn usable_from(name: Str, columns: [Size]) -> Coverage {
  actor = Actor { letter: 'A', mark: at(1, 2) }
  north = Vector { east: 0, north: 1 }
  Coverage {
    shot: Shot { name, lens: Lens { width: 1, distance: 1 }, actors: [actor] },
    setups: columns.map(column => Setup {
      camera: at(column, 1),
      aim: north,
      leftmost: north,
      rightmost: Vector { east: column, north: 1 },
    }),
  }
}

fn grouped(coverages: [Coverage]) -> List<Text> {
  group(coverages)
    .map(spot => "{spot.camera} {spot.placements.map(placed => placed.shot.name).join("")}")
}

test "the point that serves the most shots comes first" {
  expect grouped([
    usable_from("a", [5]),
    usable_from("b", [1, 5]),
    usable_from("c", [1, 2]),
    usable_from("d", [1]),
  ]) == ["1,1 bcd", "5,1 a"]
}

test "room to pan settles a tie" {
  expect grouped([usable_from("a", [1, 3, 2]), usable_from("b", [1, 2, 3, 4])]) == ["3,1 ab"]
}

test "a shot with no position is in no group" {
  expect grouped([]) == []
  expect grouped([usable_from("a", []), usable_from("b", [2])]) == ["2,1 b"]
}

// Many shots with few positions each, since that's when the first spots turn out to be needless.
fn random_positions(edit rng: random.Rng) -> List<List<Size>> {
  var positions = List<List<Size>>()
  for _ in 0..rng.below(16) {
    var columns: List<Size> = [1, 2, 3, 4, 5, 6, 7]
    rng.shuffle(edit columns)
    positions.push(columns.first_items(rng.below(4)))
  }

  positions
}

test "each spot has a shot that can be taken from no other" (seed: u64) {
  var rng = random.new(seed)
  positions = random_positions(edit rng)
  coverages = List.filled_by(positions.size, shot => usable_from("{shot}", positions[shot]))
  columns = group(coverages).map(spot => spot.camera.column)
  for column in columns {
    expect positions.any(usable => columns.filter(other => usable.has(other)) == [column])
  }
}
