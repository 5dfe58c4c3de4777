import random
import ./angles { Vector }
import ./floor { Actor }
import ./helpers { at }
import ./lens { Lens }

// A shot that works from these columns of row 1. The further east, the more room it has to pan.
fn usable_from(name: Str, columns: [Size]) -> Coverage {
  actor = Actor { letter: 'A', mark: at(1, 2) }
  north = Vector { east: 0, north: 1 }
  Coverage {
    shot: Shot { name, lens: Lens { width: 1, distance: 1 }, actors: [actor] },
    setups: columns.map(column => Setup {
      camera: at(column, 1),
      aim: north,
      leftmost: north,
      rightmost: Vector { east: column, north: 1 },
    }),
  }
}

fn grouped(coverages: [Coverage]) -> List<Text> {
  group(coverages)
    .map(spot => "{spot.camera} {spot.placements.map(placed => placed.shot.name).join("")}")
}

test "the point that serves the most shots comes first" {
  expect grouped([
    usable_from("a", [5]),
    usable_from("b", [1, 5]),
    usable_from("c", [1, 2]),
    usable_from("d", [1]),
  ]) == ["1,1 bcd", "5,1 a"]
}

test "room to pan settles a tie" {
  expect grouped([usable_from("a", [1, 3, 2]), usable_from("b", [1, 2, 3, 4])]) == ["3,1 ab"]
}

test "a shot with no position is in no group" {
  expect grouped([]) == []
  expect grouped([usable_from("a", []), usable_from("b", [2])]) == ["2,1 b"]
}

test "the first spot is dropped if the later ones do for its shots" {
  expect grouped([
    usable_from("a", [1, 3]),
    usable_from("b", [2, 3]),
    usable_from("c", [1]),
    usable_from("d", [2]),
  ]) == ["2,1 bd", "1,1 ac"]
}

// The points are picked from east to west. Either of the first two could go, but b needs one.
test "spots are dropped first to last, and one that's gone can't stand in for another" {
  expect grouped([
    usable_from("a", [4, 1]),
    usable_from("b", [4, 3]),
    usable_from("c", [3, 2]),
    usable_from("d", [2]),
    usable_from("e", [1]),
    usable_from("f", [4, 2]),
    usable_from("g", [3, 1]),
  ]) == ["3,1 bcg", "2,1 df", "1,1 ae"]
}

// Many shots with few positions each, since that's when the first spots turn out to be needless.
fn random_positions(edit rng: random.Rng) -> List<List<Size>> {
  var positions = List<List<Size>>()
  for _ in 0..rng.below(16) {
    var columns: List<Size> = [1, 2, 3, 4, 5, 6, 7]
    rng.shuffle(edit columns)
    positions.push(columns.first_items(rng.below(4)))
  }

  positions
}

// The rules in NOTES.md, for shots that are given as their columns.
fn expected_columns(positions: [List<Size>]) -> List<Size> {
  possible = positions.filter(usable => not usable.is_empty())
  var columns = List<Size>(), waiting = copy possible
  while not waiting.is_empty() {
    offered = waiting.join([])
    best = offered.max_by(column => (offered.count(other => other == column), column))
      else panic("a waiting shot has a position")
    columns.push(best)
    waiting.retain(usable => not usable.has(best))
  }

  for column in copy columns {
    others = columns.filter(other => other != column)
    if possible.all(usable => others.any(other => usable.has(other))) { columns = others }
  }

  columns
}

test "no spot is needless, and each shot goes to the first that it can be taken from" (seed: u64) {
  var rng = random.new(seed)
  positions = random_positions(edit rng)
  coverages = List.filled_by(positions.size, shot => usable_from("{shot}", positions[shot]))
  chosen = group(coverages)
  columns = chosen.map(spot => spot.camera.column)
  expect columns == expected_columns(positions)
  for index, column in columns {
    expect positions.any(usable => columns.filter(other => usable.has(other)) == [column])
    expect chosen[index].placements.map(placed => placed.shot)
      == coverages
        .filter(
          found => columns.find_where(other => found.setup_at(at(other, 1)) is not none) == index
        )
        .map(found => found.shot)
  }
}
