import ./helpers { at, floor_of }

test "each symbol goes in its own list, and furniture in none" {
  expect floor_of(["#.A", "=*."]) == Floor {
    rows: ["#.A", "=*."],
    free: [at(2, 1), at(3, 2)],
    walls: [at(1, 1)],
    stands: [at(2, 2)],
    actors: [Actor { letter: 'A', mark: at(3, 1) }],
  }
}

test "a row that can't be read is refused" {
  expect floor_of(["...", ".."]) fails RowError.uneven(3)
  expect floor_of([".é."]) fails RowError.unknown_symbol('é')
  expect floor_of(["A.", ".A"]) fails RowError.second_mark('A')
}
