import random
import ./floor { Floor, Point }

pub fn at(column: Size, row: Size) -> Point { Point { column, row } }

pub fn floor_of(rows: [Str]) -> Floor {
  var drawn = Floor {}
  for row in rows { drawn.add_row(row) }
  drawn
}

// A cramped floor with actors A, B and C.
pub fn random_rows(edit rng: random.Rng) -> List<Text> {
  (width, height) = (3 + rng.below(6), 3 + rng.below(5))
  things = "ABC=" + "*".repeat(rng.below(3)) + "#".repeat(rng.below(width * height / 5 + 1))
  var squares = things.pad_end(width * height, '.').into_bytes()
  rng.shuffle(edit squares)
  squares.chunks(width).map(row => row.utf8_lossy())
}

// A width and a distance, from a long lens to one that sees nearly half a turn.
pub fn random_ratio(edit rng: random.Rng) -> (Int, Int) {
  ratios = [(1, 3), (2, 5), (2, 3), (36, 50), (1, 1), (3, 2), (2, 1), (4, 1), (7, 1), (50, 1)]
  ratios[rng.below(ratios.size)]
}
