import ./floor { Floor, Point }

pub fn at(column: Size, row: Size) -> Point { Point { column, row } }

pub fn floor_of(rows: [Str]) -> Floor {
  var drawn = Floor {}
  for row in rows { drawn.add_row(row) }
  drawn
}
