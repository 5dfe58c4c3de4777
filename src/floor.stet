// The floor plan: a grid of squares, and what's on each.
import ./angles { Vector }

// The center of a square. Columns run east and rows run south, and both count from 1.
pub data Point { column: Size, row: Size }

pub Point is Shown {
  fn text(self) -> Text { "{@column},{@row}" }
}

pub Point is FromText {
  misfit = "must be a column and a row, as in 4,6"

  fn read(text: Str) -> Point? {
    (column, some(row)) = text.cut(',') else return none
    Point { column: try Size.of(try column.to_int()), row: try Size.of(try row.to_int()) }
  }
}

pub fn Point.toward(self, other: Point) -> Vector {
  Vector { east: other.column - @column, north: @row - other.row }
}

pub data Actor { letter: Char, mark: Point }

pub data Floor {
  rows: List<Text> = [],  // as they were drawn
  free: List<Point> = [],
  walls: List<Point> = [],
  stands: List<Point> = [],
  actors: List<Actor> = [],
}

pub type RowError = uneven(expected: Size) | unknown_symbol(Char) | second_mark(Char)

pub fn RowError.message(self) -> Text {
  match self {
    :uneven(expected) =>
      "this row should have {expected.with_noun("square", "squares")}, like the first"
    :unknown_symbol(symbol) => "'{symbol}' isn't a square: use . # = * or a capital letter"
    :second_mark(letter) => "actor {letter} has a mark already"
  }
}

pub fn Floor.width(self) -> Size { @rows.first()?.size else 0 }

// Adds a row on the south side.
pub fn Floor.add_row(edit self, drawn: Str) {
  for index, symbol in drawn.char_list() {
    point = Point { column: index + 1, row: @rows.size + 1 }
    match symbol {
      '.' => @free.push(point)
      '#' => @walls.push(point)
      '*' => @stands.push(point)
      '=' => {}  // The camera can't stand on low furniture, but it sees over it.
      'A'..='Z' => {
        if @actors.any(actor => actor.letter == symbol) { fail RowError.second_mark(symbol) }
        @actors.push(Actor { letter: symbol, mark: point })
      }
      else => fail RowError.unknown_symbol(symbol)
    }
  }

  if not @rows.is_empty() and drawn.size != @width() { fail RowError.uneven(@width()) }
  @rows.push(drawn)
}
