// The floor plan: a grid of squares, and what's on each.
import ./angles { Vector }

// The center of a square. Columns run east and rows run south, and both count from 1.
pub data Point { column: Size, row: Size }

pub Point is Shown {
  fn text(self) -> Text { "{@column},{@row}" }
}

pub Point is FromText {
  misfit = "must be a column and a row, as in 4,6"

  fn read(text: Str) -> Point? {
    (column, some(row)) = text.cut(',') else return none
    Point { column: try Size.of(try column.to_int()), row: try Size.of(try row.to_int()) }
  }
}

pub fn Point.toward(self, other: Point) -> Vector {
  Vector { east: other.column - @column, north: @row - other.row }
}

pub data Actor { letter: Char, mark: Point }

pub data Floor {
  rows: List<Text> = [],  // as they were drawn
  free: List<Point> = [],
  walls: List<Point> = [],
  stands: List<Point> = [],
  actors: List<Actor> = [],
}

// The plan's claims go by the lists, and the crew goes by the drawing.
pub spec fn Floor.is_as_drawn(self) -> Bool {
  every point: Point { @lists_as(point, symbol_at(@rows, point)) }
}

spec fn Floor.lists_as(self, point: Point, symbol: Char?) -> Bool {
  @free.has(point) == (symbol == '.')
    and @free.count(other => other == point) <= 1  // Otherwise it would be counted twice.
    and @walls.has(point) == (symbol == '#')
    and @stands.has(point) == (symbol == '*')
    and every letter: Char {
      @actors.has(Actor { letter, mark: point }) == (symbol == letter and letter is 'A'..='Z')
    }
}

spec fn symbol_at(rows: [Text], point: Point) -> Char? {
  (try rows.get(point.row - 1)).chars.remaining().get(point.column - 1)
}

pub type RowError = uneven(expected: Size) | unknown_symbol(Char) | second_mark(Char)

pub fn RowError.message(self) -> Text {
  match self {
    :uneven(expected) =>
      "this row should have {expected.with_noun("square", "squares")}, like the first"
    :unknown_symbol(symbol) => "'{symbol}' isn't a square: use . # = * or a capital letter"
    :second_mark(letter) => "actor {letter} has a mark already"
  }
}

pub fn Floor.width(self) -> Size { @rows.first()?.size else 0 }

pub fn Floor.has_square(self, point: Point) -> Bool {
  1 <= point.column <= @width() and 1 <= point.row <= @rows.size
}

// Adds a row on the south side.
pub fn Floor.add_row(edit self, drawn: Str) {
  claim if succeeds and (old self).is_as_drawn() { @is_as_drawn() }
  claim if succeeds { @rows == old @rows + [drawn] }

  symbols = drawn.char_list()
  for index, symbol in symbols {
    invariant if (old self).is_as_drawn() {
      every square: Point {
        @lists_as(
          square,
          if square.row == @rows.size + 1 {
            symbols[..index].get(square.column - 1)
          } else {
            symbol_at(@rows, square)
          },
        )
      }
    }

    point = Point { column: index + 1, row: @rows.size + 1 }
    match symbol {
      '.' => @free.push(point)
      '#' => @walls.push(point)
      '*' => @stands.push(point)
      '=' => {}  // The camera can't stand on low furniture, but it sees over it.
      'A'..='Z' => {
        if @actors.any(actor => actor.letter == symbol) { fail RowError.second_mark(symbol) }
        @actors.push(Actor { letter: symbol, mark: point })
      }
      else => fail RowError.unknown_symbol(symbol)
    }
  }

  if not @rows.is_empty() and drawn.size != @width() { fail RowError.uneven(@width()) }
  @rows.push(drawn)
}
