// Draws the floor plan as text, with positions or spots marked on it.
import ./axis { Axis }
import ./coverage { Coverage }
import ./floor { Floor, Point }
import ./spots { Spot }

pub const legend = """
  o usable   n neutral and usable   : neutral but not usable   x across the line
  # wall     = furniture            * equipment                North is up.
  """

pub fn of_positions(room: Floor, found: Coverage, speakers: Axis?) -> Text {
  var labels = Map<Point, Text>()
  for setup in found.setups { labels[setup.camera] = "o" }
  for point in found.across_the_line { labels[point] = "x" }
  if speakers is some(line) {
    for point in room.free {
      if line.side_of(point) is none {
        labels[point] = if labels.has(point) { "n" } else { ":" }
      }
    }
  }

  draw(room, labels)
}

pub fn of_spots(room: Floor, chosen: [Spot]) -> Text {
  var labels = Map<Point, Text>()
  for index, spot in chosen { labels[spot.camera] = "{index + 1}" }
  draw(room, labels)
}

// A space before each label makes the squares look square in a terminal.
fn draw(room: Floor, labels: Map<Point, Text>) -> Text {
  square_width = 1 + (labels.values().map(label => label.size).max() else 1)
  margin = 2 + "{room.rows.size}".size
  var lines = column_numbers(room.width(), square_width).map(digits => " ".repeat(margin) + digits)
  for row, drawn in room.rows {
    var line = "{row + 1}".pad_start(margin)
    for column, symbol in drawn.char_list() {
      label = labels.get(Point { column: column + 1, row: row + 1 }) else "{symbol}"
      line += label.pad_start(square_width)
    }

    lines.push(line)
  }

  lines.join("\n")
}

// Each column's number reads downward, with a line for each digit.
fn column_numbers(columns: Size, square_width: Size) -> List<Text> {
  places = "{columns}".size
  numbers = List.filled_by(columns, index => "{index + 1}".pad_start(places))
  List.filled_by(places, place => {
    numbers.map(number => number[place..place + 1].pad_start(square_width)).join("")
  })
}
