// Draws the floor plan as text, with positions or spots marked on it.
import ./axis { Axis }
import ./coverage { Coverage }
import ./floor { Floor, Point }
import ./spots { Spot }

pub const legend = """
  o usable   n neutral and usable   : neutral but not usable   x across the line
  # wall     = furniture            * equipment                North is up.
  """

pub fn of_positions(room: Floor, found: Coverage, speakers: Axis?) -> Text {
  draw(room, position_labels(room, found, speakers))
}

// The point is marked as the legend says, or else left as it was drawn.
spec fn is_right_label(
  label: Text?,
  room: Floor,
  found: Coverage,
  speakers: Axis?,
  point: Point,
) -> Bool {
  is_on_line = speakers is some(line) and line.area(point) == 0
  if found.offers(point) {
    return label == if is_on_line { "n" } else { "o" }
  }

  if is_on_line and room.free.has(point) { return label == ":" }
  if found.across_the_line.has(point) { label == "x" } else { label is none }
}

fn position_labels(room: Floor, found: Coverage, speakers: Axis?) -> Map<Point, Text> {
  claim every point: Point {
    is_right_label(result.get(point), room, found, speakers, point)
  }

  var labels = Map<Point, Text>()
  for point in found.across_the_line { labels[point] = "x" }
  for point in room.free {
    if is_neutral(point, speakers) { labels[point] = ":" }
  }

  for setup in found.setups {
    labels[setup.camera] = if is_neutral(setup.camera, speakers) { "n" } else { "o" }
  }

  labels
}

fn is_neutral(point: Point, speakers: Axis?) -> Bool {
  speakers is some(line) and line.side_of(point) is none
}

pub fn of_spots(room: Floor, chosen: [Spot]) -> Text {
  var labels = Map<Point, Text>()
  for index, spot in chosen { labels[spot.camera] = "{index + 1}" }
  draw(room, labels)
}

// A space before each label makes the squares look square in a terminal.
fn draw(room: Floor, labels: Map<Point, Text>) -> Text {
  square_width = 1 + (labels.values().map(label => label.size).max() else 1)
  margin = 2 + "{room.rows.size}".size
  var lines = column_numbers(room.width(), square_width).map(digits => " ".repeat(margin) + digits)
  for row, drawn in room.rows {
    var line = "{row + 1}".pad_start(margin)
    for column, symbol in drawn.char_list() {
      label = labels.get(Point { column: column + 1, row: row + 1 }) else "{symbol}"
      line += label.pad_start(square_width)
    }

    lines.push(line)
  }

  lines.join("\n")
}

// Each column's number reads downward, with a line for each digit.
fn column_numbers(columns: Size, square_width: Size) -> List<Text> {
  places = "{columns}".size
  numbers = List.filled_by(columns, index => "{index + 1}".pad_start(places))
  List.filled_by(places, place => {
    numbers.map(number => number[place..place + 1].pad_start(square_width)).join("")
  })
}
