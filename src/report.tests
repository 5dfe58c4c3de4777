import random
import ./helpers { at }
import ./random_scenes { random_floor, random_ratio }
import ./ray_caster { Panorama }
import ./reader

test "an aim is printed in its lowest terms" {
  expect direction(Vector { east: 400, north: -600 }) == "2 east, 3 south"
  expect direction(Vector { east: -7, north: 0 }) == "1 west"
  expect direction(Vector { east: 0, north: 2 }) == "1 north"
}

fn range_of(leftmost: Vector, rightmost: Vector) -> Text {
  pan_range(Setup { camera: at(1, 1), aim: leftmost, leftmost, rightmost })
}

// One across for two along is 26.565 degrees.
test "a pan is rounded inward, and may pass north or south" {
  expect range_of(Vector { east: -1, north: 2 }, Vector { east: 1, north: 2 })
    == "pan 333.5° to 26.5°"
  expect range_of(Vector { east: 1, north: -2 }, Vector { east: -1, north: -2 })
    == "pan 153.5° to 206.5°"
  expect range_of(Vector { east: 1, north: 2 }, Vector { east: 1, north: 2 }) == "no room to pan"
}

test "a pan that ends exactly on a tenth of a degree keeps that end" {
  start = Vector { east: each(-6..=6), north: -7 }
  length = each(1, 3, 40_001)
  expect range_of(start, Vector { east: -length, north: -length }).ends_with(" to 225.0°")
  expect range_of(start, Vector { east: -length, north: 0 }).ends_with(" to 270.0°")
  expect range_of(Vector { east: length, north: -length }, start).starts_with("pan 135.0° ")
}

// What the ray caster makes of one shot in a conversation between A and B.
data Model { rows: List<Text>, actors: Text, half_lens: F64 }

fn Model.mark(self, letter: u8) -> (Int, Int) {
  for row, drawn in @rows {
    if drawn.bytes.find(letter) is some(column) { return (column + 1, row + 1) }
  }

  panic("the actor is on the floor")
}

// A point is on the side of whichever of A's hands is nearer to it.
fn Model.side(self, column: Int, row: Int) -> Str {
  (a, b) = (@mark('A'), @mark('B'))
  left_arm = (b.1 - a.1, a.0 - b.0)
  to_left = (a.0 + left_arm.0 - column).pow(2) + (a.1 + left_arm.1 - row).pow(2)
  to_right = (a.0 - left_arm.0 - column).pow(2) + (a.1 - left_arm.1 - row).pow(2)
  if to_left < to_right { "left" } else if to_right < to_left { "right" } else { "neutral" }
}

fn Model.symbol(self, column: Int, row: Int, kept_side: Str) -> Text {
  drawn = @rows[row - 1][column - 1..column]
  if drawn != "." { return drawn }

  panorama = Panorama(@rows, column, row)
  works = panorama.bearings_to_try(@half_lens)
    .any(bearing => panorama.works(@actors, @half_lens, bearing))
  side = @side(column, row)
  if side == "neutral" {
    return if works { "n" } else { ":" }
  }

  if not works { "." } else if side == kept_side { "o" } else { "x" }
}

// Checks the shot's map square by square, and returns whether it has a position.
fn Model.check_map(self, lines: [Str]) -> Bool {
  kept_side = if lines.any(line => line.contains("keep to A's left")) { "left" } else { "right" }
  heading = lines.find_where(line => line.starts_with("Shot {@actors} ")) else panic("no map")
  var positions = 0
  for row in 1..=@rows.size {
    expected = List.filled_by(@rows[0].size, index => @symbol(index + 1, row, kept_side))
    expect lines[heading + 1 + row] == "  {row} {expected.join(" ")}"
    positions += expected.count(symbol => symbol == "o" or symbol == "n")
  }

  expect lines[heading].contains(": {positions} position")
  positions > 0
}

// Checks the words of a line such as "AB left aim 2 west, 1 south (pan 232.2° to 251.5°)".
fn Model.check_setup(self, camera: Point, words: [Str]) {
  expect @rows[camera.row - 1][camera.column - 1] == '.'
  expect words[1] == @side(camera.column, camera.row)

  east = number_before("east", words) - number_before("west", words)
  north = number_before("north", words) - number_before("south", words)
  var bearings = words.filter_map(word => if word.contains("°") {
    word.cut_text("°").0.to_float()
  } else {
    none
  })

  bearings.push(east.atan2(north).to_degrees())
  panorama = Panorama(@rows, camera.column, camera.row)
  for bearing in bearings { expect panorama.works(@actors, @half_lens, bearing) }
}

fn number_before(compass_point: Str, words: [Str]) -> F64 {
  index = words.find_where(word => word.starts_with(compass_point)) else return 0.0
  words[index - 1].to_float() else panic("not a number")
}

test "the maps and setups that are printed agree with the ray caster" (seed: u64) {
  var rng = random.new(seed), models = List<Model>()
  rows = random_floor(edit rng, :cramped)
  var text = "{rows.join("\n")}\nconversation talk A B"
  for actors in ["A", "B", "AB", "BC"] {
    (width, distance) = random_ratio(edit rng)
    text += "\nshot {actors} {width}:{distance} {actors.char_list().map(letter => "{letter}").join(" ")}"
    models.push(Model { rows, actors, half_lens: ray_caster.half_angle(width, distance) })
  }

  given = reader.parse(text)
  printed = whole(given.room, plan.make(given), :squares)
  expect not printed.contains(if printed.contains("A's left") { "  right  " } else { "  left  " })

  // The counts at the report's end begin with a shot's name too, but they aren't setups.
  lines = printed.cut_text("\n\nNo position for: ").0.lines()
  for model in models {
    prefix = "  {model.actors} "
    expect lines.count(line => line.starts_with(prefix))
      == if model.check_map(lines) { 1 } else { 0 }

    index = lines.find_where(line => line.starts_with(prefix)) else continue
    heading = lines[..index].last_where(line => line.starts_with("Spot ")) else panic("no spot")
    camera = Point.read(heading.words().list()[3]) else panic("not a point")
    model.check_setup(camera, lines[index].words().list())
  }
}
