// Whole scenes for the tests, in types that share nothing with the program's.
import random
import ./helpers { random_ratio }

// Each of the letters in `actors` is one actor.
pub data Shot { name: Text, width: Int, distance: Int, actors: Text }

pub data Conversation { name: Text, first: Char, second: Char, side: Text? }
pub data Sequence { conversation: Conversation?, shots: List<Shot> }
pub data Scene { rows: List<Text>, sequences: List<Sequence> }

const cast = "ABCZ"

// Up to three conversations, and often some shots before them that belong to none.
pub fn random_scene(edit rng: random.Rng) -> Scene {
  rows = random_floor(edit rng)
  conversation_count = rng.below(4)
  var sequences = List<Sequence>()
  if conversation_count == 0 or rng.below(2) == 0 {
    sequences.push(Sequence { conversation: none, shots: random_shots(edit rng, "alone") })
  }

  for number in 1..=conversation_count {
    speakers = random_actors(edit rng, 2).char_list()
    side: Text? = match rng.below(4) {
      0 => "left"
      1 => "right"
      else => none
    }

    name = "talk{number}"
    conversation = Conversation { name, first: speakers[0], second: speakers[1], side }
    sequences.push(Sequence { conversation, shots: random_shots(edit rng, name) })
  }

  Scene { rows, sequences }
}

// Up to 16 by 13 squares, so that a column's or a row's number may have two digits.
fn random_floor(edit rng: random.Rng) -> List<Text> {
  (width, height) = (4 + rng.below(13), 3 + rng.below(11))
  area = width * height
  things = cast
    + "=".repeat(rng.below(3))
    + "*".repeat(rng.below(area / 30 + 3))
    + "#".repeat(rng.below(area / 10 + 1))
  var squares = things.pad_end(area, '.').into_bytes()
  rng.shuffle(edit squares)
  squares.chunks(width).map(row => row.utf8_lossy())
}

fn random_shots(edit rng: random.Rng, prefix: Str) -> List<Shot> {
  var shots = List<Shot>()
  for number in 1..=1 + rng.below(3) {
    (width, distance) = random_ratio(edit rng)
    actor_count = [1, 1, 1, 2, 2, 3][rng.below(6)]
    actors = random_actors(edit rng, actor_count)
    shots.push(Shot { name: "{prefix}-{number}", width, distance, actors })
  }

  shots
}

fn random_actors(edit rng: random.Rng, count: Size) -> Text {
  var letters = copy cast.bytes
  rng.shuffle(edit letters)
  letters[..count].utf8_lossy()
}

pub fn Shot.spaced_actors(self) -> Text { @actors.char_list().map(letter => "{letter}").join(" ") }

// The scene as a user would write it.
pub fn Scene.written(self) -> Text {
  var lines = copy @rows
  for sequence in @sequences {
    if sequence.conversation is some(talk) {
      lines.push("conversation {talk.name} {talk.first} {talk.second} {talk.side else ""}")
    }

    for shot in sequence.shots {
      lines.push("shot {shot.name} {shot.width}:{shot.distance} {shot.spaced_actors()}")
    }
  }

  lines.join("\n")
}

pub data Square { column: Int, row: Int }

pub fn Scene.squares(self, symbol: Char) -> List<Square> {
  var found = List<Square>()
  for row, drawn in @rows {
    for column, other in drawn.char_list() {
      if other == symbol { found.push(Square { column: column + 1, row: row + 1 }) }
    }
  }

  found
}

// A square is on the side of whichever of the first speaker's hands is nearer to it.
pub fn Scene.side(self, conversation: Conversation?, square: Square) -> Text {
  talk = conversation else return "-"
  (from, to) = (@squares(talk.first)[0], @squares(talk.second)[0])
  left_arm = (to.row - from.row, from.column - to.column)
  (across, down) = (square.column - from.column, square.row - from.row)
  to_left = (across - left_arm.0).pow(2) + (down - left_arm.1).pow(2)
  to_right = (across + left_arm.0).pow(2) + (down + left_arm.1).pow(2)
  if to_left < to_right { "left" } else if to_right < to_left { "right" } else { "neutral" }
}
