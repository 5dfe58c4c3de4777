// Whole scenes for the tests, in types that share nothing with the program's.
import random

// `facing` is in degrees, clockwise from north.
pub data View { name: Text, facing: F64 }

// Each of the letters in `actors` is one actor.
pub data Shot {
  name: Text,
  width: Int,
  distance: Int,
  actors: Text,
  face_lines: List<Text> = [],  // These go just above the shot.
  views: Map<Char, View> = Map(),
  size: (Int, Int)? = none,  // in hundredths
}

pub data Conversation { name: Text, first: Char, second: Char, side: Text? }
pub data Sequence { conversation: Conversation?, shots: List<Shot> }
pub data Scene { rows: List<Text>, sequences: List<Sequence> }

// A roomy floor's columns and rows may have numbers of two digits.
pub table FloorKind | cast: Str | widths: (Int, Int) | heights: (Int, Int) | squares_per_wall: Int {
  cramped           | "ABC"     | (3, 8)             | (3, 7)              | 5
  roomy             | "ABCZ"    | (4, 16)            | (3, 13)             | 10
}

// Up to three conversations, and often some shots before them that belong to none.
pub fn random_scene(edit rng: random.Rng) -> Scene {
  rows = random_floor(edit rng, :roomy)
  conversation_count = rng.below(4)
  var sequences = List<Sequence>()
  if conversation_count == 0 or rng.below(2) == 0 {
    sequences.push(Sequence { conversation: none, shots: random_shots(edit rng, "alone") })
  }

  for number in 1..=conversation_count {
    speakers = random_actors(edit rng, 2).char_list()
    side: Text? = match rng.below(4) {
      0 => "left"
      1 => "right"
      else => none
    }

    name = "talk{number}"
    conversation = Conversation { name, first: speakers[0], second: speakers[1], side }
    sequences.push(Sequence { conversation, shots: random_shots(edit rng, name) })
  }

  Scene { rows, sequences }
}

// One conversation on a cramped floor, with a shot of each speaker, of both, and of B with C.
pub fn random_cramped_scene(edit rng: random.Rng) -> Scene {
  rows = random_floor(edit rng, :cramped)
  var shots = List<Shot>()
  for actors in ["A", "B", "AB", "BC"] {
    (width, distance) = random_ratio(edit rng)
    shots.push(Shot { name: actors, width, distance, actors })
  }

  conversation = Conversation { name: "talk", first: 'A', second: 'B', side: none }
  Scene { rows, sequences: [Sequence { conversation, shots }] }
}

pub fn random_floor(edit rng: random.Rng, kind: FloorKind) -> List<Text> {
  width = random_within(edit rng, kind.widths)
  area = width * random_within(edit rng, kind.heights)
  things = kind.cast
    + "=".repeat(rng.below(3))
    + "*".repeat(rng.below(area / 30 + 3))
    + "#".repeat(rng.below(area / kind.squares_per_wall + 1))
  var squares = things.pad_end(area, '.').into_bytes()
  rng.shuffle(edit squares)
  squares.chunks(width).map(row => row.utf8_lossy())
}

fn random_within(edit rng: random.Rng, range: (Int, Int)) -> Int {
  (least, most) = range
  least + rng.below(most - least + 1)
}

// A width and a distance, from a long lens to one that sees nearly half a turn.
pub fn random_ratio(edit rng: random.Rng) -> (Int, Int) {
  ratios = [(1, 3), (2, 5), (2, 3), (36, 50), (1, 1), (3, 2), (2, 1), (4, 1), (7, 1), (50, 1)]
  ratios[rng.below(ratios.size)]
}

fn random_shots(edit rng: random.Rng, prefix: Str) -> List<Shot> {
  var shots = List<Shot>()
  for number in 1..=1 + rng.below(3) {
    (width, distance) = random_ratio(edit rng)
    actor_count = [1, 1, 1, 2, 2, 3][rng.below(6)]
    actors = random_actors(edit rng, actor_count)
    shots.push(Shot { name: "{prefix}-{number}", width, distance, actors })
  }

  shots
}

fn random_actors(edit rng: random.Rng, count: Size) -> Text {
  var letters = copy FloorKind.roomy.cast.bytes
  rng.shuffle(edit letters)
  letters[..count].utf8_lossy()
}

// A random scene in which the actors turn, and many of the shots have views or a size.
pub fn random_directed_scene(edit rng: random.Rng) -> Scene {
  plain = random_scene(edit rng)
  var directed = plain, facings = Map<Char, F64>()
  for edit sequence in directed.sequences {
    if sequence.conversation is some(talk) {
      facings[talk.first] = bearing(plain.mark(talk.first), plain.mark(talk.second))
      facings[talk.second] = bearing(plain.mark(talk.second), plain.mark(talk.first))
    }

    for edit shot in sequence.shots {
      for _ in 0..rng.below(3) {
        pair = random_actors(edit rng, 2).char_list()
        (target, facing) = random_target(edit rng, plain, pair[0], pair[1])
        shot.face_lines.push("face {pair[0]} {target}")
        facings[pair[0]] = facing
      }

      for actor in shot.actors.char_list() {
        if facings.get(actor) is some(facing) and rng.below(3) > 0 {
          shot.views[actor] = View { name: ["front", "profile", "back"][rng.below(3)], facing }
        }
      }

      // Halves of a square are often exactly the width from some point.
      if rng.below(2) == 0 {
        least = 50 * (1 + rng.below(12))
        shot.size = (least, least + 50 * rng.below(12))
      }
    }
  }

  directed
}

// A target for a face line, and its bearing from the actor.
pub fn random_target(edit rng: random.Rng, given: Scene, actor: Char, other: Char) -> (Text, F64) {
  mark = given.mark(actor)
  square = Square { column: 1 + rng.below(given.rows[0].size), row: 1 + rng.below(given.rows.size) }
  match rng.below(3) {
    0 => ("{other}", bearing(mark, given.mark(other)))
    1 if square != mark => ("{square.column},{square.row}", bearing(mark, square))
    else => {
      eighths = rng.below(8)
      directions = "north northeast east southeast south southwest west northwest".words().list()
      (directions[eighths], 45.0 * F64(eighths))
    }
  }
}

pub fn Shot.spaced_actors(self) -> Text {
  @actors.char_list()
    .map(letter => if @views.get(letter) is some(view) {
      "{letter}:{view.name}"
    } else {
      "{letter}"
    })
    .join(" ")
}

fn Shot.written_size(self) -> Text {
  (least, most) = @size else return ""
  " size {F64(least) / 100.0}-{F64(most) / 100.0}"
}

// The scene as a user would write it.
pub fn Scene.written(self) -> Text {
  var lines = copy @rows
  for sequence in @sequences {
    if sequence.conversation is some(talk) {
      lines.push("conversation {talk.name} {talk.first} {talk.second} {talk.side else ""}")
    }

    for shot in sequence.shots {
      lines.extend(shot.face_lines)
      ratio = "{shot.width}:{shot.distance}"
      lines.push("shot {shot.name} {ratio} {shot.spaced_actors()}{shot.written_size()}")
    }
  }

  lines.join("\n")
}

pub data Square { column: Int, row: Int }

pub fn bearing(from: Square, to: Square) -> F64 {
  F64(to.column - from.column).atan2(F64(from.row - to.row)).to_degrees()
}

pub fn Scene.mark(self, actor: Char) -> Square { @squares(actor)[0] }

pub fn Scene.squares(self, symbol: Char) -> List<Square> {
  var found = List<Square>()
  for row, drawn in @rows {
    for column, other in drawn.char_list() {
      if other == symbol { found.push(Square { column: column + 1, row: row + 1 }) }
    }
  }

  found
}

// A square is on the side of whichever of the first speaker's hands is nearer to it.
pub fn Scene.side(self, conversation: Conversation?, square: Square) -> Text {
  talk = conversation else return "-"
  (from, to) = (@squares(talk.first)[0], @squares(talk.second)[0])
  left_arm = (to.row - from.row, from.column - to.column)
  (across, down) = (square.column - from.column, square.row - from.row)
  to_left = (across - left_arm.0).pow(2) + (down - left_arm.1).pow(2)
  to_right = (across + left_arm.0).pow(2) + (down + left_arm.1).pow(2)
  if to_left < to_right { "left" } else if to_right < to_left { "right" } else { "neutral" }
}
