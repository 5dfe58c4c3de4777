import random
import ./hundredths { Hundredths, written }
import ./random_scenes { random_scene }
import ./ray_caster

test "a shot belongs to the conversation above it, if there is one" {
  text = """
    A.B.C

    shot wide 3:2 A B C
    conversation first A B
    shot ann 1 A
    shot ben 1 B
    conversation second C A right
    shot cy 1 C
    """
  [alone, first, second] = parse(text).sequences else panic("there are three sequences")
  expect alone.conversation is none and alone.shots[0].actors.size == 3
  expect first.shots.map(shot => shot.name) == ["ann", "ben"]
  expect first.conversation is some(open) and open.side is none
  expect second.conversation is some(fixed)
    and fixed.side == :right
    and fixed.line.from.letter == 'C'
}

test "comments, indented shots, CR LF and a byte-order mark change nothing" {
  expect parse("\u{feff}// Hall\r\nA.. // door\r\n\r\n\tshot  a 1 A // close\r\n")
    == parse("A..\nshot a 1 A")
}

fn mistake(text: Str) -> Text {
  _ = parse(text) catch e {
    return if e.line_number is some(number) { "{number}: {e.message}" } else { e.message }
  }

  "accepted"
}

test "however a line ends, it's refused or no part of the scene is lost" (seed: u64) {
  var rng = random.new(seed)
  given = random_scene(edit rng)
  plain = given.written()
  lines = plain.lines()
  number = 1 + rng.below(lines.size - 1)
  (above, below) = (lines[..number].join("\n"), lines[number..].join("\n"))
  for comment in ["", "//", " // shot café 1 A", "\t//\t..* // door "] {
    for ending in ["\n", "\r\n", "\r\r\n", "\n\n", "\n\u{c}\n"] {
      text = "{above}{comment}{ending}{below}"
      if ending.count("\n") == 2 and number < given.rows.size {
        expect mistake(text) == "{number + 2}: a blank line above this row ended the floor plan"
      } else {
        expect parse(text) == parse(plain)
      }
    }

    // These are all of Unicode's other line breaks.
    for ending in ["\r", "\u{b}", "\u{c}", "\u{85}", "\u{2028}", "\u{2029}"] {
      expect mistake("{above}{comment}{ending}{below}").starts_with("{number}: ")
    }
  }
}

test "wherever blank lines and comments go, only a blank line between two rows matters" (
  seed: u64,
) {
  var rng = random.new(seed)
  given = random_scene(edit rng)
  (blanks, comments) = (["", " ", "\t \r", "\u{c}"], ["//", " // upstairs", "\t//..."])
  var lines = List<Str>(), is_split = false, refused_line: Int? = none
  plain = given.written()
  for index, line in plain.lines() {
    is_between_rows = 0 < index < given.rows.size
    for _ in 0..rng.below(3) {
      // Blank lines are rarer between rows, so that many scenes are accepted.
      is_blank = rng.below(if is_between_rows { 10 } else { 2 }) == 0
      lines.push(if is_blank { blanks[rng.below(4)] } else { comments[rng.below(3)] })
      if is_blank and is_between_rows { is_split = true }
    }

    lines.push(line)
    if is_split and refused_line is none { refused_line = lines.size }
  }

  if refused_line is some(number) {
    expect mistake(lines.join("\n")) == "{number}: a blank line above this row ended the floor plan"
  } else {
    expect parse(lines.join("\n")) == parse(plain)
  }
}

test "a row's own mistake is reported before a blank line above it" {
  expect mistake("A.B\n\n..") == "3: this row should have 3 squares, like the first"
  expect mistake("A.B\n...\n\n....\nshot a 1 A\n")
    == "4: this row should have 3 squares, like the first"
  expect mistake("A.B\n\n ..") == "3: ' ' isn't a square: use . # = * or a capital letter"
  expect mistake("A.B\n\n.A.") == "3: actor A has a mark already"
  expect mistake("A.B\n\n{each("shot a 1 A", "face A B")}\n...")
    == "4: expected 'shot', 'conversation' or 'face'"
}

test "a scene that lacks a part is refused" {
  expect mistake("") == "the scene has no floor plan"
  expect mistake("A.B") == "the scene has no shots"
  expect mistake("A.B\nshot a 1 A\nconversation c A B") == "conversation c has no shots below it"
  expect mistake(
    "A.B\n...\nconversation early A B\nface A south\nshot a 2 A\nconversation late B A\nface B south\n"
  ) == "conversation late has no shots below it"
}

test "a mistake in the floor plan is reported with its line" {
  expect mistake("A.B\n..") == "2: this row should have 3 squares, like the first"
  expect mistake("A.B\n ..") == "2: ' ' isn't a square: use . # = * or a capital letter"
  expect mistake("A.A") == "1: actor A has a mark already"
  expect mistake("A.B\nshot a 1 A\n..*") == "3: expected 'shot', 'conversation' or 'face'"
}

test "a keyword with any capitals gets the same message wherever it is" (seed: u64) {
  var rng = random.new(seed)
  for keyword in ["shot", "conversation", "face"] {
    mixed = keyword.char_list()
      .map(letter => if rng.below(2) == 0 { "{letter}" } else { "{letter}".upper_ascii() })
      .join("")
    for typed in [mixed, keyword.upper_ascii()] {
      if typed == keyword { continue }
      for line in ["{typed} A", "{typed}\ta 1 A", "  {typed} c A B // note"] {
        for above in ["", "A.B\n", "A.B\nshot b 1 B\n"] {
          expect mistake("{above}{line}")
            == "{above.count("\n") + 1}: expected 'shot', 'conversation' or 'face'"
        }
      }
    }
  }
}

test "a single word can be a row of the floor, whatever it spells" {
  expect parse("SHOT {each("", "// four actors")}\n....\nshot a 1 S").room.rows == ["SHOT", "...."]
  expect parse("....\nFACE\nshot a 1 F").room.rows == ["....", "FACE"]
  expect mistake("A...\nShot") == "2: 'h' isn't a square: use . # = * or a capital letter"
  expect mistake("A...\nSH T") == "2: ' ' isn't a square: use . # = * or a capital letter"
}

test "a mistake in a shot is reported with its line" {
  expect mistake("A.B\nshoot a 1 A") == "2: expected 'shot', 'conversation' or 'face'"
  expect mistake("A.B\nshot a 1") == "2: expected shot NAME RATIO ACTOR..."
  expect mistake("A.B\nshot a 50mm A").starts_with("2: '50mm' isn't a ratio")
  expect mistake("A.B\nshot a 1000.01 A")
    == "2: '1000.01' isn't a ratio such as 36:50, of numbers from 0.01 to 1000 with two decimals at most"
  expect mistake("A.B\nshot a 1 C") == "2: there's no actor 'C' on the floor plan"
  expect mistake("A.B\nshot a 1 A A") == "2: actor A is listed twice"
  expect mistake("A.B\nshot a\u{1b} 1 A") == "2: a name can't have control characters"
  expect mistake("A.B\nshot a 1 A\nshot a 1 B") == "3: there's already a shot named a"
}

test "however a lone number is typed, it's a ratio only up to 4" (drawn: Hundredths) {
  for number in [drawn, 400, 401, 100_000] {
    plain = written(number)
    for typed in [plain, plain.without_trailing_zeros(), "+0{plain}0", "{number}e-2"] {
      expect mistake("A.B\nshot a {typed}:1 A") == "accepted"
      if number <= 400 {
        expect parse("A.B\nshot a {typed} A") == parse("A.B\nshot a {plain}:1 A")
      } else {
        expect mistake("A.B\nshot a {typed} A").starts_with("2: '{typed}' alone is too wide")
      }
    }
  }
}

test "a mistake in a conversation is reported with its line" {
  expect mistake("A.B.C\nconversation c {each("A", "A B C", "A B north")}")
    == "2: expected conversation NAME SPEAKER SPEAKER [left|right]"
  expect mistake("A.B\nconversation c A A") == "2: the two speakers must be different"
  expect mistake("A.B\nconversation c A B\nconversation c A B")
    == "3: there's already a conversation named c"
}

test "a name can't be used again further down, past another conversation" {
  above = "A.B\nshot a 1 A\nconversation c A B left\nshot b 1 B\nconversation d A B\nshot e 1 A"
  name = each("a", "b")
  expect mistake("{above}\nshot {name} 1 A") == "7: there's already a shot named {name}"
  expect mistake("{above}\nconversation c A B right") == "7: there's already a conversation named c"
}

test "a conversation can't get a second side by having its accent typed another way" {
  above = "A.B\nconversation caf\u{e9} A B left\nshot a 1 A"
  expect mistake("{above}\nconversation cafe\u{301} A B right\nshot b 1 B")
    == "4: there's already a conversation named caf\u{e9}"
}

test "a shot's name can't be used again by having its accent typed another way" {
  expect mistake("A.B\nshot zoe\u{308} 1 A\nshot zo\u{eb} 1 B")
    == "3: there's already a shot named zo\u{eb}"
  expect mistake("A.B\n...\nshot zoe\u{308} 1 A\nshot zo\u{eb} 1 B\n")
    == "4: there's already a shot named zo\u{eb}"
}

const small_floor = "#..B\n.A..\nC=.*"

// The squares east and north toward which an actor faces, after these lines.
fn facing_after(lines: Str, letter: Char) -> (Int, Int)? {
  reading = read_lines("{small_floor}\n{lines}\nshot last 1 A".lines())
  reading.facings.get(letter).map(way => (way.east, way.north))
}

test "an actor can face a direction, another actor or any other square" {
  directions = "north northeast east southeast south southwest west northwest"
  expect directions.words().filter_map(target => facing_after("face A {target}", 'A'))
    == [(0, 1), (1, 1), (1, 0), (1, -1), (0, -1), (-1, -1), (-1, 0), (-1, 1)]
  expect "B 4,1 1,1 2,3 4,3 3,2".words().filter_map(target => facing_after("face A {target}", 'A'))
    == [(2, 1), (2, 1), (-1, 1), (0, -1), (2, -1), (1, 0)]
}

test "a conversation turns its speakers toward each other, and nobody else" {
  lines = "face A south\nshot first 1 A\nconversation c A B"
  expect facing_after(lines, 'A') == (2, 1) and facing_after(lines, 'B') == (-2, -1)
  expect facing_after(lines, 'C') is none
  expect facing_after("{lines}\nshot a 1 A\nconversation d B C", 'A') == (2, 1)
}

// Here, the actors can often face each other by a direction or a square, as well as by a letter.
const lined_up = random_scenes.Scene { rows: ["A.B.C", ".....", "..D.."], sequences: [] }

test "a conversation is refused just when it would undo a face line with no shot below" (
  seed: u64,
) {
  var rng = random.new(seed), lines = copy lined_up.rows, cast = "ABCD".char_list()
  var unshot_bearings = Map<Char, F64>()
  for _ in 0..40 {
    rng.shuffle(edit cast)
    (first, second, number) = (cast[0], cast[1], lines.size + 1)
    match rng.below(5) {
      0 => {
        lines.push("shot s{number} 1 {first}")
        unshot_bearings.clear()
      }
      1 | 2 => {
        (target, bearing) = random_scenes.random_target(edit rng, lined_up, first, second)
        lines.push("face {first} {target}")
        unshot_bearings[first] = bearing
      }
      else => {
        undone = [(first, second), (second, first)].filter(((speaker, other)) => {
          toward = random_scenes.bearing(lined_up.mark(speaker), lined_up.mark(other))
          unshot_bearings.get(speaker) is some(bearing)
            and ray_caster.degrees_apart(bearing, toward) > ray_caster.tolerance
        })

        // The reading only gets to the bad last line if the conversation is accepted.
        line = "conversation c{number} {first} {second}"
        found = mistake("{lines.join("\n")}\n{line}\nstop")
        if undone.first() is some((speaker, _)) {
          expect found
            == "{number}: this would undo {speaker}'s face line: put that line below the conversation's"
        } else {
          expect found == "{number + 1}: expected 'shot', 'conversation' or 'face'"
          lines.push(line)
        }
      }
    }
  }
}

test "a conversation's own mistake is reported before a face line that it would undo" {
  above = "A.B\nconversation c A B\nshot a 1 A\nface A north\nconversation"
  expect mistake("{above} d A B up") == "5: expected conversation NAME SPEAKER SPEAKER [left|right]"
  expect mistake("{above} d\u{1b} A B") == "5: a name can't have control characters"
  expect mistake("{above} c A B") == "5: there's already a conversation named c"
  expect mistake("{above} d A C") == "5: there's no actor 'C' on the floor plan"
  expect mistake("{above} d A A") == "5: the two speakers must be different"
}

test "a face line leaves the conversation and its line as they were" {
  above = "{small_floor}\nconversation c A B left"
  expect parse("{above}\nface A west\nshot a 1 A\nface B C\nshot b 1 B\nface A C").sequences
    == parse("{above}\nshot a 1 A\nshot b 1 B").sequences
}

test "a face line goes after the floor's last row, and isn't a shot" {
  expect mistake("face A north\nA.B") == "1: there's no actor 'A' on the floor plan"
  expect mistake("A.B\nface A north\n...") == "3: expected 'shot', 'conversation' or 'face'"
  expect mistake("A.B\nface A north") == "the scene has no shots"
}

test "a mistake in a face line is reported with its line" {
  for rest in ["", "A", "A north east", "A 2, 1"] {
    expect mistake("A.B\nface {rest}") == "2: expected face ACTOR TARGET"
  }

  for rest in ["C north", "A C"] {
    expect mistake("A.B\nface {rest}") == "2: there's no actor 'C' on the floor plan"
  }

  for target in ["A", "1,1"] {
    expect mistake("A.B\nface A {target}") == "2: A can't face their own mark"
  }

  for target in ["0,1", "4,1", "2,0", "2,2"] {
    expect mistake("A.B\nface A {target}") == "2: {target} is outside the floor plan"
  }

  for target in ["up", "North", "north-east", "b", "2", "2,", "-1,1", "2,1,1"] {
    expect mistake("A.B\nface A {target}")
      == "2: '{target}' isn't a direction such as northeast, an actor or a square such as 7,1"
  }
}

test "a mistake in a view is reported with its line" {
  above = "A.B\nface A north\nshot a 1"
  for typed in ["", "side", "Front", "front:back"] {
    expect mistake("{above} A:{typed}") == "3: '{typed}' isn't a view: use front, profile or back"
  }

  expect mistake("{above} C:front") == "3: there's no actor 'C' on the floor plan"
  expect mistake("{above} A:front B:back") == "3: B has no facing: put a face line above this shot"
  for cast in ["A A:front", "A:front B A", "A:front A:front", "A:front A:profile"] {
    expect mistake("{above} {cast}") == "3: actor A is listed twice"
  }
}

test "a mistake in a size is reported with its line" {
  for rest in ["A size", "A size 1 - 2", "A size 1-2 B", "size 1-2 A", "A size 1-2 size 1-2"] {
    expect mistake("A.B\nshot a 1 {rest}") == "2: expected size LEAST-MOST at the end of the line"
  }

  expect mistake("A.B\nshot a 1 size 1-2") == "2: expected shot NAME RATIO ACTOR..."
  expect mistake("A.B\nshot a 1 A Size 1-2") == "2: there's no actor 'Size' on the floor plan"
  expect mistake("A.B\nshot a 1 A size 3-2") == "2: '3-2' is backward: give the least width first"
  expect mistake("A.B\nshot a 1 A size 3")
    == "2: '3' isn't a size such as 1.5-3, of numbers from 0.01 to 1000 with two decimals at most"
}
