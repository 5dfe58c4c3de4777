// Reads a scene: a floor plan, and then shots, conversations and facings. README.md has the format.
import unicode
import ./angles
import ./axis { Axis, Side }
import ./facing { ActorView, Aspect, Direction, Facing }
import ./floor { Actor, Point }
import ./lens
import ./picture { SizeRange }
import ./rays
import ./scene { Conversation, Scene, Sequence }
import ./shots { Shot }

// How far the reading has got. A row may only come in the first stage.
type Stage =
  | floor_plan
  | after_blank_line  // A blank line has ended the floor plan, and no more has been read.
  | script            // A shot, a conversation or a face line has been read.

// The scene so far, and what its lines mean for those below them.
data Reader {
  scene: Scene = Scene {},
  stage: Stage = :floor_plan,
  facings: Map<Char, Facing> = Map(),  // by the actor's letter, as of the last line that was read
  // These are from the face lines that have no shot below them yet.
  unshot_facings: Map<Char, Facing> = Map(),
}

// Each actor whose latest face line has no shot below it still faces the way that it says.
spec fn Reader.obeys_face_lines(self) -> Bool {
  every letter: Char {
    if @unshot_facings.get(letter) is some(asked) {
      @facings.get(letter) is some(way) and rays.is_same_way(asked.ray(), way.ray())
    }
  }
}

// No blank line has a row above it and another below it.
spec fn has_one_floor_plan(lines: [Str]) -> Bool {
  every below in 0..lines.size {
    not (is_row(lines[below]) and has_blank_below_row(lines[..below]))
  }
}

spec fn has_blank_below_row(lines: [Str]) -> Bool {
  any blank in 0..lines.size {
    lines[blank].trim().is_empty() and any above in 0..blank { is_row(lines[above]) }
  }
}

// In a scene that's accepted, any line with words but no keyword is a row.
spec fn is_row(line: Str) -> Bool {
  words_in(line) is [first, ..] and first is not "shot" | "conversation" | "face"
}

spec fn words_in(line: Str) -> [Str] { content_of(line).words().list() }

spec fn content_of(line: Str) -> Str { line.cut_text("//").0.trim_end() }

// `line_number` is none if the mistake isn't on any one line.
pub data InvalidScene { line_number: Int?, message: Text }

pub fn InvalidScene.with_line(self) -> Text {
  if @line_number is some(number) { "line {number}: {@message}" } else { @message }
}

type InvalidLine { message: Text }

pub fn parse(text: Str) -> Scene {
  claim if succeeds { result.is_cast_from_floor() }
  claim if succeeds { result.room.is_as_drawn() }
  claim if succeeds { result.has_distinct_names() }
  claim if succeeds { has_one_floor_plan(text.trim_prefix("\u{feff}").lines()) }
  claim terminates

  given = read_lines(text.trim_prefix("\u{feff}").lines()).scene
  if missing_part(given) is some(message) { fail InvalidScene { line_number: none, message } }
  given
}

fn read_lines(lines: [Str]) -> Reader {
  claim if succeeds { result.scene.is_cast_from_floor() }
  claim if succeeds { result.scene.room.is_as_drawn() }
  claim if succeeds { result.scene.has_distinct_names() }
  claim if succeeds { result.obeys_face_lines() }
  claim if succeeds { has_one_floor_plan(lines) }

  var reading = Reader {}
  for index, line in lines {
    invariant reading.scene.room.rows.is_empty() != any above in 0..index { is_row(lines[above]) }
    invariant if has_blank_below_row(lines[..index]) { reading.stage != :floor_plan }
    invariant has_one_floor_plan(lines[..index])

    reading.add_line(line) catch e {
      fail InvalidScene { line_number: index + 1, message: e.message }
    }
  }

  reading
}

fn without_comment(line: Str) -> Str {
  // An editor may show what follows as a line of its own, which a comment would swallow.
  if unicode.trim(line).chars.any(is_line_break) {
    fail InvalidLine { message: "a line has to end with LF or CR LF" }
  }

  (content, _) = line.cut_text("//")
  content.trim_end()
}

fn is_line_break(character: Char) -> Bool {
  character is '\n'..='\r' | '\u{85}' | '\u{2028}' | '\u{2029}'
}

fn missing_part(given: Scene) -> Text? {
  if given.room.rows.is_empty() { return "the scene has no floor plan" }
  if given.sequences.is_empty() { return "the scene has no shots" }
  for sequence in given.sequences {
    if sequence.shots.is_empty() and sequence.conversation is some(conversation) {
      return "conversation {conversation.name} has no shots below it"
    }
  }

  none
}

fn Reader.add_line(edit self, line: Str) {
  claim if succeeds and (old @scene).is_cast_from_floor() { @scene.is_cast_from_floor() }
  claim if succeeds and (old @scene.room).is_as_drawn() { @scene.room.is_as_drawn() }
  claim if succeeds and (old @scene).has_distinct_names() { @scene.has_distinct_names() }
  claim if succeeds {
    if is_row(line) {
      old @stage == :floor_plan and @scene.room.rows == old @scene.room.rows + [content_of(line)]
    } else {
      @scene.room.rows == old @scene.room.rows
    }
  }

  // A blank line below a row ends the floor plan, and nothing begins it again.
  claim if succeeds and @stage == :floor_plan {
    old @stage == :floor_plan and (@scene.room.rows.is_empty() or not line.trim().is_empty())
  }

  claim if words_in(line) is ["shot", _, ratio, ..] and lens.is_focal_length(ratio) { fails }

  // Turning an actor can't end a conversation, move its line or change a shot that's above.
  claim if words_in(line) is ["face", ..] { @scene.sequences == old @scene.sequences }

  // A face line is obeyed until there's a shot below it, or another face line for its actor.
  claim if succeeds and (old self).obeys_face_lines() { @obeys_face_lines() }
  claim every letter: Char {
    match words_in(line) {
      ["shot", ..] => true
      ["face", typed, ..] if typed == "{letter}" => fails or @unshot_facings.has(letter)
      else => @unshot_facings.get(letter) == (old @unshot_facings).get(letter)
    }
  }

  content = without_comment(line)
  words = content.words().list()
  match words {
    [] if line.trim().is_empty() => @add_blank_line()
    [] => {}  // It has only a comment.
    ["shot", ..] => @add_shot(words[1..])
    ["conversation", ..] => @add_conversation(words[1..])
    ["face", ..] => @add_face_line(words[1..])
    _ if @stage == :script or has_mistyped_keyword(words) => fail InvalidLine {
      message: "expected 'shot', 'conversation' or 'face'",
    }
    else => @add_row(content)
  }
}

// "Shot ann 36:50 A" is a mistyped shot, but "SHOT" is a row of four actors.
fn has_mistyped_keyword(words: [Str]) -> Bool {
  if words.size > 1 and words[0].lower_ascii() is "shot" | "conversation" | "face" { return true }

  // No square is a small letter, so "shoot ann 36:50 A" wasn't meant as a row either.
  words[0][0] is 'a'..='z'
}

fn Reader.add_blank_line(edit self) {
  if @stage == :floor_plan and not @scene.room.rows.is_empty() { @stage = :after_blank_line }
}

fn Reader.add_row(edit self, drawn: Str) {
  @scene.room.add_row(drawn) catch e { fail InvalidLine { message: e.message() } }

  // This comes second, so that a mistake in the row itself is the one that's reported.
  if @stage == :after_blank_line {
    fail InvalidLine { message: "a blank line above this row ended the floor plan" }
  }
}

const shot_usage = "expected shot NAME RATIO ACTOR..."

fn Reader.add_shot(edit self, words: [Str]) {
  claim if succeeds and (old @scene).is_cast_from_floor() { @scene.is_cast_from_floor() }
  claim if succeeds and (old @scene).has_distinct_names() { @scene.has_distinct_names() }

  [typed_name, ratio, _, ..] = words else fail InvalidLine { message: shot_usage }
  name = read_name(typed_name)
  if @scene.sequences.any(sequence => sequence.shots.any(shot => shot.name == name)) {
    fail InvalidLine { message: "there's already a shot named {name}" }
  }

  optics = lens.parse(ratio) catch e { fail InvalidLine { message: "'{ratio}' {e.complaint}" } }

  (cast, size) = split_off_size(words[2..])
  if cast.is_empty() { fail InvalidLine { message: shot_usage } }

  var actors = List<Actor>(), views = List<ActorView>()
  for word in cast {
    (letter, view_name) = word.cut(':')
    actor = @actor(letter)
    if actors.has(actor) {
      fail InvalidLine { message: "actor {letter} is listed twice" }
    }

    actors.push(actor)
    if view_name is some(typed) { views.push(@read_view(actor, typed)) }
  }

  edit sequences = @scene.sequences
  if sequences.is_empty() { sequences.push(Sequence { conversation: none }) }
  sequences[sequences.size - 1].shots.push(Shot { name, lens: optics, actors, views, size })
  @unshot_facings.clear()
  @stage = :script
}

// Returns the words before `size LEAST-MOST`, or all of them if there's no size.
fn split_off_size(words: [Str]) -> ([Str], SizeRange?) {
  start = words.find("size") else return (words, none)
  [_, range] = words[start..]
    else fail InvalidLine { message: "expected size LEAST-MOST at the end of the line" }
  size = picture.parse_size(range) catch e {
    fail InvalidLine { message: "'{range}' {e.complaint}" }
  }

  (words[..start], size)
}

fn Reader.read_view(self, actor: Actor, typed: Str) -> ActorView {
  aspect = Aspect.from_name(typed)
    else fail InvalidLine { message: "'{typed}' isn't a view: use front, profile or back" }
  way = @facings.get(actor.letter) else fail InvalidLine {
    message: "{actor.letter} has no facing: put a face line above this shot",
  }

  ActorView { actor, facing: way, aspect }
}

fn Reader.add_conversation(edit self, words: [Str]) {
  claim if succeeds and (old @scene).is_cast_from_floor() { @scene.is_cast_from_floor() }
  claim if succeeds and (old @scene).has_distinct_names() { @scene.has_distinct_names() }

  side: Side? = match words {
    [_, _, _] => none
    [_, _, _, "left"] => :left
    [_, _, _, "right"] => :right
    else => fail InvalidLine { message: "expected conversation NAME SPEAKER SPEAKER [left|right]" }
  }

  // Two halves of one conversation could otherwise be given different sides.
  name = read_name(words[0])
  if @scene.sequences.any(sequence => sequence.conversation is some(other) and other.name == name) {
    fail InvalidLine { message: "there's already a conversation named {name}" }
  }

  (from, to) = (@actor(words[1]), @actor(words[2]))
  if from.mark == to.mark {
    fail InvalidLine { message: "the two speakers must be different" }
  }

  conversation = Conversation { name, line: Axis { from, to }, side }
  @scene.sequences.push(Sequence { conversation })
  @turn_speaker(from.letter, from.mark.toward(to.mark))
  @turn_speaker(to.letter, to.mark.toward(from.mark))
  @stage = :script
}

fn Reader.turn_speaker(edit self, letter: Char, way: Facing) {
  if @unshot_facings.get(letter) is some(asked) and not angles.is_same_way(asked, way) {
    fail InvalidLine {
      message: "this would undo {letter}'s face line: put that line below the conversation's",
    }
  }

  @facings[letter] = way
}

fn Reader.add_face_line(edit self, words: [Str]) {
  [letter, target] = words else fail InvalidLine { message: "expected face ACTOR TARGET" }
  actor = @actor(letter)
  way = @read_facing(actor, target)
  @facings[actor.letter] = way
  @unshot_facings[actor.letter] = way
  @stage = :script
}

fn Reader.read_facing(self, actor: Actor, target: Str) -> Facing {
  if Direction.from_name(target) is some(direction) { return direction.facing }

  square = if target.bytes is ['A'..='Z'] {
    @actor(target).mark
  } else {
    Point.read(target) else fail InvalidLine {
      message: "'{target}' isn't a direction such as northeast, an actor or a square such as 7,1",
    }
  }

  if not @scene.room.has_square(square) {
    fail InvalidLine { message: "{square} is outside the floor plan" }
  }

  if square == actor.mark {
    fail InvalidLine { message: "{actor.letter} can't face their own mark" }
  }

  actor.mark.toward(square)
}

fn Reader.actor(self, letter: Str) -> Actor {
  @scene.room.actors.first_where(actor => "{actor.letter}" == letter)
    else fail InvalidLine { message: "there's no actor '{letter}' on the floor plan" }
}

fn read_name(typed: Str) -> Text {
  // Names are printed in the report, where a control character could redraw a map.
  if typed.chars.any(character => character.is_unsafe_to_print()) {
    fail InvalidLine { message: "a name can't have control characters" }
  }

  // An accented letter may be typed as one character or two, and it's the same name either way.
  unicode.nfc(typed)
}
