// Reads a scene: a floor plan, and then shots, conversations and facings. README.md has the format.
import unicode
import ./angles
import ./axis { Axis, Side }
import ./facing { ActorView, Aspect, Direction, Facing }
import ./floor { Actor, Floor, Point }
import ./lens
import ./picture { SizeRange }
import ./rays
import ./shots { Shot }

// `side` is none if the scene leaves the choice to the program.
pub data Conversation { name: Text, line: Axis, side: Side? }

// The shots of one conversation, or those that belong to none.
pub data Sequence { conversation: Conversation?, shots: List<Shot> = [] }

pub data Scene {
  room: Floor = Floor {},
  sequences: List<Sequence> = [],
  facings: Map<Char, Facing> = Map(),  // by the actor's letter, as of the last line that was read
  // These are from the face lines that have no shot below them yet.
  unshot_facings: Map<Char, Facing> = Map(),
}

// Each actor and speaker is on the floor plan, at the mark that the plan gives them.
pub spec fn Scene.is_cast_from_floor(self) -> Bool {
  every sequence in @sequences { sequence.is_cast_from(@room) }
}

pub spec fn Sequence.is_cast_from(self, room: Floor) -> Bool {
  (every shot in @shots { shot.is_cast_from(room) })
    and if @conversation is some(conversation) {
      room.actors.has(conversation.line.from) and room.actors.has(conversation.line.to)
    } else {
      true
    }
}

// Otherwise one conversation could be given both sides, or one shot be put in two groups.
pub spec fn Scene.has_distinct_names(self) -> Bool {
  every name: Text {
    @sequences.count(sequence => sequence.conversation is some(other) and other.name == name) <= 1
      and @sequences.sum(sequence => sequence.shots.count(shot => shot.name == name)) <= 1
  }
}

// Each actor whose latest face line has no shot below it still faces the way that it says.
spec fn Scene.obeys_face_lines(self) -> Bool {
  every letter: Char {
    if @unshot_facings.get(letter) is some(asked) {
      @facings.get(letter) is some(way) and rays.is_same_way(asked.ray(), way.ray())
    }
  }
}

// No blank line has a row above it and another below it.
spec fn has_one_floor_plan(lines: [Str]) -> Bool {
  every below in 0..lines.size {
    not (is_row(lines[below]) and has_blank_below_row(lines[..below]))
  }
}

spec fn has_blank_below_row(lines: [Str]) -> Bool {
  any blank in 0..lines.size {
    lines[blank].trim().is_empty() and any above in 0..blank { is_row(lines[above]) }
  }
}

// In a scene that's accepted, any line with words but no keyword is a row.
spec fn is_row(line: Str) -> Bool { has_row_words(line.cut_text("//").0.trim_end()) }

spec fn has_row_words(content: Str) -> Bool {
  content.words().list() is [first, ..] and first is not "shot" | "conversation" | "face"
}

// `line_number` is none if the mistake isn't on any one line.
pub data InvalidScene { line_number: Int?, message: Text }

pub fn InvalidScene.with_line(self) -> Text {
  if @line_number is some(number) { "line {number}: {@message}" } else { @message }
}

type InvalidLine { message: Text }

pub fn parse(text: Str) -> Scene {
  claim if succeeds { result.is_cast_from_floor() }
  claim if succeeds { result.room.is_as_drawn() }
  claim if succeeds { result.has_distinct_names() }
  claim if succeeds { result.obeys_face_lines() }
  claim if succeeds { has_one_floor_plan(text.trim_prefix("\u{feff}").lines()) }
  claim terminates

  var scene = Scene {}, has_floor_ended = false
  lines = text.trim_prefix("\u{feff}").lines()
  for index, line in lines {
    invariant scene.room.rows.is_empty() != any above in 0..index { is_row(lines[above]) }
    invariant has_floor_ended == has_blank_below_row(lines[..index])
    invariant has_one_floor_plan(lines[..index])

    scene.add_line(without_comment(line), has_floor_ended) catch e {
      fail InvalidScene { line_number: index + 1, message: e.message }
    }

    if line.trim().is_empty() and not scene.room.rows.is_empty() { has_floor_ended = true }
  }

  if scene.missing_part() is some(message) { fail InvalidScene { line_number: none, message } }
  scene
}

fn without_comment(line: Str) -> Str {
  // An editor may show what follows as a line of its own, which a comment would swallow.
  if unicode.trim(line).chars.any(is_line_break) {
    fail InvalidLine { message: "a line has to end with LF or CR LF" }
  }

  (content, _) = line.cut_text("//")
  content.trim_end()
}

fn is_line_break(character: Char) -> Bool {
  character is '\n'..='\r' | '\u{85}' | '\u{2028}' | '\u{2029}'
}

fn Scene.missing_part(self) -> Text? {
  if @room.rows.is_empty() { return "the scene has no floor plan" }
  if @sequences.is_empty() { return "the scene has no shots" }
  for sequence in @sequences {
    if sequence.shots.is_empty() and sequence.conversation is some(conversation) {
      return "conversation {conversation.name} has no shots below it"
    }
  }

  none
}

fn Scene.add_line(edit self, line: Str, has_floor_ended: Bool) {
  claim if succeeds and (old self).is_cast_from_floor() { @is_cast_from_floor() }
  claim if succeeds and (old @room).is_as_drawn() { @room.is_as_drawn() }
  claim if succeeds and (old self).has_distinct_names() { @has_distinct_names() }
  claim if succeeds {
    if has_row_words(line) {
      not has_floor_ended and @room.rows == old @room.rows + [line]
    } else {
      @room.rows == old @room.rows
    }
  }

  claim if line.words().list() is ["shot", _, ratio, ..] and lens.is_focal_length(ratio) { fails }

  // Turning an actor can't end a conversation, move its line or change a shot that's above.
  claim if line.words().list() is ["face", ..] { @sequences == old @sequences }

  // A face line is obeyed until there's a shot below it, or another face line for its actor.
  claim if succeeds and (old self).obeys_face_lines() { @obeys_face_lines() }
  claim every letter: Char {
    match line.words().list() {
      ["shot", ..] => true
      ["face", typed, ..] if typed == "{letter}" => fails or @unshot_facings.has(letter)
      else => @unshot_facings.get(letter) == (old @unshot_facings).get(letter)
    }
  }

  words = line.words().list()
  match words {
    [] => {}
    ["shot", ..] => @add_shot(words[1..])
    ["conversation", ..] => @add_conversation(words[1..])
    ["face", ..] => @turn_actor(words[1..])
    _ if @sequences.is_empty() and @facings.is_empty() and may_be_row(words) => {
      @room.add_row(line) catch e { fail InvalidLine { message: e.message() } }

      // This comes second, so that a mistake in the row itself is the one that's reported.
      if has_floor_ended {
        fail InvalidLine { message: "a blank line above this row ended the floor plan" }
      }
    }
    else => fail InvalidLine { message: "expected 'shot', 'conversation' or 'face'" }
  }
}

// "Shot ann 36:50 A" is a mistyped shot, but "SHOT" is a row of four actors.
fn may_be_row(words: [Str]) -> Bool {
  if words.size > 1 and words[0].lower_ascii() is "shot" | "conversation" | "face" { return false }
  words[0][0] is not 'a'..='z'
}

const shot_usage = "expected shot NAME RATIO ACTOR..."

fn Scene.add_shot(edit self, words: [Str]) {
  claim if succeeds and (old self).is_cast_from_floor() { @is_cast_from_floor() }
  claim if succeeds and (old self).has_distinct_names() { @has_distinct_names() }

  [typed_name, ratio, _, ..] = words else fail InvalidLine { message: shot_usage }
  name = read_name(typed_name)
  if @sequences.any(sequence => sequence.shots.any(shot => shot.name == name)) {
    fail InvalidLine { message: "there's already a shot named {name}" }
  }

  optics = lens.parse(ratio) catch e { fail InvalidLine { message: "'{ratio}' {e.complaint}" } }

  (cast, size) = split_off_size(words[2..])
  if cast.is_empty() { fail InvalidLine { message: shot_usage } }

  var actors = List<Actor>(), views = List<ActorView>()
  for word in cast {
    (letter, view_name) = word.cut(':')
    actor = @actor(letter)
    if actors.has(actor) {
      fail InvalidLine { message: "actor {letter} is listed twice" }
    }

    actors.push(actor)
    if view_name is some(typed) { views.push(@read_view(actor, typed)) }
  }

  if @sequences.is_empty() { @sequences.push(Sequence { conversation: none }) }
  @sequences[@sequences.size - 1].shots.push(Shot { name, lens: optics, actors, views, size })
  @unshot_facings.clear()
}

// Returns the words before `size LEAST-MOST`, or all of them if there's no size.
fn split_off_size(words: [Str]) -> ([Str], SizeRange?) {
  start = words.find("size") else return (words, none)
  [_, range] = words[start..]
    else fail InvalidLine { message: "expected size LEAST-MOST at the end of the line" }
  size = picture.parse_size(range) catch e {
    fail InvalidLine { message: "'{range}' {e.complaint}" }
  }

  (words[..start], size)
}

fn Scene.read_view(self, actor: Actor, typed: Str) -> ActorView {
  aspect = Aspect.from_name(typed)
    else fail InvalidLine { message: "'{typed}' isn't a view: use front, profile or back" }
  way = @facings.get(actor.letter) else fail InvalidLine {
    message: "{actor.letter} has no facing: put a face line above this shot",
  }

  ActorView { actor, facing: way, aspect }
}

fn Scene.add_conversation(edit self, words: [Str]) {
  claim if succeeds and (old self).is_cast_from_floor() { @is_cast_from_floor() }
  claim if succeeds and (old self).has_distinct_names() { @has_distinct_names() }

  side: Side? = match words {
    [_, _, _] => none
    [_, _, _, "left"] => :left
    [_, _, _, "right"] => :right
    else => fail InvalidLine { message: "expected conversation NAME SPEAKER SPEAKER [left|right]" }
  }

  // Two halves of one conversation could otherwise be given different sides.
  name = read_name(words[0])
  if @sequences.any(sequence => sequence.conversation is some(other) and other.name == name) {
    fail InvalidLine { message: "there's already a conversation named {name}" }
  }

  (from, to) = (@actor(words[1]), @actor(words[2]))
  if from.mark == to.mark {
    fail InvalidLine { message: "the two speakers must be different" }
  }

  @sequences.push(Sequence { conversation: Conversation { name, line: Axis { from, to }, side } })
  @turn_speaker(from.letter, from.mark.toward(to.mark))
  @turn_speaker(to.letter, to.mark.toward(from.mark))
}

fn Scene.turn_speaker(edit self, letter: Char, way: Facing) {
  if @unshot_facings.get(letter) is some(asked) and not angles.is_same_way(asked, way) {
    fail InvalidLine {
      message: "this would undo {letter}'s face line: put that line below the conversation's",
    }
  }

  @facings[letter] = way
}

fn Scene.turn_actor(edit self, words: [Str]) {
  [letter, target] = words else fail InvalidLine { message: "expected face ACTOR TARGET" }
  actor = @actor(letter)
  way = @read_facing(actor, target)
  @facings[actor.letter] = way
  @unshot_facings[actor.letter] = way
}

fn Scene.read_facing(self, actor: Actor, target: Str) -> Facing {
  if Direction.from_name(target) is some(direction) { return direction.facing }

  square = if target.bytes is ['A'..='Z'] {
    @actor(target).mark
  } else {
    Point.read(target) else fail InvalidLine {
      message: "'{target}' isn't a direction such as northeast, an actor or a square such as 7,1",
    }
  }

  if not @room.has_square(square) {
    fail InvalidLine { message: "{square} is outside the floor plan" }
  }

  if square == actor.mark {
    fail InvalidLine { message: "{actor.letter} can't face their own mark" }
  }

  actor.mark.toward(square)
}

fn Scene.actor(self, letter: Str) -> Actor {
  @room.actors.first_where(actor => "{actor.letter}" == letter)
    else fail InvalidLine { message: "there's no actor '{letter}' on the floor plan" }
}

fn read_name(typed: Str) -> Text {
  // Names are printed in the report, where a control character could redraw a map.
  if typed.chars.any(character => character.is_unsafe_to_print()) {
    fail InvalidLine { message: "a name can't have control characters" }
  }

  // An accented letter may be typed as one character or two, and it's the same name either way.
  unicode.nfc(typed)
}
