// Checks all that's printed for a scene against the ray caster, by the rules in README.md and
// NOTES.md. It shares nothing with the program.
import ./random_scenes { Conversation, Scene, Sequence, Shot, Square }
import ./ray_caster { Pan, Panorama, tolerance }

// The squares from which a shot works, with the pan from each.
data Positions { shot: Shot, conversation: Conversation?, pans: Map<Square, Pan> }

// Checks each paragraph of a report in turn, and returns the exit code that belongs with it.
pub fn check_report(given: Scene, printed: Str) -> u8 {
  var unread = printed.trim_suffix("\n").split_text("\n\n").map(paragraph => "{paragraph}")
  expect unread.remove(0).starts_with("o usable")

  panoramas = Map.of(given.squares('.'), square => {
    (square, Panorama(given.rows, square.column, square.row))
  })

  var allowed = List<Positions>(), advice = ""
  for sequence in given.sequences {
    anywhere = sequence.shots.map(shot => survey(given, shot, sequence.conversation, panoramas))
    var side = "-"
    if sequence.conversation is some(talk) {
      side = printed_side(talk, printed)
      expect unread.remove(0) == heading(talk, side)
      expect if talk.side is some(fixed) { side == fixed } else { may_pick(given, anywhere, side) }
    }

    for found in anywhere {
      expect unread.remove(0) == shot_map(given, found, side)
      kept = found.kept_to(given, side)
      if kept.pans.is_empty() { advice += what_to_give_up(given, found, side, panoramas) }
      allowed.push(kept)
    }
  }

  impossible = allowed.filter(found => found.pans.is_empty()).map(found => found.shot.name)
  if not impossible.is_empty() {
    expect unread.pop() == "No position for: {impossible.join(", ")}{advice}"
  }

  check_spots(given, possible(allowed), unread)
  if impossible.is_empty() { 0 } else { 1 }
}

// Checks what --at printed, which has to keep to the same sides as the whole report.
pub fn check_point(given: Scene, camera: Square, printed: Str, whole_report: Str) {
  var unread = printed.lines()
  expect unread.remove(0) == "From {camera.column},{camera.row}"

  panorama = Panorama(given.rows, camera.column, camera.row)
  without_stands = Panorama(given.rows.map(row => row.replace("*", ".")), camera.column, camera.row)
  for sequence in given.sequences {
    side = sequence.conversation.map(talk => printed_side(talk, whole_report)) else "-"
    label = given.side(sequence.conversation, camera)
    for shot in sequence.shots {
      remark = remark_in(unread.remove(0), shot, label)
      if shot.actors.bytes.first_where(actor => panorama.is_obstructed(actor)) is some(hidden) {
        expect remark == "no: {Char(hidden)} is obstructed"
      } else if without_stands.pan(shot.actors, half_lens(shot)) is none {
        expect remark == "no: the lens is too narrow"
      } else {
        match panorama.pan(shot.actors, half_lens(shot)) {
          none => { expect remark == "no: equipment would be in view" }
          some(_) if unmet_demand(given, shot, camera) is some(reason) => {
            expect remark == reason
          }
          some(_) if is_allowed(label, side) => check_setup(remark, given, shot, camera)
          some(_) => { expect remark == "no: across the line" }
        }
      }
    }
  }

  expect unread.is_empty()
}

fn half_lens(shot: Shot) -> F64 { ray_caster.half_angle(shot.width, shot.distance) }

fn picture_width(given: Scene, shot: Shot, camera: Square) -> F64 {
  mark = given.mark(Char(shot.actors[0]))
  range = F64((mark.column - camera.column).pow(2) + (mark.row - camera.row).pow(2)).sqrt()
  range * F64(shot.width) / F64(shot.distance)
}

fn width_note(given: Scene, shot: Shot, camera: Square) -> Text {
  if shot.size is none { return "" }
  ", {(picture_width(given, shot, camera) + tolerance).to_fixed(1)} squares wide"
}

// What --at says of the first view that fails, or else of the size.
fn unmet_demand(given: Scene, shot: Shot, camera: Square) -> Text? {
  for actor, view in shot.views {
    angle = ray_caster.degrees_apart(view.facing, random_scenes.bearing(given.mark(actor), camera))
    (least, most) = match view.name {
      "front" => (0.0, 45.0)
      "profile" => (45.0, 135.0)
      else => (135.0, 180.0)
    }

    if angle < least - tolerance or angle > most + tolerance {
      return "no: not {actor}'s {view.name}"
    }
  }

  (least, most) = try shot.size
  hundredths = 100.0 * picture_width(given, shot, camera)
  if hundredths < F64(least) - tolerance { return "no: too close" }
  if hundredths > F64(most) + tolerance { "no: too far" } else { none }
}

fn what_to_give_up(
  given: Scene,
  found: Positions,
  side: Str,
  panoramas: Map<Square, Panorama>,
) -> Text {
  shot = found.shot
  var choices = List<(Str, Shot)>(), lines = ""
  if not shot.views.is_empty() { choices.push(("views", Shot { ..shot, views: Map() })) }
  if shot.size is not none { choices.push(("size", Shot { ..shot, size: none })) }
  for (demand, eased) in choices {
    count = survey(given, eased, found.conversation, panoramas).kept_to(given, side).pans.size
    lines += "\n  {shot.name} without its {demand}: {count.with_noun("position", "positions")}"
  }

  crosses = shot_map(given, found, side).lines()[1..].sum(row => row.count("x"))
  if crosses > 0 {
    lines += "\n  {shot.name} across the line: {crosses.with_noun("position", "positions")}"
  }

  lines
}

fn survey(
  given: Scene,
  shot: Shot,
  conversation: Conversation?,
  panoramas: Map<Square, Panorama>,
) -> Positions {
  var pans = Map<Square, Pan>()
  for square, panorama in panoramas {
    if unmet_demand(given, shot, square) is not none { continue }
    if panorama.pan(shot.actors, half_lens(shot)) is some(pan) { pans[square] = pan }
  }

  Positions { shot, conversation, pans }
}

fn possible(all: [Positions]) -> List<Positions> { all.filter(found => not found.pans.is_empty()) }

fn Positions.kept_to(self, given: Scene, side: Str) -> Positions {
  var kept = self
  kept.pans.retain((square, _) => is_allowed(given.side(@conversation, square), side))
  kept
}

fn is_allowed(label: Str, side: Str) -> Bool { label == side or label == "neutral" }

fn heading(talk: Conversation, side: Str) -> Text {
  "Conversation {talk.name}: keep to {talk.first}'s {side}, as {talk.first} faces {talk.second}"
}

fn printed_side(talk: Conversation, printed: Str) -> Text {
  if printed.contains(heading(talk, "left")) { "left" } else { "right" }
}

// No rule settles a tie between spots, and the number of spots can depend on it. So a side may be
// picked if there's a way to settle the ties by which it wins.
fn may_pick(given: Scene, anywhere: [Positions], side: Str) -> Bool {
  on_left = merits(anywhere.map(found => found.kept_to(given, "left")))
  on_right = merits(anywhere.map(found => found.kept_to(given, "right")))
  on_left.any(left => on_right.any(right => (left >= right) == (side == "left")))
}

fn merits(allowed: [Positions]) -> List<(Int, Int, Int)> {
  waiting = possible(allowed)
  position_count = waiting.sum(found => found.pans.size)
  spot_choices(waiting).map(spots => (waiting.size, -spots.size, position_count))
}

// The spots for these shots, for each way of settling the ties.
fn spot_choices(shots: [Positions]) -> List<List<Square>> {
  first_choices(shots).map(spots => after_dropping(shots, spots))
}

fn first_choices(waiting: [Positions]) -> List<List<Square>> {
  if waiting.is_empty() { return [[]] }
  best_squares(waiting).flat_map(square => {
    first_choices(waiting.filter(found => not found.pans.has(square))).map(rest => [square] + rest)
  })
}

fn after_dropping(shots: [Positions], spots: [Square]) -> List<Square> {
  var remaining = copy spots
  for spot in spots {
    others = remaining.filter(other => other != spot)
    if shots.all(found => others.any(other => found.pans.has(other))) { remaining = others }
  }

  remaining
}

// Of the squares that serve the most shots, those whose tightest shot has the most room to pan.
fn best_squares(waiting: [Positions]) -> List<Square> {
  var pans = Map<Square, List<F64>>()
  for found in waiting {
    for square, pan in found.pans {
      edit here = pans.get_or_insert(square, [])
      here.push(pan.degrees())
      here.sort_by(degrees => degrees)
    }
  }

  pans.filter_map((square, here) => {
    is_beaten = pans.any((_, there) => {
      there.size > here.size or (there.size == here.size and there[0] > here[0] + tolerance)
    })

    if is_beaten { none } else { square }
  })
}

fn shot_map(given: Scene, found: Positions, side: Str) -> Text {
  labels = Map.of(given.squares('.'), square => {
    (square, symbol(found.pans.has(square), given.side(found.conversation, square), side))
  })

  count =
    labels.count((_, label) => label == "o" or label == "n").with_noun("position", "positions")
  "Shot {found.shot.name} ({found.shot.spaced_actors()}): {count}\n{drawing(given, labels)}"
}

fn symbol(works: Bool, label: Str, side: Str) -> Text {
  if label == "neutral" {
    return if works { "n" } else { ":" }
  }

  if not works { "." } else if label == side { "o" } else { "x" }
}

// This is for floors of under 100 squares each way.
fn drawing(given: Scene, labels: Map<Square, Text>) -> Text {
  (width, height) = (given.rows[0].size, given.rows.size)
  margin = if height < 10 { 3 } else { 4 }
  pitch = if labels.any((_, label) => label.size > 1) { 3 } else { 2 }
  var tens = " ".repeat(margin), ones = " ".repeat(margin)
  for column in 1..=width {
    tens += (if column < 10 { "" } else { "{column / 10}" }).pad_start(pitch)
    ones += "{column % 10}".pad_start(pitch)
  }

  var drawn = if width < 10 { ones } else { "{tens}\n{ones}" }
  for row in 1..=height {
    drawn += "\n" + "{row}".pad_start(margin)
    for column in 1..=width {
      label = labels.get(Square { column, row }) else "{Char(given.rows[row - 1][column - 1])}"
      drawn += label.pad_start(pitch)
    }
  }

  drawn
}

// The paragraphs are the map of the spots, and then one for each spot.
fn check_spots(given: Scene, take waiting: List<Positions>, paragraphs: [Text]) {
  if waiting.is_empty() {
    expect paragraphs.is_empty()
    return
  }

  headings = paragraphs[1..].map(paragraph => "{paragraph.lines()[0]}")
  choices = spot_choices(waiting)
  spots = choices.first_where(choice => spot_headings(choice) == headings)
    else panic("the spots are chosen by the rules")

  var numbers = Map<Square, Text>()
  for number in 1..=spots.size {
    (camera, lines) = (spots[number - 1], paragraphs[number].lines())
    numbers[camera] = "{number}"

    served = waiting.filter(found => found.pans.has(camera))
    expect lines.size == 1 + served.size
    for index, found in served {
      remark = remark_in(lines[index + 1], found.shot, given.side(found.conversation, camera))
      check_setup(remark, given, found.shot, camera)
    }

    waiting.retain(found => not found.pans.has(camera))
  }

  expect waiting.is_empty()
  expect paragraphs[0] == "Camera spots\n{drawing(given, numbers)}"
}

fn spot_headings(spots: [Square]) -> List<Text> {
  List.filled_by(
    spots.size,
    index => "Spot {index + 1} at {spots[index].column},{spots[index].row}",
  )
}

// Checks that a row begins with this shot and side, and returns the rest of it.
fn remark_in(row: Str, shot: Shot, label: Str) -> Text {
  words = row.words().list()
  expect words[0] == shot.name and words[1] == label
  words[2..].join(" ")
}

// Checks a remark such as "aim 2 west, 1 south (pan 232.2° to 251.5°)".
fn check_setup(remark: Str, given: Scene, shot: Shot, camera: Square) {
  panorama = Panorama(given.rows, camera.column, camera.row)
  pan = panorama.pan(shot.actors, half_lens(shot)) else panic("the shot works from here")
  first = (10.0 * (pan.first - tolerance)).ceil()
  last = (10.0 * (pan.last + tolerance)).floor()
  range = if first < last { "pan {on_dial(first)} to {on_dial(last)}" } else { "no room to pan" }
  (aim, _) = remark.cut_text(" (")
  expect remark == "{aim} ({range}){width_note(given, shot, camera)}"

  bearing = bearing_of(aim.strip_prefix("aim ") else panic("a setup has an aim"))
  off_center = ray_caster.degrees_apart(bearing, (pan.first + pan.last) / 2.0)
  expect off_center < pan.degrees() / 6.0 + tolerance
    or (pan.degrees() < 0.2 and ray_caster.degrees_apart(bearing, pan.first) < tolerance)

  // Whatever the crew reads off the line has to give the shot.
  for printed in [bearing] + pan_ends_in(remark) {
    expect panorama.works(shot.actors, half_lens(shot), printed)
  }
}

fn pan_ends_in(remark: Str) -> List<F64> {
  remark.words()
    .filter(word => word.contains("°"))
    .map(word => word.cut_text("°").0.to_float() else panic("a pan's end is a number"))
}

fn on_dial(tenths: F64) -> Text {
  "{((tenths - 3600.0 * (tenths / 3600.0).floor()) / 10.0).abs().to_fixed(1)}°"
}

fn bearing_of(aim: Str) -> F64 {
  var east = 0.0, north = 0.0
  for leg in aim.split_text(", ") {
    (digits, compass_point) = leg.cut(' ')
    squares = F64(digits.to_u64() else panic("an aim is in whole squares"))
    match compass_point else "" {
      "east" => east = squares
      "west" => east = -squares
      "north" => north = squares
      "south" => north = -squares
      else => panic("an aim names points of the compass")
    }
  }

  east.atan2(north).to_degrees()
}

// What --degrees should make of a report or of --at's answer, given what's printed without it.
pub fn in_degrees(given: Scene, printed: Str) -> Text {
  shots = given.sequences.flat_map(sequence => sequence.shots)
  var expected = "", panorama: Panorama? = none
  for line in printed.lines() {
    words = line.words().list()
    if line.starts_with("Spot ") or line.starts_with("From ") {
      camera = given.squares('.').first_where(free => line.ends_with(" {free.column},{free.row}"))
        else panic("the camera is on free floor")
      panorama = Panorama(given.rows, camera.column, camera.row)
    }

    if panorama is some(seen) and line.cut_text(" aim ") is (start, some(remark)) {
      shot =
        shots.first_where(other => other.name == words[0]) else panic("the shot is in the scene")
      (aim, _) = remark.cut_text(" (")
      expected += "{start} aim {aim_in_degrees(aim, shot, seen)}{remark[aim.size..]}\n"
    } else {
      expected += "{line}\n"
    }
  }

  expected
}

fn aim_in_degrees(aim: Str, shot: Shot, panorama: Panorama) -> Text {
  bearing = bearing_of(aim)
  nearest = List
    .filled_by(360, degree => degree)
    .sorted_by(degree => ray_caster.degrees_apart(F64(degree), bearing))
    .first_where(degree => panorama.works(shot.actors, half_lens(shot), F64(degree)))
  if nearest is some(degree) { "{degree}°" } else { aim }
}
