// Puts a plan into words for the crew.
import unicode
import ./angles { Vector }
import ./concessions { Concession }
import ./coverage { Coverage }
import ./floor { Actor, Floor, Point }
import ./maps
import ./plan { Plan, Section, Staging }
import ./shots { Setup, Shot }
import ./sight { Vantage }
import ./spots { Spot }
import ./tripod

pub type AimUnit = squares | degrees

// A map for each shot, and then the spots.
pub fn whole(room: Floor, planned: Plan, unit: AimUnit) -> Text {
  claim terminates

  var paragraphs: List<Text> = [maps.legend], impossible = List<Text>()
  for section in planned.sections {
    if section.staging is some(staging) { paragraphs.push(conversation_heading(staging)) }
    for found in section.coverages {
      map = maps.of_positions(room, found, section.staging?.half.line)
      paragraphs.push("{shot_heading(found)}\n{map}")
      if not found.is_possible() { impossible.push(found.shot.name) }
    }
  }

  if not planned.spots.is_empty() {
    paragraphs.push("Camera spots\n{maps.of_spots(room, planned.spots)}")
  }

  for index, spot in planned.spots { paragraphs.push(spot_list(index + 1, spot, planned, unit)) }
  if not impossible.is_empty() { paragraphs.push(shortfall(impossible, planned.concessions)) }
  paragraphs.join("\n\n")
}

// Each shot's aim from a free point, or why it has none.
pub fn one_point(room: Floor, planned: Plan, camera: Point, unit: AimUnit) -> Text {
  require room.free.has(camera)
  claim terminates

  vantage = Vantage(room, camera)
  var rows = List<List<Text>>()
  for section in planned.sections {
    for found in section.coverages {
      rows.push(shot_row(found.shot, section, camera, verdict(found, vantage, unit)))
    }
  }

  "From {camera}\n{aligned(rows)}"
}

// An aim only ever comes from the plan, so this offers nothing that the maps don't.
fn verdict(found: Coverage, vantage: Vantage, unit: AimUnit) -> Text {
  if found.setup_at(vantage.camera) is some(setup) { return instructions(found.shot, setup, unit) }
  match found.shot.seek(vantage) {
    :usable(_) => "no: across the line"
    :obstructed(actor) => "no: {actor.letter} is obstructed"
    :too_tight => "no: the lens is too narrow"
    :shows_equipment => "no: equipment would be in view"
    :lacks_view(missed) => "no: not {missed.actor.letter}'s {missed.aspect}"
    :too_close => "no: too close"
    :too_far => "no: too far"
  }
}

fn conversation_heading(staging: Staging) -> Text {
  (from, to) = (staging.half.line.from.letter, staging.half.line.to.letter)
  "Conversation {staging.name}: keep to {from}'s {staging.half.side}, as {from} faces {to}"
}

fn shot_heading(found: Coverage) -> Text {
  cast = found.shot.actors.map(actor => with_view(actor, found.shot)).join(" ")
  "Shot {found.shot.name} ({cast}): {positions(found.setups.size)}"
}

fn positions(count: Size) -> Text { count.with_noun("position", "positions") }

fn with_view(actor: Actor, shot: Shot) -> Text {
  asked = shot.views.first_where(view => view.actor == actor) else return "{actor.letter}"
  "{actor.letter}:{asked.aspect}"
}

fn spot_list(number: Int, spot: Spot, planned: Plan, unit: AimUnit) -> Text {
  rows = spot.placements.map(placed => {
    remark = instructions(placed.shot, placed.setup, unit)
    shot_row(placed.shot, planned.section_of(placed.shot), spot.camera, remark)
  })

  "Spot {number} at {spot.camera}\n{aligned(rows)}"
}

fn shortfall(impossible: [Text], choices: [Concession]) -> Text {
  var text = "No position for: {impossible.join(", ")}"
  for choice in choices {
    condition = match choice.left_out {
      :views => "without its views"
      :size => "without its size"
      :line => "across the line"
    }

    text += "\n  {choice.shot.name} {condition}: {positions(choice.position_count)}"
  }

  text
}

fn shot_row(shot: Shot, section: Section, camera: Point, remark: Str) -> List<Text> {
  side = if section.staging is some(staging) { staging.half.line.label(camera) } else { "-" }
  ["  {shot.name}", side, remark]
}

fn aligned(rows: [List<Text>]) -> Text { unicode.format_table(rows, []).trim_end() }

fn instructions(shot: Shot, setup: Setup, unit: AimUnit) -> Text {
  aim = "aim {aim_in(unit, setup)} ({pan_range(setup)})"
  if shot.size is none { return aim }

  tenths = shot.picture_from(setup.camera).tenths()
  "{aim}, {tenths / 10}.{tenths % 10} squares wide"
}

// If no whole degree would work, the aim stays in squares, which are exact.
fn aim_in(unit: AimUnit, setup: Setup) -> Text {
  if unit == :degrees and tripod.setting(setup) is some(degree) { return "{degree}°" }
  direction(setup.aim)
}

fn direction(aim: Vector) -> Text {
  divisor = aim.east.abs().gcd(aim.north.abs())
  (east, north) = (aim.east / divisor, aim.north / divisor)
  var parts = List<Text>()
  if east != 0 {
    parts.push(if east > 0 { "{east} east" } else { "{-east} west" })
  }

  if north != 0 {
    parts.push(if north > 0 { "{north} north" } else { "{-north} south" })
  }

  parts.join(", ")
}

// Both ends are rounded inward, so that each bearing that's printed works.
fn pan_range(setup: Setup) -> Text {
  (start, end) = (setup.leftmost.bearing(), setup.rightmost.bearing())

  // This is 1 if the pan passes south. The sum can fall just short of an end such as 225 degrees,
  // so it can't stand in for `end`.
  laps = ((start + setup.pan_degrees() - end) / 360.0).round()
  first = (10.0 * start).ceil()
  last = (10.0 * end).floor() + 3600.0 * laps
  if first >= last { "no room to pan" } else { "pan {compass(first)} to {compass(last)}" }
}

fn compass(tenths: F64) -> Text {
  on_dial = angles.nearest_whole(tenths).floor_mod(3600)
  "{on_dial / 10}.{on_dial % 10}°"
}
