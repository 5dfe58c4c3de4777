// Plans a scene: a side for each conversation, positions for each shot, and spots for the camera.
import ./axis { Axis, Half, Side }
import ./concessions { Concession }
import ./coverage { Coverage }
import ./floor { Floor }
import ./scene { Conversation, Scene, Sequence }
import ./shots { Shot }
import ./sight { Location, Vantage }
import ./spots { Spot }

// The half of the floor that a named conversation is shot from.
pub data Staging { name: Text, half: Half }

// The plan for one of the scene's sequences.
pub data Section { staging: Staging?, coverages: List<Coverage> }

pub data Plan { sections: List<Section>, spots: List<Spot>, concessions: List<Concession> }

pub fn make(given: Scene) -> Plan {
  proved require given.is_cast_from_floor()
  claim result.sections.size == given.sequences.size
  claim every index, section in result.sections {
    serves(section, given.sequences[index], given.room)
  }

  // The spots use only those setups, and each shot that has one is placed once.
  claim every spot in result.spots { spots.is_valid(all_coverages(result.sections), spot) }
  claim every shot: Shot {
    spots.times_placed(result.spots, shot)
      == spots.times_possible(all_coverages(result.sections), shot)
  }

  claim spots.are_grouped(all_coverages(result.sections), result.spots)
  claim spots.are_all_needed(all_coverages(result.sections), result.spots)
  claim terminates

  // Each concession is for a shot that has no position, and counts on the side that the plan uses.
  claim every choice in result.concessions {
    any section in result.sections {
      choice.is_exact(given.room, section.staging?.half)
        and any found in section.coverages { found.shot == choice.shot and found.setups.size == 0 }
    }
  }

  // Vantages are most of the work, so more shots and conversations mustn't need more of them.
  claim Vantage.new.calls.size <= given.room.free.size

  location = Location(given.room)
  sections = given.sequences.map(sequence => plan_sequence(sequence, location))
  prove every section in sections {
    every found in section.coverages { found.is_exact(location.room, section.staging?.half) }
  }

  Plan {
    sections,
    spots: spots.group(sections.flat_map(section => section.coverages)),
    concessions: sections.flat_map(section => {
      concessions.list(location, section.coverages, section.staging?.half)
    }),
  }
}

pub fn Plan.is_complete(self) -> Bool {
  claim result == every section in @sections {
    every found in section.coverages { found.setups.size > 0 }
  }

  @sections.all(section => section.coverages.all(found => found.is_possible()))
}

pub fn Plan.section_of(self, shot: Shot) -> read Section {
  @sections.first_where(section => section.coverages.any(found => found.shot == shot))
    else panic("the shot is one of the plan's")
}

spec fn all_coverages(sections: [Section]) -> [Coverage] {
  sections.flat_map(section => section.coverages)
}

// The section has the sequence's shots, all its setups work, no position is missing, and a
// conversation keeps to one side.
spec fn serves(section: Section, sequence: Sequence, room: Floor) -> Bool {
  coverage.are_sound(room, sequence.shots, section.coverages)
    and (every found in section.coverages { found.is_exact(room, section.staging?.half) })
    and if sequence.conversation is some(conversation) {
      keeps_to_one_side(section, conversation) and is_staged(section, conversation)
    } else {
      section.staging is none
    }
}

// The report's heading, side labels and neutral marks all come from the staging. So it has to be
// this conversation's, and name the half that the setups are in.
spec fn is_staged(section: Section, conversation: Conversation) -> Bool {
  staging = section.staging else return false
  staging.name == conversation.name
    and staging.half.line == conversation.line
    and (conversation.side is none or conversation.side == staging.half.side)
    and every found in section.coverages {
      every setup in found.setups { staging.half.holds(setup.camera) }
    }
}

spec fn keeps_to_one_side(section: Section, conversation: Conversation) -> Bool {
  uses_left = reaches(section, conversation.line, :left)
  uses_right = reaches(section, conversation.line, :right)
  match conversation.side {
    none => not (uses_left and uses_right)
    some(:left) => not uses_right
    some(:right) => not uses_left
  }
}

spec fn reaches(section: Section, line: Axis, side: Side) -> Bool {
  any found in section.coverages {
    any setup in found.setups {
      if side == :left { line.area(setup.camera) < 0 } else { line.area(setup.camera) > 0 }
    }
  }
}

fn plan_sequence(sequence: Sequence, location: Location) -> Section {
  proved require sequence.is_cast_from(location.room)
  claim serves(result, sequence, location.room)

  anywhere = coverage.survey(location, sequence.shots)
  conversation = sequence.conversation else return Section { staging: none, coverages: anywhere }
  if conversation.side is some(side) { return staged(conversation, side, anywhere) }

  left = staged(conversation, :left, anywhere)
  right = staged(conversation, :right, anywhere)
  if right.merit() > left.merit() { right } else { left }
}

fn staged(conversation: Conversation, side: Side, anywhere: [Coverage]) -> Section {
  half = Half { line: conversation.line, side }
  Section {
    staging: Staging { name: conversation.name, half },
    coverages: anywhere.map(found => found.kept_to(half)),
  }
}

// The better side allows more shots, or else needs fewer spots, or else has more positions.
fn Section.merit(self) -> (Int, Int, Int) {
  (
    @coverages.count(found => found.is_possible()),
    -spots.group(@coverages).size,
    @coverages.sum(found => found.setups.size),
  )
}
