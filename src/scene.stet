// A scene as it was written: a floor plan, and the shots to take on it, by conversation.
import ./axis { Axis, Side }
import ./floor { Floor }
import ./shots { Shot }

// `side` is none if the scene leaves the choice to the program.
pub data Conversation { name: Text, line: Axis, side: Side? }

// The shots of one conversation, or those that belong to none.
pub data Sequence { conversation: Conversation?, shots: List<Shot> = [] }

pub data Scene { room: Floor = Floor {}, sequences: List<Sequence> = [] }

// Each actor and speaker is on the floor plan, at the mark that the plan gives them.
pub spec fn Scene.is_cast_from_floor(self) -> Bool {
  every sequence in @sequences { sequence.is_cast_from(@room) }
}

pub spec fn Sequence.is_cast_from(self, room: Floor) -> Bool {
  (every shot in @shots { shot.is_cast_from(room) })
    and if @conversation is some(conversation) {
      room.actors.has(conversation.line.from) and room.actors.has(conversation.line.to)
    } else {
      true
    }
}

// Otherwise one conversation could be given both sides, or one shot be put in two groups.
pub spec fn Scene.has_distinct_names(self) -> Bool {
  every name: Text {
    @sequences.count(sequence => sequence.conversation is some(other) and other.name == name) <= 1
      and @sequences.sum(sequence => sequence.shots.count(shot => shot.name == name)) <= 1
  }
}
