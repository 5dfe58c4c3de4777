// What a shot that has no position would gain by giving up its views or its size.
import ./axis { Half }
import ./coverage { Coverage }
import ./floor { Floor }
import ./shots { Shot }
import ./sight { Location }

pub type Demand = views | size

pub data Concession { shot: Shot, left_out: Demand, position_count: Size }

// The count is of just the positions in the half that the shot has with that one demand left out.
pub spec fn Concession.is_exact(self, room: Floor, half: Half?) -> Bool {
  eased = match @left_out {
    :views => Shot { ..@shot, views: [] }
    :size => Shot { ..@shot, size: none }
  }

  @position_count == positions_in(room, eased, half)
}

spec fn positions_in(room: Floor, shot: Shot, half: Half?) -> Int {
  opaque
  room.free.count(point => {
    is_allowed = if half is some(kept) { kept.holds(point) } else { true }
    is_allowed and coverage.is_position(room, shot, point)
  })
}

// There's one for each demand of each shot that has no position.
pub fn list(location: Location, coverages: [Coverage], half: Half?) -> List<Concession> {
  proved require every found in coverages { found.shot.is_cast_from(location.room) }
  claim every choice in result {
    choice.is_exact(location.room, half)
      and any found in coverages { found.shot == choice.shot and found.setups.size == 0 }
  }

  coverages.filter(found => not found.is_possible()).flat_map(found => {
    Demand.all.filter_map(left_out => {
      eased = try without(found.shot, left_out)
      Concession {
        shot: found.shot,
        left_out,
        position_count: count_positions(location, eased, half),
      }
    })
  })
}

// Returns none if the shot doesn't make that demand.
fn without(shot: Shot, left_out: Demand) -> Shot? {
  match left_out {
    :views => if shot.views.is_empty() { none } else { Shot { ..shot, views: [] } }
    :size => if shot.size is none { none } else { Shot { ..shot, size: none } }
  }
}

fn count_positions(location: Location, shot: Shot, half: Half?) -> Size {
  proved require shot.is_cast_from(location.room)
  claim result == positions_in(location.room, shot, half)

  location.views.count(view => {
    is_allowed = if half is some(kept) { kept.has(view.camera) } else { true }
    is_allowed and shot.seek(view) is :usable(_)
  })
}
