// What a shot that has no position would gain by giving up its views, its size or the line.
import ./axis { Half }
import ./coverage { Coverage }
import ./floor { Floor }
import ./shots { Shot }
import ./sight { Location }

pub type Demand = views | size | line

pub data Concession { shot: Shot, left_out: Demand, position_count: Size }

// The count is of just the positions that the shot would gain with that one demand left out.
pub spec fn Concession.is_exact(self, room: Floor, half: Half?) -> Bool {
  @position_count == match @left_out {
    :views => positions_in(room, Shot { ..@shot, views: [] }, half)
    :size => positions_in(room, Shot { ..@shot, size: none }, half)
    :line => coverage.positions_across(room, @shot, half)
  }
}

spec fn positions_in(room: Floor, shot: Shot, half: Half?) -> Int {
  opaque
  room.free.count(point => {
    is_allowed = if half is some(kept) { kept.holds(point) } else { true }
    is_allowed and coverage.is_position(room, shot, point)
  })
}

// They're for the shots that have no position, with each shot's together.
pub fn list(location: Location, coverages: [Coverage], half: Half?) -> List<Concession> {
  proved require every found in coverages {
    found.shot.is_cast_from(location.room) and found.is_counted(location.room, half)
  }

  claim every choice in result {
    choice.is_exact(location.room, half)
      and any found in coverages { found.shot == choice.shot and found.setups.size == 0 }
  }

  coverages.filter(found => not found.is_possible()).flat_map(found => {
    Demand.all.filter_map(left_out => {
      position_count = try count_without(location, found, left_out, half)
      Concession { shot: found.shot, left_out, position_count }
    })
  })
}

// Returns none if the shot doesn't ask for views or a size, or if the line rules out no point.
fn count_without(location: Location, found: Coverage, left_out: Demand, half: Half?) -> Size? {
  proved require found.shot.is_cast_from(location.room) and found.is_counted(location.room, half)
  claim if result is some(position_count) {
    Concession { shot: found.shot, left_out, position_count }.is_exact(location.room, half)
  }

  shot = found.shot
  match left_out {
    :views if not shot.views.is_empty() =>
      count_positions(location, Shot { ..shot, views: [] }, half)
    :size if shot.size is not none => count_positions(location, Shot { ..shot, size: none }, half)
    :line if not found.across_the_line.is_empty() => found.across_the_line.size
    :views | :size | :line => none
  }
}

fn count_positions(location: Location, shot: Shot, half: Half?) -> Size {
  proved require shot.is_cast_from(location.room)
  claim result == positions_in(location.room, shot, half)

  location.vantages.count(vantage => {
    is_allowed = if half is some(kept) { kept.has(vantage.camera) } else { true }
    is_allowed and shot.seek(vantage) is :usable(_)
  })
}
