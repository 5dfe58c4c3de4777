// What a shot that has no position would gain by giving up its views, its size or the line.
import ./axis { Half }
import ./coverage { Coverage }
import ./floor { Floor }
import ./shots { Shot }
import ./sight { Location }

pub type Demand = views | size | line

pub data Concession { shot: Shot, left_out: Demand, position_count: Size }

// The count is of just the positions that the shot would gain with that one demand left out.
pub spec fn Concession.is_exact(self, room: Floor, half: Half?) -> Bool {
  positions = match @left_out {
    :views => coverage.positions(room, Shot { ..@shot, views: [] }, half)
    :size => coverage.positions(room, Shot { ..@shot, size: none }, half)
    :line => coverage.positions_across(room, @shot, half)
  }

  @position_count == positions.size
}

// They're for the shots that have no position, with each shot's together.
pub fn list(location: Location, coverages: [Coverage], half: Half?) -> List<Concession> {
  proved require every found in coverages {
    found.shot.is_cast_from(location.room) and found.is_exact(location.room, half)
  }

  claim every choice in result {
    choice.is_exact(location.room, half)
      and any found in coverages { found.shot == choice.shot and found.setups.size == 0 }
  }

  coverages.filter(found => not found.is_possible()).flat_map(found => {
    Demand.all.filter_map(left_out => {
      if not is_worth_counting(found, left_out) { return none }
      position_count = count_without(location, found, left_out, half)
      Concession { shot: found.shot, left_out, position_count }
    })
  })
}

// A shot's own views and size get a count even if it's 0, but the line only if its map has an x.
fn is_worth_counting(found: Coverage, demand: Demand) -> Bool {
  match demand {
    :views => not found.shot.views.is_empty()
    :size => found.shot.size is not none
    :line => not found.across_the_line.is_empty()
  }
}

fn count_without(location: Location, found: Coverage, left_out: Demand, half: Half?) -> Size {
  proved require found.shot.is_cast_from(location.room) and found.is_exact(location.room, half)
  claim Concession { shot: found.shot, left_out, position_count: result }.is_exact(
    location.room, half,
  )

  match left_out {
    :views => count_positions(location, Shot { ..found.shot, views: [] }, half)
    :size => count_positions(location, Shot { ..found.shot, size: none }, half)
    :line => found.across_the_line.size
  }
}

fn count_positions(location: Location, shot: Shot, half: Half?) -> Size {
  proved require shot.is_cast_from(location.room)
  claim result == coverage.positions(location.room, shot, half).size

  location.vantages.count(vantage => {
    is_allowed = if half is some(kept) { kept.has(vantage.camera) } else { true }
    is_allowed and shot.seek(vantage) is :usable(_)
  })
}
