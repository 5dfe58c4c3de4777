// What a shot that has no position would gain by giving up its views or its size.
import ./axis { Half }
import ./coverage { Coverage }
import ./shots { Shot }
import ./sight { Location }

pub type Demand = views | size

pub data Concession { shot: Shot, left_out: Demand, position_count: Size }

// There's one for each demand of each shot that has no position.
pub fn list(location: Location, coverages: [Coverage], half: Half?) -> List<Concession> {
  coverages.filter(found => not found.is_possible()).flat_map(found => {
    Demand.all.filter_map(left_out => {
      eased = try without(found.shot, left_out)
      Concession {
        shot: found.shot,
        left_out,
        position_count: count_positions(location, eased, half),
      }
    })
  })
}

// Returns none if the shot doesn't make that demand.
fn without(shot: Shot, left_out: Demand) -> Shot? {
  match left_out {
    :views => if shot.views.is_empty() { none } else { Shot { ..shot, views: [] } }
    :size => if shot.size is none { none } else { Shot { ..shot, size: none } }
  }
}

fn count_positions(location: Location, shot: Shot, half: Half?) -> Size {
  location.views.count(view => {
    is_allowed = if half is some(kept) { kept.has(view.camera) } else { true }
    is_allowed and shot.seek(view) is :usable(_)
  })
}
