// Chooses the whole degree to set on the tripod's head. Merely rounding an aim could take it out of
// a narrow pan, and so crop an actor or show a stand.
import ./angles { Arc, Vector, nearest_aim, turn }
import ./floor { Floor }
import ./rays { Ray }
import ./shots { Setup, Shot }

// A bearing, clockwise from north.
pub type Degree = Int where 0 <= it < 360

// Of the whole degrees in the setup's pan, the one nearest its aim. A pan has no gaps, so only the
// two on either side of the aim need trying.
pub fn setting(setup: Setup) -> Degree? {
  // The degree never crops an actor or shows a stand.
  claim every shot: Shot, room: Floor, aim: Ray {
    if result is some(degree) and shot.is_served_by(room, setup) and heading(degree).includes(aim) {
      shot.works(room, setup.camera, aim)
    }
  }

  bearing = setup.aim.bearing()
  nearest = angles.nearest_whole(bearing)
  next_nearest = if F64(nearest) < bearing { nearest + 1 } else { nearest - 1 }
  [nearest, next_nearest].map(on_scale).first_where(degree => heading(degree).is_in_pan(setup))
}

fn on_scale(whole_degrees: Int) -> Degree { whole_degrees.floor_mod(360) }

// Where a whole degree points. Only the multiples of 45 have a rational slope, so each of the
// others is known by a sliver around it.
type Heading = exactly(Vector) | inside(Arc)

spec fn Heading.includes(self, ray: Ray) -> Bool {
  match self {
    :exactly(aim) => ray == aim.ray()
    :inside(sliver) => sliver.surrounds(ray)
  }
}

// A sliver reaches this many degrees each way. With edges this long, that's several times as far as
// rounding can move them.
const sliver_margin = 1e-12
const sliver_length = 1_000_000_000_000_000

fn heading(degree: Degree) -> Heading {
  if degree % 45 == 0 { return :exactly(nearest_aim(F64(degree), 1)) }
  :inside(Arc {
    left: nearest_aim(F64(degree) - sliver_margin, sliver_length),
    right: nearest_aim(F64(degree) + sliver_margin, sliver_length),
  })
}

fn Heading.is_in_pan(self, setup: Setup) -> Bool {
  claim every ray: Ray {
    if result and @includes(ray) {
      rays.is_between(setup.leftmost.ray(), ray, setup.rightmost.ray())
    }
  }

  (left, right) = (setup.leftmost, setup.rightmost)
  match self {
    :exactly(aim) => angles.is_between(left, aim, right)
    :inside(sliver) => turn(left, right) > 0 and Arc { left, right }.contains(sliver)
  }
}
