// All the positions from which one shot can be taken.
part proofs/coverage

import ./axis { Half }
import ./floor { Floor, Point }
import ./rays { Ray }
import ./shots { Setup, Shot }
import ./sight { Location }

pub data Coverage {
  shot: Shot,
  setups: List<Setup>,
  across_the_line: List<Point> = [],  // These would work, if they weren't on the wrong side.
}

// There's a coverage for each shot, and all its setups are on free floor and work throughout
// their pans.
pub spec fn are_sound(room: Floor, wanted: [Shot], coverages: [Coverage]) -> Bool {
  coverages.size == wanted.size and every index, found in coverages {
    found.shot == wanted[index]
      and every setup in found.setups { is_sound(room, found.shot, setup) }
  }
}

spec fn is_sound(room: Floor, shot: Shot, setup: Setup) -> Bool {
  room.free.has(setup.camera) and shot.is_served_by(room, setup)
}

// The point is free, it has the shot's views and size, and some aim works from it.
pub spec fn is_position(room: Floor, shot: Shot, point: Point) -> Bool {
  opaque
  room.free.has(point)
    and shot.is_suited_to(point)
    and any aim: Ray { shot.works(room, point, aim) }
}

pub spec fn Coverage.offers(self, point: Point) -> Bool {
  any setup in @setups { setup.camera == point }
}

// The shot's positions in the half that it's kept to, if there is one, in the floor's order.
pub spec fn positions(room: Floor, shot: Shot, half: Half?) -> [Point] {
  opaque
  room.free.filter(point => is_position(room, shot, point) and is_allowed(half, point))
}

// The points that only the line rules out.
pub spec fn positions_across(room: Floor, shot: Shot, half: Half?) -> [Point] {
  opaque
  room.free.filter(point => is_position(room, shot, point) and not is_allowed(half, point))
}

spec fn is_allowed(half: Half?, point: Point) -> Bool {
  if half is some(kept) { kept.holds(point) } else { true }
}

// It has one setup for each of `positions`, and lists just `positions_across` as across the line.
// So the sizes of its lists are the counts that the report gives.
pub spec fn Coverage.is_exact(self, room: Floor, half: Half?) -> Bool {
  opaque
  @setups.map(setup => setup.camera) == positions(room, @shot, half)
    and @across_the_line == positions_across(room, @shot, half)
}

// It follows that no point is left out of either list, or put in the wrong one.
pub proof fn misses_no_point(found: Coverage, room: Floor, half: Half?, point: Point) {
  require found.is_exact(room, half)

  spec works = is_position(room, found.shot, point)
  claim found.offers(point) == (works and is_allowed(half, point))
  claim found.across_the_line.has(point) == (works and not is_allowed(half, point))
}

// Tries each shot from each free point.
pub fn survey(location: Location, wanted: [Shot]) -> List<Coverage> {
  proved require every shot in wanted { shot.is_cast_from(location.room) }
  claim are_sound(location.room, wanted, result)
  claim every found in result { found.is_exact(location.room, none) }

  wanted.map(shot => Coverage { shot, setups: usable_setups(shot, location) })
}

fn usable_setups(shot: Shot, location: Location) -> List<Setup> {
  proved require shot.is_cast_from(location.room)
  claim every setup in result { is_sound(location.room, shot, setup) }
  claim result.map(setup => setup.camera) == positions(location.room, shot, none)

  var setups = List<Setup>()
  for index, vantage in location.vantages {
    invariant setups.map(setup => setup.camera)
      == location.room.free[..index].filter(point => is_position(location.room, shot, point))

    if shot.seek(vantage) is :usable(setup) { setups.push(setup) }
  }

  setups
}

pub fn Coverage.kept_to(self, half: Half) -> Coverage {
  claim result.shot == @shot
  claim every setup in result.setups { @setups.has(setup) and half.has(setup.camera) }
  claim every setup in @setups {
    if half.has(setup.camera) { result.setups.has(setup) }
  }

  claim every room: Floor {
    if @is_exact(room, none) { result.is_exact(room, half) }
  } by {
    line_divides(room, @shot, half)
  }

  Coverage {
    shot: @shot,
    setups: @setups.filter(setup => half.has(setup.camera)),
    across_the_line: @setups.map(setup => setup.camera).filter(camera => not half.has(camera)),
  }
}

pub fn Coverage.setup_at(self, camera: Point) -> Setup? {
  @setups.first_where(setup => setup.camera == camera)
}

pub fn Coverage.works_from_any(self, points: [Point]) -> Bool {
  claim result == any point in points { @offers(point) }

  points.any(point => @setup_at(point) is not none)
}

pub fn Coverage.is_possible(self) -> Bool { not @setups.is_empty() }
