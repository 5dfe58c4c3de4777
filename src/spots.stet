// Groups the shots that can be taken without moving the camera.
import ./coverage { Coverage }
import ./floor { Point }
import ./shots { Setup, Shot }

pub data Placement { shot: Shot, setup: Setup }
pub data Spot { camera: Point, placements: List<Placement> }

pub spec fn is_offered(coverages: [Coverage], placement: Placement) -> Bool {
  any found in coverages {
    found.shot == placement.shot and found.setups.has(placement.setup)
  }
}

pub spec fn times_placed(chosen: [Spot], shot: Shot) -> Int {
  chosen.sum(spot => spot.placements.count(placement => placement.shot == shot))
}

pub spec fn times_possible(coverages: [Coverage], shot: Shot) -> Int {
  coverages.count(found => found.shot == shot and found.setups.size > 0)
}

pub fn group(coverages: [Coverage]) -> List<Spot> {
  claim every spot in result { is_valid(coverages, spot) }
  claim every shot: Shot {
    times_placed(result, shot) == times_possible(coverages, shot)
  }

  claim are_grouped(coverages, result)
  claim are_all_needed(coverages, result)
  claim terminates

  place_shots(coverages, without_needless(coverages, pick_points(coverages)))
}

// Takes the point that serves the most shots, and repeats that for the shots that are left.
fn pick_points(coverages: [Coverage]) -> List<Point> {
  claim are_enough(coverages, result)

  var points = List<Point>(), waiting = copy coverages
  while waiting.any(found => found.is_possible()) {
    invariant every found in coverages {
      waiting.has(found) or any point in points { found.offers(point) }
    }

    decreases waiting.size

    camera = best_point(waiting)
    points.push(camera)
    waiting.retain(found => not found.works_from_any([camera]))
  }

  points
}

// One pass is enough, since dropping a point can't make one that was kept needless.
fn without_needless(coverages: [Coverage], points: [Point]) -> List<Point> {
  proved require are_enough(coverages, points)
  claim are_enough(coverages, result)
  claim every index in 0..result.size { is_needed(coverages, result, index) }

  var kept = List<Point>()
  for index, point in points {
    invariant are_enough(coverages, kept + points[index..])
    invariant every at in 0..kept.size { is_needed(coverages, kept + points[index..], at) }

    is_only_position = coverages.any(found => {
      found.works_from_any([point])
        and not found.works_from_any(kept)
        and not found.works_from_any(points[index + 1..])
    })

    if is_only_position { kept.push(point) }
  }

  kept
}

// Gives each shot to the first of the points that it can be taken from.
fn place_shots(coverages: [Coverage], points: [Point]) -> List<Spot> {
  proved require are_enough(coverages, points)
  proved require every index in 0..points.size { is_needed(coverages, points, index) }
  claim every spot in result { is_valid(coverages, spot) }
  claim every shot: Shot {
    times_placed(result, shot) == times_possible(coverages, shot)
  }

  claim are_grouped(coverages, result)
  claim are_all_needed(coverages, result)

  var chosen = List<Spot>(), waiting = copy coverages
  for index, camera in points {
    invariant chosen.size == index and every at, spot in chosen { spot.camera == points[at] }
    invariant every found in waiting { coverages.has(found) }
    invariant every found in coverages {
      waiting.has(found) == every earlier in points[..index] { not found.offers(earlier) }
    }

    invariant every shot: Shot {
      times_placed(chosen, shot) + times_possible(waiting, shot) == times_possible(coverages, shot)
    }

    invariant are_grouped(coverages, chosen)
    invariant every at, spot in chosen {
      any placement in spot.placements {
        any found in coverages { found.shot == placement.shot and has_only(found, points, at) }
      }
    }

    (spot, left_over) = shoot_from(camera, waiting)
    chosen.push(spot)
    waiting = left_over
  }

  chosen
}

// Each shot that has a position has one among the points.
spec fn are_enough(coverages: [Coverage], points: [Point]) -> Bool {
  every found in coverages {
    found.setups.size == 0 or any point in points { found.offers(point) }
  }
}

spec fn is_needed(coverages: [Coverage], points: [Point], index: Int) -> Bool {
  any found in coverages { has_only(found, points, index) }
}

spec fn has_only(found: Coverage, points: [Point], index: Int) -> Bool {
  every at, point in points { found.offers(point) == (at == index) }
}

// Each of the spot's shots has one of its own setups, at that spot.
pub spec fn is_valid(coverages: [Coverage], spot: Spot) -> Bool {
  every placement in spot.placements {
    placement.setup.camera == spot.camera and is_offered(coverages, placement)
  }
}

// No spot is empty, and no shot is put off that could have been taken from an earlier spot.
pub spec fn are_grouped(coverages: [Coverage], chosen: [Spot]) -> Bool {
  every index, spot in chosen {
    spot.placements.size > 0 and every placement in spot.placements {
      any found in coverages {
        found.shot == placement.shot
          and every earlier in chosen[..index] { not found.offers(earlier.camera) }
      }
    }
  }
}

// Each spot has a shot that can be taken from none of the others.
pub spec fn are_all_needed(coverages: [Coverage], chosen: [Spot]) -> Bool {
  every index, spot in chosen {
    any placement in spot.placements {
      any found in coverages {
        found.shot == placement.shot
          and every at, other in chosen { found.offers(other.camera) == (at == index) }
      }
    }
  }
}

// Returns the shots that can be taken from a point, and those that are left over.
fn shoot_from(camera: Point, waiting: [Coverage]) -> (Spot, List<Coverage>) {
  claim is_valid(waiting, result.0)
  claim every found in result.1 { waiting.has(found) and not found.offers(camera) }
  claim result.0.camera == camera
  claim every found in waiting {
    if found.offers(camera) {
      any placement in result.0.placements { placement.shot == found.shot }
    } else {
      result.1.has(found)
    }
  }

  claim result.0.placements.size + result.1.size == waiting.size
  claim (result.0.placements.size > 0) == any found in waiting { found.offers(camera) }
  claim every shot: Shot {
    result.0.placements.count(placement => placement.shot == shot) + times_possible(result.1, shot)
      == times_possible(waiting, shot)
  }

  var placements = List<Placement>(), left_over = List<Coverage>()
  for found in waiting {
    match found.setup_at(camera) {
      some(setup) => placements.push(Placement { shot: found.shot, setup })
      none => left_over.push(found)
    }
  }

  (Spot { camera, placements }, left_over)
}

data Merit { shot_count: Int = 0, least_pan: F64 = 180.0 }

// Of the points that serve the most shots, the one whose tightest shot has the most room to pan.
fn best_point(waiting: [Coverage]) -> Point {
  claim any found in waiting { found.offers(result) }

  var merits = Map<Point, Merit>()
  for found in waiting {
    for setup in found.setups {
      edit merit = merits.get_or_insert(setup.camera, Merit {})
      merit.shot_count += 1
      merit.least_pan = min(merit.least_pan, setup.pan_degrees())
    }
  }

  points = merits.entry_list()
  best = points.max_by(point => (point.value.shot_count, point.value.least_pan))
    else panic("a waiting shot has a position")
  best.key
}
