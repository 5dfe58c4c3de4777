// A slow model of what a camera sees, which shares nothing with the program. It reads the drawing
// itself, works in degrees, and casts a ray between each two neighboring corners of the grid.

// This is far above a float's error here, and far below any real gap on the tests' small floors.
pub const tolerance = 1e-9

// Bearings along which the camera meets the same things, nearest first.
data Wedge { middle: F64, half_width: F64, hits: List<u8> }

pub type Panorama { wedges: List<Wedge> }

pub fn Panorama.new(rows: [Text], column: Int, row: Int) -> Panorama {
  var corners: List<F64> = [-180.0, 0.0, 180.0], things = List<(u8, F64, F64)>()
  for y, drawn in rows {
    for x, symbol in drawn.bytes {
      if symbol is '.' | '=' { continue }
      (east, north) = (F64(x + 1 - column), F64(row - y - 1))
      things.push((symbol, east, north))
      for across in [-0.5, 0.5] {
        for up in [-0.5, 0.5] { corners.push((east + across).atan2(north + up).to_degrees()) }
      }
    }
  }

  corners.sort_by(corner => corner)
  var wedges = List<Wedge>()
  for index in 1..corners.size {
    half_width = (corners[index] - corners[index - 1]) / 2.0
    if half_width < tolerance { continue }
    middle = corners[index] - half_width
    hits = things.filter_map(((symbol, east, north)) => {
      distance_to_square(middle, east, north).map(distance => (distance, symbol))
    })

    wedges.push(Wedge { middle, half_width, hits: hits.sorted_by(hit => hit.0).map(hit => hit.1) })
  }

  Panorama { wedges }
}

fn distance_to_square(bearing: F64, east: F64, north: F64) -> F64? {
  (enters_column, leaves_column) = crossing(east, bearing.to_radians().sin())
  (enters_row, leaves_row) = crossing(north, bearing.to_radians().cos())
  enters = max(enters_column, enters_row)
  if 0.0 < enters < min(leaves_column, leaves_row) { enters } else { none }
}

fn crossing(center: F64, speed: F64) -> (F64, F64) {
  (one, other) = ((center - 0.5) / speed, (center + 0.5) / speed)
  (min(one, other), max(one, other))
}

pub fn half_angle(width: Int, distance: Int) -> F64 {
  (F64(width) / 2.0).atan2(F64(distance)).to_degrees()
}

pub fn degrees_apart(one: F64, other: F64) -> F64 {
  (one - other - 360.0 * ((one - other) / 360.0).round()).abs()
}

pub fn Panorama.works(self, actors: Str, half_lens: F64, bearing: F64) -> Bool {
  @wedges.all(wedge => {
    off_center = degrees_apart(wedge.middle, bearing)
    is_all_in = off_center + wedge.half_width < half_lens + tolerance
    is_all_out = off_center - wedge.half_width > half_lens - tolerance
    for depth, symbol in wedge.hits {
      if actors.bytes.has(symbol) and (depth > 0 or not is_all_in) { return false }
    }

    is_all_out or wedge.hits.first_where(symbol => symbol is '#' | '*') is not some('*')
  })
}

// A sweep of the compass, and every bearing that puts a corner on an edge of the frame.
pub fn Panorama.bearings_to_try(self, half_lens: F64) -> List<F64> {
  var bearings = List.filled_by(72, step => 5.0 * F64(step))
  for wedge in @wedges {
    corner = wedge.middle + wedge.half_width
    bearings.extend([corner - half_lens, corner + half_lens])
  }

  bearings
}

// The bearings from `first` clockwise to `last`, which is the larger number.
pub data Pan { first: F64, last: F64 }

pub fn Pan.degrees(self) -> F64 { @last - @first }

// From the leftmost bearing that works to the rightmost, or none if none does.
pub fn Panorama.pan(self, actors: Str, half_lens: F64) -> Pan? {
  toward_actor = (try @wedges.first_where(wedge => wedge.hits.has(actors[0]))).middle
  nearby = @bearings_to_try(half_lens)
    .filter(bearing => degrees_apart(bearing, toward_actor) < half_lens)
    .map(bearing => bearing - 360.0 * ((bearing - toward_actor) / 360.0).round())
    .sorted_by(bearing => bearing)
  Pan {
    first: try nearby.first_where(bearing => @works(actors, half_lens, bearing)),
    last: try nearby.last_where(bearing => @works(actors, half_lens, bearing)),
  }
}

pub fn Panorama.is_obstructed(self, actor: u8) -> Bool {
  @wedges.any(wedge => wedge.hits.find(actor) is some(depth) and depth > 0)
}
