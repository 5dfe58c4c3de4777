// Directions on the floor, and arcs of them. They're whole numbers, so that whether a stand is just
// in the frame or just out of it never depends on rounding.
part proofs/angles

import ./rays { Ray, swing }

// Only the ratio of the two parts matters when a Vector is used as a direction.
pub data Vector { east: Int, north: Int }

pub type Aim = Vector where it.east != 0 or it.north != 0

pub spec fn Vector.ray(self) -> Ray { Ray { east: @east, north: @north } }

// Positive if `to` is less than half a turn clockwise of `from`, negative if it's counterclockwise,
// and zero if they're parallel.
pub fn turn(from: Vector, to: Vector) -> i128 {
  claim result == swing(from.ray(), to.ray())

  i128(from.north) * to.east - i128(from.east) * to.north
}

pub fn is_same_way(one: Vector, other: Vector) -> Bool {
  claim result == rays.is_same_way(one.ray(), other.ray())

  along = i128(one.east) * other.east + i128(one.north) * other.north
  turn(one, other) == 0 and along > 0
}

// Whether a clockwise turn from `first` to `last` meets `aim`. Both ends count, and they may be the
// same.
pub fn is_between(first: Vector, aim: Vector, last: Vector) -> Bool {
  claim result == rays.is_between(first.ray(), aim.ray(), last.ray())

  (is_same_way(first, aim) or turn(first, aim) > 0) and turn(aim, last) >= 0
}

// Degrees clockwise from north, between -180 and 180. It's rounded, so no rule depends on it.
pub fn Vector.bearing(self) -> F64 { F64(@east).atan2(F64(@north)).to_degrees() }

// The smaller angle between two directions. It's rounded too.
pub fn degrees_between(from: Vector, to: Vector) -> F64 {
  along = F64(from.east) * F64(to.east) + F64(from.north) * F64(to.north)
  F64(turn(from, to)).abs().atan2(along).to_degrees()
}

// The aim nearest a bearing, of those whose longer part is this many squares.
pub fn nearest_aim(bearing: F64, squares: Int) -> Aim {
  east = bearing.to_radians().sin()
  north = bearing.to_radians().cos()
  scale = F64(squares) / max(east.abs(), north.abs())
  Vector { east: nearest_whole(east * scale), north: nearest_whole(north * scale) }
}

// This is for a number that's worked out from a bearing.
pub fn nearest_whole(number: F64) -> Int {
  number.round().to_int() else panic("a bearing is finite")
}

// The directions swept clockwise from `left` to `right`, which is less than half a turn.
pub data Arc { left: Vector, right: Vector } where turn(left, right) > 0

// The ray is in the arc, and not on its edge.
pub spec fn Arc.surrounds(self, ray: Ray) -> Bool {
  swing(@left.ray(), ray) > 0 and swing(ray, @right.ray()) > 0
}

// The ray is in the arc, or on its edge.
pub spec fn Arc.covers(self, ray: Ray) -> Bool {
  swing(@left.ray(), ray) >= 0 and swing(ray, @right.ray()) >= 0
}

// A ray in the arc, so near its left edge that it's on the same side of `line`.
pub spec fn Arc.near_left(self, line: Ray) -> Ray { rays.nudged(@left.ray(), @right.ray(), line) }

pub spec fn Arc.near_right(self, line: Ray) -> Ray { rays.nudged(@right.ray(), @left.ray(), line) }

pub spec fn Arc.is_split_by(self, cover: Arc) -> Bool {
  @surrounds(cover.left.ray()) and @surrounds(cover.right.ray())
}

fn Arc.touches(self, ray: Vector) -> Bool { turn(@left, ray) >= 0 and turn(ray, @right) >= 0 }

pub fn Arc.contains(self, inner: Arc) -> Bool {
  claim result or any ray: Ray { inner.surrounds(ray) and not @surrounds(ray) } by {
    sticks_out(self, inner)
  }

  claim every ray: Ray {
    if result and inner.surrounds(ray) { @surrounds(ray) }
  } by {
    rays.five_rays(@left.ray(), @right.ray(), inner.left.ray(), inner.right.ray(), ray)
  }

  @touches(inner.left) and @touches(inner.right)
}

// Arcs that only share an edge don't overlap.
pub fn Arc.overlaps(self, other: Arc) -> Bool {
  claim if result {
    any ray: Ray { @surrounds(ray) and other.surrounds(ray) }
  } by {
    shares_a_ray(self, other)
    shares_a_ray(other, self)
  }

  claim every ray: Ray {
    if @surrounds(ray) and other.covers(ray) { result }
  } by {
    rays.five_rays(@left.ray(), @right.ray(), other.left.ray(), other.right.ray(), ray)
  }

  @continues_past(other.left) or other.continues_past(@left)
}

fn Arc.continues_past(self, ray: Vector) -> Bool { turn(@left, ray) >= 0 and turn(ray, @right) > 0 }

// Cuts off the end of the arc that `cover` hides, and returns none if it hides it all. A cover that
// reaches neither end takes nothing off.
pub fn Arc.trimmed(self, cover: Arc) -> Arc? {
  claim every ray: Ray {
    if @surrounds(ray) and not cover.covers(ray) { result is some(rest) and rest.surrounds(ray) }
  } by {
    rays.five_rays(@left.ray(), @right.ray(), cover.left.ray(), cover.right.ray(), ray)
  }

  claim every ray: Ray {
    if result is some(rest) and rest.surrounds(ray) {
      @surrounds(ray) and (not cover.covers(ray) or @is_split_by(cover))
    }
  } by {
    rays.five_rays(@left.ray(), @right.ray(), cover.left.ray(), cover.right.ray(), ray)
  }

  if cover.contains(self) { return none }
  if cover.touches(@left) { return Arc { left: cover.right, right: @right } }
  if cover.touches(@right) { return Arc { left: @left, right: cover.left } }
  self
}
