// The directions that claims speak of. Nothing here is built into the program.

// Its parts have no limit, so however narrow a gap is, some ray passes through it.
pub spec data Ray { east: Int, north: Int }

// Positive if `to` is less than half a turn clockwise of `from`, negative if it's counterclockwise,
// and zero if they're parallel.
pub spec fn swing(from: Ray, to: Ray) -> Int {
  opaque
  from.north * to.east - from.east * to.north
}

// Positive if the rays are less than a quarter turn apart.
pub spec fn along(one: Ray, other: Ray) -> Int {
  opaque
  one.east * other.east + one.north * other.north
}

pub spec fn is_same_way(one: Ray, other: Ray) -> Bool {
  swing(one, other) == 0 and along(one, other) > 0
}

// Turning clockwise from `first` to `last`, by less than half a turn, meets the ray. Both ends
// count.
pub spec fn is_between(first: Ray, ray: Ray, last: Ray) -> Bool {
  (is_same_way(first, ray) or swing(first, ray) > 0) and swing(ray, last) >= 0
}

pub proof fn swing_reverses(from: Ray, to: Ray) {
  about swing(from, to)
  claim swing(to, from) == -swing(from, to)
}

pub proof fn pythagoras(a: Ray, b: Ray) {
  claim along(a, b) * along(a, b) + swing(a, b) * swing(a, b) == along(a, a) * along(b, b)
}

// There are three ways to pair off four rays, and the products of their swings add up to zero. So
// if one is positive, another is negative. Each fact about the order of rays follows from that,
// with no more algebra.
pub spec fn are_consistent(a: Ray, b: Ray, c: Ray, d: Ray) -> Bool {
  has_positive_pairing(a, b, c, d) == has_positive_pairing(a, b, d, c)
}

spec fn has_positive_pairing(a: Ray, b: Ray, c: Ray, d: Ray) -> Bool {
  agree(swing(a, b), swing(c, d))
    or agree(swing(a, c), swing(d, b))
    or agree(swing(a, d), swing(b, c))
}

spec fn agree(one: Int, other: Int) -> Bool { (one > 0 and other > 0) or (one < 0 and other < 0) }

pub proof fn four_rays(a: Ray, b: Ray, c: Ray, d: Ray) {
  claim are_consistent(a, b, c, d)

  pairings_cancel(a, b, c, d)
}

pub proof fn five_rays(a: Ray, b: Ray, c: Ray, d: Ray, e: Ray) {
  claim are_consistent(a, b, c, d) by { four_rays(a, b, c, d) }
  claim are_consistent(a, b, c, e)
  claim are_consistent(a, b, d, e)
  claim are_consistent(a, c, d, e)
  claim are_consistent(b, c, d, e)
}

proof fn pairings_cancel(a: Ray, b: Ray, c: Ray, d: Ray) {
  claim swing(a, b) * swing(c, d) + swing(a, c) * swing(d, b) + swing(a, d) * swing(b, c) == 0
}

// A ray that's turned from `ray` toward `target`, by so little that it doesn't cross `line`.
pub spec fn nudged(ray: Ray, target: Ray, line: Ray) -> Ray {
  opaque

  claim swing(ray, result).sign() == swing(ray, target).sign()
  claim swing(result, target).sign() == swing(ray, target).sign()
  claim swing(line, ray) == 0 or swing(line, result).sign() == swing(line, ray).sign()

  weight = swing(line, target).abs() + 1
  sum = Ray { east: weight * ray.east + target.east, north: weight * ray.north + target.north }
  prove swing(ray, sum) == swing(ray, target)
  prove swing(sum, target) == weight * swing(ray, target)
  prove swing(line, sum) == weight * swing(line, ray) + swing(line, target)
  sum
}
