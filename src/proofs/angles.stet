// Rays that show why two arcs overlap, or why one doesn't contain another.
part of angles

proof fn sticks_out(outer: Arc, inner: Arc) {
  claim (outer.covers(inner.left.ray()) and outer.covers(inner.right.ray()))
    or any ray: Ray { inner.surrounds(ray) and not outer.surrounds(ray) }

  spec left = outer.left.ray()
  spec right = outer.right.ray()
  prove outer.covers(inner.left.ray())
    or not outer.surrounds(inner.near_left(left))
    or not outer.surrounds(inner.near_left(right))
  prove outer.covers(inner.right.ray())
    or not outer.surrounds(inner.near_right(left))
    or not outer.surrounds(inner.near_right(right))
}

proof fn shares_a_ray(first: Arc, second: Arc) {
  spec start = second.left.ray()
  spec ray = second.near_left(first.right.ray())
  claim if swing(first.left.ray(), start) >= 0 and swing(start, first.right.ray()) > 0 {
    first.surrounds(ray) and second.surrounds(ray)
  }

  rays.five_rays(first.left.ray(), first.right.ray(), start, second.right.ray(), ray)
}
