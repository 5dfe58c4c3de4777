// Lemmas about what enters and leaves the frame as the camera pans. In each, `anchor` is a ray that
// stays in the frame, which keeps the pan under half a turn.
import ../angles { Arc }
import ../lens { Lens }
import ../rays { Ray, along, five_rays, four_rays, swing }

// The middle aim sees whatever both of the others do, and nothing that neither does.
pub spec fn is_intermediate(optics: Lens, first: Ray, middle: Ray, last: Ray) -> Bool {
  every ray: Ray {
    optics.sees(middle, ray) == optics.sees(first, ray)
      or optics.sees(middle, ray) == optics.sees(last, ray)
  }
}

pub proof fn pans_smoothly(optics: Lens, first: Ray, middle: Ray, last: Ray, anchor: Ray) {
  require optics.sees(first, anchor), optics.sees(last, anchor)
  require swing(first, last) >= 0, rays.is_between(first, middle, last)
  claim optics.sees(middle, anchor)
  claim is_intermediate(optics, first, middle, last)

  keeps_anchor(optics, first, middle, last, anchor)
  prove every ray: Ray {
    optics.sees(middle, ray) == optics.sees(first, ray)
      or optics.sees(middle, ray) == optics.sees(last, ray)
  } by {
    gains_on_one_side(optics, first, middle, anchor, ray)
    gains_on_one_side(optics, middle, last, anchor, ray)
  }
}

// If an actor is cropped at `from` and whole at `to`, then on the way they touch the right edge.
pub proof fn actor_comes_in(optics: Lens, from: Ray, to: Ray, anchor: Ray, arc: Arc) {
  require optics.sees(from, anchor), optics.sees(to, anchor), swing(from, to) >= 0
  require not optics.shows(from, arc), optics.shows(to, arc)

  spec stop = optics.left_edge(arc.right.ray())
  claim rays.is_between(from, stop, to)

  spec end = arc.right.ray()
  actor_limits_pan(optics, to, arc)
  prove every ray: Ray {
    if arc.surrounds(ray) and not optics.sees(from, ray) { swing(from, stop) > 0 }
  } by {
    gains_on_one_side(optics, from, to, anchor, ray)
    prove optics.sees(to, ray) and swing(anchor, ray) > 0
    edges(optics, from, anchor)
    edges(optics, from, end)
    edges(optics, to, anchor)
    edges(optics, to, ray)
    edges(optics, to, end)
    sees_up_to_edges(optics, from, anchor, ray)
    five_rays(anchor, optics.right_edge(from), ray, end, optics.right_edge(to))
  }
}

// If equipment shows at `from` and not at `to`, then on the way it touches the left edge.
pub proof fn equipment_goes_out(optics: Lens, from: Ray, to: Ray, anchor: Ray, arc: Arc) {
  require optics.sees(from, anchor), optics.sees(to, anchor), swing(from, to) >= 0
  require not optics.misses(from, arc), optics.misses(to, arc)

  spec stop = optics.right_edge(arc.right.ray())
  claim rays.is_between(from, stop, to)

  spec end = arc.right.ray()
  misses_both_ends(optics, to, arc)
  prove every ray: Ray {
    if arc.surrounds(ray) and optics.sees(from, ray) {
      swing(from, stop) > 0 and swing(stop, to) >= 0
    }
  } by {
    gains_on_one_side(optics, from, to, anchor, ray)
    four_rays(arc.left.ray(), ray, anchor, end)
    edges(optics, from, anchor)
    edges(optics, from, ray)
    edges(optics, from, end)
    edges(optics, to, end)
    four_rays(optics.left_edge(from), ray, end, anchor)
    sees_up_to_edges(optics, to, anchor, end)
  }
}

// An actor who is in the frame stays whole until they touch either edge.
pub proof fn actor_limits_pan(optics: Lens, aim: Ray, arc: Arc) {
  require optics.shows(aim, arc)
  claim swing(optics.left_edge(arc.right.ray()), aim) >= 0
  claim swing(aim, optics.right_edge(arc.left.ray())) >= 0

  spec first = arc.near_left(optics.left_edge(aim))
  spec last = arc.near_right(optics.right_edge(aim))
  edges(optics, aim, first)
  edges(optics, aim, last)
  edges(optics, aim, arc.left.ray())
  edges(optics, aim, arc.right.ray())
}

// No pan gets past equipment without showing it or losing the anchor.
pub proof fn equipment_limits_pan(optics: Lens, aim: Ray, anchor: Ray, arc: Arc) {
  require optics.sees(aim, anchor), optics.misses(aim, arc)

  spec left_stop = optics.right_edge(arc.right.ray())
  spec right_stop = optics.left_edge(arc.left.ray())
  claim if optics.sees(left_stop, anchor) { swing(left_stop, aim) >= 0 }
  claim if optics.sees(right_stop, anchor) { swing(aim, right_stop) >= 0 }

  misses_both_ends(optics, aim, arc)
  edges(optics, anchor, left_stop)
  edges(optics, anchor, arc.right.ray())
  edges(optics, aim, arc.right.ray())
  sees_up_to_edges(optics, aim, anchor, arc.right.ray())

  edges(optics, anchor, right_stop)
  edges(optics, anchor, arc.left.ray())
  edges(optics, aim, arc.left.ray())
  sees_up_to_edges(optics, aim, anchor, arc.left.ray())
}

pub proof fn never_opposite(optics: Lens, one: Ray, other: Ray, anchor: Ray) {
  require optics.sees(one, anchor), optics.sees(other, anchor)
  claim if swing(one, other) == 0 { rays.is_same_way(one, other) }

  prove along(one, anchor) > 0 and along(other, anchor) > 0
  prove along(one, one) > 0
  prove along(one, other) * along(one, anchor) + swing(one, other) * swing(one, anchor)
    == along(one, one) * along(other, anchor)
}

// An actor who fits in the frame at all fits against its right edge.
pub proof fn fits_against_edge(optics: Lens, aim: Ray, arc: Arc) {
  require optics.shows(aim, arc)

  spec stop = optics.left_edge(arc.right.ray())
  claim optics.shows(stop, arc)

  spec end = arc.right.ray()
  actor_limits_pan(optics, aim, arc)
  prove every ray: Ray {
    if arc.surrounds(ray) { optics.sees(stop, ray) }
  } by {
    edges(optics, ray, end)
    sees_up_to_edges(optics, ray, aim, stop)
  }
}

pub proof fn clears_edge(optics: Lens, arc: Arc) {
  spec stop = optics.right_edge(arc.right.ray())
  claim optics.misses(stop, arc)

  prove every ray: Ray { not (arc.surrounds(ray) and optics.sees(stop, ray)) } by {
    edges(optics, ray, arc.right.ray())
    edges(optics, ray, stop)
  }
}

proof fn misses_both_ends(optics: Lens, aim: Ray, arc: Arc) {
  require optics.misses(aim, arc)
  claim not optics.sees(aim, arc.left.ray()) and not optics.sees(aim, arc.right.ray())

  spec first = arc.near_left(optics.right_edge(aim))
  spec last = arc.near_right(optics.left_edge(aim))
  edges(optics, aim, arc.left.ray())
  edges(optics, aim, arc.right.ray())
  sees_up_to_edges(optics, aim, arc.left.ray(), first)
  sees_up_to_edges(optics, aim, arc.right.ray(), last)
}

proof fn keeps_anchor(optics: Lens, first: Ray, middle: Ray, last: Ray, anchor: Ray) {
  require optics.sees(first, anchor), optics.sees(last, anchor)
  require swing(first, last) >= 0, rays.is_between(first, middle, last)
  claim optics.sees(middle, anchor)

  spec left = optics.left_edge(anchor)
  spec right = optics.right_edge(anchor)
  edges(optics, anchor, first)
  edges(optics, anchor, middle)
  edges(optics, anchor, last)
  if swing(first, middle) > 0 {
    five_rays(left, right, first, middle, last)
  } else {
    sees_straight_ahead(optics, first, middle)
    sees_straight_ahead(optics, first, first)
    edges(optics, first, middle)
    edges(optics, first, first)
    five_rays(left, right, first, middle, optics.left_edge(first))
  }
}

proof fn sees_straight_ahead(optics: Lens, aim: Ray, ray: Ray) {
  claim if rays.is_same_way(aim, ray) { optics.sees(aim, ray) and rays.is_same_way(aim, aim) }
}

// A pan to the right loses nothing that's right of the anchor, and gains nothing that's left of it.
proof fn gains_on_one_side(optics: Lens, from: Ray, to: Ray, anchor: Ray, ray: Ray) {
  require optics.sees(from, anchor), optics.sees(to, anchor), swing(from, to) >= 0
  claim if swing(anchor, ray) >= 0 and optics.sees(from, ray) { optics.sees(to, ray) }
  claim if swing(anchor, ray) <= 0 and optics.sees(to, ray) { optics.sees(from, ray) }

  edges(optics, from, to)
  edges(optics, from, anchor)
  edges(optics, from, ray)
  edges(optics, to, anchor)
  edges(optics, to, ray)
  four_rays(anchor, ray, optics.right_edge(from), optics.right_edge(to))
  four_rays(anchor, ray, optics.left_edge(from), optics.left_edge(to))
}

proof fn sees_up_to_edges(optics: Lens, aim: Ray, anchor: Ray, ray: Ray) {
  spec is_on_left = swing(optics.left_edge(aim), ray) > 0 and swing(ray, anchor) >= 0
  spec is_on_right = swing(anchor, ray) >= 0 and swing(ray, optics.right_edge(aim)) > 0
  claim if optics.sees(aim, anchor) and (is_on_left or is_on_right) { optics.sees(aim, ray) }

  edges(optics, aim, anchor)
  four_rays(optics.left_edge(aim), anchor, ray, optics.right_edge(aim))
}

// All the algebra that the rest need: both edges are the aim, turned by the same angle.
proof fn edges(optics: Lens, aim: Ray, other: Ray) {
  spec left = optics.left_edge(aim)
  spec right = optics.right_edge(aim)
  claim optics.sees(aim, other) == (swing(left, other) > 0 and swing(other, right) > 0)
  claim optics.sees(aim, other) == optics.sees(other, aim)
  claim if optics.sees(aim, other) { swing(left, right) > 0 }
  claim swing(left, other) == swing(aim, optics.right_edge(other))
  claim swing(right, other) == swing(aim, optics.left_edge(other))
  claim swing(left, optics.left_edge(other)).sign() == swing(aim, other).sign()
  claim swing(right, optics.right_edge(other)).sign() == swing(aim, other).sign()

  // Turning two rays alike only scales their swing.
  spec scale = 4 * optics.distance * optics.distance + optics.width * optics.width
  prove swing(right, optics.right_edge(other)) == scale * swing(aim, other)

  spec length_squared = aim.east * aim.east + aim.north * aim.north
  prove if optics.sees(aim, other) { length_squared > 0 }  // An aim of no length sees nothing.

  // So a frame is under half a turn, however wide the lens.
  prove swing(left, right) == 4 * optics.distance * optics.width * length_squared
}
