// Why trying only the aims at which a pan has to stop misses nothing, and gives the whole pan.
part of shots

import ./panning

spec fn Framing.is_left_stop(self, aim: Ray) -> Bool {
  (any arc in @wanted { aim == @lens.left_edge(arc.right.ray()) })
    or any arc in @unwanted { aim == @lens.right_edge(arc.right.ray()) }
}

spec fn Framing.is_right_stop(self, aim: Ray) -> Bool {
  (any arc in @wanted { aim == @lens.right_edge(arc.left.ray()) })
    or any arc in @unwanted { aim == @lens.left_edge(arc.left.ray()) }
}

// Everything between two stops that fit fits too, and nothing beyond them does.
proof fn pan_is_exact(framing: Framing, first: Ray, last: Ray) {
  require framing.wanted.size > 0
  require framing.fits(first), framing.is_left_stop(first)
  require framing.fits(last), framing.is_right_stop(last)
  claim swing(first, last) >= 0
  claim every aim: Ray { rays.is_between(first, aim, last) == framing.fits(aim) }

  spec anchor = framing.wanted[0].near_left(first)
  prove framing.wanted[0].surrounds(anchor)  // So every aim that fits sees it.

  // Nothing beyond the stops fits.
  prove every aim: Ray {
    if framing.fits(aim) { rays.is_between(first, aim, last) }
  } by {
    stays_between_stops(framing, first, aim, last, anchor)  // All three aims see the anchor.
  }

  prove every aim: Ray {
    if rays.is_between(first, aim, last) { framing.fits(aim) }
  } by {
    panning.pans_smoothly(framing.lens, first, aim, last, anchor)
  }
}

proof fn stays_between_stops(framing: Framing, first: Ray, aim: Ray, last: Ray, anchor: Ray) {
  spec optics = framing.lens

  require framing.is_left_stop(first), framing.fits(aim), framing.is_right_stop(last)
  require optics.sees(first, anchor), optics.sees(aim, anchor), optics.sees(last, anchor)

  claim rays.is_between(first, aim, last)

  prove every arc in framing.wanted {
    swing(optics.left_edge(arc.right.ray()), aim) >= 0
      and swing(aim, optics.right_edge(arc.left.ray())) >= 0
  } by {
    panning.actor_limits_pan(optics, aim, arc)
  }

  prove every arc in framing.unwanted {
    (first != optics.right_edge(arc.right.ray()) or swing(first, aim) >= 0)
      and (last != optics.left_edge(arc.left.ray()) or swing(aim, last) >= 0)
  } by {
    panning.equipment_limits_pan(optics, aim, anchor, arc)
  }

  panning.never_opposite(optics, first, aim, anchor)
}

// Where a pan to the left from an aim that fits comes to a stop. This starts as far left as the
// first actor allows, and comes back toward `aim` for each arc that needs it to.
spec fn Framing.panned_left(self, aim: Ray) -> Ray {
  opaque

  require @wanted.size > 0, @fits(aim)
  claim @fits(result) and @is_left_stop(result)

  anchor = @wanted[0].near_left(aim)
  prove @wanted[0].surrounds(anchor)
  panning.actor_limits_pan(@lens, aim, @wanted[0])
  panning.fits_against_edge(@lens, aim, @wanted[0])
  var stop = @lens.left_edge(@wanted[0].right.ray())
  for index, arc in @wanted {
    invariant @is_left_stop(stop) and @lens.sees(stop, anchor) and swing(stop, aim) >= 0
    invariant every done in @wanted[..index] { @lens.shows(stop, done) }

    if not @lens.shows(stop, arc) {
      next = @lens.left_edge(arc.right.ray())
      panning.actor_comes_in(@lens, stop, aim, anchor, arc)
      panning.pans_smoothly(@lens, stop, next, aim, anchor)
      panning.fits_against_edge(@lens, aim, arc)
      stop = next
    }
  }

  for index, arc in @unwanted {
    invariant @is_left_stop(stop) and @lens.sees(stop, anchor) and swing(stop, aim) >= 0
    invariant every done in @wanted { @lens.shows(stop, done) }
    invariant every done in @unwanted[..index] { @lens.misses(stop, done) }

    if not @lens.misses(stop, arc) {
      next = @lens.right_edge(arc.right.ray())
      panning.equipment_goes_out(@lens, stop, aim, anchor, arc)
      panning.pans_smoothly(@lens, stop, next, aim, anchor)
      panning.clears_edge(@lens, arc)
      stop = next
    }
  }

  stop
}

proof fn fitting_is_working(shot: Shot, vantage: Vantage, framing: Framing, aim: Ray) {
  require framing.lens == shot.lens, framing.unwanted == vantage.equipment
  require framing.wanted.size == shot.actors.size
  require every index, actor in shot.actors {
    vantage.clear_marks.has(actor.mark) and every ray: Ray {
      framing.wanted[index].surrounds(ray) == sight.enters(vantage.camera, ray, actor.mark)
    }
  }

  claim framing.fits(aim) == shot.works(vantage.room, vantage.camera, aim)

  prove every index, actor in shot.actors {
    shot.lens.shows(aim, framing.wanted[index])
      == frames(shot.lens, vantage.camera, aim, actor.mark)
  }
}
