// Seeks the aim for one shot from one point.
part proofs/shots

import ./angles { Aim, Arc, Vector, degrees_between }
import ./facing { ActorView }
import ./floor { Actor, Floor, Point }
import ./lens { Lens }
import ./picture { Picture, SizeRange }
import ./rays { Ray, swing }
import ./sight { Vantage }

pub data Shot {
  name: Text,
  lens: Lens,
  actors: List<Actor>,
  views: List<ActorView> = [],  // for those of the actors who have one, in the same order
  size: SizeRange? = none,
} where not actors.is_empty()

// A shot's size is measured at its first actor.
pub fn Shot.picture_from(self, camera: Point) -> Picture {
  Picture { lens: @lens, camera, mark: @actors[0].mark }
}

// The camera can pan from `leftmost` to `rightmost` without spoiling the shot.
pub data Setup { camera: Point, aim: Vector, leftmost: Vector, rightmost: Vector }

pub fn Setup.pan_degrees(self) -> F64 { degrees_between(@leftmost, @rightmost) }

// If a point has several faults, this gives the first of them.
pub type Outcome =
  | usable(Setup)
  | obstructed(Actor)
  | too_tight
  | shows_equipment
  | lacks_view(ActorView)
  | too_close
  | too_far

// Each required actor is wholly in the picture and unobstructed, and no equipment is in it.
pub spec fn Shot.works(self, room: Floor, camera: Point, aim: Ray) -> Bool {
  (every actor in @actors {
    sight.is_unobstructed(room, camera, actor.mark) and frames(@lens, camera, aim, actor.mark)
  }) and every stand in room.stands { leaves_out(@lens, room.walls, camera, aim, stand) }
}

// The point has each view and the size that the shot asks for.
pub spec fn Shot.is_suited_to(self, camera: Point) -> Bool {
  opaque
  (every asked in @views { asked.holds_at(camera) })
    and if @size is some(size) {
      Picture { lens: @lens, camera, mark: @actors[0].mark }.is_within(size)
    } else {
      true
    }
}

// The setup has the shot's views and size, its aim works, and its pan runs clockwise through just
// the aims that work.
pub spec fn Shot.is_served_by(self, room: Floor, setup: Setup) -> Bool {
  (first, last) = (setup.leftmost.ray(), setup.rightmost.ray())
  @is_suited_to(setup.camera)
    and @works(room, setup.camera, setup.aim.ray())
    and @works(room, setup.camera, first)
    and @works(room, setup.camera, last)
    and swing(first, last) >= 0
    and every aim: Ray {
      rays.is_between(first, aim, last) == @works(room, setup.camera, aim)
    }
}

pub spec fn Shot.is_cast_from(self, room: Floor) -> Bool {
  every actor in @actors { room.actors.has(actor) }
}

spec fn frames(optics: Lens, camera: Point, aim: Ray, mark: Point) -> Bool {
  every ray: Ray {
    if sight.enters(camera, ray, mark) { optics.sees(aim, ray) }
  }
}

spec fn leaves_out(optics: Lens, walls: [Point], camera: Point, aim: Ray, stand: Point) -> Bool {
  every ray: Ray {
    not (optics.sees(aim, ray) and sight.reveals(walls, camera, ray, stand))
  }
}

pub fn Shot.seek(self, vantage: Vantage) -> Outcome {
  claim if result is :usable(setup) {
    setup.camera == vantage.camera and @is_served_by(vantage.room, setup)
  }

  // It only gives up if the point lacks a view or the size, or no aim at all would work.
  claim every aim: Ray {
    if @is_cast_from(vantage.room)
        and @is_suited_to(vantage.camera)
        and @works(vantage.room, vantage.camera, aim) {
      result is :usable(_)
    }
  }

  if @actors.first_where(actor => not vantage.clear_marks.has(actor.mark)) is some(hidden) {
    return :obstructed(hidden)
  }

  wanted = @actors.map(actor => sight.outline(vantage.camera, actor.mark))
  framing = Framing { lens: @lens, wanted, unwanted: vantage.equipment }
  prove every aim: Ray {
    framing.fits(aim) == @works(vantage.room, vantage.camera, aim)
  } by {
    fitting_is_working(self, vantage, framing, aim)
  }

  leftmost = framing.leftmost_aim() else {
    actors_alone = Framing { lens: @lens, wanted, unwanted: [] }
    return if actors_alone.leftmost_aim() is none { :too_tight } else { :shows_equipment }
  }

  if @views.first_where(asked => not asked.is_seen_from(vantage.camera)) is some(missed) {
    return :lacks_view(missed)
  }

  if @size is some(size) {
    shown = @picture_from(vantage.camera)
    if shown.is_narrower_than(size.least) { return :too_close }
    if shown.is_wider_than(size.most) { return :too_far }
  }

  rightmost = framing.rightmost_aim() else panic("a range of aims has two ends")
  proof pan_is_exact(framing, leftmost.ray(), rightmost.ray())
  :usable(Setup {
    camera: vantage.camera,
    aim: framing.central_aim(leftmost, rightmost),
    leftmost,
    rightmost,
  })
}

// What has to be in the frame, and what has to be out of it.
data Framing { lens: Lens, wanted: [Arc], unwanted: [Arc] }

spec fn Framing.fits(self, aim: Ray) -> Bool {
  (every arc in @wanted { @lens.shows(aim, arc) })
    and every arc in @unwanted { @lens.misses(aim, arc) }
}

fn Framing.allows(self, aim: Aim) -> Bool {
  claim result == @fits(aim.ray())

  frame = @lens.frame(aim)
  @wanted.all(arc => frame.contains(arc)) and not @unwanted.any(arc => frame.overlaps(arc))
}

// A pan to the left has to stop when an actor gets to the frame's right edge, or equipment to its
// left edge. So if any aim works, one of those does.
fn Framing.leftmost_aim(self) -> Aim? {
  proved require @wanted.size > 0
  claim if result is some(aim) { @fits(aim.ray()) and @is_left_stop(aim.ray()) }
  claim every aim: Ray {
    if @fits(aim) { result is not none }
  } by {
    prove @fits(@panned_left(aim))
  }

  stops = @wanted.map(arc => @lens.half_frame_left_of(arc.right))
    + @unwanted.map(arc => @lens.half_frame_right_of(arc.right))
  stops.first_where(aim => @allows(aim))
}

fn Framing.rightmost_aim(self) -> Aim? {
  claim if result is some(aim) { @fits(aim.ray()) and @is_right_stop(aim.ray()) }

  stops = @wanted.map(arc => @lens.half_frame_right_of(arc.left))
    + @unwanted.map(arc => @lens.half_frame_left_of(arc.left))
  stops.first_where(aim => @allows(aim))
}

// Aims this long are close enough together for any range that's a fifth of a degree or more.
const longest_central_aim = 1000

// A short aim in the middle third of the range, which a crew can count out in squares.
fn Framing.central_aim(self, leftmost: Aim, rightmost: Aim) -> Aim {
  claim result == leftmost or @fits(result.ray())

  spread = degrees_between(leftmost, rightmost)
  middle = leftmost.bearing() + spread / 2.0
  for squares in 1..=longest_central_aim {
    aim = angles.nearest_aim(middle, squares)
    is_central = spread / 3.0 <= degrees_between(leftmost, aim) <= spread * 2.0 / 3.0
    if is_central and @allows(aim) { return aim }
  }

  leftmost
}
