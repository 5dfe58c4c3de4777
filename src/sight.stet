// What can be seen from one point of the floor, in any direction. Walls, stands and actors fill
// their squares, and the camera is at the center of its own.
part proofs/sight

import ./angles { Arc, Vector }
import ./floor { Floor, Point }
import ./rays { Ray, swing }

// A ray from the camera passes through the inside of a square.
pub spec fn enters(camera: Point, ray: Ray, square: Point) -> Bool {
  ahead(camera, ray, square) > 0 and 2 * aside(camera, ray, square) < breadth(ray)
}

// The same, or it grazes a corner.
spec fn meets(camera: Point, ray: Ray, square: Point) -> Bool {
  ahead(camera, ray, square) > 0 and 2 * aside(camera, ray, square) <= breadth(ray)
}

// How far a square's center is along a ray. This and the next two are scaled by the ray's length.
spec fn ahead(camera: Point, ray: Ray, square: Point) -> Int {
  ray.east * (square.column - camera.column) + ray.north * (camera.row - square.row)
}

// How far a square's center is to one side of a ray.
spec fn aside(camera: Point, ray: Ray, square: Point) -> Int {
  (ray.north * (square.column - camera.column) - ray.east * (camera.row - square.row)).abs()
}

// How broad a square is, measured across a ray.
spec fn breadth(ray: Ray) -> Int { ray.east.abs() + ray.north.abs() }

// A ray meets `square` before it gets to `target`. It crosses one grid line after another, so it
// comes to squares in the order of their steps from the camera.
spec fn blocks(square: Point, camera: Point, ray: Ray, target: Point) -> Bool {
  meets(camera, ray, square) and steps(camera, square) < steps(camera, target)
}

spec fn steps(from: Point, to: Point) -> Int {
  (to.column - from.column).abs() + (to.row - from.row).abs()
}

// No wall, stand or other actor is in front of any part of the actor on this mark.
pub spec fn is_unobstructed(room: Floor, camera: Point, mark: Point) -> Bool {
  (every wall in room.walls { stays_clear(wall, camera, mark) })
    and (every stand in room.stands { stays_clear(stand, camera, mark) })
    and (every actor in room.actors { stays_clear(actor.mark, camera, mark) })
}

spec fn stays_clear(square: Point, camera: Point, mark: Point) -> Bool {
  every ray: Ray {
    not (enters(camera, ray, mark) and blocks(square, camera, ray, mark))
  }
}

// The ray gets to the stand with no wall in the way.
pub spec fn reveals(walls: [Point], camera: Point, ray: Ray, stand: Point) -> Bool {
  enters(camera, ray, stand) and every wall in walls { not blocks(wall, camera, ray, stand) }
}

// All that can be seen from one point. It doesn't depend on the lens, so it's worked out once for
// all the shots.
pub type Vantage {
  pub readonly room: read Floor,
  pub readonly camera: Point,
  pub readonly clear_marks: List<Point>,
  pub readonly equipment: List<Arc>,
}
  claim @room.free.has(@camera)
  claim every mark in @clear_marks { is_unobstructed(@room, @camera, mark) }
  claim every stand in @room.stands {
    every ray: Ray {
      if reveals(@room.walls, @camera, ray, stand) {
        any arc in @equipment { arc.surrounds(ray) }
      }
    }
  }

  // It's no more cautious than it has to be, which would lose positions.
  claim every actor in @room.actors {
    if is_unobstructed(@room, @camera, actor.mark) { @clear_marks.has(actor.mark) }
  }
  claim every arc in @equipment {
    any stand in @room.stands { is_exposed(@room.walls, @camera, stand, arc) }
  }

// Every ray in the arc gets to the stand.
pub spec fn is_exposed(walls: [Point], camera: Point, stand: Point, arc: Arc) -> Bool {
  every ray: Ray {
    if arc.surrounds(ray) { reveals(walls, camera, ray, stand) }
  }
}

pub fn Vantage.new(room: Floor, camera: Point) -> Vantage {
  proved require room.free.has(camera)
  claim result.room == room and result.camera == camera

  marks = room.actors.map(actor => actor.mark)
  Vantage {
    room,
    camera,
    clear_marks: marks.filter(mark => is_in_the_clear(room, camera, mark)),
    equipment: room.stands.filter_map(stand => exposed_part(room.walls, camera, stand)),
  }
}

// A floor, with the vantage from each of its free points.
pub type Location { pub readonly room: read Floor, pub readonly vantages: List<Vantage> }
  claim every vantage in @vantages { vantage.room == @room }
  claim @vantages.map(vantage => vantage.camera) == @room.free

pub fn Location.new(room: Floor) -> Location {
  claim result.room == room

  Location { room, vantages: room.free.map(camera => Vantage(room, camera)) }
}

fn is_in_the_clear(room: Floor, camera: Point, mark: Point) -> Bool {
  claim result == is_unobstructed(room, camera, mark)

  not room.walls.any(wall => obstructs(wall, camera, mark))
    and not room.stands.any(stand => obstructs(stand, camera, mark))
    and not room.actors.any(actor => obstructs(actor.mark, camera, mark))
}

fn obstructs(square: Point, camera: Point, mark: Point) -> Bool {
  claim result == not stays_clear(square, camera, mark)

  is_nearer(square, camera, mark) and outline(camera, mark).overlaps(outline(camera, square))
}

// The part of a stand that no wall hides. That's never in two pieces, since a wall's square looks
// too wide to fit within the outline of one that's behind it.
fn exposed_part(walls: [Point], camera: Point, stand: Point) -> Arc? {
  claim every ray: Ray {
    if reveals(walls, camera, ray, stand) { result is some(part) and part.surrounds(ray) }
  }

  claim if result is some(part) { is_exposed(walls, camera, stand, part) }

  var exposed = outline(camera, stand)
  for index, wall in walls {
    invariant is_exposed(walls[..index], camera, stand, exposed)
    invariant every ray: Ray {
      if reveals(walls, camera, ray, stand) { exposed.surrounds(ray) }
    }

    if is_nearer(wall, camera, stand) {
      cover = outline(camera, wall)
      proof looks_too_wide(camera, wall, stand)
      exposed = try exposed.trimmed(cover)
    }
  }

  exposed
}

fn is_nearer(square: Point, camera: Point, target: Point) -> Bool {
  claim result == (steps(camera, square) < steps(camera, target))

  near = camera.toward(square)
  far = camera.toward(target)
  near.east.abs() + near.north.abs() < far.east.abs() + far.north.abs()
}

// The directions in which the camera sees a square, from its leftmost corner to its rightmost.
pub fn outline(camera: Point, square: Point) -> Arc {
  require camera != square
  claim every ray: Ray { result.surrounds(ray) == enters(camera, ray, square) } by {
    products_stretch(camera, ray, square)
    unfold swing(result.left.ray(), ray)
  }

  claim every ray: Ray {
    if breadth(ray) > 0 { result.covers(ray) == meets(camera, ray, square) }
  } by {
    products_stretch(camera, ray, square)
  }

  center = camera.toward(square)
  east = center.east.sign()
  north = center.north.sign()

  // A square in the camera's row or column shows one face, and any other shows a diagonal.
  if east == 0 {
    Arc { left: corner(center, -north, -north), right: corner(center, north, -north) }
  } else if north == 0 {
    Arc { left: corner(center, -east, east), right: corner(center, -east, -east) }
  } else {
    Arc { left: corner(center, -north, east), right: corner(center, north, -east) }
  }
}

// The direction of the corner that's half a square east and north of `center`, or with -1, west and
// south.
fn corner(center: Vector, east: Int, north: Int) -> Vector {
  Vector { east: 2 * center.east + east, north: 2 * center.north + north }
}
