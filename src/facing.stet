// The way that an actor faces, and whether the camera sees their front, profile or back.
import ./angles { Vector, turn }
import ./floor { Actor, Point }

pub type Facing = Vector where it.east != 0 or it.north != 0

pub table Direction | facing: Facing {
  north             | Vector { east: 0, north: 1 }
  northeast         | Vector { east: 1, north: 1 }
  east              | Vector { east: 1, north: 0 }
  southeast         | Vector { east: 1, north: -1 }
  south             | Vector { east: 0, north: -1 }
  southwest         | Vector { east: -1, north: -1 }
  west              | Vector { east: -1, north: 0 }
  northwest         | Vector { east: -1, north: 1 }
}

pub type Aspect = front | profile | back

// The view that a shot asks for of one actor, who faces this way for that shot.
pub data ActorView { actor: Actor, facing: Facing, aspect: Aspect }

pub fn ActorView.is_seen_from(self, camera: Point) -> Bool {
  to_camera = @actor.mark.toward(camera)
  ahead = i128(@facing.east) * to_camera.east + i128(@facing.north) * to_camera.north
  aside = turn(@facing, to_camera).abs()
  match @aspect {
    :front => ahead >= aside
    :profile => ahead.abs() <= aside
    :back => -ahead >= aside
  }
}
