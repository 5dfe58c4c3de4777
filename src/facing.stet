// The way that an actor faces, and whether the camera sees their front, profile or back.
import ./angles { Vector, turn }
import ./floor { Actor, Point }
import ./rays { Ray, along }

pub type Facing = Vector where it.east != 0 or it.north != 0

pub table Direction | facing: Facing {
  north             | Vector { east: 0, north: 1 }
  northeast         | Vector { east: 1, north: 1 }
  east              | Vector { east: 1, north: 0 }
  southeast         | Vector { east: 1, north: -1 }
  south             | Vector { east: 0, north: -1 }
  southwest         | Vector { east: -1, north: -1 }
  west              | Vector { east: -1, north: 0 }
  northwest         | Vector { east: -1, north: 1 }
}

pub type Aspect = front | profile | back

// The view that a shot asks for of one actor, who faces this way for that shot.
pub data ActorView { actor: Actor, facing: Facing, aspect: Aspect }

spec fn ActorView.ray_to(self, camera: Point) -> Ray {
  Ray { east: camera.column - @actor.mark.column, north: @actor.mark.row - camera.row }
}

// The angle from the facing to the camera is in the aspect's range. This goes by the angle's
// cosine, whose square is a half at 45 and 135 degrees, and less between them.
pub spec fn ActorView.holds_at(self, camera: Point) -> Bool {
  (forward, to_camera) = (@facing.ray(), @ray_to(camera))
  ahead = along(forward, to_camera)
  lengths_squared = along(forward, forward) * along(to_camera, to_camera)
  match @aspect {
    :front => ahead >= 0 and 2 * ahead * ahead >= lengths_squared
    :profile => 2 * ahead * ahead <= lengths_squared
    :back => ahead <= 0 and 2 * ahead * ahead >= lengths_squared
  }
}

pub fn ActorView.is_seen_from(self, camera: Point) -> Bool {
  claim result == @holds_at(camera)

  // A shot of the face is never set up behind the actor, or level with their shoulders.
  claim if result and @aspect == :front and camera != @actor.mark {
    along(@facing.ray(), @ray_to(camera)) > 0
  }

  to_camera = @actor.mark.toward(camera)
  ahead = i128(@facing.east) * to_camera.east + i128(@facing.north) * to_camera.north
  aside = turn(@facing, to_camera).abs()
  proof rays.pythagoras(@facing.ray(), @ray_to(camera))
  proof squares_keep_order(ahead, turn(@facing, to_camera))
  match @aspect {
    :front => ahead >= aside
    :profile => ahead.abs() <= aside
    :back => -ahead >= aside
  }
}

proof fn squares_keep_order(one: Int, other: Int) {
  claim (one.abs() <= other.abs()) == (one * one <= other * other)
  claim (one.abs() >= other.abs()) == (one * one >= other * other)
}
