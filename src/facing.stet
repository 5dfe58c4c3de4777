// The way that an actor faces.
import ./angles { Vector }

pub type Facing = Vector where it.east != 0 or it.north != 0

pub table Direction | facing: Facing {
  north             | Vector { east: 0, north: 1 }
  northeast         | Vector { east: 1, north: 1 }
  east              | Vector { east: 1, north: 0 }
  southeast         | Vector { east: 1, north: -1 }
  south             | Vector { east: 0, north: -1 }
  southwest         | Vector { east: -1, north: -1 }
  west              | Vector { east: -1, north: 0 }
  northwest         | Vector { east: -1, north: 1 }
}
