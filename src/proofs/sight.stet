// Lemmas about how a square looks from the camera.
part of sight

// The product has the sign that its factors give it, and is at least as large as the first.
spec fn is_stretched(length: Int, factor: Int) -> Bool {
  product = length * factor
  if length == 0 or factor == 0 {
    product == 0
  } else if (length > 0) == (factor > 0) {
    product >= length.abs()
  } else {
    product <= -length.abs()
  }
}

// These are the four products in `ahead` and `aside`.
proof fn products_stretch(camera: Point, ray: Ray, square: Point) {
  spec east = square.column - camera.column
  spec north = camera.row - square.row
  claim is_stretched(ray.east, east)
  claim is_stretched(ray.east, north)
  claim is_stretched(ray.north, east)
  claim is_stretched(ray.north, north)
}

// So a wall never cuts what shows of a stand in two.
proof fn looks_too_wide(camera: Point, near: Point, far: Point) {
  require camera != near, steps(camera, near) < steps(camera, far)

  spec left = outline(camera, near).left.ray()
  spec right = outline(camera, near).right.ray()
  claim not (enters(camera, left, far) and enters(camera, right, far))

  products_stretch(camera, left, far)
  products_stretch(camera, right, far)
}
