// A lens, and the frame that it sees when it's aimed.
import ./angles { Aim, Arc, Vector }
import ./hundredths { Hundredths }
import ./rays { Ray }

// The picture is `width` across at `distance` from the camera.
pub data Lens { width: Hundredths, distance: Hundredths }

// A lone number above 4 is most likely in millimeters, and a plan for it as a ratio would be false.
pub spec fn is_focal_length(text: Str) -> Bool {
  not text.has(':') and hundredths.Written.read(text) is some(number) and number.units > 400
}

pub table RatioError | complaint: Str {
  malformed          | "isn't a ratio such as 36:50, of numbers from 0.01 to 1000 with two decimals at most"
  focal_length       | "alone is too wide for a ratio: give the sensor's width and the focal length, as in 36:50"
}

const widest_lone_number: Hundredths = 400

// Reads a ratio such as "36:50" or "24.89:35". A lone number up to 4, such as "0.72", is a ratio
// to 1.
pub fn parse(text: Str) -> Lens {
  (before, after) = text.cut(':')
  width = hundredths.parse(before) else fail RatioError.malformed
  if after is none and width > widest_lone_number { fail RatioError.focal_length }
  Lens { width, distance: hundredths.parse(after else "1") else fail RatioError.malformed }
}

// Whether a ray is in the picture: it strays from the aim by less than half the picture's width.
pub spec fn Lens.sees(self, aim: Ray, ray: Ray) -> Bool {
  opaque
  ahead = aim.east * ray.east + aim.north * ray.north
  aside = aim.north * ray.east - aim.east * ray.north
  -@width * ahead < 2 * @distance * aside < @width * ahead
}

// All of the arc is in the picture.
pub spec fn Lens.shows(self, aim: Ray, arc: Arc) -> Bool {
  every ray: Ray {
    if arc.surrounds(ray) { @sees(aim, ray) }
  }
}

// None of the arc is in the picture.
pub spec fn Lens.misses(self, aim: Ray, arc: Arc) -> Bool {
  every ray: Ray { not (arc.surrounds(ray) and @sees(aim, ray)) }
}

pub spec fn Lens.left_edge(self, aim: Ray) -> Ray { rotated(aim, 2 * @distance, -@width) }
pub spec fn Lens.right_edge(self, aim: Ray) -> Ray { rotated(aim, 2 * @distance, @width) }

// The direction that goes `aside` to the ray's right for each `ahead` along it.
spec fn rotated(ray: Ray, ahead: Int, aside: Int) -> Ray {
  opaque
  Ray { east: ahead * ray.east + aside * ray.north, north: ahead * ray.north - aside * ray.east }
}

pub fn Lens.frame(self, aim: Aim) -> Arc {
  claim every ray: Ray { result.surrounds(ray) == @sees(aim.ray(), ray) }

  Arc { left: @half_frame_left_of(aim), right: @half_frame_right_of(aim) }
}

// Half a frame's angle has a rational tangent, so turning by it only lengthens the vector.
pub fn Lens.half_frame_right_of(self, ray: Vector) -> Vector {
  claim result.ray() == @right_edge(ray.ray())

  Vector {
    east: 2 * @distance * ray.east + @width * ray.north,
    north: 2 * @distance * ray.north - @width * ray.east,
  }
}

pub fn Lens.half_frame_left_of(self, ray: Vector) -> Vector {
  claim result.ray() == @left_edge(ray.ray())

  Vector {
    east: 2 * @distance * ray.east - @width * ray.north,
    north: 2 * @distance * ray.north + @width * ray.east,
  }
}
