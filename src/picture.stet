// How wide the picture is at an actor's mark. That's seldom a rational number, so this works with
// its square, and whether a point has a shot's size never depends on rounding.
import ./floor { Point }
import ./lens { Lens, Term }

// The widths that a shot allows, in hundredths of a square.
pub data SizeRange { least: Term, most: Term } where least <= most

pub table SizeError | complaint: Str {
  malformed         | "isn't a size such as 1.5-3, of numbers from 0.01 to 1000 with two decimals at most"
  reversed          | "is backward: give the least width first"
}

pub fn parse_size(text: Str) -> SizeRange {
  (before, some(after)) = text.cut('-') else fail SizeError.malformed
  least = lens.read_term(before) else fail SizeError.malformed
  most = lens.read_term(after) else fail SizeError.malformed
  if least > most { fail SizeError.reversed }
  SizeRange { least, most }
}

pub data Picture { lens: Lens, camera: Point, mark: Point }

pub fn Picture.is_narrower_than(self, hundredths: Term) -> Bool {
  (numerator, denominator) = @width_squared()
  100 * 100 * numerator < denominator * hundredths * hundredths
}

pub fn Picture.is_wider_than(self, hundredths: Term) -> Bool {
  (numerator, denominator) = @width_squared()
  100 * 100 * numerator > denominator * hundredths * hundredths
}

// The width to the nearest tenth of a square, with halves rounded up.
pub fn Picture.tenths(self) -> Int {
  (numerator, denominator) = @width_squared()
  twentieths = Int(20 * 20 * numerator / denominator).isqrt()
  (twentieths + 1) / 2
}

fn Picture.width_squared(self) -> (i128, i128) {
  to_mark = @camera.toward(@mark)
  range_squared = i128(to_mark.east) * to_mark.east + i128(to_mark.north) * to_mark.north
  (range_squared * @lens.width * @lens.width, i128(@lens.distance) * @lens.distance)
}
