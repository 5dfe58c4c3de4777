// How wide the picture is at an actor's mark. That's seldom a rational number, so this works with
// its square, and whether a point has a shot's size never depends on rounding.
import ./floor { Point }
import ./hundredths { Hundredths }
import ./lens { Lens }

// The widths that a shot allows, in hundredths of a square.
pub data SizeRange { least: Hundredths, most: Hundredths } where least <= most

pub table SizeError | complaint: Str {
  malformed         | "isn't a size such as 1.5-3, of numbers from 0.01 to 1000 with two decimals at most"
  reversed          | "is backward: give the least width first"
}

pub fn parse_size(text: Str) -> SizeRange {
  (before, some(after)) = text.cut('-') else fail SizeError.malformed
  least = hundredths.parse(before) else fail SizeError.malformed
  most = hundredths.parse(after) else fail SizeError.malformed
  if least > most { fail SizeError.reversed }
  SizeRange { least, most }
}

pub data Picture { lens: Lens, camera: Point, mark: Point }

// This has the sign of the picture's width less `count / per_square` squares. The width is the
// lens's ratio times the distance to the mark.
spec fn Picture.excess_over(self, count: Int, per_square: Int) -> Int {
  across = per_square * @lens.width * (@mark.column - @camera.column)
  down = per_square * @lens.width * (@mark.row - @camera.row)
  limit = count * @lens.distance
  across * across + down * down - limit * limit.abs()
}

pub spec fn Picture.is_within(self, size: SizeRange) -> Bool {
  @excess_over(size.least, 100) >= 0 and @excess_over(size.most, 100) <= 0
}

pub fn Picture.is_narrower_than(self, limit: Hundredths) -> Bool {
  claim result == (@excess_over(limit, 100) < 0)

  (numerator, denominator) = @width_squared()
  100 * 100 * numerator < denominator * limit * limit
}

pub fn Picture.is_wider_than(self, limit: Hundredths) -> Bool {
  claim result == (@excess_over(limit, 100) > 0)

  (numerator, denominator) = @width_squared()
  100 * 100 * numerator > denominator * limit * limit
}

// The width to the nearest tenth of a square, with halves rounded up.
pub fn Picture.tenths(self) -> Int {
  claim @excess_over(2 * result - 1, 20) >= 0 and @excess_over(2 * result + 1, 20) < 0

  (numerator, denominator) = @width_squared()
  twentieths = Int(20 * 20 * numerator / denominator).isqrt()
  prove twentieths * twentieths * denominator <= 20 * 20 * numerator
  prove @excess_over(twentieths, 20) >= 0 and @excess_over(twentieths + 1, 20) < 0
  proof excess_falls(self, twentieths - 1, 20)
  (twentieths + 1) / 2
}

fn Picture.width_squared(self) -> (i128, i128) {
  to_mark = @camera.toward(@mark)
  range_squared = i128(to_mark.east) * to_mark.east + i128(to_mark.north) * to_mark.north
  (range_squared * @lens.width * @lens.width, i128(@lens.distance) * @lens.distance)
}

proof fn excess_falls(shown: Picture, count: Int, per_square: Int) {
  claim shown.excess_over(count + 1, per_square) <= shown.excess_over(count, per_square)
}
