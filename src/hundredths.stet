// The numbers in a scene's ratios and sizes, which have two decimals at most.

pub type Written = Decimal(2)

// One side of a lens's ratio, or one end of a size. The limit keeps the exact geometry within an
// Int, for sight lines of up to 90 million squares.
pub type Hundredths = Int where 1 <= it <= 100_000

pub fn parse(text: Str) -> Hundredths? {
  number = try Written.read(text)
  Hundredths.of(number.units)
}
