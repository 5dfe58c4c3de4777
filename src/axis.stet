// The line through two speakers, which a conversation's shots must not cross.
import ./angles { turn }
import ./floor { Actor, Point }

// It runs on past both speakers.
pub data Axis { from: Actor, to: Actor } where from.mark != to.mark

// The first speaker's left or right, as they face the second.
pub type Side = left | right

// Twice the area of the triangle that a point makes with the speakers, which is negative on the
// left.
pub spec fn Axis.area(self, point: Point) -> Int {
  @from.mark.column * (@to.mark.row - point.row)
    + @to.mark.column * (point.row - @from.mark.row)
    + point.column * (@from.mark.row - @to.mark.row)
}

// Returns none for a neutral point.
pub fn Axis.side_of(self, point: Point) -> Side? {
  claim (result is none) == (@area(point) == 0)
  claim (result is some(:left)) == (@area(point) < 0)

  offset = turn(@from.mark.toward(@to.mark), @from.mark.toward(point))
  if offset == 0 { none } else if offset < 0 { :left } else { :right }
}

pub fn Axis.label(self, point: Point) -> Str {
  claim (result == "neutral") == (@area(point) == 0)
  claim (result == "left") == (@area(point) < 0)
  claim (result == "right") == (@area(point) > 0)

  match @side_of(point) {
    none => "neutral"
    some(:left) => "left"
    some(:right) => "right"
  }
}

// The half of the floor that a conversation is shot from, with the line itself.
pub data Half { line: Axis, side: Side }

pub spec fn Half.holds(self, point: Point) -> Bool {
  if @side == :left { @line.area(point) <= 0 } else { @line.area(point) >= 0 }
}

pub fn Half.has(self, point: Point) -> Bool {
  claim result == @holds(point)

  side = @line.side_of(point)
  side is none or side == @side
}
