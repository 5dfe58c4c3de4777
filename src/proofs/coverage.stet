// Why dividing a shot's positions by the line gives just those on each side of it.
part of coverage

proof fn line_divides(room: Floor, shot: Shot, half: Half) {
  spec anywhere = positions(room, shot, none)
  claim positions(room, shot, half) == anywhere.filter(point => half.holds(point))
  claim positions_across(room, shot, half) == anywhere.filter(point => not half.holds(point))

  filters_combine(
    room.free,
    point => is_position(room, shot, point) and is_allowed(none, point),
    point => half.holds(point),
  )
  filters_combine(
    room.free,
    point => is_position(room, shot, point) and is_allowed(none, point),
    point => not half.holds(point),
  )
}

proof fn filters_combine(points: [Point], first: fn(Point) -> Bool, second: fn(Point) -> Bool) {
  claim points.filter(first).filter(second)
    == points.filter(point => first(point) and second(point))

  if points.size > 0 { filters_combine(points[..points.size - 1], first, second) }
}
