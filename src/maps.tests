import ./helpers { at, floor_of }
import ./plan
import ./reader

// From column 5, B covers some or all of A.
test "a conversation's map marks both sides and the line" {
  given = reader.parse(".....\n.A.B.\n.....\nconversation c A B right\nshot a 2:1 A")
  section = plan.make(given).sections[0]
  expect of_positions(given.room, section.coverages[0], section.staging?.half.line) == """
        1 2 3 4 5
      1 x x x x .
      2 n A n B :
      3 o o o o .
    """
}

test "columns and spots past 9 stay lined up" {
  chosen = List.filled_by(10, index => Spot { camera: at(index + 2, 1), placements: [] })
  expect of_spots(floor_of(["#.........."]), chosen) == """
                                    1  1
         1  2  3  4  5  6  7  8  9  0  1
      1  #  1  2  3  4  5  6  7  8  9 10
    """
}
