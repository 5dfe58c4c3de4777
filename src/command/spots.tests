// Which spots the report lists, and which shots go to each.
import server/scenarios { run_command }
import ./harness { kitchen, with_tool }

// Plans a scene in which every shot works, and returns the report's lists of spots.
fn printed_spots(input: Str) -> Text {
  ran = run_command("-", input)
  expect ran.exit_code == 0
  ran.stdout.trim_end().split_text("\n\n").filter(part => part.starts_with("Spot ")).join("\n\n")
}

test "a spot whose shots can all be taken from later ones is dropped" with scenarios {
  input = """
    {kitchen}
    shot b85 36:85 B
    shot a135 36:135 A
    shot a200 36:200 A
    shot b210 36:210 B
    """
  expected = """
    Spot 1 at 13,2
      a135  -  aim 9 west, 2 south (pan 256.3° to 259.1°)
      a200  -  aim 4 west, 1 south (pan 254.9° to 256.7°)

    Spot 2 at 2,6
      b85   -  aim 4 east, 1 north (pan 68.1° to 80.5°)
      b210  -  aim 4 east, 1 north (pan 75.1° to 76.4°)
    """
  with_tool(() => { expect printed_spots(input) == expected })
}

test "a point across a shot's line can't stand in for a spot" with scenarios {
  input = """
    *.*....
    ..C.A..
    .....**
    .B.....
    ...*...
    conversation talk A B right
    shot a35 36:35 A
    shot b50 36:50 B
    shot b35 36:35 B
    shot b85 36:85 B
    shot b24 36:24 B
    """
  expected = """
    Spot 1 at 2,1
      b50  right  aim 1 west, 10 south (pan 181.4° to 188.4°)
      b35  right  aim 1 west, 5 south (pan 188.8° to 195.9°)
      b85  right  aim 1 south (pan 179.4° to 180.6°)

    Spot 2 at 3,3
      a35  right  aim 157 east, 125 north (no room to pan)
      b24  right  aim 1 west, 1 south (pan 214.7° to 235.3°)
    """
  with_tool(() => { expect printed_spots(input) == expected })
}

test "a side's spots are counted after the needless ones are dropped" with scenarios {
  input = """
    C*....B
    *......
    .....**
    A....*.
    ..*....
    conversation talk A B
    shot a135 36:135 A
    shot b24 36:24 B
    shot b85 36:85 B
    shot a18 36:18 A
    """
  expected = """
    Spot 1 at 6,2
      a135  right  aim 17 west, 7 south (pan 247.2° to 248.5°)
      b24   right  aim 1 east, 1 north (pan 34.7° to 55.3°)

    Spot 2 at 2,4
      b85  right  aim 18 east, 13 north (pan 53.6° to 54.8°)
      a18  right  aim 1 west (no room to pan)
    """
  with_tool(() => { expect printed_spots(input) == expected })
}

test "two conversations with the same speakers may keep to opposite sides" with scenarios {
  input = """
    {kitchen}
    conversation morning A B left
    shot ann 36:50 A
    conversation evening A B right
    shot ben 36:200 B
    """
  expected = """
    Spot 1 at 4,2
      ann  left  aim 5 east, 9 south (pan 148.9° to 154.7°)

    Spot 2 at 2,6
      ben  right  aim 4 east, 1 north (pan 74.9° to 76.7°)
    """
  with_tool(() => { expect printed_spots(input) == expected })
}
