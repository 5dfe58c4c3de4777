// How --degrees words an aim, and that it changes nothing else.
import server/scenarios { run_command }
import ./harness { example, kitchen, printed, refusal, with_tool }

// The example with its master moved above the conversation, where it's kept to no side.
const master_apart: Text = example.replace(
  "conversation breakfast A B\n  shot master 36:18 A B",
  "shot master 36:18 A B\nconversation breakfast A B",
)

// The report without --degrees, as far as its lists of spots.
fn printed_maps(input: Str) -> Text { run_command("-", input).stdout.cut_text("Spot 1 at").0 }

// Plans a scene in which every shot works, and returns the shots' lines for one point.
fn aims_in_degrees(input: Str, point: Str) -> List<Text> {
  ran = run_command("--degrees - --at {point}", input)
  lines = ran.stdout.lines()
  expect ran.exit_code == 0 and lines[0] == "From {point}"
  lines[1..].map(line => "{line}")
}

test "--degrees gives each spot's aims as bearings, and leaves the rest of the report alone"
    with scenarios {
  spot_lists = """
    Spot 1 at 4,5
      master  -      aim 49° (pan 40.7° to 53.9°)
      ben     right  aim 79° (pan 73.7° to 86.7°), 2.6 squares wide

    Spot 2 at 9,4
      ann  neutral  aim 267° (pan 266.2° to 269.3°), 1.7 squares wide
    """
  shortfall = """
    No position for: tight
      tight without its views: 1 position
      tight without its size: 20 positions
    """
  with_tight = "{master_apart}shot tight 36:50 B:front size 1-1.5"
  with_tool(() => {
    expect run_command("- --degrees", input: master_apart)
      == printed(0, "{printed_maps(master_apart)}{spot_lists}")
    expect run_command("--degrees -", input: with_tight)
      == printed(1, "{printed_maps(with_tight)}{spot_lists}\n\n{shortfall}")
  })
}

test "--degrees changes just the aims that --at gives" with scenarios {
  in_degrees = """
    From 3,7
      master  -      aim 41° (pan 39.9° to 41.9°)
      ann     right  no: not A's front
      ben     right  no: too far
    """
  in_squares = """
    From 4,5
      master  -      aim 7 east, 6 north (pan 40.7° to 53.9°)
      ann     right  no: the lens is too narrow
      ben     right  aim 5 east, 1 north (pan 73.7° to 86.7°), 2.6 squares wide
    """
  with_tool(() => {
    for command in ["- --at 3,7 --degrees", "--at 3,7 --degrees -", "--degrees --at 3,7 -"] {
      expect run_command(command, input: master_apart) == printed(0, in_degrees)
    }

    expect run_command("- --at 4,5", input: master_apart) == printed(0, in_squares)
    expect run_command("- --degrees --at 1,1", input: master_apart)
      == refusal("1,1 isn't a free point of the floor")
  })
}

test "degrees run clockwise from north, with no padding, and 360 is 0" with scenarios {
  cross = """
    ...A...
    .......
    .......
    D.....B
    .......
    .......
    ...C...
    shot n 36:50 A
    shot e 36:50 B
    shot s 36:50 C
    shot w 36:50 D
    shot nw 36:10 D A
    """
  hall = "A......\n.......\n.......\n.....B.\n" + ".......\n".repeat(9) + "shot two 36:58 A B"
  with_tool(() => {
    expect aims_in_degrees(cross, "4,4") == [
      "  n   -  aim 0° (pan 351.6° to 8.4°)",
      "  e   -  aim 90° (pan 81.6° to 98.4°)",
      "  s   -  aim 180° (pan 171.6° to 188.4°)",
      "  w   -  aim 270° (pan 261.6° to 278.4°)",
      "  nw  -  aim 315° (pan 310.4° to 319.6°)",
    ]
    expect aims_in_degrees(hall, "4,13") == ["  two  -  aim 0° (pan 359.2° to 0.3°)"]
  })
}

// The first two aims are 74.48 and 66.57 degrees.
test "an aim isn't rounded to a degree that would spoil the shot" with scenarios {
  with_tool(() => {
    expect aims_in_degrees("{kitchen}\nshot ann 36:35 A", "2,4")
      == ["  ann  -  aim 75° (pan 74.1° to 75.0°)"]
    expect aims_in_degrees("{kitchen}\nshot ben 36:200 B", "3,7")
      == ["  ben  -  aim 30 east, 13 north (pan 66.5° to 66.8°)"]
    expect aims_in_degrees("{kitchen}\nshot ben 36:200 B\nshot loose 36:135 B", "3,7") == [
      "  ben    -  aim 30 east, 13 north (pan 66.5° to 66.8°)",
      "  loose  -  aim 67° (pan 64.0° to 69.2°)",
    ]
    expect aims_in_degrees("A.\nshot ann 2 A", "2,1") == ["  ann  -  aim 270° (no room to pan)"]
  })
}

test "--degrees is in the help, and takes no value" with scenarios {
  with_tool(() => {
    expect run_command("--help").stdout.contains("--degrees")
    expect run_command("hallway --degrees=5").exit_code == 2
  })
}
