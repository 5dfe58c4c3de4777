// Which scenes the command accepts, and how it refuses the others.
import server/scenarios { run_command, write_file }
import ./harness { kitchen, printed, refusal, whole_report, with_tool }

test "a scene may come from standard input, and exits with 0 if every shot works" with scenarios {
  with_tool(() => {
    ran = run_command("-", input: "A.B\nconversation talk A B\nshot ann 2:1 A")
    expect ran.exit_code == 0
    expect ran.stdout.ends_with("Spot 1 at 2,1\n  ann  neutral  aim 1 west (no room to pan)\n")
  })
}

test "a file may have a byte-order mark, CR LF, tabs and comments" with scenarios {
  lines: List<Str> = [
    "\u{feff}// The hall",
    "*#...... // a lamp behind the door",
    "##..A...",
    "// the bench",
    "....=...",
    "......B.",
    "........",
    "",
    "conversation talk A B",
    "\tshot  two 36:24 A B // the master",
    "\tshot ann 36:50 A:front",
  ]
  expected = """
    Conversation talk: keep to A's right, as A faces B

    Shot two (A B): 10 positions
        1 2 3 4 5 6 7 8
      1 * # . : . . . x
      2 # # o . A . . .
      3 . o o . = : . .
      4 o o o . . . B .
      5 o o o o . . . :

    Shot ann (A:front): 4 positions
        1 2 3 4 5 6 7 8
      1 * # . : . . . .
      2 # # . . A . x x
      3 . . . . = : x x
      4 . . . . o o B .
      5 . . . . o o . :

    Camera spots
        1 2 3 4 5 6 7 8
      1 * # . . . . . .
      2 # # . . A . . .
      3 . . . . = . . .
      4 . . . . . . B .
      5 1 . . . 2 . . .

    Spot 1 at 1,5
      two  right  aim 2 east, 1 north (pan 48.8° to 81.8°)

    Spot 2 at 5,5
      ann  right  aim 1 north (pan 351.6° to 8.4°)
    """
  with_tool(() => {
    write_file("scenes/hall.scene", lines.join("\r\n"))
    expect run_command("scenes/hall.scene") == whole_report(0, expected)
  })
}

test "a scene that can't be read is refused" with scenarios {
  with_tool(() => {
    write_file("binary", [0xff])
    expect run_command("binary") == refusal("the scene isn't UTF-8")
    expect run_command("x") == refusal("\"x\": no such file or folder")
    expect run_command("-", input: "A.\nshot ben 1 B")
      == refusal("line 2: there's no actor 'B' on the floor plan")
  })
}

test "a focal length alone is refused, and isn't taken for a ratio" with scenarios {
  advice =
    "alone is too wide for a ratio: give the sensor's width and the focal length, as in 36:50"
  with_tool(() => {
    expect run_command("-", input: "{kitchen}\nshot ann 50 A\n")
      == refusal("line 10: '50' {advice}")
    expect run_command("-", input: ".......\n..A.B..\n.......\nshot wide 4.01 A\n")
      == refusal("line 4: '4.01' {advice}")
  })
}

test "a lone number up to 4 is a ratio, and so is 50:1" with scenarios {
  input = ".......\n..A.B..\n.......\nshot wide 4 A\nshot normal 0.72 A\nshot odd 50:1 A\n"
  expected = """
    From 3,3
      wide    -  aim 1 north (pan 341.6° to 18.4°)
      normal  -  no: the lens is too narrow
      odd     -  aim 1 north (pan 317.3° to 42.7°)
    """
  with_tool(() => {
    expect run_command("- --at 3,3", input) == printed(0, expected)
  })
}

test "a shot with a capital, straight after the floor, isn't taken for a row" with scenarios {
  with_tool(() => {
    expect run_command("-", input: "{kitchen}\nShot ann 36:50 A\n")
      == refusal("line 10: expected 'shot', 'conversation' or 'face'")
  })
}

test "two floor plans aren't joined into one" with scenarios {
  message = "a blank line above this row ended the floor plan"
  two_rooms = "A....\n.....\n\n// upstairs\n.....\n.....\n.....\nshot a 36:135 A\n"
  with_tool(() => {
    expect run_command("-", input: two_rooms) == refusal("line 5: {message}")
    expect run_command("-", input: "A....\r\n \t\r\n.....\r\nshot a 36:50 A\r\n")
      == refusal("line 3: {message}")
  })
}

test "a row of the floor isn't lost in the comment above it" with scenarios {
  with_tool(() => {
    expect run_command("- --at 1,1", input: "...A // door\r..=*\nshot ann 2 A\n")
      == refusal("line 1: a line has to end with LF or CR LF")
  })
}

test "an actor can't face their own mark" with scenarios {
  with_tool(() => {
    expect run_command("-", input: ".......\n.A.B...\n.......\nface A 2,2\nshot ann 36:50 A\n")
      == refusal("line 4: A can't face their own mark")
  })
}

test "a view needs a facing from a line above it" with scenarios {
  input = ".......\n.A.B.C.\n.......\nconversation talk A B\nshot cat 36:50 C:front\nface C west\n"
  with_tool(() => {
    expect run_command("-", input)
      == refusal("line 5: C has no facing: put a face line above this shot")
  })
}

test "a conversation can't undo a face line that no shot has used" with scenarios {
  advice = "face line: put that line below the conversation's"
  both_speakers = """
    .......
    .A.B.C.
    .......
    conversation one A C
    shot cat 36:50 C
    face A south
    face B north
    face C north

    // later
    conversation two B A
    shot ben 36:50 B
    """
  with_tool(() => {
    input = "{kitchen}\nface A north\nconversation one A B\nshot ann 36:85 A:front\n"
    expect run_command("-", input) == refusal("line 11: this would undo A's {advice}")
    expect run_command("-", input: both_speakers)
      == refusal("line 11: this would undo B's {advice}")
  })
}

test "a face line may go above a conversation if it agrees, was used or is for someone else"
    with scenarios {
  room =
    "\n// one room\n\n.........\n.A..B..C.\n  // the rug\n.........\n.........\n.........\n \n\n"
  script = """
    face A north
    face A east
    face B 1,2
    face C south
    conversation one A B right
    shot ann 36:50 A:front
    shot cat 36:50 C:front
    face A south
    shot ben 36:50 B

    conversation two A B right
    shot again 36:50 A:front
    """
  expected = """
    From 6,5
      ann    right  aim 3 west, 2 north (pan 295.3° to 318.8°)
      cat    right  aim 2 east, 3 north (pan 25.3° to 42.9°)
      ben    right  aim 1 west, 3 north (pan 332.1° to 348.8°)
      again  right  aim 3 west, 2 north (pan 295.3° to 318.8°)
    """
  with_tool(() => {
    expect run_command("- --at 6,5", input: room + script) == printed(0, expected)
  })
}
