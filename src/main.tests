// These tests run the real main on a simulated machine.
import random
import server/scenarios { CommandResult, run_command }
import ./command/harness { example, hallway, kitchen, whole_report, with_tool }
import ./random_scenes { random_directed_scene, random_scene }
import ./report_model

test "the report maps each shot, groups them, and names the one that can't be taken"
    with scenarios {
  expected = """
    Shot wide (A B): 2 positions
        1 2 3 4 5 6
      1 . o . o . *
      2 . A . B . #
      3 . . . . . .

    Conversation talk: keep to A's left, as A faces B

    Shot ann (A): 3 positions
        1 2 3 4 5 6
      1 o . o o . *
      2 : A : B : #
      3 . . x x . .

    Shot ben (B): 3 positions
        1 2 3 4 5 6
      1 . o o . o *
      2 : A : B : #
      3 . . . . x x

    Shot both (A B): 0 positions
        1 2 3 4 5 6
      1 . . . . . *
      2 : A : B : #
      3 . . . . . .

    Camera spots
        1 2 3 4 5 6
      1 . 1 . 2 . *
      2 . A . B . #
      3 . . . . . .

    Spot 1 at 2,1
      wide  -     aim 3 east, 10 south (pan 161.6° to 164.7°)
      ben   left  aim 11 east, 8 south (pan 124.7° to 127.8°)

    Spot 2 at 4,1
      ann  left  aim 2 west, 1 south (pan 232.2° to 251.5°)

    No position for: both
    """
  with_tool(() => { expect run_command("hallway") == whole_report(1, expected) })
}

// Plans a scene in which every shot works, and returns the report's lists of spots.
fn printed_spots(input: Str) -> Text {
  ran = run_command("-", input)
  expect ran.exit_code == 0
  ran.stdout.trim_end().split_text("\n\n").filter(part => part.starts_with("Spot ")).join("\n\n")
}

test "a spot whose shots can all be taken from later ones is dropped" with scenarios {
  input = """
    {kitchen}
    shot b85 36:85 B
    shot a135 36:135 A
    shot a200 36:200 A
    shot b210 36:210 B
    """
  expected = """
    Spot 1 at 13,2
      a135  -  aim 9 west, 2 south (pan 256.3° to 259.1°)
      a200  -  aim 4 west, 1 south (pan 254.9° to 256.7°)

    Spot 2 at 2,6
      b85   -  aim 4 east, 1 north (pan 68.1° to 80.5°)
      b210  -  aim 4 east, 1 north (pan 75.1° to 76.4°)
    """
  with_tool(() => { expect printed_spots(input) == expected })
}

test "a point across a shot's line can't stand in for a spot" with scenarios {
  input = """
    *.*....
    ..C.A..
    .....**
    .B.....
    ...*...
    conversation talk A B right
    shot a35 36:35 A
    shot b50 36:50 B
    shot b35 36:35 B
    shot b85 36:85 B
    shot b24 36:24 B
    """
  expected = """
    Spot 1 at 2,1
      b50  right  aim 1 west, 10 south (pan 181.4° to 188.4°)
      b35  right  aim 1 west, 5 south (pan 188.8° to 195.9°)
      b85  right  aim 1 south (pan 179.4° to 180.6°)

    Spot 2 at 3,3
      a35  right  aim 157 east, 125 north (no room to pan)
      b24  right  aim 1 west, 1 south (pan 214.7° to 235.3°)
    """
  with_tool(() => { expect printed_spots(input) == expected })
}

test "a side's spots are counted after the needless ones are dropped" with scenarios {
  input = """
    C*....B
    *......
    .....**
    A....*.
    ..*....
    conversation talk A B
    shot a135 36:135 A
    shot b24 36:24 B
    shot b85 36:85 B
    shot a18 36:18 A
    """
  expected = """
    Spot 1 at 6,2
      a135  right  aim 17 west, 7 south (pan 247.2° to 248.5°)
      b24   right  aim 1 east, 1 north (pan 34.7° to 55.3°)

    Spot 2 at 2,4
      b85  right  aim 18 east, 13 north (pan 53.6° to 54.8°)
      a18  right  aim 1 west (no room to pan)
    """
  with_tool(() => { expect printed_spots(input) == expected })
}

test "two conversations with the same speakers may keep to opposite sides" with scenarios {
  input = """
    {kitchen}
    conversation morning A B left
    shot ann 36:50 A
    conversation evening A B right
    shot ben 36:200 B
    """
  expected = """
    Spot 1 at 4,2
      ann  left  aim 5 east, 9 south (pan 148.9° to 154.7°)

    Spot 2 at 2,6
      ben  right  aim 4 east, 1 north (pan 74.9° to 76.7°)
    """
  with_tool(() => { expect printed_spots(input) == expected })
}

test "both speakers' faces are shot at the size that's asked for" with scenarios {
  input = """
    {kitchen}
    conversation breakfast A B
    shot master 36:18 A B
    shot ann 36:85 A:front size 1.5-3
    shot ben 36:85 B:front size 1.5-3
    shot two 36:24 B:front A:profile
    """
  expected = """
    Conversation breakfast: keep to A's right, as A faces B

    Shot master (A B): 11 positions
                          1 1 1 1 1
        1 2 3 4 5 6 7 8 9 0 1 2 3 4
      1 # # # # # # # # # # # # # #
      2 # * . . . . . . . . . . . #
      3 # . . . . . . . . . . . . #
      4 # : : : A : = = : B : : : #
      5 # . . o . . = = . . . . . #
      6 # . o o . . . . . . . . . #
      7 # * o o o . . . . . . . * #
      8 # . . o o o . . . . . . . #
      9 # # # # # o o # # # # # # #

    Shot ann (A:front): 1 position
                          1 1 1 1 1
        1 2 3 4 5 6 7 8 9 0 1 2 3 4
      1 # # # # # # # # # # # # # #
      2 # * . . . . . . . . . . . #
      3 # . . . . . . . x x . . . #
      4 # : : : A : = = n B : : : #
      5 # . . . . . = = . . . . . #
      6 # . . . . . . . . . . . . #
      7 # * . . . . . . . . . . * #
      8 # . . . . . . . . . . . . #
      9 # # # # # . . # # # # # # #

    Shot ben (B:front): 14 positions
                          1 1 1 1 1
        1 2 3 4 5 6 7 8 9 0 1 2 3 4
      1 # # # # # # # # # # # # # #
      2 # * . x . . . . . . . . . #
      3 # . . x x x . . . . . . . #
      4 # : : : A n = = : B : : : #
      5 # . . o o o = = . . . . . #
      6 # . . o o o o . . . . . . #
      7 # * . o o o o . . . . . * #
      8 # . . . o o . . . . . . . #
      9 # # # # # . . # # # # # # #

    Shot two (B:front A:profile): 8 positions
                          1 1 1 1 1
        1 2 3 4 5 6 7 8 9 0 1 2 3 4
      1 # # # # # # # # # # # # # #
      2 # * . . . . . . . . . . . #
      3 # . . . . . . . . . . . . #
      4 # : : : A : = = : B : : : #
      5 # . . o . . = = . . . . . #
      6 # . o o . . . . . . . . . #
      7 # * o o . . . . . . . . * #
      8 # . o o o . . . . . . . . #
      9 # # # # # . . # # # # # # #

    Camera spots
                          1 1 1 1 1
        1 2 3 4 5 6 7 8 9 0 1 2 3 4
      1 # # # # # # # # # # # # # #
      2 # * . . . . . . . . . . . #
      3 # . . . . . . . . . . . . #
      4 # . . . A . = = 2 B . . . #
      5 # . . . . . = = . . . . . #
      6 # . . . . . . . . . . . . #
      7 # * . 1 . . . . . . . . * #
      8 # . . . . . . . . . . . . #
      9 # # # # # . . # # # # # # #

    Spot 1 at 4,7
      master  right  aim 3 east, 4 north (pan 29.8° to 41.6°)
      ben     right  aim 2 east, 1 north (pan 57.1° to 69.4°), 2.8 squares wide
      two     right  aim 3 east, 4 north (pan 32.1° to 45.0°)

    Spot 2 at 9,4
      ann  neutral  aim 21 west, 1 south (pan 266.2° to 269.3°), 1.7 squares wide
    """
  with_tool(() => { expect run_command("-", input) == whole_report(0, expected) })
}

test "the example keeps its master on the same side as its singles" with scenarios {
  expected = """
    Conversation breakfast: keep to A's right, as A faces B

    Shot master (A B): 11 positions
                          1 1 1 1 1
        1 2 3 4 5 6 7 8 9 0 1 2 3 4
      1 # # # # # # # # # # # # # #
      2 # * . . . . . . . . . . . #
      3 # . . . . . . . . . . . . #
      4 # : : : A : = = : B : : : #
      5 # . . o . . = = . . . . . #
      6 # . o o . . . . . . . . . #
      7 # * o o o . . . . . . . * #
      8 # . . o o o . . . . . . . #
      9 # # # # # o o # # # # # # #

    Shot ann (A:front): 1 position
                          1 1 1 1 1
        1 2 3 4 5 6 7 8 9 0 1 2 3 4
      1 # # # # # # # # # # # # # #
      2 # * . . . . . . . . . . . #
      3 # . . . . . . . x x . . . #
      4 # : : : A : = = n B : : : #
      5 # . . . . . = = . . . . . #
      6 # . . . . . . . . . . . . #
      7 # * . . . . . . . . . . * #
      8 # . . . . . . . . . . . . #
      9 # # # # # . . # # # # # # #

    Shot ben (B:front): 14 positions
                          1 1 1 1 1
        1 2 3 4 5 6 7 8 9 0 1 2 3 4
      1 # # # # # # # # # # # # # #
      2 # * . x . . . . . . . . . #
      3 # . . x x x . . . . . . . #
      4 # : : : A n = = : B : : : #
      5 # . . o o o = = . . . . . #
      6 # . . o o o o . . . . . . #
      7 # * . o o o o . . . . . * #
      8 # . . . o o . . . . . . . #
      9 # # # # # . . # # # # # # #

    Camera spots
                          1 1 1 1 1
        1 2 3 4 5 6 7 8 9 0 1 2 3 4
      1 # # # # # # # # # # # # # #
      2 # * . . . . . . . . . . . #
      3 # . . . . . . . . . . . . #
      4 # . . . A . = = 2 B . . . #
      5 # . . 1 . . = = . . . . . #
      6 # . . . . . . . . . . . . #
      7 # * . . . . . . . . . . * #
      8 # . . . . . . . . . . . . #
      9 # # # # # . . # # # # # # #

    Spot 1 at 4,5
      master  right  aim 7 east, 6 north (pan 40.7° to 53.9°)
      ben     right  aim 5 east, 1 north (pan 73.7° to 86.7°), 2.6 squares wide

    Spot 2 at 9,4
      ann  neutral  aim 21 west, 1 south (pan 266.2° to 269.3°), 1.7 squares wide
    """
  with_tool(() => {
    expect run_command("-", input: example) == whole_report(0, expected)
  })
}

test "the example's shots, copied into any room, are all taken from one side" (seed: u64) {
  var rng = random.new(seed)
  room = random_scene(edit rng)
  script = example.lines().filter(line => not kitchen.lines().has(line)).join("\n")
  talk = random_scenes.Conversation { name: "any", first: 'A', second: 'B', side: none }
  sides = plan.make(scene.parse("{room.rows.join("\n")}\n{script}")).sections
    .flat_map(section => section.coverages.flat_map(found => found.setups))
    .map(setup => {
      room.side(talk, random_scenes.Square { column: setup.camera.column, row: setup.camera.row })
    })

  expect not (sides.has("left") and sides.has("right"))
}

const readme: [u8] = embed "../README.md"

// The indented paragraphs of one of README.md's sections, without their indentation.
fn samples(heading: Str) -> List<Text> {
  readme.utf8_lossy()
    .split_text("\n## ")
    .filter(section => section.starts_with(heading))[0]
    .split_text("\n\n")
    .filter(paragraph => paragraph.starts_with("    "))
    .map(paragraph => paragraph.lines().map(line => line[4..]).join("\n"))
}

test "README.md shows the example as it is, and reports as they're printed" with scenarios {
  input = example
  expect samples("Writing a scene").join("\n\n") == input.trim_end()
  with_tool(() => {
    printed = [
      run_command("-", input).stdout,
      run_command("-", input: "{input}shot tight 36:50 B:front size 1-1.5").stdout,
      "$ tmp/camera-spots examples/kitchen.scene --at 3,7\n{run_command("- --at 3,7", input).stdout}",
      run_command("-", input: input.replace("breakfast A B", "breakfast A B left")).stdout,
      run_command("- --degrees", input).stdout,
      run_command("- --degrees --at 2,4", input: "{kitchen}\nshot ann 36:35 A").stdout
        + run_command("- --degrees --at 3,7", input: "{kitchen}\nshot ben 36:200 B").stdout
          .trim_prefix("From 3,7\n"),
    ]
    for sample in samples("Reading the report") {
      expect printed.any(text => text.contains("{sample}\n"))
    }
  })
}

test "each view has its part of the floor, which turns with the actor" with scenarios {
  input = """
    ......=
    .......
    .......
    ...A...
    .......
    .......
    ......=
    face A north
    shot front 2 A:front
    shot profile 2 A:profile
    shot back 2 A:back size 4-6
    face A southwest
    shot corner 2 A:front
    face A 7,7
    shot sofa 2 A:front size 5-8
    """
  expected = """
    Shot front (A:front): 14 positions
        1 2 3 4 5 6 7
      1 o o o o o o =
      2 . o o o o o .
      3 . . o o o . .
      4 . . . A . . .
      5 . . . . . . .
      6 . . . . . . .
      7 . . . . . . =

    Shot profile (A:profile): 28 positions
        1 2 3 4 5 6 7
      1 o . . . . . =
      2 o o . . . o o
      3 o o o . o o o
      4 o o o A o o o
      5 o o o . o o o
      6 o o . . . o o
      7 o . . . . . =

    Shot back (A:back): 6 positions
        1 2 3 4 5 6 7
      1 . . . . . . =
      2 . . . . . . .
      3 . . . . . . .
      4 . . . A . . .
      5 . . . . . . .
      6 . o o o o o .
      7 . . . o . . =

    Shot corner (A:front): 15 positions
        1 2 3 4 5 6 7
      1 . . . . . . =
      2 . . . . . . .
      3 . . . . . . .
      4 o o o A . . .
      5 o o o o . . .
      6 o o o o . . .
      7 o o o o . . =

    Shot sofa (A:front): 7 positions
        1 2 3 4 5 6 7
      1 . . . . . . =
      2 . . . . . . .
      3 . . . . . . .
      4 . . . A . . o
      5 . . . . . . o
      6 . . . . . o o
      7 . . . o o o =

    Camera spots
        1 2 3 4 5 6 7
      1 2 . . . . . =
      2 . . . . . . .
      3 . . . . . . .
      4 . . . A . . .
      5 . . . . . . .
      6 . . . . . . .
      7 . . . 1 . . =

    Spot 1 at 4,7
      back    -  aim 1 north (pan 326.4° to 33.6°), 6.0 squares wide
      corner  -  aim 1 north (pan 326.4° to 33.6°)
      sofa    -  aim 1 north (pan 326.4° to 33.6°), 6.0 squares wide

    Spot 2 at 1,1
      front    -  aim 1 east, 1 south (pan 99.5° to 170.5°)
      profile  -  aim 1 east, 1 south (pan 99.5° to 170.5°)
    """
  with_tool(() => { expect run_command("-", input) == whole_report(0, expected) })
}

test "turning a speaker changes neither the line nor its sides" with scenarios {
  input = """
    .........
    .........
    ..A...B..
    .........
    .........
    .........
    conversation window A B
    shot ben 36:50 B:front
    face A north
    shot ann 36:35 A:front size 2-2.5
    """
  expected = """
    Conversation window: keep to A's left, as A faces B

    Shot ben (B:front): 11 positions
        1 2 3 4 5 6 7 8 9
      1 o o o o o . . . .
      2 . o o o o . . . .
      3 : : A n n : B : :
      4 . x x x x . . . .
      5 x x x x x . . . .
      6 x x x x . . . . .

    Shot ann (A:front): 3 positions
        1 2 3 4 5 6 7 8 9
      1 . o o o . . . . .
      2 . . . . . . . . .
      3 : : A : : : B : :
      4 . . . . . . . . .
      5 . . . . . . . . .
      6 . . . . . . . . .

    Camera spots
        1 2 3 4 5 6 7 8 9
      1 . 1 . . . . . . .
      2 . . . . . . . . .
      3 . . A . . . B . .
      4 . . . . . . . . .
      5 . . . . . . . . .
      6 . . . . . . . . .

    Spot 1 at 2,1
      ben  left  aim 3 east, 1 south (pan 99.3° to 125.0°)
      ann  left  aim 1 east, 2 south (pan 141.5° to 162.2°), 2.3 squares wide
    """
  with_tool(() => { expect run_command("-", input) == whole_report(0, expected) })
}

const close_ups =
  "A..\n..B\nface A 3,1\nface B west\nshot a 2 A:front size 1.5-4\nshot b 2 B:back A size 1-9"

test "a damaged scene is refused or planned, and never panics" (position: u16, new_byte: u8?) {
  var input = copy each(hallway, close_ups).bytes
  index = Int(position) % input.size
  if new_byte is some(byte) { input[index] = byte } else { input.truncate(index) }
  given = scene.parse(input.utf8_lossy()) catch _ { return }
  expect report.whole(given.room, plan.make(given), :squares).contains("Shot ")
}

test "a random scene's report, --at and exit code agree with the ray caster" (seed: u64)
    with scenarios {
  var rng = random.new(seed)
  given = random_scene(edit rng)
  check_against_model(given, edit rng)
}

test "they also agree when actors turn, and shots ask for views and sizes" (seed: u64)
    with scenarios {
  var rng = random.new(seed)
  given = random_directed_scene(edit rng)
  check_against_model(given, edit rng)
}

fn check_against_model(given: random_scenes.Scene, edit rng: random.Rng) {
  with_tool(() => {
    whole = run_command("-", input: given.written())
    expect whole.stderr == ""
    expect whole.exit_code == report_model.check_report(given, whole.stdout)
    check_in_degrees(given, "-", whole)

    var free = given.squares('.')
    rng.shuffle(edit free)
    for camera in free.first_items(8) {
      command = "- --at {camera.column},{camera.row}"
      ran = run_command(command, input: given.written())
      expect ran.stderr == "" and ran.exit_code == whole.exit_code
      report_model.check_point(given, camera, ran.stdout, whole.stdout)
      check_in_degrees(given, command, ran)
    }
  })
}

fn check_in_degrees(given: random_scenes.Scene, command: Str, in_squares: CommandResult) {
  expect run_command("{command} --degrees", input: given.written())
    == CommandResult { ..in_squares, stdout: report_model.in_degrees(given, in_squares.stdout) }
}
