// These tests run the real main on a simulated machine.
import random
import server/scenarios { CommandResult, run_command }
import ./command/harness { example, hallway, kitchen, refusal, with_tool }
import ./random_scenes { random_directed_scene, random_scene }
import ./report_model

test "the report maps each shot, groups them, and names the one that can't be taken"
    with scenarios {
  expected = """
    o usable   n neutral and usable   : neutral but not usable   x across the line
    # wall     = furniture            * equipment                North is up.

    Shot wide (A B): 2 positions
        1 2 3 4 5 6
      1 . o . o . *
      2 . A . B . #
      3 . . . . . .

    Conversation talk: keep to A's left, as A faces B

    Shot ann (A): 3 positions
        1 2 3 4 5 6
      1 o . o o . *
      2 : A : B : #
      3 . . x x . .

    Shot ben (B): 3 positions
        1 2 3 4 5 6
      1 . o o . o *
      2 : A : B : #
      3 . . . . x x

    Shot both (A B): 0 positions
        1 2 3 4 5 6
      1 . . . . . *
      2 : A : B : #
      3 . . . . . .

    Camera spots
        1 2 3 4 5 6
      1 . 1 . 2 . *
      2 . A . B . #
      3 . . . . . .

    Spot 1 at 2,1
      wide  -     aim 3 east, 10 south (pan 161.6° to 164.7°)
      ben   left  aim 11 east, 8 south (pan 124.7° to 127.8°)

    Spot 2 at 4,1
      ann  left  aim 2 west, 1 south (pan 232.2° to 251.5°)

    No position for: both
    """
  with_tool(() => {
    expect run_command("hallway") == CommandResult { exit_code: 1, stdout: "{expected}\n" }
  })
}

test "a floor with nowhere to stand has no spots" with scenarios {
  with_tool(() => {
    ran = run_command("-", input: "A\nshot ann 2:1 A")
    expect ran.exit_code == 1 and ran.stdout.ends_with("  1 A\n\nNo position for: ann\n")
  })
}

// Plans a scene in which every shot works, and returns the report's lists of spots.
fn printed_spots(input: Str) -> Text {
  ran = run_command("-", input)
  expect ran.exit_code == 0
  ran.stdout.trim_end().split_text("\n\n").filter(part => part.starts_with("Spot ")).join("\n\n")
}

test "a spot whose shots can all be taken from later ones is dropped" with scenarios {
  input = """
    {kitchen}
    shot b85 36:85 B
    shot a135 36:135 A
    shot a200 36:200 A
    shot b210 36:210 B
    """
  expected = """
    Spot 1 at 13,2
      a135  -  aim 9 west, 2 south (pan 256.3° to 259.1°)
      a200  -  aim 4 west, 1 south (pan 254.9° to 256.7°)

    Spot 2 at 2,6
      b85   -  aim 4 east, 1 north (pan 68.1° to 80.5°)
      b210  -  aim 4 east, 1 north (pan 75.1° to 76.4°)
    """
  with_tool(() => { expect printed_spots(input) == expected })
}

test "a point across a shot's line can't stand in for a spot" with scenarios {
  input = """
    *.*....
    ..C.A..
    .....**
    .B.....
    ...*...
    conversation talk A B right
    shot a35 36:35 A
    shot b50 36:50 B
    shot b35 36:35 B
    shot b85 36:85 B
    shot b24 36:24 B
    """
  expected = """
    Spot 1 at 2,1
      b50  right  aim 1 west, 10 south (pan 181.4° to 188.4°)
      b35  right  aim 1 west, 5 south (pan 188.8° to 195.9°)
      b85  right  aim 1 south (pan 179.4° to 180.6°)

    Spot 2 at 3,3
      a35  right  aim 157 east, 125 north (no room to pan)
      b24  right  aim 1 west, 1 south (pan 214.7° to 235.3°)
    """
  with_tool(() => { expect printed_spots(input) == expected })
}

test "a side's spots are counted after the needless ones are dropped" with scenarios {
  input = """
    C*....B
    *......
    .....**
    A....*.
    ..*....
    conversation talk A B
    shot a135 36:135 A
    shot b24 36:24 B
    shot b85 36:85 B
    shot a18 36:18 A
    """
  expected = """
    Spot 1 at 6,2
      a135  right  aim 17 west, 7 south (pan 247.2° to 248.5°)
      b24   right  aim 1 east, 1 north (pan 34.7° to 55.3°)

    Spot 2 at 2,4
      b85  right  aim 18 east, 13 north (pan 53.6° to 54.8°)
      a18  right  aim 1 west (no room to pan)
    """
  with_tool(() => { expect printed_spots(input) == expected })
}

test "two conversations with the same speakers may keep to opposite sides" with scenarios {
  input = """
    {kitchen}
    conversation morning A B left
    shot ann 36:50 A
    conversation evening A B right
    shot ben 36:200 B
    """
  expected = """
    Spot 1 at 4,2
      ann  left  aim 5 east, 9 south (pan 148.9° to 154.7°)

    Spot 2 at 2,6
      ben  right  aim 4 east, 1 north (pan 74.9° to 76.7°)
    """
  with_tool(() => { expect printed_spots(input) == expected })
}

test "both speakers' faces are shot at the size that's asked for" with scenarios {
  input = """
    {kitchen}
    conversation breakfast A B
    shot master 36:18 A B
    shot ann 36:85 A:front size 1.5-3
    shot ben 36:85 B:front size 1.5-3
    shot two 36:24 B:front A:profile
    """
  expected = """
    o usable   n neutral and usable   : neutral but not usable   x across the line
    # wall     = furniture            * equipment                North is up.

    Conversation breakfast: keep to A's right, as A faces B

    Shot master (A B): 11 positions
                          1 1 1 1 1
        1 2 3 4 5 6 7 8 9 0 1 2 3 4
      1 # # # # # # # # # # # # # #
      2 # * . . . . . . . . . . . #
      3 # . . . . . . . . . . . . #
      4 # : : : A : = = : B : : : #
      5 # . . o . . = = . . . . . #
      6 # . o o . . . . . . . . . #
      7 # * o o o . . . . . . . * #
      8 # . . o o o . . . . . . . #
      9 # # # # # o o # # # # # # #

    Shot ann (A:front): 1 position
                          1 1 1 1 1
        1 2 3 4 5 6 7 8 9 0 1 2 3 4
      1 # # # # # # # # # # # # # #
      2 # * . . . . . . . . . . . #
      3 # . . . . . . . x x . . . #
      4 # : : : A : = = n B : : : #
      5 # . . . . . = = . . . . . #
      6 # . . . . . . . . . . . . #
      7 # * . . . . . . . . . . * #
      8 # . . . . . . . . . . . . #
      9 # # # # # . . # # # # # # #

    Shot ben (B:front): 14 positions
                          1 1 1 1 1
        1 2 3 4 5 6 7 8 9 0 1 2 3 4
      1 # # # # # # # # # # # # # #
      2 # * . x . . . . . . . . . #
      3 # . . x x x . . . . . . . #
      4 # : : : A n = = : B : : : #
      5 # . . o o o = = . . . . . #
      6 # . . o o o o . . . . . . #
      7 # * . o o o o . . . . . * #
      8 # . . . o o . . . . . . . #
      9 # # # # # . . # # # # # # #

    Shot two (B:front A:profile): 8 positions
                          1 1 1 1 1
        1 2 3 4 5 6 7 8 9 0 1 2 3 4
      1 # # # # # # # # # # # # # #
      2 # * . . . . . . . . . . . #
      3 # . . . . . . . . . . . . #
      4 # : : : A : = = : B : : : #
      5 # . . o . . = = . . . . . #
      6 # . o o . . . . . . . . . #
      7 # * o o . . . . . . . . * #
      8 # . o o o . . . . . . . . #
      9 # # # # # . . # # # # # # #

    Camera spots
                          1 1 1 1 1
        1 2 3 4 5 6 7 8 9 0 1 2 3 4
      1 # # # # # # # # # # # # # #
      2 # * . . . . . . . . . . . #
      3 # . . . . . . . . . . . . #
      4 # . . . A . = = 2 B . . . #
      5 # . . . . . = = . . . . . #
      6 # . . . . . . . . . . . . #
      7 # * . 1 . . . . . . . . * #
      8 # . . . . . . . . . . . . #
      9 # # # # # . . # # # # # # #

    Spot 1 at 4,7
      master  right  aim 3 east, 4 north (pan 29.8° to 41.6°)
      ben     right  aim 2 east, 1 north (pan 57.1° to 69.4°), 2.8 squares wide
      two     right  aim 3 east, 4 north (pan 32.1° to 45.0°)

    Spot 2 at 9,4
      ann  neutral  aim 21 west, 1 south (pan 266.2° to 269.3°), 1.7 squares wide
    """
  with_tool(() => {
    expect run_command("-", input) == CommandResult { exit_code: 0, stdout: "{expected}\n" }
  })
}

test "the example keeps its master on the same side as its singles" with scenarios {
  expected = """
    o usable   n neutral and usable   : neutral but not usable   x across the line
    # wall     = furniture            * equipment                North is up.

    Conversation breakfast: keep to A's right, as A faces B

    Shot master (A B): 11 positions
                          1 1 1 1 1
        1 2 3 4 5 6 7 8 9 0 1 2 3 4
      1 # # # # # # # # # # # # # #
      2 # * . . . . . . . . . . . #
      3 # . . . . . . . . . . . . #
      4 # : : : A : = = : B : : : #
      5 # . . o . . = = . . . . . #
      6 # . o o . . . . . . . . . #
      7 # * o o o . . . . . . . * #
      8 # . . o o o . . . . . . . #
      9 # # # # # o o # # # # # # #

    Shot ann (A:front): 1 position
                          1 1 1 1 1
        1 2 3 4 5 6 7 8 9 0 1 2 3 4
      1 # # # # # # # # # # # # # #
      2 # * . . . . . . . . . . . #
      3 # . . . . . . . x x . . . #
      4 # : : : A : = = n B : : : #
      5 # . . . . . = = . . . . . #
      6 # . . . . . . . . . . . . #
      7 # * . . . . . . . . . . * #
      8 # . . . . . . . . . . . . #
      9 # # # # # . . # # # # # # #

    Shot ben (B:front): 14 positions
                          1 1 1 1 1
        1 2 3 4 5 6 7 8 9 0 1 2 3 4
      1 # # # # # # # # # # # # # #
      2 # * . x . . . . . . . . . #
      3 # . . x x x . . . . . . . #
      4 # : : : A n = = : B : : : #
      5 # . . o o o = = . . . . . #
      6 # . . o o o o . . . . . . #
      7 # * . o o o o . . . . . * #
      8 # . . . o o . . . . . . . #
      9 # # # # # . . # # # # # # #

    Camera spots
                          1 1 1 1 1
        1 2 3 4 5 6 7 8 9 0 1 2 3 4
      1 # # # # # # # # # # # # # #
      2 # * . . . . . . . . . . . #
      3 # . . . . . . . . . . . . #
      4 # . . . A . = = 2 B . . . #
      5 # . . 1 . . = = . . . . . #
      6 # . . . . . . . . . . . . #
      7 # * . . . . . . . . . . * #
      8 # . . . . . . . . . . . . #
      9 # # # # # . . # # # # # # #

    Spot 1 at 4,5
      master  right  aim 7 east, 6 north (pan 40.7° to 53.9°)
      ben     right  aim 5 east, 1 north (pan 73.7° to 86.7°), 2.6 squares wide

    Spot 2 at 9,4
      ann  neutral  aim 21 west, 1 south (pan 266.2° to 269.3°), 1.7 squares wide
    """
  with_tool(() => {
    expect run_command("-", input: example)
      == CommandResult { exit_code: 0, stdout: "{expected}\n" }
  })
}

test "the example's shots, copied into any room, are all taken from one side" (seed: u64) {
  var rng = random.new(seed)
  room = random_scene(edit rng)
  script = example.lines().filter(line => not kitchen.lines().has(line)).join("\n")
  talk = random_scenes.Conversation { name: "any", first: 'A', second: 'B', side: none }
  sides = plan.make(scene.parse("{room.rows.join("\n")}\n{script}")).sections
    .flat_map(section => section.coverages.flat_map(found => found.setups))
    .map(setup => {
      room.side(talk, random_scenes.Square { column: setup.camera.column, row: setup.camera.row })
    })

  expect not (sides.has("left") and sides.has("right"))
}

const readme: [u8] = embed "../README.md"

// The indented paragraphs of one of README.md's sections, without their indentation.
fn samples(heading: Str) -> List<Text> {
  readme.utf8_lossy()
    .split_text("\n## ")
    .filter(section => section.starts_with(heading))[0]
    .split_text("\n\n")
    .filter(paragraph => paragraph.starts_with("    "))
    .map(paragraph => paragraph.lines().map(line => line[4..]).join("\n"))
}

test "README.md shows the example as it is, and reports as they're printed" with scenarios {
  input = example
  expect samples("Writing a scene").join("\n\n") == input.trim_end()
  with_tool(() => {
    printed = [
      run_command("-", input).stdout,
      run_command("-", input: "{input}shot tight 36:50 B:front size 1-1.5").stdout,
      "$ tmp/camera-spots examples/kitchen.scene --at 3,7\n{run_command("- --at 3,7", input).stdout}",
      run_command("-", input: input.replace("breakfast A B", "breakfast A B left")).stdout,
      run_command("- --degrees", input).stdout,
      run_command("- --degrees --at 2,4", input: "{kitchen}\nshot ann 36:35 A").stdout
        + run_command("- --degrees --at 3,7", input: "{kitchen}\nshot ben 36:200 B").stdout
          .trim_prefix("From 3,7\n"),
    ]
    for sample in samples("Reading the report") {
      expect printed.any(text => text.contains("{sample}\n"))
    }
  })
}

test "each view has its part of the floor, which turns with the actor" with scenarios {
  input = """
    ......=
    .......
    .......
    ...A...
    .......
    .......
    ......=
    face A north
    shot front 2 A:front
    shot profile 2 A:profile
    shot back 2 A:back size 4-6
    face A southwest
    shot corner 2 A:front
    face A 7,7
    shot sofa 2 A:front size 5-8
    """
  expected = """
    o usable   n neutral and usable   : neutral but not usable   x across the line
    # wall     = furniture            * equipment                North is up.

    Shot front (A:front): 14 positions
        1 2 3 4 5 6 7
      1 o o o o o o =
      2 . o o o o o .
      3 . . o o o . .
      4 . . . A . . .
      5 . . . . . . .
      6 . . . . . . .
      7 . . . . . . =

    Shot profile (A:profile): 28 positions
        1 2 3 4 5 6 7
      1 o . . . . . =
      2 o o . . . o o
      3 o o o . o o o
      4 o o o A o o o
      5 o o o . o o o
      6 o o . . . o o
      7 o . . . . . =

    Shot back (A:back): 6 positions
        1 2 3 4 5 6 7
      1 . . . . . . =
      2 . . . . . . .
      3 . . . . . . .
      4 . . . A . . .
      5 . . . . . . .
      6 . o o o o o .
      7 . . . o . . =

    Shot corner (A:front): 15 positions
        1 2 3 4 5 6 7
      1 . . . . . . =
      2 . . . . . . .
      3 . . . . . . .
      4 o o o A . . .
      5 o o o o . . .
      6 o o o o . . .
      7 o o o o . . =

    Shot sofa (A:front): 7 positions
        1 2 3 4 5 6 7
      1 . . . . . . =
      2 . . . . . . .
      3 . . . . . . .
      4 . . . A . . o
      5 . . . . . . o
      6 . . . . . o o
      7 . . . o o o =

    Camera spots
        1 2 3 4 5 6 7
      1 2 . . . . . =
      2 . . . . . . .
      3 . . . . . . .
      4 . . . A . . .
      5 . . . . . . .
      6 . . . . . . .
      7 . . . 1 . . =

    Spot 1 at 4,7
      back    -  aim 1 north (pan 326.4° to 33.6°), 6.0 squares wide
      corner  -  aim 1 north (pan 326.4° to 33.6°)
      sofa    -  aim 1 north (pan 326.4° to 33.6°), 6.0 squares wide

    Spot 2 at 1,1
      front    -  aim 1 east, 1 south (pan 99.5° to 170.5°)
      profile  -  aim 1 east, 1 south (pan 99.5° to 170.5°)
    """
  with_tool(() => {
    expect run_command("-", input) == CommandResult { exit_code: 0, stdout: "{expected}\n" }
  })
}

test "turning a speaker changes neither the line nor its sides" with scenarios {
  input = """
    .........
    .........
    ..A...B..
    .........
    .........
    .........
    conversation window A B
    shot ben 36:50 B:front
    face A north
    shot ann 36:35 A:front size 2-2.5
    """
  expected = """
    o usable   n neutral and usable   : neutral but not usable   x across the line
    # wall     = furniture            * equipment                North is up.

    Conversation window: keep to A's left, as A faces B

    Shot ben (B:front): 11 positions
        1 2 3 4 5 6 7 8 9
      1 o o o o o . . . .
      2 . o o o o . . . .
      3 : : A n n : B : :
      4 . x x x x . . . .
      5 x x x x x . . . .
      6 x x x x . . . . .

    Shot ann (A:front): 3 positions
        1 2 3 4 5 6 7 8 9
      1 . o o o . . . . .
      2 . . . . . . . . .
      3 : : A : : : B : :
      4 . . . . . . . . .
      5 . . . . . . . . .
      6 . . . . . . . . .

    Camera spots
        1 2 3 4 5 6 7 8 9
      1 . 1 . . . . . . .
      2 . . . . . . . . .
      3 . . A . . . B . .
      4 . . . . . . . . .
      5 . . . . . . . . .
      6 . . . . . . . . .

    Spot 1 at 2,1
      ben  left  aim 3 east, 1 south (pan 99.3° to 125.0°)
      ann  left  aim 1 east, 2 south (pan 141.5° to 162.2°), 2.3 squares wide
    """
  with_tool(() => {
    expect run_command("-", input) == CommandResult { exit_code: 0, stdout: "{expected}\n" }
  })
}

test "a shot with no position is told what it would have without its views or its size"
    with scenarios {
  input = """
    {kitchen}
    conversation breakfast A B right
    shot ben 36:85 B:front
    shot tight 36:50 B:front size 1-1.5
    face A north
    shot away 36:50 A:front
    shot long 36:600 A
    shot huge 36:200 B size 8-9
    """
  expected = """
    o usable   n neutral and usable   : neutral but not usable   x across the line
    # wall     = furniture            * equipment                North is up.

    Conversation breakfast: keep to A's right, as A faces B

    Shot ben (B:front): 20 positions
                          1 1 1 1 1
        1 2 3 4 5 6 7 8 9 0 1 2 3 4
      1 # # # # # # # # # # # # # #
      2 # * x x . . . . . . . . . #
      3 # . . x x x . . . . . . . #
      4 # : : : A n = = : B : : : #
      5 # . . o o o = = . . . . . #
      6 # o o o o o o . . . . . . #
      7 # * o o o o o . . . . . * #
      8 # o o o o o . . . . . . . #
      9 # # # # # . . # # # # # # #

    Shot tight (B:front): 0 positions
                          1 1 1 1 1
        1 2 3 4 5 6 7 8 9 0 1 2 3 4
      1 # # # # # # # # # # # # # #
      2 # * . . . . . . . . . . . #
      3 # . . . . . . . . . . . . #
      4 # : : : A : = = : B : : : #
      5 # . . . . . = = . . . . . #
      6 # . . . . . . . . . . . . #
      7 # * . . . . . . . . . . * #
      8 # . . . . . . . . . . . . #
      9 # # # # # . . # # # # # # #

    Shot away (A:front): 0 positions
                          1 1 1 1 1
        1 2 3 4 5 6 7 8 9 0 1 2 3 4
      1 # # # # # # # # # # # # # #
      2 # * x x x . . . . . . . . #
      3 # . . . . . . . . . . . . #
      4 # : : : A : = = : B : : : #
      5 # . . . . . = = . . . . . #
      6 # . . . . . . . . . . . . #
      7 # * . . . . . . . . . . * #
      8 # . . . . . . . . . . . . #
      9 # # # # # . . # # # # # # #

    Shot long (A): 0 positions
                          1 1 1 1 1
        1 2 3 4 5 6 7 8 9 0 1 2 3 4
      1 # # # # # # # # # # # # # #
      2 # * . . . . . . . . . . . #
      3 # . . . . . . . . . . . . #
      4 # : : : A : = = : B : : : #
      5 # . . . . . = = . . . . . #
      6 # . . . . . . . . . . . . #
      7 # * . . . . . . . . . . * #
      8 # . . . . . . . . . . . . #
      9 # # # # # . . # # # # # # #

    Shot huge (B): 0 positions
                          1 1 1 1 1
        1 2 3 4 5 6 7 8 9 0 1 2 3 4
      1 # # # # # # # # # # # # # #
      2 # * . . . . . . . . . . . #
      3 # . . . . . . . . . . . . #
      4 # : : : A : = = : B : : : #
      5 # . . . . . = = . . . . . #
      6 # . . . . . . . . . . . . #
      7 # * . . . . . . . . . . * #
      8 # . . . . . . . . . . . . #
      9 # # # # # . . # # # # # # #

    Camera spots
                          1 1 1 1 1
        1 2 3 4 5 6 7 8 9 0 1 2 3 4
      1 # # # # # # # # # # # # # #
      2 # * . . . . . . . . . . . #
      3 # . . . . . . . . . . . . #
      4 # . . . A . = = . B . . . #
      5 # . . . . . = = . . . . . #
      6 # . . . . . . . . . . . . #
      7 # * . . . . . . . . . . * #
      8 # . 1 . . . . . . . . . . #
      9 # # # # # . . # # # # # # #

    Spot 1 at 3,8
      ben  right  aim 5 east, 3 north (pan 53.1° to 67.2°)

    No position for: tight, away, long, huge
      tight without its views: 1 position
      tight without its size: 20 positions
      away without its views: 17 positions
      away across the line: 3 positions
      huge without its size: 5 positions
    """
  with_tool(() => {
    expect run_command("-", input) == CommandResult { exit_code: 1, stdout: "{expected}\n" }
  })
}

test "a shot that only the line stops is told so, even if it isn't indented" with scenarios {
  input = "{kitchen}\nconversation t A B left\n  shot ann 36:85 A:front\n\nshot wide 36:18 A B\n"
  expected = """
    o usable   n neutral and usable   : neutral but not usable   x across the line
    # wall     = furniture            * equipment                North is up.

    Conversation t: keep to A's left, as A faces B

    Shot ann (A:front): 3 positions
                          1 1 1 1 1
        1 2 3 4 5 6 7 8 9 0 1 2 3 4
      1 # # # # # # # # # # # # # #
      2 # * . . . . . . . . . . . #
      3 # . . . . . . . o o . . . #
      4 # : : : A : = = n B : : : #
      5 # . . . . . = = . . . . . #
      6 # . . . . . . . . . . . . #
      7 # * . . . . . . . . . . * #
      8 # . . . . . . . . . . . . #
      9 # # # # # . . # # # # # # #

    Shot wide (A B): 0 positions
                          1 1 1 1 1
        1 2 3 4 5 6 7 8 9 0 1 2 3 4
      1 # # # # # # # # # # # # # #
      2 # * . . . . . . . . . . . #
      3 # . . . . . . . . . . . . #
      4 # : : : A : = = : B : : : #
      5 # . . x . . = = . . . . . #
      6 # . x x . . . . . . . . . #
      7 # * x x x . . . . . . . * #
      8 # . . x x x . . . . . . . #
      9 # # # # # x x # # # # # # #

    Camera spots
                          1 1 1 1 1
        1 2 3 4 5 6 7 8 9 0 1 2 3 4
      1 # # # # # # # # # # # # # #
      2 # * . . . . . . . . . . . #
      3 # . . . . . . . . . . . . #
      4 # . . . A . = = 1 B . . . #
      5 # . . . . . = = . . . . . #
      6 # . . . . . . . . . . . . #
      7 # * . . . . . . . . . . * #
      8 # . . . . . . . . . . . . #
      9 # # # # # . . # # # # # # #

    Spot 1 at 9,4
      ann  neutral  aim 21 west, 1 south (pan 266.2° to 269.3°)

    No position for: wide
      wide across the line: 11 positions
    """
  with_tool(() => {
    expect run_command("-", input) == CommandResult { exit_code: 1, stdout: "{expected}\n" }
  })
}

test "a count across the line comes last of its shot's, and only if its map has an x"
    with scenarios {
  input = """
    .......
    .A...B.
    .......
    .......
    .......
    shot far 36:50 A size 9-10
    conversation t A B left
    face A south
    shot ann 36:50 A:front size 2.16-2.16
    shot long 36:600 A
    face B south
    shot ben 36:50 B:front
    """
  expected = """
    o usable   n neutral and usable   : neutral but not usable   x across the line
    # wall     = furniture            * equipment                North is up.

    Shot far (A): 0 positions
        1 2 3 4 5 6 7
      1 . . . . . . .
      2 . A . . . B .
      3 . . . . . . .
      4 . . . . . . .
      5 . . . . . . .

    Conversation t: keep to A's left, as A faces B

    Shot ann (A:front): 0 positions
        1 2 3 4 5 6 7
      1 . . . . . . .
      2 : A : : : B :
      3 . . . . . . .
      4 . . . . . . .
      5 . x . . . . .

    Shot long (A): 0 positions
        1 2 3 4 5 6 7
      1 . . . . . . .
      2 : A : : : B :
      3 . . . . . . .
      4 . . . . . . .
      5 . . . . . . .

    Shot ben (B:front): 0 positions
        1 2 3 4 5 6 7
      1 . . . . . . .
      2 : A : : : B :
      3 . . . . . . .
      4 . . . x x x x
      5 . . x x x x x

    No position for: far, ann, long, ben
      far without its size: 24 positions
      ann without its views: 1 position
      ann without its size: 0 positions
      ann across the line: 1 position
      ben without its views: 6 positions
      ben across the line: 9 positions
    """
  with_tool(() => {
    expect run_command("-", input) == CommandResult { exit_code: 1, stdout: "{expected}\n" }
  })
}

test "--at gives each shot's aim, or the reason that it has none" with scenarios {
  with_tool(() => {
    expect run_command("hallway --at 2,1").stdout.lines() == [
      "From 2,1",
      "  wide  -     aim 3 east, 10 south (pan 161.6° to 164.7°)",
      "  ann   left  no: the lens is too narrow",
      "  ben   left  aim 11 east, 8 south (pan 124.7° to 127.8°)",
      "  both  left  no: the lens is too narrow",
    ]
    expect run_command("hallway --at 3,3").stdout.contains("ann   right  no: across the line")
    expect run_command("hallway --at 3,3").stdout.contains("ben   right  no: equipment would be")
    expect run_command("hallway --at 1,2").stdout.contains("ben   neutral  no: B is obstructed")
  })
}

test "an actor keeps a facing until turned again, and --at names the first view that fails"
    with scenarios {
  input = """
    .........
    .A..B..C.
    .........
    .........
    .........
    .........
    face A south
    face C 1,6
    shot before 0.72 A:front
    conversation one A B right
    shot turned 0.72 A:front
    shot kept 0.72 C:front
    face B south
    shot aside 0.72 B:front
    conversation two C A left
    shot still 0.72 B:front
    shot both 2 B C:back A:back
    """
  expected = """
    From 5,6
      before  -      aim 2 west, 3 north (pan 311.2° to 334.7°)
      turned  right  no: not A's front
      kept    right  aim 2 east, 3 north (pan 25.3° to 48.8°)
      aside   right  aim 1 north (pan 348.4° to 11.6°)
      still   left   aim 1 north (pan 348.4° to 11.6°)
      both    left   no: not C's back
    """
  with_tool(() => {
    expect run_command("- --at 5,6", input)
      == CommandResult { exit_code: 1, stdout: "{expected}\n" }
  })
}

test "a size's ends count, at the first actor, and --at gives it after a view and before the line"
    with scenarios {
  input = """
    .....*..
    ..B.....
    A.......
    ........
    ........
    ........
    face A east
    shot least 36:50 A size 3.6-5
    shot most 0.49 A:front size 1-2.45
    shot close 36:50 A size 3.61-5
    shot far 36:50 A size 1-3.59
    shot first 1 A B size 5-5
    shot second 1 B A size 5-5
    shot narrow 36:200 A:back size 9-10
    shot view 36:50 A:back size 9-10
    conversation talk A B left
    shot size 36:50 A size 9-10
    shot line 36:50 A size 3-4
    """
  expected = """
    From 5,6
      least   -      aim 3 west, 2 north (pan 295.3° to 318.8°), 3.6 squares wide
      most    -      aim 4 west, 3 north (pan 301.3° to 312.8°), 2.5 squares wide
      close   -      no: too close
      far     -      no: too far
      first   -      aim 4 west, 5 north (pan 315.0° to 325.6°), 5.0 squares wide
      second  -      no: too close
      narrow  -      no: the lens is too narrow
      view    -      no: not A's back
      size    right  no: too close
      line    right  no: across the line
    """
  with_tool(() => {
    expect run_command("- --at 5,6", input)
      == CommandResult { exit_code: 1, stdout: "{expected}\n" }
  })
}

test "--at needs a free point" with scenarios {
  with_tool(() => {
    for point in ["2,2", "6,1", "6,2", "0,0", "7,1"] {
      expect run_command("hallway --at {point}")
        == refusal("{point} isn't a free point of the floor")
    }

    for point in ["2", "2,", "1,-1", "1,1,1"] {
      ran = run_command("hallway --at {point}")
      expect ran.exit_code == 2 and ran.stderr.contains("must be a column and a row")
    }
  })
}

// Unlike the example, this has its master above the conversation, where it's kept to no side.
const breakfast = """
  {kitchen}
  shot master 36:18 A B
  conversation breakfast A B
  shot ann 36:85 A:front size 1.5-3
  shot ben 36:85 B:front size 1.5-3
  """

test "--degrees gives each spot's aims as bearings, and leaves the rest of the report alone"
    with scenarios {
  spot_lists = """
    Spot 1 at 4,5
      master  -      aim 49° (pan 40.7° to 53.9°)
      ben     right  aim 79° (pan 73.7° to 86.7°), 2.6 squares wide

    Spot 2 at 9,4
      ann  neutral  aim 267° (pan 266.2° to 269.3°), 1.7 squares wide
    """
  shortfall = """
    No position for: tight
      tight without its views: 1 position
      tight without its size: 20 positions
    """
  with_tight = "{breakfast}\nshot tight 36:50 B:front size 1-1.5"
  with_tool(() => {
    expect run_command("- --degrees", input: breakfast)
      == CommandResult { exit_code: 0, stdout: "{printed_maps(breakfast)}{spot_lists}\n" }
    expect run_command("--degrees -", input: with_tight) == CommandResult {
      exit_code: 1,
      stdout: "{printed_maps(with_tight)}{spot_lists}\n\n{shortfall}\n",
    }
  })
}

fn printed_maps(input: Str) -> Text { run_command("-", input).stdout.cut_text("Spot 1 at").0 }

test "--degrees changes just the aims that --at gives" with scenarios {
  in_degrees = """
    From 3,7
      master  -      aim 41° (pan 39.9° to 41.9°)
      ann     right  no: not A's front
      ben     right  no: too far
    """
  in_squares = """
    From 4,5
      master  -      aim 7 east, 6 north (pan 40.7° to 53.9°)
      ann     right  no: the lens is too narrow
      ben     right  aim 5 east, 1 north (pan 73.7° to 86.7°), 2.6 squares wide
    """
  with_tool(() => {
    for command in ["- --at 3,7 --degrees", "--at 3,7 --degrees -", "--degrees --at 3,7 -"] {
      expect run_command(command, input: breakfast)
        == CommandResult { exit_code: 0, stdout: "{in_degrees}\n" }
    }

    expect run_command("- --at 4,5", input: breakfast)
      == CommandResult { exit_code: 0, stdout: "{in_squares}\n" }
    expect run_command("- --degrees --at 1,1", input: breakfast)
      == refusal("1,1 isn't a free point of the floor")
  })
}

// Plans a scene in which every shot works, and returns the shots' lines for one point.
fn aims_in_degrees(input: Str, point: Str) -> List<Text> {
  ran = run_command("--degrees - --at {point}", input)
  lines = ran.stdout.lines()
  expect ran.exit_code == 0 and lines[0] == "From {point}"
  lines[1..].map(line => "{line}")
}

test "degrees run clockwise from north, with no padding, and 360 is 0" with scenarios {
  cross = """
    ...A...
    .......
    .......
    D.....B
    .......
    .......
    ...C...
    shot n 36:50 A
    shot e 36:50 B
    shot s 36:50 C
    shot w 36:50 D
    shot nw 36:10 D A
    """
  hall = "A......\n.......\n.......\n.....B.\n" + ".......\n".repeat(9) + "shot two 36:58 A B"
  with_tool(() => {
    expect aims_in_degrees(cross, "4,4") == [
      "  n   -  aim 0° (pan 351.6° to 8.4°)",
      "  e   -  aim 90° (pan 81.6° to 98.4°)",
      "  s   -  aim 180° (pan 171.6° to 188.4°)",
      "  w   -  aim 270° (pan 261.6° to 278.4°)",
      "  nw  -  aim 315° (pan 310.4° to 319.6°)",
    ]
    expect aims_in_degrees(hall, "4,13") == ["  two  -  aim 0° (pan 359.2° to 0.3°)"]
  })
}

// The first two aims are 74.48 and 66.57 degrees.
test "an aim isn't rounded to a degree that would spoil the shot" with scenarios {
  with_tool(() => {
    expect aims_in_degrees("{kitchen}\nshot ann 36:35 A", "2,4")
      == ["  ann  -  aim 75° (pan 74.1° to 75.0°)"]
    expect aims_in_degrees("{kitchen}\nshot ben 36:200 B", "3,7")
      == ["  ben  -  aim 30 east, 13 north (pan 66.5° to 66.8°)"]
    expect aims_in_degrees("A.\nshot ann 2 A", "2,1") == ["  ann  -  aim 270° (no room to pan)"]
  })
}

test "--degrees is in the help, and takes no value" with scenarios {
  with_tool(() => {
    expect run_command("--help").stdout.contains("--degrees")
    expect run_command("hallway --degrees=5").exit_code == 2
  })
}

const close_ups =
  "A..\n..B\nface A 3,1\nface B west\nshot a 2 A:front size 1.5-4\nshot b 2 B:back A size 1-9"

test "a damaged scene is refused or planned, and never panics" (position: u16, new_byte: u8?) {
  var input = copy each(hallway, close_ups).bytes
  index = Int(position) % input.size
  if new_byte is some(byte) { input[index] = byte } else { input.truncate(index) }
  given = scene.parse(input.utf8_lossy()) catch _ { return }
  expect report.whole(given.room, plan.make(given), :squares).contains("Shot ")
}

test "a random scene's report, --at and exit code agree with the ray caster" (seed: u64)
    with scenarios {
  var rng = random.new(seed)
  given = random_scene(edit rng)
  check_against_model(given, edit rng)
}

test "they also agree when actors turn, and shots ask for views and sizes" (seed: u64)
    with scenarios {
  var rng = random.new(seed)
  given = random_directed_scene(edit rng)
  check_against_model(given, edit rng)
}

fn check_against_model(given: random_scenes.Scene, edit rng: random.Rng) {
  with_tool(() => {
    whole = run_command("-", input: given.written())
    expect whole.stderr == ""
    expect whole.exit_code == report_model.check_report(given, whole.stdout)
    check_in_degrees(given, "-", whole)

    var free = given.squares('.')
    rng.shuffle(edit free)
    for camera in free.first_items(8) {
      command = "- --at {camera.column},{camera.row}"
      ran = run_command(command, input: given.written())
      expect ran.stderr == "" and ran.exit_code == whole.exit_code
      report_model.check_point(given, camera, ran.stdout, whole.stdout)
      check_in_degrees(given, command, ran)
    }
  })
}

fn check_in_degrees(given: random_scenes.Scene, command: Str, in_squares: CommandResult) {
  expect run_command("{command} --degrees", input: given.written())
    == CommandResult { ..in_squares, stdout: report_model.in_degrees(given, in_squares.stdout) }
}
