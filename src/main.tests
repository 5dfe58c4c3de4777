// These tests run the real main on a simulated machine.
import random
import server/scenarios { CommandResult, run_command }
import ./command/harness { example, hallway, kitchen, whole_report, with_tool }
import ./random_scenes { random_directed_scene, random_scene }
import ./report_model

test "both speakers' faces are shot at the size that's asked for" with scenarios {
  input = """
    {kitchen}
    conversation breakfast A B
    shot master 36:18 A B
    shot ann 36:85 A:front size 1.5-3
    shot ben 36:85 B:front size 1.5-3
    shot two 36:24 B:front A:profile
    """
  expected = """
    Conversation breakfast: keep to A's right, as A faces B

    Shot master (A B): 11 positions
                          1 1 1 1 1
        1 2 3 4 5 6 7 8 9 0 1 2 3 4
      1 # # # # # # # # # # # # # #
      2 # * . . . . . . . . . . . #
      3 # . . . . . . . . . . . . #
      4 # : : : A : = = : B : : : #
      5 # . . o . . = = . . . . . #
      6 # . o o . . . . . . . . . #
      7 # * o o o . . . . . . . * #
      8 # . . o o o . . . . . . . #
      9 # # # # # o o # # # # # # #

    Shot ann (A:front): 1 position
                          1 1 1 1 1
        1 2 3 4 5 6 7 8 9 0 1 2 3 4
      1 # # # # # # # # # # # # # #
      2 # * . . . . . . . . . . . #
      3 # . . . . . . . x x . . . #
      4 # : : : A : = = n B : : : #
      5 # . . . . . = = . . . . . #
      6 # . . . . . . . . . . . . #
      7 # * . . . . . . . . . . * #
      8 # . . . . . . . . . . . . #
      9 # # # # # . . # # # # # # #

    Shot ben (B:front): 14 positions
                          1 1 1 1 1
        1 2 3 4 5 6 7 8 9 0 1 2 3 4
      1 # # # # # # # # # # # # # #
      2 # * . x . . . . . . . . . #
      3 # . . x x x . . . . . . . #
      4 # : : : A n = = : B : : : #
      5 # . . o o o = = . . . . . #
      6 # . . o o o o . . . . . . #
      7 # * . o o o o . . . . . * #
      8 # . . . o o . . . . . . . #
      9 # # # # # . . # # # # # # #

    Shot two (B:front A:profile): 8 positions
                          1 1 1 1 1
        1 2 3 4 5 6 7 8 9 0 1 2 3 4
      1 # # # # # # # # # # # # # #
      2 # * . . . . . . . . . . . #
      3 # . . . . . . . . . . . . #
      4 # : : : A : = = : B : : : #
      5 # . . o . . = = . . . . . #
      6 # . o o . . . . . . . . . #
      7 # * o o . . . . . . . . * #
      8 # . o o o . . . . . . . . #
      9 # # # # # . . # # # # # # #

    Camera spots
                          1 1 1 1 1
        1 2 3 4 5 6 7 8 9 0 1 2 3 4
      1 # # # # # # # # # # # # # #
      2 # * . . . . . . . . . . . #
      3 # . . . . . . . . . . . . #
      4 # . . . A . = = 2 B . . . #
      5 # . . . . . = = . . . . . #
      6 # . . . . . . . . . . . . #
      7 # * . 1 . . . . . . . . * #
      8 # . . . . . . . . . . . . #
      9 # # # # # . . # # # # # # #

    Spot 1 at 4,7
      master  right  aim 3 east, 4 north (pan 29.8° to 41.6°)
      ben     right  aim 2 east, 1 north (pan 57.1° to 69.4°), 2.8 squares wide
      two     right  aim 3 east, 4 north (pan 32.1° to 45.0°)

    Spot 2 at 9,4
      ann  neutral  aim 21 west, 1 south (pan 266.2° to 269.3°), 1.7 squares wide
    """
  with_tool(() => { expect run_command("-", input) == whole_report(0, expected) })
}

test "the example keeps its master on the same side as its singles" with scenarios {
  expected = """
    Conversation breakfast: keep to A's right, as A faces B

    Shot master (A B): 11 positions
                          1 1 1 1 1
        1 2 3 4 5 6 7 8 9 0 1 2 3 4
      1 # # # # # # # # # # # # # #
      2 # * . . . . . . . . . . . #
      3 # . . . . . . . . . . . . #
      4 # : : : A : = = : B : : : #
      5 # . . o . . = = . . . . . #
      6 # . o o . . . . . . . . . #
      7 # * o o o . . . . . . . * #
      8 # . . o o o . . . . . . . #
      9 # # # # # o o # # # # # # #

    Shot ann (A:front): 1 position
                          1 1 1 1 1
        1 2 3 4 5 6 7 8 9 0 1 2 3 4
      1 # # # # # # # # # # # # # #
      2 # * . . . . . . . . . . . #
      3 # . . . . . . . x x . . . #
      4 # : : : A : = = n B : : : #
      5 # . . . . . = = . . . . . #
      6 # . . . . . . . . . . . . #
      7 # * . . . . . . . . . . * #
      8 # . . . . . . . . . . . . #
      9 # # # # # . . # # # # # # #

    Shot ben (B:front): 14 positions
                          1 1 1 1 1
        1 2 3 4 5 6 7 8 9 0 1 2 3 4
      1 # # # # # # # # # # # # # #
      2 # * . x . . . . . . . . . #
      3 # . . x x x . . . . . . . #
      4 # : : : A n = = : B : : : #
      5 # . . o o o = = . . . . . #
      6 # . . o o o o . . . . . . #
      7 # * . o o o o . . . . . * #
      8 # . . . o o . . . . . . . #
      9 # # # # # . . # # # # # # #

    Camera spots
                          1 1 1 1 1
        1 2 3 4 5 6 7 8 9 0 1 2 3 4
      1 # # # # # # # # # # # # # #
      2 # * . . . . . . . . . . . #
      3 # . . . . . . . . . . . . #
      4 # . . . A . = = 2 B . . . #
      5 # . . 1 . . = = . . . . . #
      6 # . . . . . . . . . . . . #
      7 # * . . . . . . . . . . * #
      8 # . . . . . . . . . . . . #
      9 # # # # # . . # # # # # # #

    Spot 1 at 4,5
      master  right  aim 7 east, 6 north (pan 40.7° to 53.9°)
      ben     right  aim 5 east, 1 north (pan 73.7° to 86.7°), 2.6 squares wide

    Spot 2 at 9,4
      ann  neutral  aim 21 west, 1 south (pan 266.2° to 269.3°), 1.7 squares wide
    """
  with_tool(() => {
    expect run_command("-", input: example) == whole_report(0, expected)
  })
}

test "the example's shots, copied into any room, are all taken from one side" (seed: u64) {
  var rng = random.new(seed)
  room = random_scene(edit rng)
  script = example.lines().filter(line => not kitchen.lines().has(line)).join("\n")
  talk = random_scenes.Conversation { name: "any", first: 'A', second: 'B', side: none }
  sides = plan.make(scene.parse("{room.rows.join("\n")}\n{script}")).sections
    .flat_map(section => section.coverages.flat_map(found => found.setups))
    .map(setup => {
      room.side(talk, random_scenes.Square { column: setup.camera.column, row: setup.camera.row })
    })

  expect not (sides.has("left") and sides.has("right"))
}

const readme: [u8] = embed "../README.md"

// The indented paragraphs of one of README.md's sections, without their indentation.
fn samples(heading: Str) -> List<Text> {
  readme.utf8_lossy()
    .split_text("\n## ")
    .filter(section => section.starts_with(heading))[0]
    .split_text("\n\n")
    .filter(paragraph => paragraph.starts_with("    "))
    .map(paragraph => paragraph.lines().map(line => line[4..]).join("\n"))
}

test "README.md shows the example as it is, and reports as they're printed" with scenarios {
  input = example
  expect samples("Writing a scene").join("\n\n") == input.trim_end()
  with_tool(() => {
    printed = [
      run_command("-", input).stdout,
      run_command("-", input: "{input}shot tight 36:50 B:front size 1-1.5").stdout,
      "$ tmp/camera-spots examples/kitchen.scene --at 3,7\n{run_command("- --at 3,7", input).stdout}",
      run_command("-", input: input.replace("breakfast A B", "breakfast A B left")).stdout,
      run_command("- --degrees", input).stdout,
      run_command("- --degrees --at 2,4", input: "{kitchen}\nshot ann 36:35 A").stdout
        + run_command("- --degrees --at 3,7", input: "{kitchen}\nshot ben 36:200 B").stdout
          .trim_prefix("From 3,7\n"),
    ]
    for sample in samples("Reading the report") {
      expect printed.any(text => text.contains("{sample}\n"))
    }
  })
}

const close_ups =
  "A..\n..B\nface A 3,1\nface B west\nshot a 2 A:front size 1.5-4\nshot b 2 B:back A size 1-9"

test "a damaged scene is refused or planned, and never panics" (position: u16, new_byte: u8?) {
  var input = copy each(hallway, close_ups).bytes
  index = Int(position) % input.size
  if new_byte is some(byte) { input[index] = byte } else { input.truncate(index) }
  given = scene.parse(input.utf8_lossy()) catch _ { return }
  expect report.whole(given.room, plan.make(given), :squares).contains("Shot ")
}

test "a random scene's report, --at and exit code agree with the ray caster" (seed: u64)
    with scenarios {
  var rng = random.new(seed)
  given = random_scene(edit rng)
  check_against_model(given, edit rng)
}

test "they also agree when actors turn, and shots ask for views and sizes" (seed: u64)
    with scenarios {
  var rng = random.new(seed)
  given = random_directed_scene(edit rng)
  check_against_model(given, edit rng)
}

fn check_against_model(given: random_scenes.Scene, edit rng: random.Rng) {
  with_tool(() => {
    whole = run_command("-", input: given.written())
    expect whole.stderr == ""
    expect whole.exit_code == report_model.check_report(given, whole.stdout)
    check_in_degrees(given, "-", whole)

    var free = given.squares('.')
    rng.shuffle(edit free)
    for camera in free.first_items(8) {
      command = "- --at {camera.column},{camera.row}"
      ran = run_command(command, input: given.written())
      expect ran.stderr == "" and ran.exit_code == whole.exit_code
      report_model.check_point(given, camera, ran.stdout, whole.stdout)
      check_in_degrees(given, command, ran)
    }
  })
}

fn check_in_degrees(given: random_scenes.Scene, command: Str, in_squares: CommandResult) {
  expect run_command("{command} --degrees", input: given.written())
    == CommandResult { ..in_squares, stdout: report_model.in_degrees(given, in_squares.stdout) }
}
