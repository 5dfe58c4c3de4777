// What the command makes of examples/kitchen.scene, which users copy for scenes of their own.
import random
import server/scenarios { run_command }
import ../plan
import ../random_scenes { random_scene }
import ../reader
import ./harness { example, kitchen, whole_report, with_tool }

const example_maps = """
  Conversation breakfast: keep to A's right, as A faces B

  Shot master (A B): 11 positions
                        1 1 1 1 1
      1 2 3 4 5 6 7 8 9 0 1 2 3 4
    1 # # # # # # # # # # # # # #
    2 # * . . . . . . . . . . . #
    3 # . . . . . . . . . . . . #
    4 # : : : A : = = : B : : : #
    5 # . . o . . = = . . . . . #
    6 # . o o . . . . . . . . . #
    7 # * o o o . . . . . . . * #
    8 # . . o o o . . . . . . . #
    9 # # # # # o o # # # # # # #

  Shot ann (A:front): 1 position
                        1 1 1 1 1
      1 2 3 4 5 6 7 8 9 0 1 2 3 4
    1 # # # # # # # # # # # # # #
    2 # * . . . . . . . . . . . #
    3 # . . . . . . . x x . . . #
    4 # : : : A : = = n B : : : #
    5 # . . . . . = = . . . . . #
    6 # . . . . . . . . . . . . #
    7 # * . . . . . . . . . . * #
    8 # . . . . . . . . . . . . #
    9 # # # # # . . # # # # # # #

  Shot ben (B:front): 14 positions
                        1 1 1 1 1
      1 2 3 4 5 6 7 8 9 0 1 2 3 4
    1 # # # # # # # # # # # # # #
    2 # * . x . . . . . . . . . #
    3 # . . x x x . . . . . . . #
    4 # : : : A n = = : B : : : #
    5 # . . o o o = = . . . . . #
    6 # . . o o o o . . . . . . #
    7 # * . o o o o . . . . . * #
    8 # . . . o o . . . . . . . #
    9 # # # # # . . # # # # # # #
  """

test "the example keeps its master on the same side as its singles" with scenarios {
  expected = """
    {example_maps}

    Camera spots
                          1 1 1 1 1
        1 2 3 4 5 6 7 8 9 0 1 2 3 4
      1 # # # # # # # # # # # # # #
      2 # * . . . . . . . . . . . #
      3 # . . . . . . . . . . . . #
      4 # . . . A . = = 2 B . . . #
      5 # . . 1 . . = = . . . . . #
      6 # . . . . . . . . . . . . #
      7 # * . . . . . . . . . . * #
      8 # . . . . . . . . . . . . #
      9 # # # # # . . # # # # # # #

    Spot 1 at 4,5
      master  right  aim 7 east, 6 north (pan 40.7° to 53.9°)
      ben     right  aim 5 east, 1 north (pan 73.7° to 86.7°), 2.6 squares wide

    Spot 2 at 9,4
      ann  neutral  aim 21 west, 1 south (pan 266.2° to 269.3°), 1.7 squares wide
    """
  with_tool(() => {
    expect run_command("-", input: example) == whole_report(0, expected)
  })
}

test "both speakers' faces are shot at the size that's asked for" with scenarios {
  input = "{example}shot two 36:24 B:front A:profile"
  expected = """
    {example_maps}

    Shot two (B:front A:profile): 8 positions
                          1 1 1 1 1
        1 2 3 4 5 6 7 8 9 0 1 2 3 4
      1 # # # # # # # # # # # # # #
      2 # * . . . . . . . . . . . #
      3 # . . . . . . . . . . . . #
      4 # : : : A : = = : B : : : #
      5 # . . o . . = = . . . . . #
      6 # . o o . . . . . . . . . #
      7 # * o o . . . . . . . . * #
      8 # . o o o . . . . . . . . #
      9 # # # # # . . # # # # # # #

    Camera spots
                          1 1 1 1 1
        1 2 3 4 5 6 7 8 9 0 1 2 3 4
      1 # # # # # # # # # # # # # #
      2 # * . . . . . . . . . . . #
      3 # . . . . . . . . . . . . #
      4 # . . . A . = = 2 B . . . #
      5 # . . . . . = = . . . . . #
      6 # . . . . . . . . . . . . #
      7 # * . 1 . . . . . . . . * #
      8 # . . . . . . . . . . . . #
      9 # # # # # . . # # # # # # #

    Spot 1 at 4,7
      master  right  aim 3 east, 4 north (pan 29.8° to 41.6°)
      ben     right  aim 2 east, 1 north (pan 57.1° to 69.4°), 2.8 squares wide
      two     right  aim 3 east, 4 north (pan 32.1° to 45.0°)

    Spot 2 at 9,4
      ann  neutral  aim 21 west, 1 south (pan 266.2° to 269.3°), 1.7 squares wide
    """
  with_tool(() => { expect run_command("-", input) == whole_report(0, expected) })
}

test "the example's shots, copied into any room, are all taken from one side" (seed: u64) {
  var rng = random.new(seed)
  room = random_scene(edit rng)
  script = example.lines().filter(line => not kitchen.lines().has(line)).join("\n")
  talk = random_scenes.Conversation { name: "any", first: 'A', second: 'B', side: none }
  sides = plan.make(reader.parse("{room.rows.join("\n")}\n{script}")).sections
    .flat_map(section => section.coverages.flat_map(found => found.setups))
    .map(setup => {
      room.side(talk, random_scenes.Square { column: setup.camera.column, row: setup.camera.row })
    })

  expect not (sides.has("left") and sides.has("right"))
}
