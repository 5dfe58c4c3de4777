// Whole reports, to the letter: the maps of shots with and without conversations, views and sizes.
import server/scenarios { run_command }
import ./harness { whole_report, with_tool }

test "the report maps each shot, groups them, and names the one that can't be taken"
    with scenarios {
  expected = """
    Shot wide (A B): 2 positions
        1 2 3 4 5 6
      1 . o . o . *
      2 . A . B . #
      3 . . . . . .

    Conversation talk: keep to A's left, as A faces B

    Shot ann (A): 3 positions
        1 2 3 4 5 6
      1 o . o o . *
      2 : A : B : #
      3 . . x x . .

    Shot ben (B): 3 positions
        1 2 3 4 5 6
      1 . o o . o *
      2 : A : B : #
      3 . . . . x x

    Shot both (A B): 0 positions
        1 2 3 4 5 6
      1 . . . . . *
      2 : A : B : #
      3 . . . . . .

    Camera spots
        1 2 3 4 5 6
      1 . 1 . 2 . *
      2 . A . B . #
      3 . . . . . .

    Spot 1 at 2,1
      wide  -     aim 3 east, 10 south (pan 161.6° to 164.7°)
      ben   left  aim 11 east, 8 south (pan 124.7° to 127.8°)

    Spot 2 at 4,1
      ann  left  aim 2 west, 1 south (pan 232.2° to 251.5°)

    No position for: both
    """
  with_tool(() => { expect run_command("hallway") == whole_report(1, expected) })
}

test "each view has its part of the floor, which turns with the actor" with scenarios {
  input = """
    ......=
    .......
    .......
    ...A...
    .......
    .......
    ......=
    face A north
    shot front 2 A:front
    shot profile 2 A:profile
    shot back 2 A:back size 4-6
    face A southwest
    shot corner 2 A:front
    face A 7,7
    shot sofa 2 A:front size 5-8
    """
  expected = """
    Shot front (A:front): 14 positions
        1 2 3 4 5 6 7
      1 o o o o o o =
      2 . o o o o o .
      3 . . o o o . .
      4 . . . A . . .
      5 . . . . . . .
      6 . . . . . . .
      7 . . . . . . =

    Shot profile (A:profile): 28 positions
        1 2 3 4 5 6 7
      1 o . . . . . =
      2 o o . . . o o
      3 o o o . o o o
      4 o o o A o o o
      5 o o o . o o o
      6 o o . . . o o
      7 o . . . . . =

    Shot back (A:back): 6 positions
        1 2 3 4 5 6 7
      1 . . . . . . =
      2 . . . . . . .
      3 . . . . . . .
      4 . . . A . . .
      5 . . . . . . .
      6 . o o o o o .
      7 . . . o . . =

    Shot corner (A:front): 15 positions
        1 2 3 4 5 6 7
      1 . . . . . . =
      2 . . . . . . .
      3 . . . . . . .
      4 o o o A . . .
      5 o o o o . . .
      6 o o o o . . .
      7 o o o o . . =

    Shot sofa (A:front): 7 positions
        1 2 3 4 5 6 7
      1 . . . . . . =
      2 . . . . . . .
      3 . . . . . . .
      4 . . . A . . o
      5 . . . . . . o
      6 . . . . . o o
      7 . . . o o o =

    Camera spots
        1 2 3 4 5 6 7
      1 2 . . . . . =
      2 . . . . . . .
      3 . . . . . . .
      4 . . . A . . .
      5 . . . . . . .
      6 . . . . . . .
      7 . . . 1 . . =

    Spot 1 at 4,7
      back    -  aim 1 north (pan 326.4° to 33.6°), 6.0 squares wide
      corner  -  aim 1 north (pan 326.4° to 33.6°)
      sofa    -  aim 1 north (pan 326.4° to 33.6°), 6.0 squares wide

    Spot 2 at 1,1
      front    -  aim 1 east, 1 south (pan 99.5° to 170.5°)
      profile  -  aim 1 east, 1 south (pan 99.5° to 170.5°)
    """
  with_tool(() => { expect run_command("-", input) == whole_report(0, expected) })
}

test "turning a speaker changes neither the line nor its sides" with scenarios {
  input = """
    .........
    .........
    ..A...B..
    .........
    .........
    .........
    conversation window A B
    shot ben 36:50 B:front
    face A north
    shot ann 36:35 A:front size 2-2.5
    """
  expected = """
    Conversation window: keep to A's left, as A faces B

    Shot ben (B:front): 11 positions
        1 2 3 4 5 6 7 8 9
      1 o o o o o . . . .
      2 . o o o o . . . .
      3 : : A n n : B : :
      4 . x x x x . . . .
      5 x x x x x . . . .
      6 x x x x . . . . .

    Shot ann (A:front): 3 positions
        1 2 3 4 5 6 7 8 9
      1 . o o o . . . . .
      2 . . . . . . . . .
      3 : : A : : : B : :
      4 . . . . . . . . .
      5 . . . . . . . . .
      6 . . . . . . . . .

    Camera spots
        1 2 3 4 5 6 7 8 9
      1 . 1 . . . . . . .
      2 . . . . . . . . .
      3 . . A . . . B . .
      4 . . . . . . . . .
      5 . . . . . . . . .
      6 . . . . . . . . .

    Spot 1 at 2,1
      ben  left  aim 3 east, 1 south (pan 99.3° to 125.0°)
      ann  left  aim 1 east, 2 south (pan 141.5° to 162.2°), 2.3 squares wide
    """
  with_tool(() => { expect run_command("-", input) == whole_report(0, expected) })
}
