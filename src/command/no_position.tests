// What the report says of shots that have no position.
import server/scenarios { run_command }
import ./harness { kitchen, whole_report, with_tool }

test "a floor with nowhere to stand has no spots" with scenarios {
  with_tool(() => {
    ran = run_command("-", input: "A\nshot ann 2:1 A")
    expect ran.exit_code == 1 and ran.stdout.ends_with("  1 A\n\nNo position for: ann\n")
  })
}

test "with nowhere to stand, giving up a view or the size gains nothing" with scenarios {
  input = "#=#\n=A*\n#=#\nface A north\nshot ann 36:18 A:front size 1-3\n"
  expected = """
    Shot ann (A:front): 0 positions
        1 2 3
      1 # = #
      2 = A *
      3 # = #

    No position for: ann
      ann without its views: 0 positions
      ann without its size: 0 positions
    """
  with_tool(() => { expect run_command("-", input) == whole_report(1, expected) })
}

test "a shot with no position is told what it would have without its views or its size"
    with scenarios {
  input = """
    {kitchen}
    conversation breakfast A B right
    shot ben 36:85 B:front
    shot tight 36:50 B:front size 1-1.5
    face A north
    shot away 36:50 A:front
    shot long 36:600 A
    shot huge 36:200 B size 8-9
    """
  expected = """
    Conversation breakfast: keep to A's right, as A faces B

    Shot ben (B:front): 20 positions
                          1 1 1 1 1
        1 2 3 4 5 6 7 8 9 0 1 2 3 4
      1 # # # # # # # # # # # # # #
      2 # * x x . . . . . . . . . #
      3 # . . x x x . . . . . . . #
      4 # : : : A n = = : B : : : #
      5 # . . o o o = = . . . . . #
      6 # o o o o o o . . . . . . #
      7 # * o o o o o . . . . . * #
      8 # o o o o o . . . . . . . #
      9 # # # # # . . # # # # # # #

    Shot tight (B:front): 0 positions
                          1 1 1 1 1
        1 2 3 4 5 6 7 8 9 0 1 2 3 4
      1 # # # # # # # # # # # # # #
      2 # * . . . . . . . . . . . #
      3 # . . . . . . . . . . . . #
      4 # : : : A : = = : B : : : #
      5 # . . . . . = = . . . . . #
      6 # . . . . . . . . . . . . #
      7 # * . . . . . . . . . . * #
      8 # . . . . . . . . . . . . #
      9 # # # # # . . # # # # # # #

    Shot away (A:front): 0 positions
                          1 1 1 1 1
        1 2 3 4 5 6 7 8 9 0 1 2 3 4
      1 # # # # # # # # # # # # # #
      2 # * x x x . . . . . . . . #
      3 # . . . . . . . . . . . . #
      4 # : : : A : = = : B : : : #
      5 # . . . . . = = . . . . . #
      6 # . . . . . . . . . . . . #
      7 # * . . . . . . . . . . * #
      8 # . . . . . . . . . . . . #
      9 # # # # # . . # # # # # # #

    Shot long (A): 0 positions
                          1 1 1 1 1
        1 2 3 4 5 6 7 8 9 0 1 2 3 4
      1 # # # # # # # # # # # # # #
      2 # * . . . . . . . . . . . #
      3 # . . . . . . . . . . . . #
      4 # : : : A : = = : B : : : #
      5 # . . . . . = = . . . . . #
      6 # . . . . . . . . . . . . #
      7 # * . . . . . . . . . . * #
      8 # . . . . . . . . . . . . #
      9 # # # # # . . # # # # # # #

    Shot huge (B): 0 positions
                          1 1 1 1 1
        1 2 3 4 5 6 7 8 9 0 1 2 3 4
      1 # # # # # # # # # # # # # #
      2 # * . . . . . . . . . . . #
      3 # . . . . . . . . . . . . #
      4 # : : : A : = = : B : : : #
      5 # . . . . . = = . . . . . #
      6 # . . . . . . . . . . . . #
      7 # * . . . . . . . . . . * #
      8 # . . . . . . . . . . . . #
      9 # # # # # . . # # # # # # #

    Camera spots
                          1 1 1 1 1
        1 2 3 4 5 6 7 8 9 0 1 2 3 4
      1 # # # # # # # # # # # # # #
      2 # * . . . . . . . . . . . #
      3 # . . . . . . . . . . . . #
      4 # . . . A . = = . B . . . #
      5 # . . . . . = = . . . . . #
      6 # . . . . . . . . . . . . #
      7 # * . . . . . . . . . . * #
      8 # . 1 . . . . . . . . . . #
      9 # # # # # . . # # # # # # #

    Spot 1 at 3,8
      ben  right  aim 5 east, 3 north (pan 53.1° to 67.2°)

    No position for: tight, away, long, huge
      tight without its views: 1 position
      tight without its size: 20 positions
      away without its views: 17 positions
      away across the line: 3 positions
      huge without its size: 5 positions
    """
  with_tool(() => { expect run_command("-", input) == whole_report(1, expected) })
}

test "a shot that only the line stops is told so, even if it isn't indented" with scenarios {
  input = "{kitchen}\nconversation t A B left\n  shot ann 36:85 A:front\n\nshot wide 36:18 A B\n"
  expected = """
    Conversation t: keep to A's left, as A faces B

    Shot ann (A:front): 3 positions
                          1 1 1 1 1
        1 2 3 4 5 6 7 8 9 0 1 2 3 4
      1 # # # # # # # # # # # # # #
      2 # * . . . . . . . . . . . #
      3 # . . . . . . . o o . . . #
      4 # : : : A : = = n B : : : #
      5 # . . . . . = = . . . . . #
      6 # . . . . . . . . . . . . #
      7 # * . . . . . . . . . . * #
      8 # . . . . . . . . . . . . #
      9 # # # # # . . # # # # # # #

    Shot wide (A B): 0 positions
                          1 1 1 1 1
        1 2 3 4 5 6 7 8 9 0 1 2 3 4
      1 # # # # # # # # # # # # # #
      2 # * . . . . . . . . . . . #
      3 # . . . . . . . . . . . . #
      4 # : : : A : = = : B : : : #
      5 # . . x . . = = . . . . . #
      6 # . x x . . . . . . . . . #
      7 # * x x x . . . . . . . * #
      8 # . . x x x . . . . . . . #
      9 # # # # # x x # # # # # # #

    Camera spots
                          1 1 1 1 1
        1 2 3 4 5 6 7 8 9 0 1 2 3 4
      1 # # # # # # # # # # # # # #
      2 # * . . . . . . . . . . . #
      3 # . . . . . . . . . . . . #
      4 # . . . A . = = 1 B . . . #
      5 # . . . . . = = . . . . . #
      6 # . . . . . . . . . . . . #
      7 # * . . . . . . . . . . * #
      8 # . . . . . . . . . . . . #
      9 # # # # # . . # # # # # # #

    Spot 1 at 9,4
      ann  neutral  aim 21 west, 1 south (pan 266.2° to 269.3°)

    No position for: wide
      wide across the line: 11 positions
    """
  with_tool(() => { expect run_command("-", input) == whole_report(1, expected) })
}

test "a count across the line comes last of its shot's, and only if its map has an x"
    with scenarios {
  input = """
    .......
    .A...B.
    .......
    .......
    .......
    shot far 36:50 A size 9-10
    conversation t A B left
    face A south
    shot ann 36:50 A:front size 2.16-2.16
    shot long 36:600 A
    face B south
    shot ben 36:50 B:front
    """
  expected = """
    Shot far (A): 0 positions
        1 2 3 4 5 6 7
      1 . . . . . . .
      2 . A . . . B .
      3 . . . . . . .
      4 . . . . . . .
      5 . . . . . . .

    Conversation t: keep to A's left, as A faces B

    Shot ann (A:front): 0 positions
        1 2 3 4 5 6 7
      1 . . . . . . .
      2 : A : : : B :
      3 . . . . . . .
      4 . . . . . . .
      5 . x . . . . .

    Shot long (A): 0 positions
        1 2 3 4 5 6 7
      1 . . . . . . .
      2 : A : : : B :
      3 . . . . . . .
      4 . . . . . . .
      5 . . . . . . .

    Shot ben (B:front): 0 positions
        1 2 3 4 5 6 7
      1 . . . . . . .
      2 : A : : : B :
      3 . . . . . . .
      4 . . . x x x x
      5 . . x x x x x

    No position for: far, ann, long, ben
      far without its size: 24 positions
      ann without its views: 1 position
      ann without its size: 0 positions
      ann across the line: 1 position
      ben without its views: 6 positions
      ben across the line: 9 positions
    """
  with_tool(() => { expect run_command("-", input) == whole_report(1, expected) })
}
