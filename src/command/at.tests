// What --at says about one point: each shot's aim, or the first reason that it has none.
import server/scenarios { run_command }
import ./harness { printed, refusal, with_tool }

test "--at gives each shot's aim, or the reason that it has none" with scenarios {
  with_tool(() => {
    expect run_command("hallway --at 2,1").stdout.lines() == [
      "From 2,1",
      "  wide  -     aim 3 east, 10 south (pan 161.6° to 164.7°)",
      "  ann   left  no: the lens is too narrow",
      "  ben   left  aim 11 east, 8 south (pan 124.7° to 127.8°)",
      "  both  left  no: the lens is too narrow",
    ]
    expect run_command("hallway --at 3,3").stdout.contains("ann   right  no: across the line")
    expect run_command("hallway --at 3,3").stdout.contains("ben   right  no: equipment would be")
    expect run_command("hallway --at 1,2").stdout.contains("ben   neutral  no: B is obstructed")
  })
}

test "an actor keeps a facing until turned again, and --at names the first view that fails"
    with scenarios {
  input = """
    .........
    .A..B..C.
    .........
    .........
    .........
    .........
    face A south
    face C 1,6
    shot before 0.72 A:front
    conversation one A B right
    shot turned 0.72 A:front
    shot kept 0.72 C:front
    face B south
    shot aside 0.72 B:front
    conversation two C A left
    shot still 0.72 B:front
    shot both 2 B C:back A:back
    """
  expected = """
    From 5,6
      before  -      aim 2 west, 3 north (pan 311.2° to 334.7°)
      turned  right  no: not A's front
      kept    right  aim 2 east, 3 north (pan 25.3° to 48.8°)
      aside   right  aim 1 north (pan 348.4° to 11.6°)
      still   left   aim 1 north (pan 348.4° to 11.6°)
      both    left   no: not C's back
    """
  with_tool(() => {
    expect run_command("- --at 5,6", input) == printed(1, expected)
  })
}

test "a size's ends count, at the first actor, and --at gives it after a view and before the line"
    with scenarios {
  input = """
    .....*..
    ..B.....
    A.......
    ........
    ........
    ........
    face A east
    shot least 36:50 A size 3.6-5
    shot most 0.49 A:front size 1-2.45
    shot close 36:50 A size 3.61-5
    shot far 36:50 A size 1-3.59
    shot first 1 A B size 5-5
    shot second 1 B A size 5-5
    shot narrow 36:200 A:back size 9-10
    shot view 36:50 A:back size 9-10
    conversation talk A B left
    shot size 36:50 A size 9-10
    shot line 36:50 A size 3-4
    """
  expected = """
    From 5,6
      least   -      aim 3 west, 2 north (pan 295.3° to 318.8°), 3.6 squares wide
      most    -      aim 4 west, 3 north (pan 301.3° to 312.8°), 2.5 squares wide
      close   -      no: too close
      far     -      no: too far
      first   -      aim 4 west, 5 north (pan 315.0° to 325.6°), 5.0 squares wide
      second  -      no: too close
      narrow  -      no: the lens is too narrow
      view    -      no: not A's back
      size    right  no: too close
      line    right  no: across the line
    """
  with_tool(() => {
    expect run_command("- --at 5,6", input) == printed(1, expected)
  })
}

test "--at needs a free point" with scenarios {
  with_tool(() => {
    for point in ["2,2", "6,1", "6,2", "0,0", "7,1"] {
      expect run_command("hallway --at {point}")
        == refusal("{point} isn't a free point of the floor")
    }

    for point in ["2", "2,", "1,-1", "1,1,1"] {
      ran = run_command("hallway --at {point}")
      expect ran.exit_code == 2 and ran.stderr.contains("must be a column and a row")
    }
  })
}

test "--at names the first actor in the shot who is obstructed" with scenarios {
  input = """
    E.C..*.
    .......
    .#.....
    ..D....
    .......
    .......
    ......A
    shot hidden 36:18 D C E
    shot other 36:18 E C
    shot long 36:600 D
    shot lamp 36:12 D A
    shot dan 36:50 D
    """
  expected = """
    From 3,7
      hidden  -  no: C is obstructed
      other   -  no: E is obstructed
      long    -  no: the lens is too narrow
      lamp    -  no: equipment would be in view
      dan     -  aim 1 west, 11 north (pan 351.6° to 1.2°)
    """
  with_tool(() => {
    expect run_command("- --at 3,7", input) == printed(1, expected)
  })
}
