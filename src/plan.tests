import ./helpers { at }
import ./reader

const singles = "shot a 2:1 A\nshot b 2:1 B"

fn planned(rows: [Str], script: Str) -> Plan { make(reader.parse("{rows.join("\n")}\n{script}")) }

fn Plan.sides(self) -> List<Side> {
  @sections.filter_map(section => section.staging.map(staging => staging.half.side))
}

test "the side that allows more shots is chosen" {
  expect planned(["###", "A=B", "=.="], "conversation c A B\n{singles}").sides() == [:right]
  expect planned(["###", "A=B", "=.="], "conversation c B A\n{singles}").sides() == [:left]
}

test "one spot for both shots beats more positions" {
  found = planned([".#.", ".#.", "A=B", "=.="], "conversation c A B\n{singles}")
  expect found.sides() == [:right] and found.spots.size == 1
}

test "more positions settle a tie, and then the left does" {
  expect planned(["=.=", "A=B", "..."], "conversation c A B\n{singles}").sides() == [:right]
  expect planned(["...", "A=B", "..."], "conversation c A B\n{singles}").sides() == [:left]
}

test "a side that the scene gives is kept, even if nothing works from it" {
  found = planned(["###", "A=B", "=.="], "conversation c A B left\n{singles}")
  expect found.sides() == [:left] and found.spots == []
}

test "a shot is given up before the line is crossed" {
  found = planned([".##", "A#B", "##."], "conversation c A B\n{singles}")
  expect not found.is_complete()
  expect found.spots.map(spot => spot.camera) == [at(1, 1)]
  expect found.sections[0].coverages[1].across_the_line == [at(3, 3)]
}

test "each conversation has its own side, and other shots have none" {
  rows: List<Str> = [".##", "A#B", "##."]
  apart = planned(rows, "conversation c A B\nshot a 2:1 A\nconversation d A B\nshot b 2:1 B")
  expect apart.is_complete() and apart.sides() == [:left, :right]
  expect planned(rows, singles).is_complete()
}

test "a neutral point serves either side" {
  found = planned(["A.B"], "conversation c A B {each("left", "right")}\n{singles}")
  expect found.is_complete() and found.spots.size == 1
}

// Between the speakers, the picture is 2 squares wide. North and south of that, it's 2.83.
test "a concession leaves out just one demand, and counts neutral points but none across the line" {
  script = """
    shot alone 2 A size 9-9
    conversation c A B left
    shot back 2 A:back size 2-3
    shot fine 2 A:front size 2-3
    shot both 2 A:back size 9-9
    """
  expect planned(["=.=", "A.B", "=.="], script).concessions
      .map(choice => "{choice.shot.name} {choice.left_out} {choice.position_count}")
    == ["alone size 3", "back views 2", "back size 0", "both views 0", "both size 0"]
}
