import ./axis { Axis }
import ./helpers { at, floor_of }
import ./lens { Lens }

test "a half of the floor keeps its own positions and the neutral ones" {
  room = floor_of(["=.=", "A.B", "=.="])
  shot = Shot { name: "a", lens: Lens { width: 2, distance: 1 }, actors: [room.actors[0]] }
  anywhere = survey(Location(room), [shot])[0]
  expect anywhere.setups.map(setup => setup.camera) == [at(2, 1), at(2, 2), at(2, 3)]

  line = Axis { from: room.actors[0], to: room.actors[1] }
  on_the_right = anywhere.kept_to(Half { line, side: :right })
  expect on_the_right.setups.map(setup => setup.camera) == [at(2, 2), at(2, 3)]
  expect on_the_right.across_the_line == [at(2, 1)]
}
