# camera-spots

This command tells a small film crew where the camera can stand in a cramped location. You give it a
floor plan, with the actors' marks and the equipment, and a list of shots. It finds the points from
which each shot includes its actors, leaves out the equipment and stays on one side of the action.
Then it groups the shots that can be taken from the same spot, so that you move the camera less.

## A first run

In examples/kitchen.scene, Ann and Ben talk across a table, and the crew wants a master of both and a
single of each. From the top of this project, build the command and run it on that scene:

    stet build -o tmp/camera-spots
    tmp/camera-spots examples/kitchen.scene

It prints a map of each shot's positions and one of the camera's spots, and ends with these lines:

    Spot 1 at 4,5
      master  right  aim 7 east, 6 north (pan 40.7° to 53.9°)
      ben     right  aim 5 east, 1 north (pan 73.7° to 86.7°), 2.6 squares wide

    Spot 2 at 9,4
      ann  neutral  aim 21 west, 1 south (pan 266.2° to 269.3°), 1.7 squares wide

So you take the master and Ben's single from column 4, row 5 of the plan, and then move once for Ann's.

To read the scene from standard input, give `-` in place of a file. The command exits with 0 if every
shot has a position, with 1 if some shot has none, and with 2 if the scene or the command line is
wrong. If the report can't be written, it says so and exits with 101, or quietly with 141 for a closed
pipe.

## Writing a scene

A scene has one floor plan, with north at the top, and then the shots. A blank line below a row ends
the floor plan, so another room needs a scene of its own. This is examples/kitchen.scene:

    // Ann and Ben talk across the kitchen table.
    ##############
    #*...........#
    #............#
    #...A.==.B...#
    #.....==.....#
    #............#
    #*..........*#
    #............#
    #####..#######

    conversation breakfast A B
      shot master 36:18 A B
      shot ann 36:85 A:front size 1.5-3
      shot ben 36:85 B:front size 1.5-3

| Square | Is | What the camera makes of it |
|-|-|-|
| `.` | free floor | It may stand at the center. |
| `#` | a wall, or anything as tall | It hides what's behind it, equipment included. |
| `=` | low furniture | It sees over it, but can't stand there. |
| `*` | a stand or other equipment | No part of it may be in view. |
| `A` to `Z` | an actor's mark | If the shot requires the actor, the whole square must be in view. |

- `shot NAME RATIO ACTOR...` asks for a picture of those actors. The ratio is the picture's width to
  its distance, which is the same as the sensor's width to the focal length. So a 50 mm lens on a
  36 mm sensor is `36:50`, or `0.72`. Each number is from 0.01 to 1000, with two decimals at most.
  A lone number has to be 4 or less, so that a focal length such as `50` is never taken for a ratio.
- `conversation NAME SPEAKER SPEAKER` keeps the shots below it, up to the next conversation, on one
  side of the line through the speakers. To choose the side yourself, add `left` or `right`, which
  is the first speaker's as they face the second. This line also turns the two speakers toward each
  other. A shot above the first conversation is kept to no side, even if it shows both speakers, and
  its side is printed as `-`. So put a master inside its conversation.
- `face ACTOR TARGET`, anywhere after the floor's last row, turns an actor for the shots below it.
  The target is one of the eight directions `north`, `northeast` and so on, another actor's letter,
  or any square of the plan but the actor's own, such as `7,1`. An actor has no facing at first, and
  keeps one until turned again, even into later conversations. Turning a speaker doesn't end the
  conversation, or change its line or what its left and right mean.

Indentation means nothing on these lines, and only the next conversation ends one. So a shot that's
below a conversation is in it, even after a blank line and unindented.

To turn a speaker, put the `face` line below the conversation's. A conversation is refused if a
speaker's latest `face` line has no shot below it yet, and doesn't point exactly toward the other.

A shot may also ask for views and a size:

- An actor who has a facing may have one view. It goes by the angle, at the center of the mark,
  between the facing and the direction to the camera. `A:front` is 0° to 45°, `A:profile` 45° to 135°
  and `A:back` 135° to 180°. A plain `A` is shot from any angle. No actor can be listed twice.
- `size LEAST-MOST`, at the end of the line, bounds the picture's width in squares. That's the ratio
  times the distance from the camera to the center of the first listed actor's mark. Each number is
  from 0.01 to 1000, with two decimals at most, and they may be equal.

The ends of those ranges count, exactly. A point that fails a view or the size isn't a position for
the shot, and isn't marked `x` on its map.

## Reading the report

Each shot gets a map:

    Shot ben (B:front): 14 positions
                          1 1 1 1 1
        1 2 3 4 5 6 7 8 9 0 1 2 3 4
      1 # # # # # # # # # # # # # #
      2 # * . x . . . . . . . . . #
      3 # . . x x x . . . . . . . #
      4 # : : : A n = = : B : : : #
      5 # . . o o o = = . . . . . #
      6 # . . o o o o . . . . . . #
      7 # * . o o o o . . . . . * #
      8 # . . . o o . . . . . . . #
      9 # # # # # . . # # # # # # #

The shot works from each `o`. It would work from an `x` too, but that's across the line. A free point
exactly on the line is neutral, and is `n` if the shot works there and `:` if it doesn't.

Then comes a map of the camera's spots, and a list for each, like those in the first run. Each spot
has a shot that can't be taken from any of the others, and each shot is listed under the first spot
that it can be taken from. The grouping doesn't always find the fewest spots possible.

A shot's line gives its name, the side of the conversation that the spot is on, and how to aim.
A point is a column and a row. `aim 7 east, 6 north` means toward the point that's so many squares
from the camera. `pan` gives the bearings, clockwise from north, between which the shot still works.
A shot that has a size also gets its picture's width, to the nearest tenth, with halves rounded up.

Last come any shots that have no position. If one has views or a size, you're told how many positions
it would have with only that left out, on the side that the plan uses, neutral points included. This
is for `shot tight 36:50 B:front size 1-1.5`, added to the kitchen:

    No position for: tight
      tight without its views: 1 position
      tight without its size: 20 positions

If its map has any `x`, their number comes next. Those are the points that only the line rules out,
and none is offered for it. This is for the kitchen with `left` added to its conversation:

    No position for: master
      master across the line: 11 positions

For the aims from any other free point, or the reason that there are none, use `--at`:

    $ tmp/camera-spots examples/kitchen.scene --at 3,7
    From 3,7
      master  right  aim 6 east, 7 north (pan 39.9° to 41.9°)
      ann     right  no: not A's front
      ben     right  no: too far

To set the camera by the scale on the tripod's head, add `--degrees`, before or after the scene and
`--at`. Each aim is then its bearing, clockwise from north, to the nearest whole degree from `0°` to
`359°`. Nothing else in the report changes.

    Spot 2 at 9,4
      ann  neutral  aim 267° (pan 266.2° to 269.3°), 1.7 squares wide

If a pan is under a degree and a half, the nearest degree may be outside it, where it would crop an
actor or show equipment. Then you get the next nearest, and if no whole degree works, the aim stays
in squares. These are for the kitchen's floor with no conversation: `shot ann 36:35 A` from 2,4, whose
aim is just under 74.5°, and `shot ben 36:200 B` from 3,7:

      ann  -  aim 75° (pan 74.1° to 75.0°)
      ben  -  aim 30 east, 13 north (pan 66.5° to 66.8°)

## What's proved

A *setup* is a point, an aim and a pan that's offered for a shot, and the *plan* is all the setups,
sides and spots, before they're printed. An aim *works* if each required actor's whole square is in
the frame with no wall, stand or other actor in front, and no part of a stand's square is in the
frame unless a wall hides it.

The proofs stop at text, both coming in and going out. They go by the shots, facings and sides as
they were read, and the next section lists what they leave to the tests.

These are proved of the plan, for any scene:

- Every setup is on free floor, and its aim works.
- Every setup has each view and the size that its shot asks for.
- Every aim in a setup's exact pan works, and none outside it does.
- No position is missed. If a free point on an allowed side has the shot's views and size, and any aim
  works from it, the shot has a setup there. A point counts as across the line just when its side is
  all that rules it out.
- A conversation's setups are never on both sides of its line, nor opposite a side that you chose.
  This holds for each conversation by itself, so two with the same speakers may get opposite sides.
- The plan gives each conversation its own name and line, and its setups are on the side that the
  plan names, or neutral. Shots outside a conversation are kept to no side.
- Each shot that has a position is in exactly one group, with one of its own setups at that spot.
- No spot is needless: each has a shot that can be taken from no other listed spot.
- Each shot is at the first of the listed spots from which it can be taken.
- Each count that's given of the positions that a shot would have without its views or its size is
  exact, for the side that the plan uses. Each count across the line is exactly the points that only
  the line rules out.

These are proved of reading a scene:

- In a scene that's accepted, the free points, walls, stands and marks are just those in the rows
  that were read. Each actor and speaker has a mark there. No two shots share a name, and no two
  conversations do.
- In a scene that's accepted, no blank line has a row above it and another below it.
- A `shot` line whose ratio is read as a lone number above 4 is refused.
- A `face` line changes no conversation or shot that's been read, and begins no new one.
- No conversation undoes the facing that was read from an actor's latest `face` line until there's a
  shot below it.

These are proved of the steps after the plan:

- For a given lens, point and mark, the picture's width is right to the nearest tenth, with halves
  rounded up.
- With `--degrees`, the direction that stands for each whole degree is checked against the pan before
  the degree is offered, and one that passes works.
- For a given line, a point's label is `neutral` just when it's exactly on the line, and is
  otherwise the side that it's on. For a given shot and line, each point gets the `o`, `n`, `:` or
  `x` that the legend says, or none.
- Once there's a plan, the command exits with 0 or 1 only if its write to standard output succeeded.

Reading a scene, planning it and putting the plan into words are proved to finish, but they could
finish by stopping with an internal error. For example, it's checked on every run, and not proved,
that no number overflows and that each pan has both its ends.

## What's only tested

In reading a scene, these are only tested:

- A valid scene is accepted, and so is a conversation that undoes no `face` line.
- Its rows, shots, ratios, sides, views and sizes are the ones that you wrote.
- A `face` line points the way that you wrote, and each actor faces the right way for a shot, given
  the lines above it.
- Both ways of typing an accent make one name.
- A lone number is read correctly, and one above 4 gets its message and ends the command with no plan.

In the plan, these are only tested:

- The right side, spots and aim are preferred, the right spots are dropped, and the spots and their
  shots come in the right order.
- Each shot that has no position gets the counts that it should.
- A ray, a square and a frame are what the proofs take them to be.

In what's printed, these are only tested:

- The report uses the right line for each shot, and has the right count of positions, layout of the
  maps, and words for an aim and its width.
- A pan is turned into degrees correctly, and rounded inward.
- `--degrees` turns each degree into the right direction on the floor, prints the nearest whole degree
  that works whenever there is one, and changes nothing else.
- `--at` prints the right aims and reasons, and the exit code follows the rest of its rules.

The main tests run the command on random scenes, and compare what it prints with an independent ray
caster. The scenes have floors from 3 by 3 to 16 by 13, up to three conversations with and without a
given side, and shots outside them, with and without `face` lines, views and sizes. Each is run with
and without `--degrees`. Comments, blank lines, line endings, `face` lines above conversations, decimal
ratios and sizes, keywords with capitals and the dropping of spots have random tests of their own.
Other mistakes in a scene, and large floors, have fixed cases. The example's shots are tried in random
rooms, and the sample reports above are compared with what's printed.

To check the proofs, run `stet prove --thorough`, and for the tests, `stet test --thorough --scripts`.

## How long it takes

A floor of 100 by 100 squares with a wall around it, 20 stands and 40 shots takes a second or two,
however many conversations it has. One of 300 by 300 takes about 20 times as long, and half a
gigabyte. The time grows with the free points times the squares of equipment, and with the walls and
the shots. So 1,000 squares of equipment on the smaller floor take about a minute.
