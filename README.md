# camera-spots

Finds where a camera can stand so that a shot includes its actors, leaves out the equipment and
stays on one side of the action. It maps each shot's positions, and groups the shots that can be
taken from the same spot.

    stet build -o tmp/camera-spots
    tmp/camera-spots examples/kitchen.scene

It exits with 1 if some shot has no position, and with 2 if the scene or the command line is wrong.
If the report can't be written, it says so and exits with 101, or quietly with 141 for a closed pipe.
Give `-` in place of a file to read the scene from standard input.

## Writing a scene

A scene is a floor plan, with north at the top, and then the shots. This is examples/kitchen.scene:

    // Ann and Ben talk across the kitchen table.
    ##############
    #*...........#
    #............#
    #...A.==.B...#
    #.....==.....#
    #............#
    #*..........*#
    #............#
    #####..#######

    shot master 36:18 A B

    conversation breakfast A B
      shot ann 36:50 A
      shot ben 36:200 B

| Square | Is | What the camera makes of it |
|-|-|-|
| `.` | free floor | It may stand at the center. |
| `#` | a wall, or anything as tall | It hides what's behind it, equipment included. |
| `=` | low furniture | It sees over it, but can't stand there. |
| `*` | a stand or other equipment | No part of it may be in view. |
| `A` to `Z` | an actor's mark | If the shot requires the actor, the whole square must be in view. |

- `shot NAME RATIO ACTOR...` asks for a picture of those actors. The ratio is the picture's width to
  its distance, which is the same as the sensor's width to the focal length. So a 50 mm lens on a
  36 mm sensor is `36:50`, or `0.72`. Each number is from 0.01 to 1000, with two decimals at most.
  A lone number has to be 4 or less, so that a focal length such as `50` is never taken for a ratio.
- `conversation NAME SPEAKER SPEAKER` keeps the shots below it, up to the next conversation, on one
  side of the line through the speakers. To choose the side yourself, add `left` or `right`, which
  is the first speaker's as they face the second. Shots that belong to no conversation go first.

## Reading the report

Each shot gets a map:

    Shot ann (A): 17 positions
                          1 1 1 1 1
        1 2 3 4 5 6 7 8 9 0 1 2 3 4
      1 # # # # # # # # # # # # # #
      2 # * x x x . . . . . . . . #
      3 # . . . . . . . . . . . . #
      4 # n : : A : = = : B : : : #
      5 # o o . . . = = . . . . . #
      6 # o o o o . . . . . . . . #
      7 # * o o o o . . . . . . * #
      8 # . o o o o . . . . . . . #
      9 # # # # # o o # # # # # # #

The shot works from each `o`. It would work from an `x` too, but that's across the line. A free point
exactly on the line is neutral, and is `n` if the shot works there and `:` if it doesn't.

The report ends with a map of the camera's spots, and the shots to take from each:

    Spot 1 at 3,6
      master  -      aim 9 east, 10 north (pan 38.7° to 47.7°)
      ann     right  aim 1 east, 1 north (pan 39.3° to 50.7°)
      ben     right  aim 24 east, 7 north (pan 73.6° to 74.1°)

Each spot has a shot that can't be taken from any of the others, and each shot is listed under the
first spot that it can be taken from.

A point is a column and a row. `aim 9 east, 10 north` means toward the point that's so many squares
from the camera. `pan` gives the bearings, clockwise from north, between which the shot still works.

For the aims from any other free point, or the reason that there are none, use `--at`:

    $ tmp/camera-spots examples/kitchen.scene --at 2,4
    From 2,4
      master  -        no: B is obstructed
      ann     neutral  aim 7 east, 1 north (pan 81.6° to 82.4°)
      ben     neutral  no: B is obstructed

## What's proved and what's tested

An aim *works* if every ray from the camera into a required actor's square is in the frame and meets
no wall, stand or other actor first, and no ray in the frame gets into a stand's square without
meeting a wall first. These are proved of the plan for any scene:

- Every setup is on free floor, and its aim works.
- Every aim in a setup's pan works, and none outside it does.
- No position is missed. If any aim works from a free point on an allowed side, the shot has a setup
  there. The points that it lists as across the line are just those that work from the other side.
- A conversation's setups are never on both sides of its line, nor opposite a side that you chose.
- The name, line and side that the plan gives for a heading, labels and maps are that
  conversation's, and its setups are on that side or neutral. Shots outside a conversation are kept
  to no side.
- Each shot that has a position is in exactly one group, with one of its own setups at that spot.
- No spot is needless: each has a shot that can be taken from no other listed spot.
- Each shot is at the first of the listed spots from which it can be taken.

These are proved of the steps before and after the plan:

- In a scene that's accepted, the free points, walls, stands and marks are just those in the rows
  that were read. Each actor and speaker has a mark there. No two shots share a name, and no two
  conversations do. That both ways of typing an accent make one name is only tested.
- A `shot` line whose ratio is a lone number above 4 is refused as it's added to the scene. The
  message, and that this ends the command with no plan, are only tested.
- For a given line, a point's label is `neutral` just when it's exactly on the line, and is
  otherwise the side that it's on. For a given shot and line, each point gets the `o`, `n`, `:` or
  `x` that the legend says, or none.
- Once there's a plan, the command exits with 0 or 1 only if its write to standard output succeeded.

The proofs stop at text, both coming in and going out. These are only tested:

- That a valid scene is accepted, and that its rows, shots, ratios and sides are the ones you wrote.
- Printing the report: which line it uses for each shot, the count of positions, the layout of the
  maps, the words for an aim, and turning a pan into degrees.
- What `--at` prints, and the rest of the exit code's rules.
- Which side, spots and aim are preferred, which spots are dropped, and the order of the spots and
  their shots. The grouping doesn't always find the fewest spots possible.

For those, the command is run on random scenes, and what it prints is compared with an independent
ray caster. That also tests what the proofs take a ray, a square and a frame to be. The scenes have
floors of up to 16 by 13, up to three conversations with and without a given side, and shots outside
them. Comments, line endings, decimal ratios, keywords with capitals and the dropping of spots have
random tests of their own. Other mistakes in a scene, and large floors, have fixed cases.

Parsing a scene, planning it and putting the plan into words are proved to finish, but not to be
free of panics. Overflow is checked at run time, and so is that a pan with a left end has a right one.

A floor of 100 by 100 squares with a wall around it, 20 stands and 40 shots takes a second or two,
however many conversations it has. One of 300 by 300 takes about 20 times as long, and half a
gigabyte. The time grows with the free points times the stands times the squares of wall.
