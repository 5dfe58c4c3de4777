# Reviews

The owner has settled all the questions below. The first review's question 4 and the second's three
led to changes, in the ticket in 80a92e4. The rest stay as they are.

## 2027-01-08, at 9910fce

**No bug found.**

Tried, on the built program:

- 3,000 random scenes of up to 24 by 18 squares, against a separate model written for this review.
  It checked the maps, sides, spots, counts, exit codes, `--at`'s reasons, and about 28,000 aims and
  pans, with and without `--degrees`, including each scene's narrowest pans. Nothing differed.
- The 23 given cases, and the limits of a ratio, with odd numbers such as `0,72`, `5e1` and `1e999999999`.
- Names that are keywords or aren't in Latin letters, control characters, tabs and line endings.
- Options in each order, repeated and with bad values. A scene given twice, an empty one, a link, a
  pipe, closed input and output, and a report piped back in.
- Floors of up to 300 by 300, up to 980 stands, and up to 5,000 shots. README.md's two times hold.

### For the owner to decide

Each of these follows README.md or NOTES.md, but could hurt a crew. The worst is first. The kitchen
is the floor of examples/kitchen.scene.

1. **Two conversations between the same speakers can be put on opposite sides, with no warning.**
   Here `ann` is shot from 5,1, on A's right, and `ben` from 1,3, on A's left. If they're two parts
   of one exchange, the cut crosses the line. Should they share a side, unless one is given?

       *.B..
       .....
       ..A..
       conversation one A B
       shot ann 36:50 A:front
       conversation two A B
       shot ben 36:50 B:front

2. **`--degrees` may give a shot no bearing at all.** This is the open question in NOTES.md, and the
   ticket has no such exception. Where the pan isn't printed either, the crew is back to pacing. For
   the scene below, it's `s0  -  aim 58 west, 35 south (no room to pan)`. About one in six of 18,000
   tiny random rooms, from 5 by 3 to 9 by 6, had such a line under a spot. Should it give decimals?

       *....
       .B...
       A....
       shot s0 36:50 B
       shot s1 36:24 A

3. **Saving a move counts for more than any margin for error.** In the kitchen, under
   `conversation t A B`, the shots `36:85 A`, `36:18 A B` and `36:200 B` all go to 3,7. The last has
   a pan of 66.5° to 66.8° there, which a scale of whole degrees can't set. From 2,6 it has 74.9° to
   76.7°. Should a spot need some least pan, where a shot has a position with one?
4. **A `conversation` line silently undoes a `face` line just above it.** In the kitchen,
   `face A north`, `conversation one A B` and `shot ann 36:85 A:front` put the camera at 9,4, due east
   of A. If A does face north, that's a profile. Should a `face` line that no shot used be refused?
5. **The crew may be sent to more spots than it needs.** In the kitchen, under `conversation t A B`,
   the shots `36:18 B:front`, `36:24 B:profile`, `36:35 A B` and `36:135 A:profile` get three spots,
   where 3,7 and 7,9 would do.
6. **Large blocks of equipment are slow.** With 40 shots on 100 by 100, 400 squares of `*` took 22
   seconds, and 980 took 69. That's far beyond a cramped location.

## 2027-01-08, second review, at 91dac33

**No bug found.**

Tried, on the built program, looking where the review above didn't:

- 1,500 random scenes against a new model, which walks rays through the grid. They had corridors one
  square wide, diagonal walls, up to 26 actors, 8 conversations and 11 spots, and lenses from `36:400`
  to `1000:0.01`, decimal ones included. Maps, counts, spots, `--at`'s reasons and about 16,000 aims,
  pans and widths all agreed.
- The kitchen cut short at every byte, in UTF-16 and in Latin-1. Pasted no-break spaces, zero-width
  characters and dashes, a name of 100,000 letters, and a file name that isn't UTF-8.
- Input that trickles in, a slow reader, a full disk, a limit on the file's size, and signals while it
  reads, plans and writes. A report that was cut short never had exit code 0 or 1.
- Floors of 100 by 100 with thousands of walls, or 182 spots, and 1,000 conversations on 30 by 30.
  None took over 4 seconds.

### For the owner to decide

Each of these follows README.md or NOTES.md, but could hurt a crew. The worst is first. Of the
questions above, the ticket in 2709025 already answers 1, 3 and 5: the owner wants them as they are.

1. **A master that's written as in README.md's example can be across the line, with no warning.**
   The example puts the master of both speakers above their conversation, where it's kept to no side.
   Here `ann` and `ben` are shot from 7,5, on A's right, and `master` from 2,2, on A's left, with its
   side shown as `-` and exit code 0. So the cut from the master to either single crosses the line.
   With these four lines, that happened in 51 of the 448 random rooms where each shot had a position.
   Should the example put its master in the conversation, or the report warn of such a shot?

       ###########
       #.........#
       #.........#
       #...A....B#
       #.**......#
       ###########
       shot master 36:18 A B
       conversation t A B
       shot ann 36:50 A:front
       shot ben 36:50 B:front

2. **Two floor plans of the same width are joined into one.** Blank lines and comments between rows
   are skipped, so here A is shot from 5,5, which is upstairs. Should a row after a blank line be
   refused?

       A....
       .....

       // upstairs
       .....
       .....
       .....
       shot a 36:135 A

3. **A shot that looks as if it's after a conversation is still in it.** README.md's example indents
   a conversation's shots, but indentation means nothing, and no line ends a conversation. In the
   kitchen, this ends with `No position for: wide`, though `wide` has 11 positions if it's moved to
   the top. Only the `x` marks on its map say why. Should that last line say "across the line"?

       conversation t A B left
         shot ann 36:85 A:front

       shot wide 36:18 A B
