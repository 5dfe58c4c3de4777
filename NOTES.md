# Notes

## Open questions

None.

## Rules that must always hold

1. Every setup that I'm offered has all of each required actor in the frame, with nothing in front.
2. No setup that I'm offered shows any equipment.
3. The shots of one conversation are never offered from both sides of the line between its speakers.
4. A point is labeled neutral when it's exactly on that line, and only then.
5. The camera is only put on free floor.
6. If a free point on an allowed side has each view and the size that a shot asks for, and some aim
   works from it, that point is on the map.
7. Every shot that can be taken is in exactly one group, at a spot from which it works, and never
   across its line.
8. A lone number above 4, given as a shot's ratio, never gives a plan.
9. No spot is needless: each has a shot that can be taken from no other listed spot.
10. Every setup that I'm offered has each view and the size that its shot asks for.
11. `--degrees` changes no position, side, spot or exit code, nor which shots I take from which spot.
12. A conversation never undoes a `face` line that has had no shot below it.
13. A floor plan never has rows from both sides of a blank line.
14. A count across the line is exactly the points that only the line rules out, and none of them is
    offered.

## Other rules

- An actor or a stand fills its square of the grid, and the camera is a point at the center of its
  own. So a face alone, with the shoulders cropped, isn't a shot that it finds.
- Only walls hide equipment. A stand behind an actor counts as in view.
- An actor who isn't required may be in the picture, so long as they cover no part of one who is.
- A `face` line ends the floor plan, so a row below one is refused. It needs no shot below it.
- If a conversation would undo both speakers' `face` lines, the message names its first speaker. Any
  other mistake in that line is reported instead. A conversation with no shots is only noticed at the
  scene's end, so that comes after.
- A size goes by the exact width, so the printed one may be just outside it: `size 1-2.45` allows a
  width of 2.45, which is printed as 2.5.
- A count of positions without a shot's views or size keeps to the plan's side, even where leaving
  that out would make the program pick the other.
- A count of 1,000 positions or more is printed with commas.
- A neutral point may be used, whichever side the conversation is shot from.
- A setup needs no margin for error. A point counts, and may be a spot, even if just one aim works.
- An actor may touch the frame's edge from inside, and a stand may touch it from outside.
- Nothing shows between two walls that meet at a corner. Beyond the plan's edge there's nothing.
- Each conversation's side is picked by itself, even where two have the same speakers.
- The program picks the side that allows more of a conversation's shots, then the one that needs
  fewer spots after any are dropped, then the one with more positions, and then the left.
- The point that serves the most shots is the first spot, and so on for the shots that are left. Of
  the points that serve equally many, it's the one whose tightest shot has the most room to pan. A
  spot may serve shots from several conversations.
- Then, once through from first to last, a spot is dropped if every shot that has a position has one
  among the other spots that remain. A point across a shot's line isn't a position for it. The spots
  needn't be the fewest possible.
- The spots that remain keep their order, and are numbered from 1 with no gaps. Each shot goes to the
  lowest-numbered one that's a position for it, and a spot lists its shots in the scene's order.
- The aim is in the middle third of the pan. If the pan is under a fifth of a degree, it may be at the
  left end. A pan's ends are rounded inward to a tenth of a degree, and if they then meet or cross,
  it has "no room to pan". So those words may cover up to a fifth of a degree.
- With `--degrees`, an aim is the nearest whole degree that's in the exact pan, ends included. So it
  may be outside the middle third, and a shot with "no room to pan" may still get one.
- A lone number above 4 is refused as too wide for a ratio. One that's above 1000 or needs more than
  two decimals gets the same message as any other bad ratio.
- A name is one word. No two shots share one, and no two conversations do. Case counts, so `1a` and
  `1A` differ, but whether an accented letter is typed as one character or two doesn't.
- The floor plan's rows are equally long and not indented. `//` begins a comment on any line. A line
  with only a comment isn't blank, and may come between rows. Blank lines anywhere else are skipped.
- A row below a blank line that has a mistake of its own, such as its length, is refused for that.
- Only ASCII white space makes a line blank. A no-break space, say, is refused as a mistake.
- A line of two or more words whose first is `shot`, `conversation` or `face` with any capitals is
  refused with "expected 'shot', 'conversation' or 'face'", wherever it is. A single word such as
  `SHOT` or `FACE` can be a row. Directions, views and `size` are in lower case too.
- Lines end with LF or CR LF. One with any other line break inside it is refused, even in a comment.
- A scene with no shots is refused, and so is a conversation with none.
- `--at` gives the first reason that applies: an obstructed actor, too narrow a lens, equipment in
  view, an actor's view, the size, and then the line. Of several actors who are obstructed, or whose
  views fail, it names the one that the shot lists first. Its exit code is still about the whole scene.
