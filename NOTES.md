# Notes

## Rules that must always hold

1. Every setup that I'm offered is on free floor, and has all of each required actor in the frame,
   with nothing in front. It has each view and the size that its shot asks for.
2. No setup that I'm offered shows any equipment.
3. The shots of one conversation are never offered from both sides of the line between its speakers.
4. A point is labeled neutral when it's exactly on that line, and only then.
5. If a free point on an allowed side has each view and the size that a shot asks for, and some aim
   works from it, that point is on the map. One aim is enough, with no margin for error.
6. A count across the line is exactly the points that only the line rules out, and none of them is
   offered.
7. Every shot that can be taken is in exactly one group, at a spot from which it works, and never
   across its line.
8. No spot is needless: each has a shot that can be taken from no other listed spot.
9. `--degrees` changes no position, side, spot or exit code, nor which shots I take from which spot.
10. A lone number above 4, given as a shot's ratio, never gives a plan. It's refused as too wide, or
    like any other bad ratio if it's above 1000 or needs more than two decimals.
11. A conversation never undoes a `face` line that has had no shot below it.
12. A floor plan never has rows from both sides of a blank line, which is one with nothing but ASCII
    white space. So a comment may come between rows, and a line of no-break spaces is a mistake.
    Blank lines anywhere else are skipped.

## Other rules

### Reading a scene

- Lines end with LF or CR LF. One with any other line break inside it is refused, even in a comment.
  `//` begins a comment on any line.
- The floor plan's rows are equally long and not indented. A row below a `shot`, `conversation` or
  `face` line is refused.
- Keywords, directions, views and `size` are in lower case. A line of two or more words whose first
  is a keyword with any capitals is refused with "expected 'shot', 'conversation' or 'face'",
  wherever it is. A single word such as `SHOT` or `FACE` can be a row.
- A name is one word, and case counts, so `1a` and `1A` differ.
- A scene with no shots is refused, and so is a conversation with none. A `face` line needs none.
- A line's own mistake is reported before a blank line above it, or a `face` line that it would undo.
  If a conversation would undo both speakers' lines, the message names its first speaker. A
  conversation with no shots is only noticed at the scene's end, so that comes last.

### What the camera sees

- An actor who isn't required may be in the picture, so long as they cover no part of one who is.
- An actor may touch the frame's edge from inside, and a stand may touch it from outside.
- Nothing shows between two walls that meet at a corner. Beyond the plan's edge there's nothing.

### Choosing sides, spots and aims

- The program picks the side that allows more of a conversation's shots, then the one that needs
  fewer spots after any are dropped, then the one with more positions, and then the left.
- The first spot is the point that serves the most shots, from any conversations, and so on for the
  shots that are left. A tie goes to the point whose tightest shot has the most room to pan. Then,
  once through from first to last, a spot is dropped if every shot that has a position has one among
  the other spots that remain. Those keep their order, are numbered from 1 with no gaps, and list
  their shots in the scene's order.
- The aim is in the middle third of the pan. If the pan is under a fifth of a degree, it may be at
  the left end. With `--degrees`, it may be anywhere in the exact pan, ends included.

### The report

- A pan's ends are rounded inward to a tenth of a degree, and if they then meet or cross, it has "no
  room to pan". So those words may cover up to a fifth of a degree, and `--degrees` may still find a
  whole degree there.
- A size goes by the exact width, so the printed one may be just outside it: `size 1-2.45` allows a
  width of 2.45, which is printed as 2.5.
- A count of 1,000 positions or more is printed with commas.
- `--at` gives the first reason that applies: an obstructed actor, too narrow a lens, equipment in
  view, an actor's view, the size, and then the line. Of several actors who are obstructed, or whose
  views fail, it names the one that the shot lists first. Its exit code is about the whole scene.
