# Notes

## Open questions

The spec leaves these open. Each says what the program does today.

- **How big is an actor or a stand?** Each fills its square of the grid, and the camera is a point
  at the center of its own. So a face alone, with the shoulders cropped, isn't a shot that it finds.
- **What is the lens's ratio a ratio of?** The width of the picture to its distance from the camera,
  which is also the sensor's width to the focal length.
- **What can hide equipment?** Only walls. A stand behind an actor counts as in view, since people
  move and stands are tall.
- **May an actor who isn't required be in the picture?** Yes, so long as they cover no part of one
  who is.
- **Who picks a conversation's side?** The scene may. If it doesn't, the program does.
- **May a neutral point be used?** Yes, whichever side the conversation is shot from.
- **Must the shots be grouped into the fewest spots possible?** No. The spot that takes the most
  shots is chosen first, and so on, which now and then uses more spots than it has to.

## Rules that must always hold

1. Every setup that I'm offered has all of each required actor in the frame, with nothing in front.
2. No setup that I'm offered shows any equipment.
3. The shots of one conversation are never offered from both sides of the line between its speakers.
4. A point is labeled neutral when it's exactly on that line, and only then.
5. The camera is only put on free floor.
6. If some aim works from a free point on an allowed side, that point is on the map.
7. Every shot that can be taken is in exactly one group, at a spot from which it works.
