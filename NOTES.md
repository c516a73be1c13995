# Notes

## Open questions about the spec
None.

## Rules that must always hold
1. An object whose box is partly in view is left off the list only if it's hidden, on none of the
   camera's layers, or outside its range. Any of those always keeps it off.
2. No object is on the list twice.
3. The list runs from nearest to farthest.
4. Updating only the moved branches gives exactly the same matrices as updating everything.
5. A cycle of parents is reported before anything is written, and so is any other refusal.
6. A branch that didn't move isn't recomputed, even if its settings changed.
7. No call panics or loops forever, since either would end the game.
8. No cull lists two objects at one position whose ranges don't overlap. If the ranges of some
   objects at one position meet end to end from 0 to infinity, and they're all shown, in view and on
   the camera's layers, then exactly one of them is listed, whatever their boxes.
9. After any updates whose flags cover what changed, every list equals that of a new scene with the
   same objects and settings.
10. With two cameras, "in view" in these rules means in the view of either. Swapping the cameras
    changes nothing, and giving one camera twice gives that camera's own list.
11. Whether an object is listed never depends on an object that it isn't attached to, directly or
    through others.
12. A new object needs no flag for its settings, whichever kind of update sees it first. It has the
    default until an update with settings has succeeded with it, and after that its settings are
    read only if they're flagged. An index that's dropped in one update and added in a later one is
    new again.

## Other rules
- An object that's out of view may be listed. The view leaves one off only if its world box is wholly
  beyond one of the six planes, by more than a game's own rounding could bridge.
- A world box is widened by about two millionths of the coordinates that it's worked out from, so
  that rounding can't hide an object. One that's that close to the view, or within about 0.000004
  units of it, may be listed.
- The view is widened too, by as much as a game's 32-bit product with the view-projection matrix can
  be off, at the box's largest coordinate. That shows at the far plane, unless depth is reversed. If
  it's 10,000 times as far as the near one, it moves out by up to 1% of that coordinate or of the
  camera's, whichever is larger. At a few million times, it leaves nothing off.
- An object whose box or world matrix has a NaN or an infinity, or whose world box overflows, is
  always listed, unless its settings keep it off, its box is empty, or that axis of the box is scaled
  to zero. Its world box is endless only on the axes that the number bears on. That isn't a reason to
  refuse an update.
- An index that's reused for another object needs a moved flag, and a flag for its settings too,
  unless an update in between has dropped it.
- A range is bad unless it has a finite start of at least 0, and an end at or above it. An infinite
  end means no limit.
- A filter is bad if its viewpoint isn't finite, or if its factor isn't finite and above 0.
- Rounding shifts a range's switch alike for all the objects at one position.
- The scene keeps no pointer to the game's arrays.
- Asking for every branch box takes at most ten times what it does in a new scene, however the
  objects came to be attached. An update that attaches many, or a few to a very deep chain, may take
  as long as a tidying does.
