# Notes

## Open questions about the spec
- **What is "nearest"?** The spec doesn't say what's measured. Here it's the distance from the eye
  to the nearest point of an object's world box, which suits drawing from front to back. A game
  that blends large transparent objects may want their centers instead.
- **May an object that's out of view be listed?** "Might see" is read as yes. One is left off only
  if its world box is wholly beyond one of the view's six planes, by more than a game's own rounding
  could bridge.
- **Does a box that's vast on just one side need an exact place in the list?** Both sides of an axis
  are widened alike. So the top of an ocean that's a million units deep is 2 units too high, and one
  that's endlessly deep is endlessly high too, and may be listed too early. Widening each side by
  itself would mend that, and would change every world box slightly.
- **Should a malformed cull be refused?** A depth range that's neither of the two, or a list that
  overlaps another argument, ends the process. Refusing the first would mean taking a plain number.
- **Should a scene that shrinks give back its memory?** It keeps most of the room that it has ever
  needed, as a std::vector does, until it's freed.

## Rules that must always hold
1. An object whose box is partly in view is never left off the list.
2. No object is on the list twice.
3. The list runs from nearest to farthest.
4. Updating only the moved branches gives exactly the same matrices as updating everything.
5. A cycle of parents is reported before anything is written, and so is any other refusal.
6. A branch that didn't move isn't recomputed.
7. No call panics or loops forever, since either would end the game.

## Other rules
- A world box is widened by about two millionths of the coordinates that it's worked out from, so
  that rounding can't hide an object. One that's that close to the view, or within about 0.000004
  units of it, may be listed. Distances are to the widened box.
- The view is widened too, by as much as a game's 32-bit product with the view-projection matrix can
  be off, at the box's largest coordinate. That shows at the far plane, unless depth is reversed. If
  it's 10,000 times as far as the near one, it moves out by up to 1% of that coordinate or of the
  camera's, whichever is larger. At a few million times, it leaves nothing off.
 or an infinity, or whose world box overflows, is
  always listed, unless its box is empty, or that axis of the box is scaled to zero. Its world box is
  endless only on the axes that the number bears on. That isn't a reason to refuse an update.
- Objects at the same distance are listed by number, lowest first. All whose boxes hold the eye are
  at distance 0.
- An object needs no flag if its parent has changed, or if its index is past the last update's
  count. An index that's reused for another object needs one.
- A change with no flag isn't seen until something else causes that object to be recomputed.
- A cycle is reported by one object that's on it, and never by one that only hangs from it. If the
  arrays have several faults, sizes are reported first, then an unknown parent, then a cycle.
- The list only needs room for the objects that are listed, and a refusal says how many that is.
  The rest of the array is left alone.
- The scene keeps the world matrices and boxes, and keeps no pointer to the game's arrays.
