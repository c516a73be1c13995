# Notes

## Open questions about the spec
- **What is "nearest"?** The spec doesn't say what's measured. Here it's the distance from the eye
  to the nearest point of an object's world box, which suits drawing from front to back. A game
  that blends large transparent objects may want their centers instead.
- **May an object that's out of view be listed?** "Might see" is read as yes. One is left off only
  if its world box is wholly beyond one of the view's six planes.

## Rules that must always hold
1. An object whose box is partly in view is never left off the list.
2. No object is on the list twice.
3. The list runs from nearest to farthest.
4. Updating only the moved branches gives exactly the same matrices as updating everything.
5. A cycle of parents is reported before anything is written, and so is any other refusal.
6. A branch that didn't move isn't recomputed.
