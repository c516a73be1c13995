# Notes

## Open questions about the spec
None.

## Rules that must always hold
1. An object whose box is partly in view is left off the list only if it's hidden, on none of the
   camera's layers, or outside its range. Any of those always keeps it off.
2. No object is on the list twice.
3. The list runs from nearest to farthest.
4. Updating only the moved branches gives exactly the same matrices as updating everything.
5. A cycle of parents is reported before anything is written, and so is any other refusal.
6. A branch that didn't move isn't recomputed, even if its settings changed.
7. No call panics or loops forever, since either would end the game.
8. Take shown objects in view, on the camera's layers and at one position, whose ranges meet end to
   end from 0 to infinity. Exactly one is listed, whatever their boxes.
9. After any updates whose flags cover what changed, every list equals that of a new scene with the
   same objects and settings.
10. With two cameras, "in view" in these rules means in the view of either. Swapping the cameras
    changes nothing, and giving one camera twice gives that camera's own list.
11. In any cull, two objects at one position whose ranges don't overlap are never both listed.
12. Whether an object is listed never depends on an object that it isn't attached to, directly or
    through others.
13. A new object needs no flag for its settings, whichever kind of update sees it first.

## Other rules
- "Nearest" is by the distance from the eye to the nearest point of an object's world box, whatever
  the cull's viewpoint and factor.
- An object that's out of view may be listed. The view leaves one off only if its world box is wholly
  beyond one of the six planes, by more than a game's own rounding could bridge.
- A world box is widened by about two millionths of the coordinates that it's worked out from, so
  that rounding can't hide an object. One that's that close to the view, or within about 0.000004
  units of it, may be listed. The order is by the widened boxes.
- Both sides of an axis are widened alike, so a box that's vast on just one side may be listed too
  early. README.md gives the limit.
- The view is widened too, by as much as a game's 32-bit product with the view-projection matrix can
  be off, at the box's largest coordinate. That shows at the far plane, unless depth is reversed. If
  it's 10,000 times as far as the near one, it moves out by up to 1% of that coordinate or of the
  camera's, whichever is larger. At a few million times, it leaves nothing off.
- An object whose box or world matrix has a NaN or an infinity, or whose world box overflows, is
  always listed, unless its settings keep it off, its box is empty, or that axis of the box is scaled
  to zero. Its world box is endless only on the axes that the number bears on. That isn't a reason to
  refuse an update.
- Objects at the same distance are listed by number, lowest first. All whose boxes hold the eye are
  at distance 0.
- An object needs no moved flag if its parent has changed, or if its index is past the last update's
  count. An index that's reused for another object needs one, and a flag for its settings too.
- A move with no flag isn't seen until something else causes that object to be recomputed.
- A cycle is reported by one object that's on it, and never by one that only hangs from it. If the
  arrays have several faults, sizes are reported first, then an unknown parent, then a cycle, and
  then a bad range.
- A depth range that's neither of the two, or a list that overlaps another argument, ends the
  process and isn't refused.
- The list only needs room for the objects that are listed, and a refusal says how many that is.
  The rest of the array is left alone.
- The scene keeps the world matrices, boxes and settings, and keeps no pointer to the game's arrays.
- A scene that shrinks keeps most of the room that it has ever needed, until it's freed.
- A cull still skips props that never changed while other objects are added and removed. It may not
  while thousands of props are teleported in every frame.
- Asking for every branch box takes at most ten times what it does in a new scene, however the
  objects came to be attached. An update that attaches many, or a few to a very deep chain, may take
  as long as a tidying does.

### Settings
- An object is hidden or shown, and has 32 bits of layers and a range of distances. The default is
  shown, on every layer, from 0 to infinity.
- Hiding an object hides all that's attached to it, at any depth. Showing it again leaves hidden
  whatever is itself hidden. Reattaching a branch hides or reveals it in that update, with no flag.
  Layers and ranges aren't inherited.
- Hidden objects still move, and their matrices, world boxes and branch boxes are as if they were
  shown.
- An object's settings are read, flagged or not, until an update with settings has succeeded with
  that object in it. Until then it has the default, and afterward they're read only if they're
  flagged. An index that's dropped in one update and added in a later one starts over. An update
  without settings keeps those that objects have.
- A range includes its start and excludes its end, and an infinite end means no limit. One that's
  read must have a finite start of at least 0, and an end at or above it. Otherwise the update is
  refused, naming the lowest such object.
- A range is compared with the distance from the viewpoint to the object's world position, times the
  factor. Rounding may shift a switch by a millionth of that, but alike for all objects at that
  position. A position that isn't finite is at distance 0.
- A viewpoint that isn't finite, or a factor that isn't finite and above 0, is refused with the same
  reason as a camera that isn't finite.
- A cull with no mask, viewpoint and factor uses every layer, its eye and a factor of 1. So it too
  leaves off an object that's on no layer.

### Two cameras
- Given a mask, viewpoint and factor, a cull for two cameras lists what their own culls with those
  would list between them.
- With none, every range is measured from whichever eye is nearer to the object's world position,
  even if only the other eye sees it. Either view will do. So an object that the farther eye's own
  cull lists may be left off, and one that neither's own cull lists may be listed.
- "Nearest" is from whichever eye is nearer to an object's world box, even if only the other sees it.
- If either camera is bad, or the viewpoint or the factor is, the refusal is that for one bad camera,
  and comes before a refusal for room.
