# Reviews

## 2027-01-07, at a7d4bb5

**No bug found in the library.** README.md promised more than the ticket and the library give for
levels of detail (gap 1).

### What was tried
All of it was from C++, against a release build.
- 6,000 random games of 40 frames, against a model written for this review. They added, removed,
  moved, reattached and hid objects, mixed both updates, and made cycles. They had many ties, NaNs,
  infinities and -0, and orthographic and reversed cameras. Every matrix and branch box agreed, and
  so did 960,000 lists from the four culls, with levels of detail clashing at 46,000 positions.
- Half of those frames with subnormals flushed and any rounding mode. Also floating-point traps,
  150 more games under valgrind, arrays next to unreadable pages, and four threads culling at once.
- 13 shapes of scene at 50,000 and a million objects, such as one chain, a star, and all at one
  point. The slowest call took 0.4 s. Memory stayed level over 20,000 frames of reattaching.

### Gaps for the owner to decide
NOTES.md allows each of these, but a player could notice. In 1 to 3, the eyes are at
(-0.032, 0, 0) and (0.032, 0, 0), and look along -z, 45 degrees to each side. The cull is
`scene_Scene_cull_stereo`. Giving a filter avoids all three, and always measuring from the nearer
eye (the open question in NOTES.md) would end 1.

1. **Two levels of detail can be drawn at once, even in a set that runs to infinity.** Put objects
   0, 1 and 2 at (40, 0, -30), with ranges 0 to 50, 50 to 200, and 200 to infinity, and cubes that
   reach 6, 6 and 4. The list is 0, 1, where one level is wanted. Object 2 is just out of view, so
   rule 8 doesn't cover the set, and the list is the ticket's. The same happens if the last level is
   hidden, is on no layer, has an empty box or ends at 400. In a forest like that of stereo.cpp, 4
   of 20,000 random views had a doubled tree.
2. **An object that one eye's own cull lists is dropped, because of other objects.** Put three cubes
   that reach 1 at (30, 0, -40), with ranges 0 to 50, 50 to infinity, and 50 to 300. The left camera
   lists 1, 2, the right lists 0, and together they list just 0. Rule 8 needs 0 or 1 to go, but
   object 2 is in no set that it covers, and the ticket would list it.
3. **Two cameras can be slower than culling twice.** One set of 50,000 levels at (30, 0, -40), each
   a unit long, took 5.6 ms against 0.3 ms. That's unlikely in a game. With 16,667 sets of three at
   one position, as baked scenery would have, a switch between the eyes took the cull from 0.5 ms to
   3.5 ms, which still beat merging by hand.
4. **A true tie needn't go to the lower number.** Move the ticket's street and both eyes 10 along
   -x. Case 1 then lists 2, 1, 0 and not 1, 2, 0, though the post and the sign are still equally
   near. The order is by the widened boxes. One camera does the same.
5. **A far plane is loose far from the origin.** With planes at 0.1 and 1,000, a camera at
   x = 100,000 lists objects up to 1,298 away, and one at x = 1,000,000 up to 3,982. Nothing is lost.
6. **An endlessly deep sea is listed first.** With its top 100 below the eye, it comes before a cube
   that's 10 away. So it does if it's a billion deep.
