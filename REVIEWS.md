# Reviews

## 2027-01-07, at a7d4bb5

**No bug found in the library.** README.md promised more than the ticket and the library give for
levels of detail (gap 1).

### What was tried
All of it was from C++, against a release build.
- 6,000 random games of 40 frames, against a model written for this review. They added, removed,
  moved, reattached and hid objects, mixed both updates, and made cycles. They had many ties, NaNs,
  infinities and -0, and orthographic and reversed cameras. Every matrix and branch box agreed, and
  so did 960,000 lists from the four culls, with levels of detail clashing at 46,000 positions.
- Half of those frames with subnormals flushed and any rounding mode. Also floating-point traps,
  150 more games under valgrind, arrays next to unreadable pages, and four threads culling at once.
- 13 shapes of scene at 50,000 and a million objects, such as one chain, a star, and all at one
  point. The slowest call took 0.4 s. Memory stayed level over 20,000 frames of reattaching.

### Gaps for the owner to decide
NOTES.md allows each of these, but a player could notice. In 1 to 3, the eyes are at
(-0.032, 0, 0) and (0.032, 0, 0), and look along -z, 45 degrees to each side. The cull is
`scene_Scene_cull_stereo`. Giving a filter avoids all three, and always measuring from the nearer
eye (the open question in NOTES.md) would end 1.

1. **Two levels of detail can be drawn at once, even in a set that runs to infinity.** Put objects
   0, 1 and 2 at (40, 0, -30), with ranges 0 to 50, 50 to 200, and 200 to infinity, and cubes that
   reach 6, 6 and 4. The list is 0, 1, where one level is wanted. Object 2 is just out of view, so
   rule 8 doesn't cover the set, and the list is the ticket's. The same happens if the last level is
   hidden, is on no layer, has an empty box or ends at 400. In a forest like that of stereo.cpp, 4
   of 20,000 random views had a doubled tree.
2. **An object that one eye's own cull lists is dropped, because of other objects.** Put three cubes
   that reach 1 at (30, 0, -40), with ranges 0 to 50, 50 to infinity, and 50 to 300. The left camera
   lists 1, 2, the right lists 0, and together they list just 0. Rule 8 needs 0 or 1 to go, but
   object 2 is in no set that it covers, and the ticket would list it.
3. **Two cameras can be slower than culling twice.** One set of 50,000 levels at (30, 0, -40), each
   a unit long, took 5.6 ms against 0.3 ms. That's unlikely in a game. With 16,667 sets of three at
   one position, as baked scenery would have, a switch between the eyes took the cull from 0.5 ms to
   3.5 ms, which still beat merging by hand.
4. **A true tie needn't go to the lower number.** Move the ticket's street and both eyes 10 along
   -x. Case 1 then lists 2, 1, 0 and not 1, 2, 0, though the post and the sign are still equally
   near. The order is by the widened boxes. One camera does the same.
5. **A far plane is loose far from the origin.** With planes at 0.1 and 1,000, a camera at
   x = 100,000 lists objects up to 1,298 away, and one at x = 1,000,000 up to 3,982. Nothing is lost.
6. **An endlessly deep sea is listed first.** With its top 100 below the eye, it comes before a cube
   that's 10 away. So it does if it's a billion deep.

## 2027-01-07, at 634f194

**No bug found.** This review looked where the one above didn't.

### What was tried
All of it was from C++, against a release build unless it says otherwise.
- 400 games of 1,500 frames, which is long enough to be tidied many times, with up to about 6,000
  objects. Every tenth frame, the matrices and branch boxes were checked against a model, and the
  four culls against the rules and a new scene (240,000 lists). The plain, AVX2 and AVX-512 code
  gave the same answers, with an allocator that poisons its blocks.
- Eight million boxes built with a corner on the edge of the view, for 40,000 cameras. These were
  off-center, oblique, mirrored, endless, reversed or orthographic, and up to ten million units from
  the origin. None was left off that a game would see, by five ways of multiplying its matrices.
- Ways to host it: before `main`, on a 32 KB fiber, in a plugin that's reloaded, with `-ffast-math`,
  LTO and three sanitizers, and with arrays that are barely aligned. Also moving a scene in memory
  or between threads, asking for the room with a null list, and running out of memory in `scene_TRY`.
- Time: ten orders that are hard to sort, at two million objects, 15 long games with pools,
  teleports and streaming, and 30 million objects in one list. In plain builds, frames.cpp has the
  checksums that it had before the last two tickets, and its speed to within the machine's noise.

### Gaps for the owner to decide
NOTES.md allows each of these, or has no rule on it. The camera is at the origin and looks along -z,
and a box is a cube that reaches 1.

7. **A new object's settings are lost if a plain update sees it first.** Start with object 0 at
   (0, 0, -20), and add a hidden object 1 at (0, 0, -10), with no flag since it's new. Call
   `scene_Scene_update`, as a physics step might, and then `scene_Scene_update_with_settings`. The
   list is 1, 0, and stays so. With the calls the other way round it's just 0. README.md says that
   the calls can be mixed. Flagging every new object's settings avoids it.
8. **An object that's parked at infinity is listed first.** Put object 0 at (0, 0, -10), and object
   1 behind the camera at (0, 0, infinity), with a range of 0 to 50. The list is 1, 0, and object
   1's world position is (NaN, NaN, infinity). At `FLT_MAX` with default settings it's listed last,
   and at 1e30 it's left off.
9. **Branch boxes can be hundreds of times slower after objects are attached.** Take 50,000 props
   and a chain of 10,000 links, and attach 3,000 objects to the last link. Asking for every branch
   box goes from 3 ms to 900 ms, and is only quick again 336 updates later. With 100 links it takes
   17 ms.
10. **Steady churn stops culls from skipping.** Among 50,000 props, add and remove 4,000 in
    alternate frames, or teleport 3,000 in each. A cull to 300 units then takes 0.2 ms, where a new
    scene with the same objects takes 0.012 ms. README.md only warns of slower updates.
11. **Tiny numbers make an update about seven times slower.** Turn each of 50,000 objects, in chains
    of ten, by 1e-20 or 1e-42 radians. Updating them all takes 5 to 7 ms, against 0.9 ms at 0.1 or
    0. An angle that's eased by `angle *= 0.9f` passes through both. It's no quicker if the game
    flushes subnormals.
