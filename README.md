# scene

Scene transforms and culling, as a library that a C++ game calls. Each frame, the game passes flat
arrays of parents, local transforms, boxes and moved flags. The library recomputes the world
matrices and boxes of the branches that moved, and lists the objects that a camera might see, from
nearest to farthest.

## Build it and run the demo

    stet release scene.stet --lib c -o out
    c++ -std=c++20 -O2 -fvisibility=hidden -iquote out hosts/cpp/demo.cpp out/libscene.a -pthread -o out/demo
    out/demo

A cart with a cup on it rolls past the camera:

    frame 0: recomputed 4, draw tree(x=3)
    frame 1: recomputed 2, draw cart(x=-9) cup(x=-8) tree(x=3)
    frame 2: recomputed 2, draw cart(x=-2) cup(x=-1) tree(x=3)
    frame 3: recomputed 2, draw cart(x=5) cup(x=6) tree(x=3)
    frame 4: recomputed 2, draw cart(x=12) tree(x=3)

Start your own caller from [hosts/cpp/demo.cpp](hosts/cpp/demo.cpp). Without `-fvisibility=hidden`,
gcc warns about a class of yours that holds one of the library's types. Ship out/scene.licenses.txt
with your game.

## The calls

out/scene.h documents each of these. An object is an index into your arrays.

| Call | What it does |
|-|-|
| `scene_Scene_new`, `scene_drop_Scene` | Make and free a scene. Don't copy the struct. |
| `scene_Scene_update` | Takes the four arrays, and returns how many matrices it recomputed. It refuses a cycle, an unknown parent or arrays of different sizes. |
| `scene_Scene_cull` | Writes the objects that a camera might see into your array, and returns how many. It refuses a camera that isn't finite, or an array that's too small. |
| `scene_Scene_world_matrices` | Lends the world matrices, until the next update. |
| `scene_Scene_world_box`, `scene_Scene_branch_box` | Return the world box of an object, or of it and all that's attached to it. |

- **Parents** may come before or after their children, and -1 means none. You can reattach objects,
  and change how many there are, in any frame.
- **A matrix** is 16 floats, laid out as `glm::mat4` is. A local transform is affine: its bottom row
  isn't read, and is taken to be 0 0 0 1.
- **A box** is in its object's own space. Give an object that has nothing to draw one whose `min` is
  above its `max`, and it's never listed.
- **Set a moved flag** when the transform or the box at that index changes, and clear the flags once
  an update has succeeded. The object's children need no flags.
- **A camera** is a view-projection matrix, its depth range and the eye's position.
- **Threads** can cull one scene at the same time, as long as none is updating it.

## Speed

These are microseconds on one core of a busy, shared Xeon server. hosts/cpp/frames.cpp and
hosts/cpp/bench.cpp are built as the demo is, and print them.

frames.cpp plays an open world of 50,000 objects. Each frame recomputes 7,500 matrices, and then
culls five views that list 17,000 objects between them. A few objects are added, removed or
reattached every fourth frame.

| Objects are numbered | Update | Five culls | Frame | Frame, without AVX-512 |
|-|-:|-:|-:|-:|
| In order | 190 | 210 | 400 | 570 |
| At random | 270 | 220 | 490 | 640 |

That scene holds 5.4 MB, or about 107 bytes an object, of which 64 are its world matrix. Calls
allocate short-lived arrays too, which bring the peak to 6.0 MB.

bench.cpp has 10,000 objects that are numbered at random, with about 2,200 in view.

| Scene | Nothing moved | 1% moved | All moved | A parent changed | Cull and sort |
|-|-:|-:|-:|-:|-:|
| Groups of about 20 | 2 | 26 | 145 | 4 | 16 |
| Nothing attached | 2 | 17 | 145 | 4 | 16 |

**A few updates take longer.** The library keeps objects in the order of where they are, and tidies
that order as changes wear it. In the open world that takes about 4 ms: on a level's first update,
again some 64 frames later, and then once in several hundred frames. Adding, removing or reattaching
more than a 16th of the objects at once also lays them all out again.

**How branches are skipped.** A branch of 8 to 128 objects has a box of its own, and is skipped by
one test. Smaller ones share a box with their neighbors, and a larger one is skipped in large pieces.

## What's proved

- A refused call changes nothing, in the scene or in your list. So nothing is written when a cycle
  is reported.
- An update is never refused if the arrays are the same size, there are at most 2^31 - 1 objects,
  and there's no cycle or unknown parent.
- A cull writes nothing past the end of the list that it returns.
- The step that finds a parents-first order refuses just the parents that are bad, and never panics
  or loops forever. That an update gives it all the parents that need checking is only tested.
- If the test against the view excludes a box, it excludes every box inside it, whatever the
  rounding. That's proved of the plain test, of one box. The vector code is tested to agree with it.

## What's only tested

These were proved before the library was tuned. All but the last are still stated, as `tested`
claims in scene.stet and proved.stet.

- Updating only the moved branches gives the same matrices, bit for bit, as updating everything, if
  the flags cover what changed. (All NaNs count as the same.) The boxes are never out of date either.
- An update with a cycle, an unknown parent or arrays of different sizes is always refused.
- The list has exactly the objects whose own world boxes pass the test against the view. None is
  there twice, and none comes after one whose computed distance is greater. Room for every object is
  always enough.
- No call panics or loops forever. The process does end if memory runs out, or if you pass a depth
  range that's neither of the two, or a list that overlaps another argument.

So are these:

- **The geometry:** the matrix product, the world box, the distance, and that the test against the
  view passes every box that's partly in view. These are compared with plain versions, in 64 bits
  where rounding matters, on boxes that graze the view and on numbers that overflow or underflow.
- That unmoved branches aren't recomputed, that unseen ones are skipped, and that a branch's box is
  no larger than it has to be.
- Which reason and object a refusal names, the order of ties, and what the two calls for boxes return.

test/hosts.sh also checks the built library against plain C++, on the open world and on up to a
million objects.
