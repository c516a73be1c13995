# scene

Scene transforms and culling, as a library that a C++ game calls. Each frame, the game passes flat
arrays of parents, local transforms, boxes and moved flags. The library recomputes the world
matrices and boxes of the branches that moved, and lists the objects that a camera might see, from
nearest to farthest.

## Build it and run the demo

    stet release scene.stet --lib c -o out
    c++ -std=c++20 -O2 -fvisibility=hidden -iquote out hosts/cpp/demo.cpp out/libscene.a -pthread -o out/demo
    out/demo

A cart with a cup on it rolls past the camera:

    frame 0: recomputed 4, draw tree(x=3)
    frame 1: recomputed 2, draw cart(x=-9) cup(x=-8) tree(x=3)
    frame 2: recomputed 2, draw cart(x=-2) cup(x=-1) tree(x=3)
    frame 3: recomputed 2, draw cart(x=5) cup(x=6) tree(x=3)
    frame 4: recomputed 2, draw cart(x=12) tree(x=3)

Start your own caller from [hosts/cpp/demo.cpp](hosts/cpp/demo.cpp). Without `-fvisibility=hidden`,
gcc warns about a class of yours that holds one of the library's types. Ship out/scene.licenses.txt
with your game.

## The calls

out/scene.h documents each of these. An object is an index into your arrays.

| Call | What it does |
|-|-|
| `scene_Scene_new`, `scene_drop_Scene` | Make and free a scene. Don't copy the struct. |
| `scene_Scene_update` | Takes the four arrays, and returns how many matrices it recomputed. It refuses a cycle, an unknown parent or arrays of different sizes. |
| `scene_Scene_cull` | Writes the objects that a camera might see into your array, and returns how many. It refuses a camera that isn't finite, or an array that's too small. |
| `scene_Scene_world_matrices` | Lends the world matrices, until the next update. |
| `scene_Scene_world_box`, `scene_Scene_branch_box` | Return the world box of an object, or of it and all that's attached to it. |

- **Parents** may come before or after their children, and -1 means none. You can reattach objects,
  and change how many there are, in any frame.
- **A matrix** is 16 floats, laid out as `glm::mat4` is. A local transform is affine: its bottom row
  isn't read, and is taken to be 0 0 0 1.
- **A box** is in its object's own space. Give an object that has nothing to draw one whose `min` is
  above its `max`, and it's never listed.
- **Set a moved flag** when the transform or the box at that index changes, and clear the flags once
  an update has succeeded. The object's children need no flags.
- **A camera** is a view-projection matrix, its depth range and the eye's position.
- **Threads** can cull one scene at the same time, as long as none is updating it.

## Speed

Microseconds for 10,000 objects that are numbered at random, on one core of a shared Xeon server.
About 2,200 of them are in view. hosts/cpp/bench.cpp is built as the demo is, and prints more.

| Scene | Nothing moved | 1% moved | All moved | A parent changed | Cull and sort |
|-|-:|-:|-:|-:|-:|
| Groups of about 20 | 2 | 38 | 250 | 240 | 52 |
| Nothing attached | 2 | 13 | 210 | 110 | 71 |

Updating and culling each allocate a few short-lived arrays.

## What's proved

- Updating only the moved branches gives the same matrices, bit for bit, as updating everything,
  in every frame, if the flags cover what changed. (All NaNs count as the same.) The boxes are never
  out of date either.
- An update is refused just when there's a cycle, an unknown parent, arrays of different sizes or
  more than 2^31 - 1 objects. A refused call changes nothing, in the scene or in your list.
- The list has exactly the objects whose own world boxes pass the test against the view. So skipping
  a branch never loses one, whatever the rounding.
- No object is listed twice, and none comes after one whose computed distance is greater.
- No call panics or loops forever. The process still ends if memory runs out, or if you pass a
  depth range that's neither of the two, or a list that overlaps another argument.

## What's only tested

- **The geometry,** which the proofs take as it's written: the matrix product, the world box, the
  distance, and that the test against the view passes every box that's partly in view. These are
  compared with plain versions, in 64 bits where rounding matters, on boxes that graze the view and
  on numbers that overflow or underflow. "An object that's partly in view is never left off" rests
  on this, as well as on the proof above.
- That unmoved branches aren't recomputed, that unseen ones are skipped, and that a branch's box is
  no larger than it has to be.
- Which reason and object a refusal names, the order of ties, and what the two calls for boxes return.

test/hosts.sh also checks the built library against plain C++, on up to a million objects.
