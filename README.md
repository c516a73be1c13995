# scene

Scene transforms and culling, as a library that a C++ game calls. Each frame, the game passes flat
arrays of parents, local transforms, boxes and moved flags. The library recomputes the world
matrices and boxes of the branches that moved, and lists the objects that a camera might see, from
nearest to farthest. A game can also hide objects, put them on layers, and limit the distances at
which they're drawn.

## Build it and run the demo

    stet release scene.stet --lib c -o out
    c++ -std=c++20 -O2 -fvisibility=hidden -iquote out hosts/cpp/demos/demo.cpp out/libscene.a -pthread -o out/demo
    out/demo

A cart with a cup on it rolls past the camera:

    frame 0: recomputed 4, draw tree(x=3)
    frame 1: recomputed 2, draw cart(x=-9) cup(x=-8) tree(x=3)
    frame 2: recomputed 2, draw cart(x=-2) cup(x=-1) tree(x=3)
    frame 3: recomputed 2, draw cart(x=5) cup(x=6) tree(x=3)
    frame 4: recomputed 2, draw cart(x=12) tree(x=3)

Start your own caller from [hosts/cpp/demos/demo.cpp](hosts/cpp/demos/demo.cpp). Without `-fvisibility=hidden`,
gcc warns about a class of yours that holds one of the library's types. Ship out/scene.licenses.txt
with your game.

## The calls

out/scene.h documents each of these. An object is an index into your arrays.

| Call | What it does |
|-|-|
| `scene_Scene_new`, `scene_drop_Scene` | Make and free a scene. Don't copy the struct. |
| `scene_Scene_update` | Takes the four arrays, and returns how many matrices it recomputed. It refuses a cycle, an unknown parent or arrays of different sizes. |
| `scene_Scene_cull` | Writes the objects that a camera might see into your array, and returns how many. It refuses a camera that isn't finite, or an array that's too small. |
| `scene_Scene_update_with_settings` | Updates with two more arrays: settings, and flags for those that changed. It also refuses a bad range. |
| `scene_Scene_cull_with_filter` | Culls with a mask of layers, a viewpoint and a factor. It refuses a bad viewpoint or factor as `camera_not_finite`. |
| `scene_Scene_cull_stereo`, `scene_Scene_cull_stereo_with_filter` | Cull for two cameras at once, and refuse as the culls for one do. |
| `scene_default_settings` | Returns the default: shown, on every layer, from 0 to infinity. |
| `scene_Scene_world_matrices` | Lends the world matrices, until the next update. To pass them to an update, copy them first. |
| `scene_Scene_world_box`, `scene_Scene_branch_box` | Return the world box of an object, or of it and all that's attached to it. |

- **Parents** may come before or after their children, and -1 means none. You can reattach objects,
  and change how many there are, in any frame.
- **A matrix** is 16 floats, laid out as `glm::mat4` is. A local transform is affine: its bottom row
  isn't read, and is taken to be 0 0 0 1.
- **A box** is in its object's own space. Give an object that has nothing to draw one whose `min` is
  above its `max`, and it's never listed.
- **Keep a box from being vast on just one side.** Both sides of an axis are widened alike, by about
  two millionths of the larger one. So the top of an ocean that's a million units deep is 2 units
  too high. One that's endlessly deep is endlessly high too, and may be listed too early.
- **Set a moved flag** when the transform or the box at that index changes, and clear the flags once
  an update has succeeded. The object's children need no flags.
- **A camera** is a view-projection matrix, its depth range and the eye's position. Such a matrix
  only places the far plane roughly, unless depth is reversed, so objects somewhat past it may be
  listed. NOTES.md says how far.
- **Threads** can cull one scene at the same time, as long as none is updating it.

## Choosing what each camera draws

[hosts/cpp/demos/settings_demo.cpp](hosts/cpp/demos/settings_demo.cpp) uses all three settings, and is built as
the demo is. A knight rides off and puts his sword away, past grass that casts no shadow:

    frame 0: the knight is 20 away
      player: grass fine_knight sword gem
      sun: fine_knight sword gem
    frame 1: the knight is 40 away
      player: grass fine_knight
      sun: fine_knight
    frame 2: the knight is 60 away
      player: grass coarse_knight
      sun: coarse_knight
      telescope: grass fine_knight

| In `scene_Settings` | The object is left off if |
|-|-|
| `is_hidden` | It's hidden, or is attached at any depth to one that is. It still moves, and keeps its boxes. |
| `layers` | It shares none of these 32 bits with the filter's. Children don't inherit them. |
| `start`, `end` | Its distance is below `start`, or at or past `end`. Children don't inherit these. |

- **That distance** is from the filter's viewpoint to the object's world position, times its factor.
  Give levels of detail the same position, and ranges that meet. The list's order is still by world
  boxes from the camera's eye.
- **Start from `scene_default_settings()`,** since settings that are all zeros are never drawn.
- **Set a changed flag** when the settings at that index change, and clear the flags once an update
  with settings has succeeded. A new object needs no flag until it has been in such an update, and
  after that its settings are read only if they're flagged. Children need no flags, even when
  they're reattached.
- **You can mix the calls.** `scene_Scene_update` keeps the settings, and new objects have the
  default until the next update with settings. `scene_Scene_cull` applies them with every layer, the
  camera's eye and a factor of 1.

## One list for both eyes

    scene_IntOrNoList listed = scene_Scene_cull_stereo_with_filter(&scene, &left, &right, &filter, {list, room});

This lists what the two cameras' own culls would list between them, each object once. The order is
by the distance from whichever eye is nearer, even if only the other one sees the object. The
cameras needn't look the same way, or have the same depth range.

`scene_Scene_cull_stereo` takes no filter. It measures each range from whichever eye is nearer to
the object's world position, even if only the other one sees it, so both eyes get the same level of
detail. An object that the farther eye's own cull lists may then be left off, and one that neither's
own cull lists may be listed.

## Speed

These are microseconds on one core of a busy, shared Xeon server. The programs that are named here
are in hosts/cpp/benchmarks, are built as the demo is, and print them.

frames.cpp plays an open world of 50,000 objects. Each frame recomputes 7,500 matrices, and then
culls five views that list 17,000 objects between them. A few objects are added, removed or
reattached every fourth frame.

| Objects are numbered | Update | Five culls | Frame | Frame, without AVX-512 |
|-|-:|-:|-:|-:|
| In order | 190 | 210 | 400 | 570 |
| At random | 270 | 220 | 490 | 640 |

That scene holds 5.4 MB, or about 107 bytes an object, of which 64 are its world matrix. Calls
allocate short-lived arrays too, which bring the peak to 6.0 MB. A scene that shrinks keeps most of
its memory, so free it after a large level.

bench.cpp has 10,000 objects that are numbered at random, with about 2,200 in view.

| Scene | Nothing moved | 1% moved | All moved | A parent changed | Cull and sort |
|-|-:|-:|-:|-:|-:|
| Groups of about 20 | 2 | 26 | 145 | 4 | 16 |
| Nothing attached | 2 | 17 | 145 | 4 | 16 |

weeding.cpp gives the open world settings, and culls its main view, which has 6,300 objects in it.

| Ranges | Listed | Cull, then weed by hand | Cull with a filter | Filter, without AVX-512 |
|-|-:|-:|-:|-:|
| Short | 530 | 75 + 115 | 40 | 57 |
| Long | 6,100 | 75 + 100 | 84 | 120 |
| None | 6,100 | 75 + 38 | 84 | 120 |

An update that only hides a vehicle of 12 parts takes 15, and one that only moves it takes 14. Once
a scene has been given settings, it holds 41 more bytes an object, and that world's updates take
about a fifth longer. A game that gives none pays nothing.

stereo.cpp culls 50,000 objects for eyes that are 0.064 apart.

| Scene | Listed | Cull twice, then merge by hand | Two cameras | With a filter |
|-|-:|-:|-:|-:|
| The open world | 6,300 | 87 + 320 | 66 | 66 |
| The same, with short ranges | 530 | 42 + 20 | 39 | 31 |
| Trees with three levels of detail | 2,300 | 82 + 95 | 72 | 60 |

With no filter, each object's distance is worked out for each eye. So if ranges leave almost nothing
to merge, it's hardly quicker than culling twice.

**A few updates take longer.** The library keeps objects in the order of where they are, and tidies
that order as changes wear it. In the open world that takes about 4 ms: on a level's first update,
again some 64 frames later, and then once in several hundred frames. Some changes also lay all the
objects out again, in the order that they had, which takes about 2 ms. That happens when more than a
16th of them are reattached at once, or more than a quarter are added at once, or removals and
reattachments have added up to a quarter.

**Short-lived objects don't stop still ones from being skipped.** churn.cpp has 50,000 props, and a
camera that sees about 300 of them. It adds more in one frame, and removes them in the next.

| Short-lived objects | Update | Cull |
|-|-:|-:|
| None | 9 | 6 |
| 1,000 | 170 | 8 |
| 4,000 | 500 | 15 |

**Teleporting thousands of props in every frame is slow.** It stretches the boxes that they share
with their old neighbors, so a cull skips little, and takes about 200 microseconds. Reusing their
indexes for objects that are somewhere else counts as teleporting.

**Branch boxes stay quick however objects were attached.** Asking for them all takes at most about
seven times what it does in a new scene. To keep it so, the objects are laid out again once those
that were attached since the last time have, between them, half as many ancestors as the scene has
objects. Among 50,000 props, that's every fourth object that's left on the end of a chain of 10,000.

**How branches are skipped.** A branch of 8 to 128 objects has a box of its own, and is skipped by
one test. Smaller ones share a box with their neighbors, and a larger one is skipped in large pieces.

## What's proved

These hold of the tuned code, for every scene that a game can reach. The claims are in scene.stet,
proved.stet, proved/ and proofs/nearest.stet. Where a rule says that a camera, a filter or
a range is *bad*, telling which ones are bad is only tested.

**An update**

- It's refused just if the arrays differ in size, there are more than 2^31 - 1 objects, a parent is
  unknown, or there's a cycle. The refusal gives the first of those that applies, and an object that
  it names has the unknown parent, or is on a cycle. A refused call changes nothing.
- Updating only the moved branches gives the same matrices, bit for bit, as updating everything, if
  the flags cover what changed. (All NaNs count as the same.) Each object's world box is then up to
  date too, and so is every box that a cull skips by.
- The count that it returns is of the objects in branches whose tops are flagged, new or
  reattached. Any other object keeps its matrix and its box, whatever the arrays now say about it.
- All of that holds with settings too, except that a bad range that's read is also refused. That
  comes after the other refusals, and names the lowest such object.
- An object takes the settings that are passed just if it's flagged, or hasn't been in an update
  with settings that succeeded since its index was added. Any other keeps its own. If none are
  passed, a new object gets the default.

**A cull**

- The list has exactly the objects whose own world boxes pass the test against the view, and that
  their settings allow, so none is lost to a group that's skipped or taken whole. None is there
  twice.
- It runs from nearest to farthest, by the nearest point of each world box, and a tie goes to the
  lower number. World boxes are slightly widened, and distances are rounded to 32 bits. So two
  objects that are equally near in your game may not tie, and can come in either order.
- Its settings keep an object off just if it or anything that it's attached to is hidden, it's on
  none of the filter's layers, or it's outside its range. That distance is worked out in 64 bits, and
  is 0 for a position that isn't finite. Default settings keep nothing off a cull with no filter.
- Exactly one of a *whole set* of levels of detail is listed. A set is whole if its levels have one
  position (bit for bit), their ranges meet end to end from 0 to infinity, and every one is shown,
  is on one of the filter's layers and passes the test against the view.
- After any updates whose flags cover what changed, with or without settings, a list equals that of
  a new scene with the same objects and settings.
- An object whose box is empty isn't listed, as long as the flags have covered what changed.
- An object that its settings allow is listed if any point of its own box is in view, however the
  test's arithmetic rounds, as long as the flags have covered what changed. This one has limits:
  - The point is placed by the world matrix that the library computed, and compared with the view's
    six planes, in 64 bits. Each plane is moved out by five 32-bit roundings of its terms. That this
    covers a game's own product with the view-projection matrix is only tested.
  - The numbers in the box, that matrix and the view-projection matrix are at most 10^12 in size.
    Each plane's normal is zero, or has a part of at least 10^-12.
- It's refused just if the camera or the filter is bad, or the list has too little room, and then it
  says how much is needed. Room for every object is always enough.
- It writes nothing past the end of the list that it returns, and nothing at all if it's refused.

**A cull for two cameras**

- With a filter, the list has exactly the objects that either camera's own cull lists.
- With no filter, it has exactly those that pass the test against either view, and that their
  settings allow when the range is measured from the eye that's nearer to their position.
- Exactly one of a whole set of levels of detail is listed. Each level may be in either view.
- None is there twice. The order is as for one camera, from whichever eye is nearer to each box.
- An object with a point in either view is listed if its settings allow it, within the limits above.
- Swapping the cameras changes nothing, and giving one camera twice gives that camera's own list.
- Two scenes that are up to date with the same objects and settings give the same list.
- It's refused just if either camera or the filter is bad, or else if the list has too little room,
  and then it says how much is needed. It writes nothing past the list, and nothing if it's refused.

**Any cull, for one camera or two**

- Two objects at one position whose ranges don't overlap are never both listed.
- Whether an object is listed depends only on it and on what it's attached to, as long as the flags
  have covered what changed. Other objects, and earlier updates, make no difference.

**The other calls**

- `world_matrices` lends every object's matrix, just as the updates left it.
- `world_box` returns the object's world box, and `branch_box` the smallest box that holds those of
  its branch. They return none just if there's no such object.
- No call panics or loops forever. The process does end if memory runs out, or if you pass a depth
  range that's neither of the two, or a list that overlaps another argument.

## What's only tested

- **The matrix product, and whether a camera, a filter or a range is bad.** The claims use the same
  formulas as the code, so they'd share a mistake there. So would they for where a matrix has its
  position, and for the filter of a cull that's given none. Tests compare these with plain versions,
  or with known answers.
- That rounding shifts a range's switch by no more than a millionth of the distance.
- That a box in view is listed when its numbers are beyond the limits above, or are NaNs or
  infinities. The tests use boxes that graze the view, and numbers that overflow or underflow.
- That an object which is well out of view is left off, and that a world box is hardly any larger
  than it has to be.
- That unseen branches are skipped, that a tidying puts neighbors together, that they stay together
  while other objects come and go, and that branch boxes stay quick. No claim is about time or
  memory.
- That threads can cull at the same time.

test/hosts.sh also checks the built library against plain C++, on the open world and on up to a
million objects.
