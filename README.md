# scene

This library works out where a C++ game's objects are, and which of them a camera might see. It's
for games with thousands of objects that are attached to one another, like a cup on a cart.

Each frame, the game passes flat arrays of parents, local transforms, boxes and moved flags. An
*update* recomputes the world matrices and boxes of the branches that moved. A *cull* then lists the
objects that a camera might see, from nearest to farthest. A game can also hide objects, put them on
layers, limit the distances at which they're drawn, and cull for both eyes of a headset at once.

The library is written in Stet, which proves rules about code. It's proved that an object in view is
listed unless its settings keep it off, that none is listed twice, and that updating only what moved
gives the same matrices as updating everything. [What's proved](#whats-proved) gives the limits of
those rules, and [what's only tested](#whats-only-tested) includes the speed.

## Run one frame

This program puts a cup on a cart, updates the scene, and culls it. Save it as example.cpp, in this
folder.

```cpp
#include <cstdio>

#include "scene.h"

static scene_Matrix at(float x, float y, float z) {
  return {{{1, 0, 0, 0, 0, 1, 0, 0, 0, 0, 1, 0, x, y, z, 1}}};
}

int main() {
  // An object is an index into these arrays. The cup is on the cart, and the well is behind us.
  const size_t count = 3;
  const char *names[count] = {"cart", "cup", "well"};
  int32_t parents[count] = {scene_no_parent, 0, scene_no_parent};
  scene_Matrix locals[count] = {at(0, 0, -10), at(0, 1, 2), at(0, 0, 8)};
  scene_Bounds cube = {.min = {{-1, -1, -1}}, .max = {{1, 1, 1}}};
  scene_Bounds boxes[count] = {cube, cube, cube};
  uint8_t moved[count] = {};  // New objects need no flags.

  // This camera looks along -z from the origin, 45 degrees to each side, from 0.1 to 1000.
  scene_Camera camera = {
      .view_projection = {{{1, 0, 0, 0, 0, 1, 0, 0, 0, 0, -1.0002f, -1, 0, 0, -0.20002f, 0}}},
      .depth_range = scene_DepthRange_minus_one_to_one,
      .eye = {{0, 0, 0}}};

  scene_Scene scene;  // A game keeps this from one frame to the next.
  scene_Scene_new(&scene);

  scene_IntOrBadScene updated =
      scene_Scene_update(&scene, {parents, count}, {locals, count}, {boxes, count}, {moved, count});
  if (updated.kind != scene_IntOrBadScene_ok) return 1;

  int32_t visible[count];
  scene_IntOrNoList listed = scene_Scene_cull(&scene, &camera, {visible, count});
  if (listed.kind != scene_IntOrNoList_ok) return 1;

  const scene_Matrix *worlds = scene_Scene_world_matrices(&scene).data;
  for (int64_t i = 0; i < listed.ok; i++)
    std::printf("draw the %s at z = %g\n", names[visible[i]], worlds[visible[i]].items.data[14]);

  scene_drop_Scene(&scene);
}
```

These commands build the library, which takes a few minutes the first time, and then build and run
the program.

    stet release scene.stet --lib c -o out
    c++ -std=c++20 -O2 -fvisibility=hidden -iquote out example.cpp out/libscene.a -pthread -o out/example
    out/example

It lists the cup first, since that's nearer, and leaves off the well.

```text
draw the cup at z = -8
draw the cart at z = -10
```

Without `-fvisibility=hidden`, gcc warns about a class of yours that holds one of the library's
types. Ship out/scene.licenses.txt with your game.

[hosts/cpp/demos/demo.cpp](hosts/cpp/demos/demo.cpp) is built the same way, and is a good start for
your own caller. It plays five frames in which the cart rolls past, and sets and clears its flag.

## The calls

out/scene.h documents each of these.

| Call | What it does |
|-|-|
| `scene_Scene_new`, `scene_drop_Scene` | They make and free a scene. Don't copy the struct. |
| `scene_Scene_update` | It takes the four arrays, and returns how many matrices it recomputed. It refuses a cycle, an unknown parent or arrays of different sizes. |
| `scene_Scene_cull` | It writes the objects that a camera might see into your array, and returns how many there are. It refuses a camera that isn't finite, or an array that's too small. |
| `scene_Scene_update_with_settings` | It updates with two more arrays, which hold settings and flags for those that changed. It also refuses a bad range. |
| `scene_Scene_cull_with_filter` | It culls with a *filter*, which is a mask of layers, a viewpoint and a factor. It refuses a bad viewpoint or factor as `camera_not_finite`. |
| `scene_Scene_cull_stereo`, `scene_Scene_cull_stereo_with_filter` | They cull for two cameras at once, and refuse as the culls for one do. |
| `scene_default_settings` | It returns the default settings, which show an object on every layer, from 0 to infinity. |
| `scene_Scene_world_matrices` | It lends the world matrices, until the next update. To pass them to an update, copy them first. |
| `scene_Scene_world_box`, `scene_Scene_branch_box` | They return the world box of an object, or of its *branch*, which is the object and all that's attached to it. |

- **Parents** may come before or after their children, and -1 means none. You can reattach objects,
  and change how many there are, in any frame.
- **A matrix** is 16 floats, laid out as `glm::mat4` is. A local transform is affine: its bottom row
  isn't read, and is taken to be 0 0 0 1.
- **A box** is in its object's own space. Give an object that has nothing to draw one whose `min` is
  above its `max`, and it's never listed.
- **Set a moved flag** when the transform or the box at that index changes, and clear the flags once
  an update has succeeded. The object's children need no flags, and nor does an object that's new
  or has only been reattached. A move with no flag isn't seen until something else has that object
  recomputed.
- **A camera** is a view-projection matrix, its depth range and the eye's position. Such a matrix
  only places the far plane roughly, unless depth is reversed, so objects somewhat past it may be
  listed. NOTES.md says how far.
- **Threads** can cull one scene at the same time, as long as none is updating it.

## What to avoid

- **Hide an object, and don't park it at infinity.** An object at infinity is listed, even if it's
  behind the camera, and its range is measured as if it were at distance 0.
- **Snap tiny angles to 0.** Angles such as 1e-20 or 1e-42 radians make an update about seven times
  slower. An angle that's eased by `angle *= 0.9f` never reaches 0, and sticks at such a value.
- **Keep a box from being vast on just one side.** Both sides of an axis are widened alike, by about
  two millionths of the larger one. So the top of an ocean that's a million units deep is 2 units
  too high. One that's endlessly deep is endlessly high too, and may be listed too early.

## Choosing what each camera draws

Each object has three *settings*, which are whether it's hidden, its layers and its range of
distances. [hosts/cpp/demos/settings_demo.cpp](hosts/cpp/demos/settings_demo.cpp) uses them all. In
it, a knight rides off and puts his sword away, past grass that casts no shadow.

    frame 0: the knight is 20 away
      player: grass fine_knight sword gem
      sun: fine_knight sword gem
    frame 1: the knight is 40 away
      player: grass fine_knight
      sun: fine_knight
    frame 2: the knight is 60 away
      player: grass coarse_knight
      sun: coarse_knight
      telescope: grass fine_knight

| In `scene_Settings` | When it leaves the object off |
|-|-|
| `is_hidden` | The object is hidden, or is attached at any depth to one that is. It still moves, and keeps its boxes. |
| `layers` | The object shares none of these 32 bits with the filter's. Children don't inherit them. |
| `start`, `end` | The object's distance is below `start`, or at or past `end`. Children don't inherit these. |

- **That distance** is from the filter's viewpoint to the object's world position, times its factor.
  Give levels of detail the same position, and ranges that meet. The list's order is still by world
  boxes from the camera's eye.
- **Start from `scene_default_settings()`,** since settings that are all zeros are never drawn.
- **Set a changed flag** when the settings at that index change, and clear the flags once an update
  with settings has succeeded. A new object needs no flag until it has been in such an update, and
  after that its settings are read only if they're flagged. Children need no flags, even when
  they're reattached.
- **You can mix the calls.** `scene_Scene_update` keeps the settings, and new objects have the
  default until the next update with settings. `scene_Scene_cull` applies them with every layer, the
  camera's eye and a factor of 1.

## One list for both eyes

A headset can cull for both of its cameras in one call.

    scene_IntOrNoList listed = scene_Scene_cull_stereo_with_filter(&scene, &left, &right, &filter, {list, room});

This lists what the two cameras' own culls would list between them, each object once. The order is
by the distance from whichever eye is nearer, even if only the other one sees the object. The
cameras needn't look the same way, or have the same depth range.

`scene_Scene_cull_stereo` takes no filter. It measures each range from whichever eye is nearer to
the object's world position, even if only the other one sees it, so both eyes get the same level of
detail. An object that the farther eye's own cull lists may then be left off, and one that neither's
own cull lists may be listed.

## What's proved

These rules hold of the tuned code, for every scene that a game can reach. The claims are in
scene.stet, proved/ and proofs/nearest.stet, and proved.stet says which of them cover each rule in
NOTES.md. Those notes also say when a filter or a range is *bad*, and a camera is bad if it isn't
finite. Telling which ones are bad is only tested.

**An update**

- It's refused just if the arrays differ in size, there are more than 2^31 - 1 objects, a parent is
  unknown, or there's a cycle. The refusal gives the first of those that applies, and an object that
  it names has the unknown parent, or is on a cycle. A refused call changes nothing.
- Updating only the moved branches gives the same matrices, bit for bit, as updating everything, if
  the flags cover what changed. (All NaNs count as the same.) Each object's world box is then up to
  date too, and so is every box that a cull skips by.
- The count that it returns is of the objects in branches whose tops are flagged, new or
  reattached. Any other object keeps its matrix and its box, whatever the arrays now say about it.
- All of that holds with settings too, except that a bad range that's read is also refused. That
  comes after the other refusals, and names the lowest such object.
- An object takes the settings that are passed just if it's flagged, or hasn't been in an update
  with settings that succeeded since its index was added. Any other keeps its own. If none are
  passed, a new object gets the default.

**A cull for one camera**

- The list has exactly the objects whose own world boxes pass the test against the view, and that
  their settings allow, so none is lost to a group that's skipped or taken whole. None is there
  twice.
- It runs from nearest to farthest, by the nearest point of each world box, and a tie goes to the
  lower number. World boxes are slightly widened, and distances are rounded to 32 bits. So two
  objects that are equally near in your game may not tie, and can come in either order.
- Its settings keep an object off just if it or anything that it's attached to is hidden, it's on
  none of the filter's layers, or it's outside its range. That distance is worked out in 64 bits, and
  is 0 for a position that isn't finite. Default settings keep nothing off a cull with no filter.
- It's refused just if the camera or the filter is bad, or the list has too little room, and then it
  says how much is needed. Room for every object is always enough.
- It writes nothing past the end of the list that it returns, and nothing at all if it's refused.

**A cull for two cameras**

- With a filter, the list has exactly the objects that either camera's own cull lists.
- With no filter, it has exactly those that pass the test against either view, and that their
  settings allow when the range is measured from the eye that's nearer to their position.
- None is there twice. The order is as for one camera, from whichever eye is nearer to each box.
- Swapping the cameras changes nothing, and giving one camera twice gives that camera's own list.
- It's refused just if either camera or the filter is bad, or else if the list has too little room,
  and then it says how much is needed. It writes nothing past the list, and nothing if it's refused.

**Any cull, for one camera or two**

With two cameras, either view counts as the view.

- An object that its settings allow is listed if any point of its own box is in view, however the
  test's arithmetic rounds, as long as the flags have covered what changed. This one has limits:
  - The point is placed by the world matrix that the library computed, and compared with the view's
    six planes, in 64 bits. Each plane is moved out by five 32-bit roundings of its terms. That this
    covers a game's own product with the view-projection matrix is only tested.
  - The numbers in the box, that matrix and the view-projection matrix are at most 10^12 in size.
    Each plane's normal is zero, or has a part of at least 10^-12.
- An object whose box is empty isn't listed, as long as the flags have covered what changed.
- Exactly one of a *whole set* of levels of detail is listed. A set is whole if its levels have one
  position (bit for bit), their ranges meet end to end from 0 to infinity, and every one is shown,
  is on one of the filter's layers and passes the test against the view.
- Two objects at one position whose ranges don't overlap are never both listed.
- After any updates whose flags cover what changed, with or without settings, a list equals that of
  a new scene with the same objects and settings.
- Whether an object is listed depends only on it and on what it's attached to, as long as the flags
  have covered what changed. Other objects, and earlier updates, make no difference.

**The other calls**

- `world_matrices` lends every object's matrix, just as the updates left it.
- `world_box` returns the object's world box, and `branch_box` the smallest box that holds those of
  its branch. They return none just if there's no such object.
- No call panics or loops forever. The process does end if memory runs out, or if you pass a depth
  range that's neither of the two, or a list that overlaps another argument.

## What's only tested

- The matrix product is only tested, and so is whether a camera, a filter or a range is bad. The
  claims use the same formulas as the code, so they'd share a mistake there. So would they for where
  a matrix has its position, and for the filter of a cull that's given none. Tests compare these
  with plain versions, or with known answers.
- Tests check that rounding shifts a range's switch by no more than a millionth of the distance.
- They check that a box in view is listed when its numbers are beyond the limits above, or are NaNs
  or infinities. They use boxes that graze the view, and numbers that overflow or underflow.
- They check that an object which is well out of view is left off, and that a world box is hardly
  any larger than it has to be.
- They check that unseen branches are skipped, that a tidying puts neighbors together, that those
  stay together while other objects come and go, and that branch boxes stay quick. No claim is about
  time or memory.
- They check that threads can cull at the same time.

`stet prove` checks the proofs, and `stet test --scripts` runs the tests. Those include
test/hosts.sh, which runs the example above, and checks the built library against plain C++, on an
open world and on up to a million objects.

## Speed

The times in these tables are microseconds on one core of a busy, shared Xeon server. The programs
that print them are in hosts/cpp/benchmarks, and are built as the example above is.

frames.cpp plays an open world of 50,000 objects. Each frame recomputes 7,500 matrices, and then
culls five views that list 17,000 objects between them. A few objects are added, removed or
reattached every fourth frame.

| Objects are numbered | Update | Five culls | Frame | Frame, without AVX-512 |
|-|-:|-:|-:|-:|
| In order | 190 | 210 | 400 | 570 |
| At random | 270 | 220 | 490 | 640 |

That scene holds 5.4 MB, or about 107 bytes an object, of which 64 are its world matrix. Calls
allocate short-lived arrays too, which bring the peak to 6.0 MB. A scene that shrinks keeps most of
its memory, so free it after a large level.

bench.cpp has 10,000 objects that are numbered at random, with about 2,200 in view.

| Scene | Nothing moved | 1% moved | All moved | A parent changed | Cull and sort |
|-|-:|-:|-:|-:|-:|
| Groups of about 20 | 2 | 26 | 145 | 4 | 16 |
| Nothing attached | 2 | 17 | 145 | 4 | 16 |

weeding.cpp gives the open world settings, and culls its main view, which has 6,300 objects in it.

| Ranges | Listed | Cull, then weed by hand | Cull with a filter | Filter, without AVX-512 |
|-|-:|-:|-:|-:|
| Short | 530 | 75 + 115 | 40 | 57 |
| Long | 6,100 | 75 + 100 | 84 | 120 |
| None | 6,100 | 75 + 38 | 84 | 120 |

An update that only hides a vehicle of 12 parts takes 15, and one that only moves it takes 14. Once
a scene has been given settings, it holds 41 more bytes an object, and that world's updates take
about a fifth longer. A game that gives none pays nothing.

stereo.cpp culls 50,000 objects for eyes that are 0.064 apart.

| Scene | Listed | Cull twice, then merge by hand | Two cameras | With a filter |
|-|-:|-:|-:|-:|
| The open world | 6,300 | 87 + 320 | 66 | 66 |
| The same, with short ranges | 530 | 42 + 20 | 39 | 31 |
| Trees with three levels of detail | 2,300 | 82 + 95 | 72 | 60 |

With no filter, each object's distance is worked out for each eye. So if ranges leave almost nothing
to merge, it's hardly quicker than culling twice.

**A few updates take longer.** The library keeps objects in the order of where they are, and tidies
that order as changes wear it. In the open world that takes about 4 ms: on a level's first update,
again some 64 frames later, and then once in several hundred frames. Some changes also lay all the
objects out again, in the order that they had, which takes about 2 ms. That happens when more than a
16th of them are reattached at once, or more than a quarter are added at once, or removals and
reattachments have added up to a quarter.

**Short-lived objects don't stop still ones from being skipped.** churn.cpp has 50,000 props, and a
camera that sees about 300 of them. It adds more in one frame, and removes them in the next.

| Short-lived objects | Update | Cull |
|-|-:|-:|
| None | 9 | 6 |
| 1,000 | 170 | 8 |
| 4,000 | 500 | 15 |

**Teleporting thousands of props in every frame is slow.** It stretches the boxes that they share
with their old neighbors, so a cull skips little, and takes about 200 microseconds. Reusing their
indexes for objects that are somewhere else counts as teleporting.

**Branch boxes stay quick however objects were attached.** Asking for them all takes at most about
seven times what it does in a new scene. To keep it so, the objects are laid out again once those
that were attached since the last time have, between them, half as many ancestors as the scene has
objects. Among 50,000 props, that's every fourth object that's left on the end of a chain of 10,000.

**A cull skips whole branches.** A branch of 8 to 128 objects has a box of its own, and is skipped by
one test. Smaller ones share a box with their neighbors, and a larger one is skipped in large pieces.
