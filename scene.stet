// Places a game's objects, which are attached to one another, and lists those that a camera might
// see.

import ./hierarchy { BadScene, Hierarchy }
import ./matrix { Matrix, identity }
import ./placing

// What the library remembers from one frame to the next.
pub type Scene { hierarchy: Hierarchy, worlds: List<Matrix> }

// Makes a scene with no objects.
export fn Scene.new() -> Scene { Scene { hierarchy: Hierarchy.empty(), worlds: [] } }

// Brings the scene up to date with the game's arrays, which have an entry for each object, and
// returns how many world matrices it recomputed. An object's `moved` flag has to be nonzero if its
// transform has changed since the last update that succeeded. An object that's new, or that has
// another parent, needs no flag. A refused call changes nothing.
export fn Scene.update(edit self, parents: [i32], locals: [Matrix], moved: [u8]) -> Size
    fails BadScene {
  count = parents.size
  if locals.size != count or moved.size != count { fail :sizes_differ }

  var marks = List.filled(count, false)
  if parents != @hierarchy.parents {
    next = Hierarchy.of(parents)
    placing.mark_reattached(next, @hierarchy.parents, edit marks)
    @hierarchy = next
    @worlds.truncate(count)
    @worlds.grow_to(count, identity)
  }

  placing.mark_moved(@hierarchy, moved, edit marks)
  runs = placing.place_marked(@hierarchy, marks, locals, edit @worlds)
  runs.sum(run => run.end - run.start)
}

// Lends each object's world matrix, until the scene is next updated or freed.
export fn Scene.world_matrices(self) -> [Matrix] { @worlds }
