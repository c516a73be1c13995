// Places a game's objects, which are attached to one another, and lists those that a camera might
// see.

part proofs/scene

// A panic would end the game.
must not panic
must terminate

import ./bounds { Bounds, Reach, nowhere }
import ./camera { Camera }
import ./culling { NoList }
import ./hierarchy { BadScene, Hierarchy, is_forest, max_objects }
import ./matrix { Matrix, identity }
import ./merging { is_merged }
import ./placing { Run, is_boxed, is_placed }

// What the library remembers from one frame to the next.
pub type Scene {
  hierarchy: Hierarchy,
  worlds: List<Matrix> = [],   // by object
  boxes: List<Reach> = [],     // by object
  branches: List<Reach> = [],  // by slot
}
  claim @worlds.size == @hierarchy.nodes.size
  claim @boxes.size == @worlds.size and @branches.size == @worlds.size
  // No branch's box is ever out of date.
  claim every slot in 0..@branches.size { is_merged(@hierarchy, @boxes, @branches, slot) }

// Each world matrix is what these local transforms give.
pub spec fn Scene.is_current(self, locals: [Matrix]) -> Bool {
  locals.size == @worlds.size
    and every object in 0..locals.size { is_placed(@hierarchy.parents, locals, @worlds, object) }
}

// Makes a scene with no objects.
export fn Scene.new() -> Scene { Scene { hierarchy: Hierarchy.empty() } }

// Brings the scene up to date with the game's arrays, which have an entry for each object, and
// returns how many world matrices it recomputed. An object's `moved` flag has to be nonzero if its
// transform or its box has changed since the last update that succeeded. An object that's new, or
// that has another parent, needs no flag. A refused call changes nothing.
export fn Scene.update(
  edit self,
  parents: [i32],
  locals: [Matrix],
  boxes: [Bounds],
  moved: [u8],
) -> Size fails BadScene {
  // Bad input is always refused, before anything is written, and good input never is.
  claim succeeds
    == (locals.size == parents.size
      and boxes.size == parents.size
      and moved.size == parents.size
      and parents.size <= max_objects
      and is_forest(parents))
  claim if fails { identical(self, old self) }

  // A matrix is right afterward if the object is flagged, new or reattached, or if it was right
  // before.
  claim if succeeds { @hierarchy.parents == parents }
  claim if succeeds {
    every object, parent in parents {
      if moved[object] != 0
          or (old @hierarchy.parents).get(object) != parent
          or is_placed(parents, locals, old @worlds, object) {
        is_placed(parents, locals, @worlds, object)
      }
    }
  }

  // So is a world box.
  claim if succeeds {
    every object, parent in parents {
      if moved[object] != 0
          or (old @hierarchy.parents).get(object) != parent
          or is_boxed(boxes, old @worlds, old @boxes, object) {
        is_boxed(boxes, @worlds, @boxes, object)
      }
    }
  }

  proof hierarchy.has_no_cycle(@hierarchy)
  count = parents.size
  if locals.size != count or boxes.size != count or moved.size != count { fail :sizes_differ }

  var marks = List.filled(count, false)
  is_reordered = parents != @hierarchy.parents
  if is_reordered {
    next = Hierarchy.of(parents)
    placing.mark_reattached(next, @hierarchy.parents, edit marks)
    @hierarchy = next
    resize(edit @worlds, count, identity)
    resize(edit @boxes, count, nowhere)
    resize(edit @branches, count, nowhere)
  }

  placing.mark_moved(@hierarchy, moved, edit marks)
  runs = placing.place_marked(@hierarchy, marks, locals, boxes, edit @worlds, edit @boxes)

  // A new order moves the branches' boxes to other slots, so they're all merged again.
  if is_reordered {
    merging.merge_upward(@hierarchy, [Run { start: 0, end: count }], @boxes, edit @branches)
  } else {
    merging.merge_upward(@hierarchy, runs, @boxes, edit @branches)
  }

  runs.sum(run => run.end - run.start)
}

fn resize<T: Copy + Owned>(edit items: List<T>, size: Size, filler: T) {
  items.truncate(size)
  items.grow_to(size, filler)
}

// Writes the objects that the camera might see at the start of `visible`, from nearest to farthest,
// and returns how many there are. An object's distance is from the eye to the nearest point of its
// world box, and a tie goes to the lower number. Room for every object is always enough. A refused
// call writes nothing.
export fn Scene.cull(self, camera: Camera, edit visible: [i32]) -> Size fails NoList {
  claim if succeeds {
    result <= visible.size and culling.is_the_list(camera, @boxes, visible[..result])
  }

  claim if succeeds { visible[result..] == (old visible)[result..] }
  claim if fails { visible == old visible }
  claim if camera.is_finite() and visible.size >= @worlds.size { succeeds }

  culling.cull(camera, @hierarchy, @boxes, @branches, edit visible)
}

// Lends each object's world matrix, until the scene is next updated or freed.
export fn Scene.world_matrices(self) -> [Matrix] { @worlds }

// Returns a box in the world that holds the object's own box, or none if there's no such object.
export fn Scene.world_box(self, object: Int) -> Bounds? { (try @boxes.get(object)).bounds() }

// Returns the smallest box that holds the world boxes of the object and of all that's attached to
// it, or none if there's no such object.
export fn Scene.branch_box(self, object: Int) -> Bounds? {
  @branches[try @hierarchy.slots.get(object)].bounds()
}
