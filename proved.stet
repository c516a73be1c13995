// The rule that compares two updates. The library that a game links has none of this.

import ./bounds { Bounds }
import ./hierarchy { BadScene }
import ./matrix { Matrix }
import ./scene { Scene, same_if_current }

pub fn new_scene_is_current() -> Scene {
  claim result.is_current([])

  Scene.new()
}

// Updating only the moved branches gives the same matrices, bit for bit, as updating everything. It
// also leaves the scene current, so that holds for every frame from a new scene on.
pub fn agrees_with_updating_everything(
  scene: Scene,
  last_locals: [Matrix],
  parents: [i32],
  locals: [Matrix],
  boxes: [Bounds],
  moved: [u8],
) -> (Scene, Scene) fails BadScene {
  proved require scene.is_current(last_locals)
  proved require moved.size == locals.size and every object, local in locals {
    moved[object] != 0 or object >= last_locals.size or identical(local, last_locals[object])
  }

  claim if succeeds {
    identical(result.0.world_matrices(), result.1.world_matrices()) and result.0.is_current(locals)
  }

  var by_branches = copy scene, whole = Scene.new()
  _ = by_branches.update(parents, locals, boxes, moved)
  _ = whole.update(parents, locals, boxes, List.filled(moved.size, u8(1)))
  proof same_if_current(by_branches, whole, locals)
  (by_branches, whole)
}
