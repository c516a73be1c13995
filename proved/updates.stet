// The rules for what updates leave in a scene.

part of proved

// All that a game says about its objects.
pub data Arrays {
  parents: List<i32>,
  locals: List<Matrix>,
  boxes: List<Bounds>,
  settings: List<Settings>,
}

spec fn is_up_to_date(scene: Scene, arrays: Arrays) -> Bool {
  scene.parents() == arrays.parents
    and scene.is_current(arrays.locals)
    and scene.has_boxes(arrays.boxes)
    and scene.has_settings(arrays.settings)
}

pub fn new_scene_is_current() -> Scene {
  claim result.is_current([])
    and result.has_boxes([])
    and result.has_settings([])
    and result.has_only_defaults()

  Scene.new()
}

// Updating only the moved branches gives the same matrices, bit for bit, as updating everything. It
// also leaves the scene current, so that holds for every frame from a new scene on.
pub fn agrees_with_updating_everything(
  scene: Scene,
  last_locals: [Matrix],
  parents: [i32],
  locals: [Matrix],
  boxes: [Bounds],
  moved: [u8],
) -> (Scene, Scene) fails BadScene {
  proved require scene.is_current(last_locals)
  proved require moved.size == locals.size and every object, local in locals {
    moved[object] != 0 or object >= last_locals.size or identical(local, last_locals[object])
  }

  claim if succeeds {
    identical(result.0.world_matrices(), result.1.world_matrices()) and result.0.is_current(locals)
  }

  var by_branches = copy scene, whole = Scene.new()
  _ = by_branches.update(parents, locals, boxes, moved)
  _ = whole.update(parents, locals, boxes, List.filled(moved.size, u8(1)))
  proof same_if_current(by_branches, whole, locals)
  (by_branches, whole)
}

// An update whose flags cover the boxes that changed leaves the scene with the new ones, whatever
// became of the transforms. A game that gives no settings still has only the default.
pub fn keeps_boxes_up_to_date(
  edit scene: Scene,
  last_boxes: [Bounds],
  parents: [i32],
  locals: [Matrix],
  boxes: [Bounds],
  moved: [u8],
) fails BadScene {
  proved require scene.has_boxes(last_boxes)
  proved require moved.size == boxes.size and every object, box in boxes {
    moved[object] != 0 or object >= last_boxes.size or identical(box, last_boxes[object])
  }

  claim if succeeds { scene.has_boxes(boxes) }
  claim if succeeds and (old scene).has_only_defaults() { scene.has_only_defaults() }

  _ = scene.update(parents, locals, boxes, moved)
}

// A new scene's first update leaves it up to date, with no flags.
pub fn starts_up_to_date(arrays: Arrays) -> Scene fails BadScene {
  claim if succeeds { is_up_to_date(result, arrays) }

  var scene = Scene.new()
  no_flags = List.filled(arrays.parents.size, u8(0))
  _ = scene.update_with_settings(
    arrays.parents, arrays.locals, arrays.boxes, no_flags, arrays.settings, no_flags,
  )

  scene
}

// An update whose flags cover what changed leaves the scene up to date. With no `changed` flags it
// gives no settings, and then the objects have their old ones, or the default if they're new.
pub fn stays_up_to_date(edit scene: Scene, last: Arrays, next: Arrays, moved: [u8], changed: [u8]?)
    fails BadScene {
  spec count = next.parents.size
  proved require is_up_to_date(scene, last)
  proved require next.locals.size == count
    and next.boxes.size == count
    and next.settings.size == count
    and moved.size == count
  proved require every object in 0..min(count, last.parents.size) {
    moved[object] != 0
      or (identical(next.locals[object], last.locals[object])
        and identical(next.boxes[object], last.boxes[object]))
  }

  proved require every object, own in next.settings {
    (changed is some(flags) and choosing.is_read(flags, scene.settings_read(), object))
      or identical(own, last.settings.get(object) else default_settings)
  }

  claim is_up_to_date(scene, if succeeds { next } else { last })

  _ = match changed {
    some(flags) =>
      scene.update_with_settings(next.parents, next.locals, next.boxes, moved, next.settings, flags)
    none => scene.update(next.parents, next.locals, next.boxes, moved)
  }
}

// A new object needs no flag for its settings, however many updates without settings see it first.
// An index is new if the scene lacks it, or if any of those updates does.
pub fn reads_new_objects(edit scene: Scene, steps: [Arrays], next: Arrays, flags: [u8])
    fails BadScene {
  claim if succeeds {
    every object, given in next.settings {
      if object >= (old scene).parents().size or any step in steps { object >= step.parents.size } {
        identical(scene.settings_of(object), given)
      }
    }
  }

  for i, step in steps {
    invariant scene.settings_read() <= (old scene).parents().size
    invariant every j in 0..i { scene.settings_read() <= steps[j].parents.size }

    _ = scene.update(step.parents, step.locals, step.boxes, step.parents.map(_ => u8(0)))
  }

  _ = scene.update_with_settings(next.parents, next.locals, next.boxes, flags, next.settings, flags)
}
