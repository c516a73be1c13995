// The rules that take more than one call to state. The library that a game links has none of this.

part proved_stereo, proofs/proved

import ./bounds { Bounds }
import ./camera { Camera, Frustum }
import ./choosing { Filter, Settings, default_settings }
import ./culling { NoList }
import ./hierarchy { BadScene, ancestry, reaches_root }
import ./matrix { Matrix, Point }
import ./scene { Scene, same_if_current }

pub fn new_scene_is_current() -> Scene {
  claim result.is_current([])
    and result.has_boxes([])
    and result.has_settings([])
    and result.has_only_defaults()

  Scene.new()
}

// Updating only the moved branches gives the same matrices, bit for bit, as updating everything. It
// also leaves the scene current, so that holds for every frame from a new scene on.
pub fn agrees_with_updating_everything(
  scene: Scene,
  last_locals: [Matrix],
  parents: [i32],
  locals: [Matrix],
  boxes: [Bounds],
  moved: [u8],
) -> (Scene, Scene) fails BadScene {
  proved require scene.is_current(last_locals)
  proved require moved.size == locals.size and every object, local in locals {
    moved[object] != 0 or object >= last_locals.size or identical(local, last_locals[object])
  }

  claim if succeeds {
    identical(result.0.world_matrices(), result.1.world_matrices()) and result.0.is_current(locals)
  }

  var by_branches = copy scene, whole = Scene.new()
  _ = by_branches.update(parents, locals, boxes, moved)
  _ = whole.update(parents, locals, boxes, List.filled(moved.size, u8(1)))
  proof same_if_current(by_branches, whole, locals)
  (by_branches, whole)
}

// The camera sees this point of the object's own box, once that's in the world. It's only said of
// ordinary numbers.
spec fn shows(camera: Camera, box: Bounds, world: Matrix, point: Point) -> Bool {
  camera.is_ordinary()
    and box.is_ordinary()
    and world.is_ordinary()
    and box.has(point)
    and camera.sees(world.times(point))
}

// In a game that gives no settings, an object whose box is partly in view is never left off the
// list. The scene is left with the new boxes, so that holds for every frame from a new scene on.
pub fn lists_all_that_is_in_view(
  edit scene: Scene,
  last_boxes: [Bounds],
  parents: [i32],
  locals: [Matrix],
  boxes: [Bounds],
  moved: [u8],
  camera: Camera,
  edit visible: [i32],
) -> Size fails BadScene | NoList {
  proved require scene.has_boxes(last_boxes) and scene.has_only_defaults()
  proved require moved.size == boxes.size and every object, box in boxes {
    moved[object] != 0 or object >= last_boxes.size or identical(box, last_boxes[object])
  }

  claim if succeeds {
    scene.has_boxes(boxes) and scene.has_only_defaults() and result <= visible.size
  }

  claim if succeeds {
    every object, world in scene.world_matrices() {
      every point: Point {
        if shows(camera, boxes[object], world, point) { visible[..result].has(object) }
      }
    }
  }

  // One that has nothing to draw is never on it.
  claim if succeeds {
    every object, box in boxes {
      if (any axis in 0..3 { box.min[axis] > box.max[axis] }) { not visible[..result].has(object) }
    }
  }

  _ = scene.update(parents, locals, boxes, moved)
  count = scene.cull(camera, edit visible)
  proof scene.defaults_allow_all(camera)
  prove every object, world in scene.world_matrices() {
    every point: Point {
      if shows(camera, boxes[object], world, point) { visible[..count].has(object) }
    }
  } by {
    bounds.world_box_has_room(boxes[object], world, point)
    camera.passes_what_it_sees(bounds.world_sides(boxes[object], world), world.times(point))
  }

  proof Frustum.of(camera).passes_no_empty_box(bounds.no_sides)
  count
}

// That says something of a real camera. This one looks along -z with OpenGL's projection, and sees
// the corner of a cube that's mostly off to its right.
pub proof fn a_camera_shows_a_cube() {
  claim shows(
    Camera {
      view_projection: Matrix {
        items: [
          1.0, 0.0, 0.0, 0.0, 0.0, 1.0, 0.0, 0.0, 0.0, 0.0, -1.25, -1.0, 0.0, 0.0, -2.25, 0.0,
        ],
      },
      depth_range: :minus_one_to_one,
      eye: [0.0; 3],
    },
    Bounds { min: [-1.0; 3], max: [1.0; 3] },
    Matrix {
      items: [1.0, 0.0, 0.0, 0.0, 0.0, 1.0, 0.0, 0.0, 0.0, 0.0, 1.0, 0.0, 6.5, 0.0, -5.0, 1.0],
    },
    [-1.0; 3],
  )
}

// With any settings, an object whose box is partly in view is left off only if it's hidden, on none
// of the filter's layers, or outside its range. Any of those always keeps it off.
pub fn lists_just_what_is_chosen(
  scene: Scene,
  boxes: [Bounds],
  settings: [Settings],
  camera: Camera,
  filter: Filter,
  edit visible: [i32],
) -> Size fails NoList {
  proved require scene.has_boxes(boxes) and scene.has_settings(settings)
  claim if succeeds { result <= visible.size }
  claim if succeeds {
    every object, world in scene.world_matrices() {
      every point: Point {
        if is_kept_off(scene.parents(), settings, filter, object, world) {
          not visible[..result].has(object)
        } else if shows(camera, boxes[object], world, point) {
          visible[..result].has(object)
        }
      }
    }
  }

  count = scene.cull_with_filter(camera, filter, edit visible)
  proof {
    allows_the_rest(scene, settings, filter)
    passes_what_it_shows(scene, boxes, camera)
  }

  count
}

spec fn is_hidden(parents: [i32], settings: [Settings], object: Int) -> Bool {
  ancestry(parents, object, parents.size)
    .any(other => (settings.get(other) else default_settings).is_hidden)
}

spec fn is_kept_off(
  parents: [i32],
  settings: [Settings],
  filter: Filter,
  object: Int,
  world: Matrix,
) -> Bool {
  own = settings.get(object) else default_settings
  is_hidden(parents, settings, object)
    or (own.layers & filter.layers) == 0
    or not own.reaches(filter.distance_to(world.position()))
}

// Take shown objects in view, on the filter's layers and at one position, whose ranges meet end to
// end from 0 to infinity. Exactly one is listed, whatever their boxes.
pub fn lists_one_level(
  scene: Scene,
  settings: [Settings],
  levels: [i32],
  position: [F32; 3],
  camera: Camera,
  filter: Filter,
  edit visible: [i32],
) -> Size fails NoList {
  proved require scene.has_settings(settings) and every level in levels {
    0 <= level < settings.size
      and not is_hidden(scene.parents(), settings, level)
      and Frustum.of(camera).passes(scene.world_boxes()[level])
      and (settings[level].layers & filter.layers) != 0
      and identical(scene.world_matrices()[level].position(), position)
  }

  proved require meet_end_to_end(levels.map(level => settings[level]))
  claim if succeeds {
    result <= visible.size and any i in 0..levels.size {
      every j, level in levels { visible[..result].has(level) == (j == i) }
    }
  }

  count = scene.cull_with_filter(camera, filter, edit visible)
  spec ranges = levels.map(level => settings[level])
  spec far = filter.distance_to(position)
  proof {
    allows_the_rest(scene, settings, filter)
    filter.distance_is_finite(position)
    one_range_reaches(ranges, far, ranges.size)
  }

  prove every j, level in levels { visible[..count].has(level) == ranges[j].reaches(far) }
  count
}

spec fn meet_end_to_end(ranges: [Settings]) -> Bool {
  ranges.size > 0
    and ranges[0].start == 0.0
    and ranges[ranges.size - 1].end == F32.infinity()
    and every i, range in ranges {
      range.start <= range.end and (i == 0 or range.start == ranges[i - 1].end)
    }
}

// All that a game says about its objects.
pub data Arrays {
  parents: List<i32>,
  locals: List<Matrix>,
  boxes: List<Bounds>,
  settings: List<Settings>,
}

spec fn is_up_to_date(scene: Scene, arrays: Arrays) -> Bool {
  scene.parents() == arrays.parents
    and scene.is_current(arrays.locals)
    and scene.has_boxes(arrays.boxes)
    and scene.has_settings(arrays.settings)
}

// An update whose flags cover what changed leaves the scene up to date. With no `changed` flags it
// gives no settings, and then the objects have their old ones, or the default if they're new.
pub fn stays_up_to_date(edit scene: Scene, last: Arrays, next: Arrays, moved: [u8], changed: [u8]?)
    fails BadScene {
  spec count = next.parents.size
  proved require is_up_to_date(scene, last)
  proved require next.locals.size == count
    and next.boxes.size == count
    and next.settings.size == count
    and moved.size == count
  proved require every object in 0..min(count, last.parents.size) {
    moved[object] != 0
      or (identical(next.locals[object], last.locals[object])
        and identical(next.boxes[object], last.boxes[object]))
  }

  proved require every object, own in next.settings {
    (changed is some(flags) and choosing.is_read(flags, scene.known(), object))
      or identical(own, last.settings.get(object) else default_settings)
  }

  claim is_up_to_date(scene, if succeeds { next } else { last })

  _ = match changed {
    some(flags) =>
      scene.update_with_settings(next.parents, next.locals, next.boxes, moved, next.settings, flags)
    none => scene.update(next.parents, next.locals, next.boxes, moved)
  }
}

// A new object needs no flag for its settings, however many updates without settings see it first.
// An index is new if the scene lacks it, or if any of those updates does.
pub fn reads_new_objects(edit scene: Scene, steps: [Arrays], next: Arrays, flags: [u8])
    fails BadScene {
  claim if succeeds {
    every object, given in next.settings {
      if object >= (old scene).parents().size or any step in steps { object >= step.parents.size } {
        identical(scene.settings_of(object), given)
      }
    }
  }

  for i, step in steps {
    invariant scene.known() <= (old scene).parents().size
    invariant every j in 0..i { scene.known() <= steps[j].parents.size }

    _ = scene.update(step.parents, step.locals, step.boxes, step.parents.map(_ => u8(0)))
  }

  _ = scene.update_with_settings(next.parents, next.locals, next.boxes, flags, next.settings, flags)
}

// After any updates that keep a scene up to date, every list equals that of a new scene with the
// same objects and settings.
pub fn agrees_with_a_new_scene(
  scene: Scene,
  arrays: Arrays,
  camera: Camera,
  filter: Filter,
) -> (List<i32>, List<i32>) fails BadScene | NoList {
  proved require is_up_to_date(scene, arrays)
  claim if succeeds { result.0 == result.1 }

  count = arrays.parents.size
  var fresh = Scene.new()
  var list = List.filled(count, i32(0))
  var fresh_list = List.filled(count, i32(0))
  no_flags = List.filled(count, u8(0))
  _ = fresh.update_with_settings(
    arrays.parents, arrays.locals, arrays.boxes, no_flags, arrays.settings, no_flags,
  )
  proof have_the_same_answers(scene, fresh, arrays, filter)

  size = scene.cull_with_filter(camera, filter, edit list)
  fresh_size = fresh.cull_with_filter(camera, filter, edit fresh_list)
  list.truncate(size)
  fresh_list.truncate(fresh_size)
  proof culling.has_one_list(camera, scene.world_boxes(), scene.allowed(filter), list, fresh_list)
  (list, fresh_list)
}
