// The rules for two cameras that take more than one call to state.

part of proved

// Makes either of the two calls, so that each rule covers both. There's room for every object.
fn stereo_list(scene: Scene, left: Camera, right: Camera, filter: Filter?) -> List<i32>
    fails NoList {
  claim succeeds == culling.are_valid(left, right, filter)
  claim if succeeds {
    culling.is_the_stereo_list(
      left,
      right,
      scene.world_boxes(),
      allowed_for(scene, left, right, filter),
      result,
    )
  }

  var list = List.filled(scene.world_matrices().size, i32(0))
  size = match filter {
    some(given) => scene.cull_stereo_with_filter(left, right, given, edit list)
    none => scene.cull_stereo(left, right, edit list)
  }

  list.truncate(size)
  list
}

// The same, for one camera.
fn own_list(scene: Scene, camera: Camera, filter: Filter?) -> List<i32> fails NoList {
  claim succeeds == culling.are_valid(camera, camera, filter)
  claim if succeeds {
    culling.is_the_list(
      camera,
      scene.world_boxes(),
      scene.allowed(filter else Filter.default(camera)),
      result,
    )
  }

  var list = List.filled(scene.world_matrices().size, i32(0))
  size = match filter {
    some(given) => scene.cull_with_filter(camera, given, edit list)
    none => scene.cull(camera, edit list)
  }

  list.truncate(size)
  list
}

// Two cameras list what their own culls would between them. The exception is where they have no
// filter, and the object is in range of just one eye.
pub fn lists_what_each_eye_would(
  scene: Scene,
  left: Camera,
  right: Camera,
  filter: Filter?,
) -> (List<i32>, List<i32>, List<i32>) fails NoList {
  claim succeeds == culling.are_valid(left, right, filter)
  claim if succeeds {
    every object in 0..scene.world_matrices().size {
      result.0.has(object) == (result.1.has(object) or result.2.has(object))
        or scene.allowed(filter else Filter.default(left))[object]
          != scene.allowed(filter else Filter.default(right))[object]
    }
  }

  (
    stereo_list(scene, left, right, filter),
    own_list(scene, left, filter),
    own_list(scene, right, filter),
  )
}

// An object whose box is partly in either view is listed just if its settings allow it. With no
// filter, its range is measured from the eye that's nearer to its position.
pub fn lists_what_either_eye_sees(
  scene: Scene,
  boxes: [Bounds],
  settings: [Settings],
  left: Camera,
  right: Camera,
  filter: Filter?,
) -> List<i32> fails NoList {
  spec filters = [filter else Filter.default(left), filter else Filter.default(right)]
  proved require scene.has_boxes(boxes) and scene.has_settings(settings)
  claim if succeeds {
    every object, world in scene.world_matrices() {
      from_left = filters[0].distance_to(world.position())
      from_right = filters[1].distance_to(world.position())
      nearer = if from_left <= from_right { filters[0] } else { filters[1] }
      every point: Point {
        if is_kept_off(scene.parents(), settings, nearer, object, world) {
          not result.has(object)
        } else if shows(left, boxes[object], world, point)
            or shows(right, boxes[object], world, point) {
          result.has(object)
        }
      }
    }
  }

  proof {
    allows_the_rest(scene, settings, filters[0])
    allows_the_rest(scene, settings, filters[1])
    passes_what_it_shows(scene, boxes, left)
    passes_what_it_shows(scene, boxes, right)
  }

  stereo_list(scene, left, right, filter)
}

// Swapping the two cameras changes nothing.
pub fn swapping_changes_nothing(
  scene: Scene,
  left: Camera,
  right: Camera,
  filter: Filter?,
) -> (List<i32>, List<i32>) fails NoList {
  claim succeeds == culling.are_valid(left, right, filter)
  claim if succeeds { result.0 == result.1 }

  list = stereo_list(scene, left, right, filter)
  swapped = stereo_list(scene, right, left, filter)
  spec allowed = allowed_for(scene, left, right, filter)
  proof {
    swapping_allows_the_same(scene, left, right)

    // So the swapped list meets the same rules, which leave only one.
    culling.either_may_come_first(left, right, scene.world_boxes(), allowed, swapped)
    culling.has_one_stereo_list(left, right, scene.world_boxes(), allowed, list, swapped)
  }

  (list, swapped)
}

// Giving one camera twice gives that camera's own list.
pub fn twice_gives_its_own_list(
  scene: Scene,
  camera: Camera,
  filter: Filter?,
) -> (List<i32>, List<i32>) fails NoList {
  claim succeeds == culling.are_valid(camera, camera, filter)
  claim if succeeds { result.0 == result.1 }

  list = stereo_list(scene, camera, camera, filter)
  own = own_list(scene, camera, filter)
  spec allowed = scene.allowed(filter else Filter.default(camera))
  proof {
    culling.twice_is_once(camera, scene.world_boxes(), allowed, list)
    culling.has_one_list(camera, scene.world_boxes(), allowed, list, own)
  }

  (list, own)
}

// Take shown objects that are each in either view, on the filter's layers and at one position,
// whose ranges meet end to end from 0 to infinity. Exactly one is listed, whatever their boxes.
pub fn lists_one_level_in_stereo(
  scene: Scene,
  settings: [Settings],
  objects: [i32],
  position: [F32; 3],
  left: Camera,
  right: Camera,
  filter: Filter?,
) -> List<i32> fails NoList {
  proved require are_levels(
    scene,
    settings,
    objects,
    position,
    left,
    right,
    filter else Filter.default(left),
  )
  claim if succeeds {
    any i in 0..objects.size {
      every j, object in objects { result.has(object) == (j == i) }
    }
  }

  list = stereo_list(scene, left, right, filter)
  proof {
    decider = filter else choosing.nearer(Filter.default(left), Filter.default(right), position)
    allows_one_level(scene, settings, objects, position, left, right, decider)
  }

  prove every object in objects {
    list.has(object) == allowed_for(scene, left, right, filter)[object]
  }

  list
}

spec fn are_levels(
  scene: Scene,
  settings: [Settings],
  objects: [i32],
  position: [F32; 3],
  left: Camera,
  right: Camera,
  filter: Filter,
) -> Bool {
  scene.has_settings(settings)
    and (every object in objects {
      0 <= object < settings.size
        and not is_hidden(scene.parents(), settings, object)
        and (Frustum.of(left).passes(scene.world_boxes()[object])
          or Frustum.of(right).passes(scene.world_boxes()[object]))
        and (settings[object].layers & filter.layers) != 0
        and identical(scene.world_matrices()[object].position(), position)
    })
    and meet_end_to_end(objects.map(object => settings.get(object) else default_settings))
}

// Two scenes that are up to date with the same arrays give the same list. A new scene is one such,
// after its first update.
pub fn depends_only_on_the_arrays(
  scene: Scene,
  other: Scene,
  arrays: Arrays,
  left: Camera,
  right: Camera,
  filter: Filter?,
) -> (List<i32>, List<i32>) fails NoList {
  proved require is_up_to_date(scene, arrays) and is_up_to_date(other, arrays)
  claim if succeeds { result.0 == result.1 }

  list = stereo_list(scene, left, right, filter)
  other_list = stereo_list(other, left, right, filter)
  spec allowed = allowed_for(scene, left, right, filter)
  proof {
    have_the_same_answers(scene, other, arrays, filter else Filter.default(left))
    allow_the_same_in_stereo(scene, other, arrays, left, right)
    culling.has_one_stereo_list(left, right, scene.world_boxes(), allowed, list, other_list)
  }

  (list, other_list)
}

// Two objects at one position whose ranges don't overlap are never both listed, by two cameras or
// by one.
pub fn never_lists_two_levels(
  scene: Scene,
  a: i32,
  b: i32,
  left: Camera,
  right: Camera,
  filter: Filter?,
) -> (List<i32>, List<i32>) fails NoList {
  proved require are_at_one_position(scene, a, b)
    and not overlap(scene.settings_of(a), scene.settings_of(b))
  claim if succeeds { not (result.0.has(a) and result.0.has(b)) }
  claim if succeeds { not (result.1.has(a) and result.1.has(b)) }

  both = stereo_list(scene, left, right, filter)
  proof {
    allows_one_at_most(scene, a, b, filter else Filter.default(left))
    allows_one_at_most(scene, a, b, filter else Filter.default(right))
  }

  (both, own_list(scene, left, filter))
}

// Their coordinates are equal, as 0 and -0 are, or are the same NaNs.
spec fn are_at_one_position(scene: Scene, a: Int, b: Int) -> Bool {
  (here, there) = (scene.position_of(a), scene.position_of(b))
  every axis in 0..3 {
    here[axis] == there[axis] or identical(here[axis], there[axis])
  }
}

spec fn overlap(a: Settings, b: Settings) -> Bool {
  a.start < a.end and b.start < b.end and a.start < b.end and b.start < a.end
}

// Whether an object is listed, by two cameras or by one, depends only on it and on what it's
// attached to. The scenes may differ in any other way, and have had any other updates.
pub fn ignores_bystanders(
  scene: Scene,
  arrays: Arrays,
  other: Scene,
  other_arrays: Arrays,
  object: i32,
  left: Camera,
  right: Camera,
  filter: Filter?,
) -> (Listings, Listings) fails NoList {
  proved require is_up_to_date(scene, arrays) and is_up_to_date(other, other_arrays)
  proved require 0 <= object < arrays.parents.size
    and agree_on(arrays, other_arrays, ancestry(arrays.parents, object, arrays.parents.size))
  claim if succeeds { result.0 == result.1 }

  proof {
    is_treated_alike(scene, arrays, other, other_arrays, object, filter else Filter.default(left))
    is_treated_alike(scene, arrays, other, other_arrays, object, filter else Filter.default(right))
  }

  (
    Listings {
      by_both: stereo_list(scene, left, right, filter).has(object),
      by_left: own_list(scene, left, filter).has(object),
    },
    Listings {
      by_both: stereo_list(other, left, right, filter).has(object),
      by_left: own_list(other, left, filter).has(object),
    },
  )
}

// Whether the two cameras list an object, and whether the left one does alone.
pub data Listings { by_both: Bool, by_left: Bool }

// Both have these objects, and say the same about them.
spec fn agree_on(a: Arrays, b: Arrays, objects: [Int]) -> Bool {
  every object in objects {
    a.parents.get(object) == b.parents.get(object)
      and identical(a.locals.get(object), b.locals.get(object))
      and identical(a.boxes.get(object), b.boxes.get(object))
      and identical(a.settings.get(object), b.settings.get(object))
  }
}
