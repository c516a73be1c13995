// The rules for what can't affect a list: earlier updates, and unrelated objects.

part of proved

// After any updates that keep a scene up to date, every list equals that of a new scene with the
// same objects and settings.
pub fn agrees_with_a_new_scene(
  scene: Scene,
  arrays: Arrays,
  camera: Camera,
  filter: Filter,
) -> (List<i32>, List<i32>) fails BadScene | NoList {
  proved require is_up_to_date(scene, arrays)
  claim if succeeds { result.0 == result.1 }

  count = arrays.parents.size
  var fresh = Scene.new()
  var list = List.filled(count, i32(0))
  var fresh_list = List.filled(count, i32(0))
  no_flags = List.filled(count, u8(0))
  _ = fresh.update_with_settings(
    arrays.parents, arrays.locals, arrays.boxes, no_flags, arrays.settings, no_flags,
  )
  proof have_the_same_answers(scene, fresh, arrays, filter)

  size = scene.cull_with_filter(camera, filter, edit list)
  fresh_size = fresh.cull_with_filter(camera, filter, edit fresh_list)
  list.truncate(size)
  fresh_list.truncate(fresh_size)
  proof culling.has_one_list(camera, scene.world_boxes(), scene.allowed(filter), list, fresh_list)
  (list, fresh_list)
}

// Two scenes that are up to date with the same arrays give the same list. A new scene is one such,
// after its first update.
pub fn depends_only_on_the_arrays(
  scene: Scene,
  other: Scene,
  arrays: Arrays,
  left: Camera,
  right: Camera,
  filter: Filter?,
) -> (List<i32>, List<i32>) fails NoList {
  proved require is_up_to_date(scene, arrays) and is_up_to_date(other, arrays)
  claim if succeeds { result.0 == result.1 }

  list = stereo_list(scene, left, right, filter)
  other_list = stereo_list(other, left, right, filter)
  spec allowed = allowed_for(scene, left, right, filter)
  proof {
    have_the_same_answers(scene, other, arrays, filter else Filter.default(left))
    allow_the_same_in_stereo(scene, other, arrays, left, right)
    culling.has_one_stereo_list(left, right, scene.world_boxes(), allowed, list, other_list)
  }

  (list, other_list)
}

// Whether an object is listed, by two cameras or by one, depends only on it and on what it's
// attached to. The scenes may differ in any other way, and have had any other updates.
pub fn ignores_bystanders(
  scene: Scene,
  arrays: Arrays,
  other: Scene,
  other_arrays: Arrays,
  object: i32,
  left: Camera,
  right: Camera,
  filter: Filter?,
) -> (Listings, Listings) fails NoList {
  proved require is_up_to_date(scene, arrays) and is_up_to_date(other, other_arrays)
  proved require 0 <= object < arrays.parents.size
    and agree_on(arrays, other_arrays, ancestry(arrays.parents, object, arrays.parents.size))
  claim if succeeds { result.0 == result.1 }

  proof {
    is_treated_alike(scene, arrays, other, other_arrays, object, filter else Filter.default(left))
    is_treated_alike(scene, arrays, other, other_arrays, object, filter else Filter.default(right))
  }

  (
    Listings {
      by_both: stereo_list(scene, left, right, filter).has(object),
      by_left: own_list(scene, left, filter).has(object),
    },
    Listings {
      by_both: stereo_list(other, left, right, filter).has(object),
      by_left: own_list(other, left, filter).has(object),
    },
  )
}

// Whether the two cameras list an object, and whether the left one does alone.
pub data Listings { by_both: Bool, by_left: Bool }

// Both have these objects, and say the same about them.
spec fn agree_on(a: Arrays, b: Arrays, objects: [Int]) -> Bool {
  every object in objects {
    a.parents.get(object) == b.parents.get(object)
      and identical(a.locals.get(object), b.locals.get(object))
      and identical(a.boxes.get(object), b.boxes.get(object))
      and identical(a.settings.get(object), b.settings.get(object))
  }
}
