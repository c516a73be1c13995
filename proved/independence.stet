// The rules for what can't affect a list: earlier updates, and unrelated objects.

part of proved

// Two scenes that are up to date with the same arrays give the same list, whatever updates they've
// had. A new scene is one such, by `starts_up_to_date`.
pub fn depends_only_on_the_arrays(
  scene: Scene,
  other: Scene,
  arrays: Arrays,
  cull: Cull,
) -> (List<i32>, List<i32>) fails NoList {
  proved require is_up_to_date(scene, arrays) and is_up_to_date(other, arrays)
  claim if succeeds { result.0 == result.1 }

  (list, other_list) = (cull.list(scene), cull.list(other))
  proof {
    (boxes, allowed) = (scene.world_boxes(), cull.allowed(scene))
    have_the_same_answers(scene, other, arrays, cull.filter_for(cull.camera))
    allow_the_same_in_stereo(scene, other, arrays, cull.camera, cull.other())
    culling.has_one_stereo_list(cull.camera, cull.other(), boxes, allowed, list, other_list)
  }

  (list, other_list)
}

// Whether an object is listed depends only on it and on what it's attached to. The scenes may
// differ in any other way, and have had any other updates.
pub fn ignores_bystanders(
  scene: Scene,
  arrays: Arrays,
  other: Scene,
  other_arrays: Arrays,
  object: i32,
  cull: Cull,
) -> (Bool, Bool) fails NoList {
  proved require is_up_to_date(scene, arrays) and is_up_to_date(other, other_arrays)
  proved require 0 <= object < arrays.parents.size
    and agree_on(arrays, other_arrays, ancestry(arrays.parents, object, arrays.parents.size))
  claim if succeeds { result.0 == result.1 }

  proof {
    is_treated_alike(scene, arrays, other, other_arrays, object, cull.filter_for(cull.camera))
    is_treated_alike(scene, arrays, other, other_arrays, object, cull.filter_for(cull.other()))
  }

  (cull.list(scene).has(object), cull.list(other).has(object))
}

// Both have these objects, and say the same about them.
spec fn agree_on(a: Arrays, b: Arrays, objects: [Int]) -> Bool {
  every object in objects {
    a.parents.get(object) == b.parents.get(object)
      and identical(a.locals.get(object), b.locals.get(object))
      and identical(a.boxes.get(object), b.boxes.get(object))
      and identical(a.settings.get(object), b.settings.get(object))
  }
}
