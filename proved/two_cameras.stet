// The rules for how two cameras' list compares with their own.

part of proved

// Two cameras list what their own culls would between them. The exception is where they have no
// filter, and the object is in range of just one eye.
pub fn lists_what_each_eye_would(
  scene: Scene,
  left: Camera,
  right: Camera,
  filter: Filter?,
) -> (List<i32>, List<i32>, List<i32>) fails NoList {
  claim succeeds == culling.are_valid(left, right, filter)
  claim if succeeds {
    every object in 0..scene.world_matrices().size {
      result.0.has(object) == (result.1.has(object) or result.2.has(object))
        or scene.allowed(filter else Filter.default(left))[object]
          != scene.allowed(filter else Filter.default(right))[object]
    }
  }

  (
    stereo_list(scene, left, right, filter),
    own_list(scene, left, filter),
    own_list(scene, right, filter),
  )
}

// Swapping the two cameras changes nothing.
pub fn swapping_changes_nothing(
  scene: Scene,
  left: Camera,
  right: Camera,
  filter: Filter?,
) -> (List<i32>, List<i32>) fails NoList {
  claim succeeds == culling.are_valid(left, right, filter)
  claim if succeeds { result.0 == result.1 }

  list = stereo_list(scene, left, right, filter)
  swapped = stereo_list(scene, right, left, filter)
  spec allowed = allowed_for(scene, left, right, filter)
  proof {
    swapping_allows_the_same(scene, left, right)

    // So the swapped list meets the same rules, which leave only one.
    culling.either_may_come_first(left, right, scene.world_boxes(), allowed, swapped)
    culling.has_one_stereo_list(left, right, scene.world_boxes(), allowed, list, swapped)
  }

  (list, swapped)
}

// Giving one camera twice gives that camera's own list.
pub fn twice_gives_its_own_list(
  scene: Scene,
  camera: Camera,
  filter: Filter?,
) -> (List<i32>, List<i32>) fails NoList {
  claim succeeds == culling.are_valid(camera, camera, filter)
  claim if succeeds { result.0 == result.1 }

  list = stereo_list(scene, camera, camera, filter)
  own = own_list(scene, camera, filter)
  spec allowed = scene.allowed(filter else Filter.default(camera))
  proof {
    culling.twice_is_once(camera, scene.world_boxes(), allowed, list)
    culling.has_one_list(camera, scene.world_boxes(), allowed, list, own)
  }

  (list, own)
}
