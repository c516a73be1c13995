// The rules for how two cameras' list compares with their own.

part of proved

// With a filter, two cameras list just what their own culls would between them.
pub fn lists_what_each_eye_would(scene: Scene, left: Camera, right: Camera, filter: Filter) -> Lists
    fails NoList {
  claim succeeds == culling.are_valid(left, right, filter)
  claim if succeeds {
    every object in 0..scene.world_matrices().size { result.agree_on(object) }
  }

  Lists.of(scene, left, right, filter)
}

// So they do with no filter, for each object that's in range of both eyes or of neither.
pub fn differs_only_by_ranges(scene: Scene, left: Camera, right: Camera) -> Lists fails NoList {
  spec by_left = scene.allowed(Filter.default(left))
  spec by_right = scene.allowed(Filter.default(right))
  claim succeeds == culling.are_valid(left, right, none)
  claim if succeeds {
    every object in 0..scene.world_matrices().size {
      if by_left[object] == by_right[object] { result.agree_on(object) }
    }
  }

  Lists.of(scene, left, right, none)
}

// What two cameras list together, and what each lists alone.
pub data Lists { both: List<i32>, left: List<i32>, right: List<i32> }

fn Lists.of(scene: Scene, left: Camera, right: Camera, filter: Filter?) -> Lists fails NoList {
  Lists {
    both: Cull { camera: left, second: right, filter }.list(scene),
    left: Cull { camera: left, filter }.list(scene),
    right: Cull { camera: right, filter }.list(scene),
  }
}

spec fn Lists.agree_on(self, object: Int) -> Bool {
  @both.has(object) == (@left.has(object) or @right.has(object))
}

// Swapping the two cameras changes nothing.
pub fn swapping_changes_nothing(
  scene: Scene,
  left: Camera,
  right: Camera,
  filter: Filter?,
) -> (List<i32>, List<i32>) fails NoList {
  claim succeeds == culling.are_valid(left, right, filter)
  claim if succeeds { result.0 == result.1 }

  cull = Cull { camera: left, second: right, filter }
  list = cull.list(scene)
  swapped = Cull { camera: right, second: left, filter }.list(scene)
  spec allowed = cull.allowed(scene)
  proof {
    swapping_allows_the_same(scene, left, right)

    // So the swapped list meets the same rules, which leave only one.
    culling.either_may_come_first(left, right, scene.world_boxes(), allowed, swapped)
    culling.has_one_stereo_list(left, right, scene.world_boxes(), allowed, list, swapped)
  }

  (list, swapped)
}

// Giving one camera twice gives that camera's own list.
pub fn twice_gives_its_own_list(
  scene: Scene,
  camera: Camera,
  filter: Filter?,
) -> (List<i32>, List<i32>) fails NoList {
  claim succeeds == culling.are_valid(camera, camera, filter)
  claim if succeeds { result.0 == result.1 }

  once = Cull { camera, filter }
  list = Cull { ..once, second: camera }.list(scene)
  own = once.list(scene)
  spec allowed = once.allowed(scene)
  proof culling.has_one_stereo_list(camera, camera, scene.world_boxes(), allowed, list, own)
  (list, own)
}
