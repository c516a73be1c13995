// The rules that take more than one call to state. The library that a game links has none of this.
//
// This is where to find the claims for each of the numbered rules in NOTES.md:
//   1    `lists_just_what_is_chosen`, in proved/listing.stet
//   2, 3 `is_the_list` and `is_the_stereo_list`, which the culls in scene.stet claim
//   4    `agrees_with_updating_everything`, in proved/updates.stet
//   5    the claims that the updates and the culls in scene.stet make about failing
//   6    `Scene.is_updated` and `count_moved`, which the updates in scene.stet claim
//   7    `must not panic` and `must terminate`, at the top of scene.stet
//   8    `never_lists_two_levels` and `lists_one_level`, in proved/levels.stet
//   9    `depends_only_on_the_arrays`, in proved/independence.stet, given `starts_up_to_date` and
//        `stays_up_to_date`, in proved/updates.stet
//   10   `swapping_changes_nothing` and `twice_gives_its_own_list`, in proved/two_cameras.stet, and
//        each rule that takes a `Cull`
//   11   `ignores_bystanders`, in proved/independence.stet
//   12   `reads_new_objects`, in proved/updates.stet, and the updates' own claims about settings

part proved/updates, proved/listing, proved/levels, proved/independence, proved/two_cameras
part proofs/proved

import ./bounds { Bounds }
import ./camera { Camera, Frustum }
import ./choosing { Filter, Settings, default_settings }
import ./culling { NoList }
import ./hierarchy { BadScene, ancestry, reaches_root }
import ./matrix { Matrix, Point }
import ./scene { Scene, same_if_current }

// The arguments of any of the four culls, so that a rule can be stated once for them all.
pub data Cull { camera: Camera, second: Camera? = none, filter: Filter? = none }

// The rules treat one camera as the same one twice.
spec fn Cull.other(self) -> Camera { @second else @camera }

spec fn Cull.is_valid(self) -> Bool { culling.are_valid(@camera, @other(), @filter) }

// The filter that a cull for just this camera would apply.
spec fn Cull.filter_for(self, camera: Camera) -> Filter { @filter else Filter.default(camera) }

// For each object, whether its settings let the cull list it.
spec fn Cull.allowed(self, scene: Scene) -> [Bool] {
  if @filter is none and @second is some(second) {
    scene.allowed_in_stereo(@camera, second)
  } else {
    scene.allowed(@filter_for(@camera))
  }
}

spec fn Cull.gives(self, scene: Scene, list: [i32]) -> Bool {
  culling.is_the_stereo_list(@camera, @other(), scene.world_boxes(), @allowed(scene), list)
}

// Makes the call that a game would.
fn Cull.write(self, scene: Scene, edit visible: [i32]) -> Size fails NoList {
  claim if succeeds {
    @is_valid() and result <= visible.size and @gives(scene, visible[..result])
  }

  claim if @is_valid() and visible.size >= scene.world_matrices().size { succeeds }

  match (@second, @filter) {
    (none, none) => scene.cull(@camera, edit visible)
    (none, some(filter)) => scene.cull_with_filter(@camera, filter, edit visible)
    (some(second), none) => scene.cull_stereo(@camera, second, edit visible)
    (some(second), some(filter)) =>
      scene.cull_stereo_with_filter(@camera, second, filter, edit visible)
  }
}

// The same, with room for every object.
fn Cull.list(self, scene: Scene) -> List<i32> fails NoList {
  claim succeeds == @is_valid()
  claim if succeeds { @gives(scene, result) }

  var list = List.filled(scene.world_matrices().size, i32(0))
  size = @write(scene, edit list)
  list.truncate(size)
  list
}
