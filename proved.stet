// The rules that take more than one call to state. The library that a game links has none of this.

part proved/updates, proved/listing, proved/levels, proved/independence, proved/two_cameras
part proofs/proved

import ./bounds { Bounds }
import ./camera { Camera, Frustum }
import ./choosing { Filter, Settings, default_settings }
import ./culling { NoList }
import ./hierarchy { BadScene, ancestry, reaches_root }
import ./matrix { Matrix, Point }
import ./scene { Scene, same_if_current }

// Makes either of the two calls, so that each rule covers both. There's room for every object.
fn stereo_list(scene: Scene, left: Camera, right: Camera, filter: Filter?) -> List<i32>
    fails NoList {
  claim succeeds == culling.are_valid(left, right, filter)
  claim if succeeds {
    culling.is_the_stereo_list(
      left,
      right,
      scene.world_boxes(),
      allowed_for(scene, left, right, filter),
      result,
    )
  }

  var list = List.filled(scene.world_matrices().size, i32(0))
  size = match filter {
    some(given) => scene.cull_stereo_with_filter(left, right, given, edit list)
    none => scene.cull_stereo(left, right, edit list)
  }

  list.truncate(size)
  list
}

// The same, for one camera.
fn own_list(scene: Scene, camera: Camera, filter: Filter?) -> List<i32> fails NoList {
  claim succeeds == culling.are_valid(camera, camera, filter)
  claim if succeeds {
    culling.is_the_list(
      camera,
      scene.world_boxes(),
      scene.allowed(filter else Filter.default(camera)),
      result,
    )
  }

  var list = List.filled(scene.world_matrices().size, i32(0))
  size = match filter {
    some(given) => scene.cull_with_filter(camera, given, edit list)
    none => scene.cull(camera, edit list)
  }

  list.truncate(size)
  list
}
