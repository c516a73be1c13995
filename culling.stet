// Lists the objects that a camera might see, from nearest to farthest.

import hint
import sorted/numbers
import ./bounds { Reach }
import ./camera { Camera, Frustum, distance }
import ./hierarchy { Node }

// Why no list was written.
pub type NoList =
  // The camera has an infinity or a NaN in it.
  | camera_not_finite
  // The list needs room for this many objects.
  | too_little_room(Int)

// Writes the objects at the start of `visible`, and returns how many there are. `boxes` is by
// object, and `branches` is by slot.
pub fn cull(
  camera: Camera,
  nodes: [Node],
  boxes: [Reach],
  branches: [Reach],
  edit visible: [i32],
) -> Size fails NoList {
  if not camera.is_finite() { fail :camera_not_finite }
  var keys = keys_in_view(Frustum.of(camera), camera.eye, nodes, boxes, branches)
  if keys.size > visible.size { fail :too_little_room(keys.size) }

  numbers.sort_u64s(edit keys)
  for i, key in keys { visible[i] = object_of(key) }
  keys.size
}

// Returns a sort key for each object whose box the frustum doesn't exclude.
simd fn keys_in_view(
  frustum: Frustum,
  eye: [F32; 3],
  nodes: [Node],
  boxes: [Reach],
  branches: [Reach],
) -> List<u64> {
  candidates = objects_of_kept_branches(frustum, nodes, branches)
  var keys = List<u64>()
  keys.reserve(candidates.size)
  for object in candidates {
    box = boxes[object]
    if not frustum.excludes(box) { keys.push(key_of(distance(eye, box), object)) }
  }

  keys
}

// Returns each object whose branch is kept, without looking inside the branches that aren't.
simd fn objects_of_kept_branches(frustum: Frustum, nodes: [Node], branches: [Reach]) -> List<i32> {
  var objects = List.filled(nodes.size, i32(0)), count: Size = 0, slot: Size = 0
  while slot < nodes.size {
    // The processor can't predict the test, so it only decides a jump if there's a branch to skip.
    node = nodes[slot]
    is_excluded = frustum.excludes(branches[slot])
    objects[count] = node.object
    count += Int(not is_excluded)
    slot += 1
    if (node.end > slot) & is_excluded {
      hint.cold_path()
      slot = node.end
    }
  }

  objects.truncate(count)
  objects
}

// A key orders objects by distance, and then by number. A float that isn't negative has bits that
// are in the same order as it is.
inline fn key_of(far: F32, object: i32) -> u64 { (u64(far.bits()) << 32) + u64(object) }

inline fn object_of(key: u64) -> i32 { i32(key % (1 << 32)) }
