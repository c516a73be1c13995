// Lists the objects that a camera might see, from nearest to farthest.

part proofs/culling

import sorted/numbers
import ./bounds { Reach }
import ./camera { Camera, Frustum, distance, excludes_what_it_holds }
import ./hierarchy { Hierarchy }
import ./merging { is_merged }

// Why no list was written.
pub type NoList =
  // The camera has an infinity or a NaN in it.
  | camera_not_finite
  // The list needs room for this many objects.
  | too_little_room(Int)

// The list has each object whose own world box the frustum doesn't exclude, and no other. It has
// none twice, and none after one that's farther away.
pub spec fn is_the_list(camera: Camera, boxes: [Reach], list: [i32]) -> Bool {
  frustum = Frustum.of(camera)
  (every object in list {
    0 <= object < boxes.size and not frustum.excludes(boxes[object])
  })
    and (every object, box in boxes {
      frustum.excludes(box) or any listed in list { listed == object }
    })
    and every i, later in list {
      every earlier in list[..i] {
        earlier != later
          and not distance(camera.eye, boxes[later]) < distance(camera.eye, boxes[earlier])
      }
    }
}

// Writes the objects at the start of `visible`, and returns how many there are. `boxes` is by
// object, and `branches` is by slot.
pub fn cull(
  camera: Camera,
  hierarchy: Hierarchy,
  boxes: [Reach],
  branches: [Reach],
  edit visible: [i32],
) -> Size fails NoList {
  proved require are_merged(hierarchy, boxes, branches)
  claim if succeeds {
    result <= visible.size and is_the_list(camera, boxes, visible[..result])
  }

  claim if succeeds { visible[result..] == (old visible)[result..] }
  claim if fails { visible == old visible }
  claim if camera.is_finite() and visible.size >= boxes.size { succeeds }

  if not camera.is_finite() { fail :camera_not_finite }
  var keys = keys_in_view(Frustum.of(camera), camera.eye, hierarchy, boxes, branches)
  if keys.size > visible.size { fail :too_little_room(keys.size) }

  spec unsorted = keys
  numbers.sort_u64s(edit keys)
  for i, key in keys { visible[i] = object_of(key) }

  proof order_is_no_matter(Frustum.of(camera), camera.eye, boxes, unsorted, keys)
  proof sorted_keys_give_the_list(camera, boxes, keys, visible[..keys.size])
  keys.size
}

// Returns a sort key for each object whose box the frustum doesn't exclude.
simd fn keys_in_view(
  frustum: Frustum,
  eye: [F32; 3],
  hierarchy: Hierarchy,
  boxes: [Reach],
  branches: [Reach],
) -> List<u64> {
  proved require are_merged(hierarchy, boxes, branches)
  claim are_the_keys(frustum, eye, boxes, result) and result.size <= boxes.size

  candidates = objects_of_kept_branches(frustum, hierarchy, branches)
  proof skipping_loses_nothing(frustum, hierarchy, boxes, branches)
  var keys = List<u64>()
  keys.reserve(candidates.size)
  for i, object in candidates {
    invariant keys.size <= i and keys.all_distinct(key => key % (1 << 32))
    invariant every key in keys {
      is_key(frustum, eye, boxes, key) and any done in 0..i { candidates[done] == object_of(key) }
    }

    invariant every done in 0..i {
      frustum.excludes(boxes[candidates[done]])
        or any key in keys { object_of(key) == candidates[done] }
    }

    box = boxes[object]
    if not frustum.excludes(box) { keys.push(key_of(distance(eye, box), object)) }
  }

  keys
}

// Returns each object whose branch is kept, without looking inside the branches that aren't.
simd fn objects_of_kept_branches(
  frustum: Frustum,
  hierarchy: Hierarchy,
  branches: [Reach],
) -> List<i32> {
  proved require branches.size == hierarchy.nodes.size
  claim result.size <= branches.size
    and are_candidates(frustum, hierarchy, branches, result, branches.size)

  nodes = hierarchy.nodes
  var objects = List.filled(nodes.size, i32(0)), count: Size = 0, slot: Size = 0
  while slot < nodes.size {
    decreases nodes.size - slot

    // The processor can't predict the test, so it only decides a jump if there's a branch to skip.
    // Without this inner loop the jump becomes a conditional move, and each test waits for the
    // last.
    var next = nodes.size
    for at in slot..nodes.size {
      invariant are_candidates(frustum, hierarchy, branches, objects[..count], at)

      node = nodes[at]
      is_excluded = frustum.excludes(branches[at])
      objects[count] = node.object
      count += Int(not is_excluded)
      if (node.end > at + 1) & is_excluded {
        next = node.end
        break
      }
    }

    slot = next
  }

  objects.truncate(count)
  objects
}

// A key orders objects by distance, and then by number.
inline fn key_of(far: F32, object: i32) -> u64 { (u64(far.ordered_bits()) << 32) + u64(object) }

inline fn object_of(key: u64) -> i32 { i32(key % (1 << 32)) }
