// Lists the objects that a camera might see, from nearest to farthest.

import masks
import ./blocks { Boxes, block_size }
import ./bounds { Reach }
import ./camera { Camera, Frustum, Planes, distance, distances }
import ./merging { Groups }
import ./sorting

// Why no list was written.
pub type NoList =
  // The camera has an infinity or a NaN in it.
  | camera_not_finite
  // The list needs room for this many objects.
  | too_little_room(Int)

// The list has each object whose own world box the frustum doesn't exclude, and no other. It has
// none twice, and none after one that's farther away.
pub spec fn is_the_list(camera: Camera, boxes: [Reach], list: [i32]) -> Bool {
  frustum = Frustum.of(camera)
  (every object in list {
    0 <= object < boxes.size and not frustum.excludes(boxes[object])
  })
    and (every object, box in boxes {
      frustum.excludes(box) or any listed in list { listed == object }
    })
    and every i, later in list {
      every earlier in list[..i] {
        earlier != later
          and not distance(camera.eye, boxes[later]) < distance(camera.eye, boxes[earlier])
      }
    }
}

// Writes the objects at the start of `visible`, and returns how many there are. `objects` and
// `boxes` are by slot.
pub fn cull(
  camera: Camera,
  objects: [i32],
  boxes: Boxes,
  groups: Groups,
  edit visible: [i32],
) -> Size fails NoList {
  if not camera.is_finite() { fail :camera_not_finite }
  planes = Frustum.of(camera).planes()
  keys = keys_in_view(planes, camera.eye, objects, boxes, kept_blocks(planes, groups))
  if keys.size > visible.size { fail :too_little_room(keys.size) }

  sorting.write_in_order(keys, edit visible[..keys.size])
  keys.size
}

// Returns each block that has a slot of a group that might be in view.
simd fn kept_blocks(planes: Planes, groups: Groups) -> List<i32> {
  var kept = List<i32>(), done: Size = 0
  for number, block in groups.boxes.blocks {
    var mask = u64(planes.keeps(block))
    while mask != 0 {
      run = groups.run(number * block_size + masks.first_set_bit(mask))
      mask = masks.clear_first_set_bit(mask)
      end = run.end.ceil_div(block_size)
      for inside in max(run.start / block_size, done)..end { kept.push(i32(inside)) }
      done = end
    }
  }

  kept
}

// Returns a sort key for each object in the kept blocks whose box the frustum doesn't exclude.
simd fn keys_in_view(
  planes: Planes,
  eye: [F32; 3],
  objects: [i32],
  boxes: Boxes,
  kept: [i32],
) -> List<u64> {
  var keys = List<u64>()
  keys.reserve_exact(kept.size * block_size)
  for number in kept {
    var mask = u64(planes.keeps(boxes.blocks[number]))
    far = distances(eye, boxes.blocks[number])
    while mask != 0 {
      k = masks.first_set_bit(mask)
      mask = masks.clear_first_set_bit(mask)
      keys.push(sorting.key_of(far[k].bits(), u32(objects[Int(number) * block_size + k])))
    }
  }

  keys
}
