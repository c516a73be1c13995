// Lists the objects that a camera might see, from nearest to farthest.

import masks
import ./blocks { Boxes, block_size }
import ./bounds { Reach }
import ./camera { Camera, Frustum, Planes, distance, distances }
import ./merging { Groups }
import ./sorting

// Why no list was written.
pub type NoList =
  // The camera has an infinity or a NaN in it.
  | camera_not_finite
  // The list needs room for this many objects.
  | too_little_room(Int)

// The list has each object whose own world box the frustum doesn't exclude, and no other. It has
// none twice, and none after one that's farther away.
pub spec fn is_the_list(camera: Camera, boxes: [Reach], list: [i32]) -> Bool {
  frustum = Frustum.of(camera)
  (every object in list {
    0 <= object < boxes.size and not frustum.excludes(boxes[object])
  })
    and (every object, box in boxes {
      frustum.excludes(box) or any listed in list { listed == object }
    })
    and every i, later in list {
      every earlier in list[..i] {
        earlier != later
          and not distance(camera.eye, boxes[later]) < distance(camera.eye, boxes[earlier])
      }
    }
}

// Writes the objects at the start of `visible`, and returns how many there are. `objects` and
// `boxes` are by slot.
pub fn cull(
  camera: Camera,
  objects: [i32],
  boxes: Boxes,
  groups: Groups,
  edit visible: [i32],
) -> Size fails NoList {
  if not camera.is_finite() { fail :camera_not_finite }
  planes = Frustum.of(camera).planes()
  keys = keys_in_view(planes, camera.eye, objects, boxes, kept_blocks(planes, groups))
  if keys.size > visible.size { fail :too_little_room(keys.size) }

  sorting.write_in_order(keys, edit visible[..keys.size])
  keys.size
}

// Returns each block that has a slot of a group that might be in view. An entry is twice the
// block's number, plus 1 if all of its groups are wholly in view, so that its boxes need no test.
simd fn kept_blocks(planes: Planes, groups: Groups) -> List<i32> {
  var kept = List<i32>(), done: i32 = 0
  kept.reserve(min(groups.count(), 256) * 4 + 16)
  starts = groups.starts
  for number, block in groups.boxes.blocks {
    var mask = u64(planes.keeps(block))
    if mask == 0 { continue }

    enclosed = u32(planes.encloses(block)) & u32(mask)
    while mask != 0 {
      lane = masks.first_set_bit(mask)
      mask = masks.clear_first_set_bit(mask)
      group = number * block_size + lane

      // The slots that are known to be in view reach through this group and the next, or through
      // fewer.
      (own, next) = ((enclosed >> lane) & 1, (enclosed >> (lane + 1)) & 1)
      sure_end = starts[group + own + (own & next)] / block_size
      (start, end) = (starts[group], starts[group + 1])
      (first, sure_start) = (max(start / block_size, done), start.ceil_div(block_size))
      done = end.ceil_div(block_size)

      // No group reaches into more blocks than this.
      var entries = [i32(0); 16]
      for k in 0..16 {
        at = first + i32(k)
        entries[k] = 2 * at + i32((sure_start <= at) & (at < sure_end))
      }

      size = kept.size + done - first
      kept.extend(entries)
      kept.truncate(size)
    }
  }

  kept
}

const prefetch_distance = 3

// Returns a sort key for each object in the kept blocks whose box the frustum doesn't exclude.
simd fn keys_in_view(
  planes: Planes,
  eye: [F32; 3],
  objects: [i32],
  boxes: Boxes,
  kept: [i32],
) -> List<u64> {
  var keys = List.filled(kept.size * block_size, u64(0)), count: Size = 0
  for i, entry in kept {
    later = Int(kept[min(i + prefetch_distance, kept.size - 1)] >> 1)
    boxes.blocks.prefetch(later)
    objects.prefetch(later * block_size)
    objects.prefetch(later * block_size + block_size - 1)

    number = Int(entry >> 1)
    block = boxes.blocks[number]
    mask = if entry & 1 == 1 { block.occupied() } else { planes.keeps(block) }
    far = distances(eye, block)
    count += put_keys(
      mask,
      far,
      objects[number * block_size..][..block_size],
      edit keys[count..][..block_size],
    )
  }

  keys.truncate(count)
  keys
}

// Writes the keys of the mask's lanes at the start of `keys`, and returns how many there are.
inline fn put_keys(mask: u16, far: [F32; 16], objects: [i32], edit keys: [u64]) -> Size {
  require objects.size == 16, keys.size == 16

  var bits = [u32(0); 16], count: Size = 0
  for k in 0..16 { bits[k] = far[k].bits() }
  for half in 0..2 {
    chosen = u8((mask >> (8 * half)) & 255)
    lanes = lanes_of[chosen]
    var own_bits = [u32(0); 8], numbers = [u32(0); 8], high = [u32(0); 8], low = [u32(0); 8]
    for k in 0..8 { own_bits[k] = bits[8 * half + k] }
    for k in 0..8 { numbers[k] = u32.wrap(objects[8 * half + k]) }
    for k in 0..8 { high[k] = own_bits[lanes[k] & 7] }
    for k in 0..8 { low[k] = numbers[lanes[k] & 7] }
    for k in 0..8 { keys[count + k] = sorting.key_of(high[k], low[k]) }
    count += chosen.count_ones()
  }

  count
}

// For each mask of eight lanes, the lanes that it has.
const lanes_of: List<[u8; 8]> = List.filled_by(256, mask => {
  var lanes = [u8(0); 8], count = 0
  for k in 0..8 {
    if (mask >> k) % 2 == 1 {
      lanes[count] = u8(k)
      count += 1
    }
  }

  lanes
})
