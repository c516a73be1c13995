// Lists the objects that a camera might see, from nearest to farthest.

import masks
import ./blocks { Boxes, block_size }
import ./bounds { Reach }
import ./camera { Camera, Frustum, Planes, distance, distances }
import ./merging { Groups }
import ./sorting

// Why no list was written.
pub type NoList =
  // The camera has an infinity or a NaN in it.
  | camera_not_finite
  // The list needs room for this many objects.
  | too_little_room(Int)

// The list has each object whose own world box the frustum doesn't exclude, and no other. It has
// none twice, and none after one that's farther away.
pub spec fn is_the_list(camera: Camera, boxes: [Reach], list: [i32]) -> Bool {
  frustum = Frustum.of(camera)
  (every object in list {
    0 <= object < boxes.size and not frustum.excludes(boxes[object])
  })
    and (every object, box in boxes {
      frustum.excludes(box) or any listed in list { listed == object }
    })
    and every i, later in list {
      every earlier in list[..i] {
        earlier != later
          and not distance(camera.eye, boxes[later]) < distance(camera.eye, boxes[earlier])
      }
    }
}

// Writes the objects at the start of `visible`, and returns how many there are. `objects` and
// `boxes` are by slot.
pub fn cull(
  camera: Camera,
  objects: [i32],
  boxes: Boxes,
  groups: Groups,
  edit visible: [i32],
) -> Size fails NoList {
  if not camera.is_finite() { fail :camera_not_finite }
  planes = Frustum.of(camera).planes()
  keys = keys_in_view(planes, camera.eye, objects, boxes, kept_blocks(planes, groups))
  if keys.size > visible.size { fail :too_little_room(keys.size) }

  sorting.write_in_order(keys, edit visible[..keys.size])
  keys.size
}

// A block or a region that might be in view. It's twice the number, plus 1 if it's enclosed by the
// view, so that what's in it needs no test.
type Kept = i32

inline fn number_of(kept: Kept) -> Int { kept >> 1 }

inline fn is_enclosed(kept: Kept) -> Bool { (kept & 1) == 1 }

simd fn kept_regions(planes: Planes, regions: Boxes) -> List<Kept> {
  var kept = List<Kept>()
  kept.reserve_exact(regions.blocks.size * block_size)
  for number, block in regions.blocks {
    var mask = u64(planes.keeps(block))
    enclosed = planes.encloses(block)
    while mask != 0 {
      lane = masks.first_set_bit(mask)
      mask = masks.clear_first_set_bit(mask)
      kept.push(i32(2 * (number * block_size + lane) + ((enclosed >> lane) & 1)))
    }
  }

  kept
}

// Returns each block that has a slot of a group that might be in view.
simd fn kept_blocks(planes: Planes, groups: Groups) -> List<Kept> {
  regions = kept_regions(planes, groups.regions)
  var kept = List<Kept>(), done: i32 = 0
  kept.reserve(regions.size * 2 * block_size)
  for i, region in regions {
    if regions.get(i + 1) is some(next) { groups.boxes.blocks.prefetch(number_of(next)) }
    block = groups.boxes.blocks[number_of(region)]
    var mask = u64(if is_enclosed(region) { block.occupied() } else { planes.keeps(block) })
    enclosed =
      mask & u64(if is_enclosed(region) { u16.max_value() } else { planes.encloses(block) })

    // Each pass takes some groups in a row that are all enclosed, or of which none is.
    while mask != 0 {
      lane = masks.first_set_bit(mask)
      are_enclosed = ((enclosed >> lane) & 1) == 1
      alike = if are_enclosed { enclosed } else { mask & ~enclosed }
      count = masks.first_set_bit(~(alike >> lane))
      mask &= ~((u64(1) << (lane + count)) - 1)

      group = number_of(region) * block_size + lane
      (start, end) = (groups.starts[group], groups.starts[group + count])
      blocks_end = end.ceil_div(block_size)
      whole = (start.ceil_div(block_size), if are_enclosed { end / block_size } else { 0 })
      add_blocks(max(start / block_size, done), blocks_end, whole, edit kept)
      done = blocks_end
    }
  }

  kept
}

// Adds the blocks from `start` to `end`, of which those in the range `enclosed` are.
inline fn add_blocks(start: i32, end: i32, enclosed: (i32, i32), edit kept: List<Kept>) {
  require 0 <= start <= end <= 1 << 28

  size = kept.size + end - start
  var first = start
  while first < end {
    var row = [i32(0); 16]
    for k in 0..16 {
      number = first + i32(k)
      row[k] = 2 * number + i32((enclosed.0 <= number) & (number < enclosed.1))
    }

    kept.extend(row)
    first += 16
  }

  kept.truncate(size)
}

// How many blocks early a block is fetched.
const prefetch_distance = 6

// Returns a sort key for each object in the kept blocks whose box the frustum doesn't exclude.
simd fn keys_in_view(
  planes: Planes,
  eye: [F32; 3],
  objects: [i32],
  boxes: Boxes,
  kept: [Kept],
) -> List<u64> {
  var keys = List.filled(kept.size * block_size, u64(0)), count: Size = 0
  for i, entry in kept {
    later = number_of(kept[min(i + prefetch_distance, kept.size - 1)])
    boxes.blocks.prefetch(later)
    objects.prefetch(later * block_size)
    objects.prefetch(later * block_size + block_size - 1)

    number = number_of(entry)
    block = boxes.blocks[number]
    mask = if is_enclosed(entry) { block.occupied() } else { planes.keeps(block) }
    far = distances(eye, block)
    count += put_keys(
      mask,
      far,
      objects[number * block_size..][..block_size],
      edit keys[count..][..block_size],
    )
  }

  keys.truncate(count)
  keys
}

// Writes the keys of the mask's lanes at the start of `keys`, and returns how many there are.
inline fn put_keys(mask: u16, far: [F32; 16], objects: [i32], edit keys: [u64]) -> Size {
  require objects.size == 16, keys.size == 16

  var bits = [u32(0); 16], count: Size = 0
  for k in 0..16 { bits[k] = far[k].bits() }
  for half in 0..2 {
    chosen = u8((mask >> (8 * half)) & 255)
    lanes = lanes_of[chosen]
    var own_bits = [u32(0); 8], numbers = [u32(0); 8], high = [u32(0); 8], low = [u32(0); 8]
    for k in 0..8 { own_bits[k] = bits[8 * half + k] }

    // A hole's number wraps, but its box is empty, so its lane is never chosen.
    for k in 0..8 { numbers[k] = u32.wrap(objects[8 * half + k]) }
    for k in 0..8 { high[k] = own_bits[lanes[k] & 7] }
    for k in 0..8 { low[k] = numbers[lanes[k] & 7] }
    for k in 0..8 { keys[count + k] = sorting.key_of(high[k], low[k]) }
    count += chosen.count_ones()
  }

  count
}

// For each mask of eight lanes, the lanes that it has.
const lanes_of: List<[u8; 8]> = List.filled_by(256, mask => {
  var lanes = [u8(0); 8], count = 0
  for k in 0..8 {
    if (mask >> k) % 2 == 1 {
      lanes[count] = u8(k)
      count += 1
    }
  }

  lanes
})
