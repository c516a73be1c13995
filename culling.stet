// Lists the objects that a camera might see, from nearest to farthest.

part stereo, proofs/culling, proofs/stereo

must not panic

import masks
import cpu/simd512
import sorted/numbers
import ./blocks { Block, Boxes, Run, block_size, is_around }
import ./bounds { Sides, is_box }
import ./camera { Camera, Frustum, Planes, distance_to, distances }
import ./choosing { Choices, Filter }
import ./layout { Layout, hole }
import ./merging { Groups }
import ./sorting

// Why no list was written.
pub type NoList =
  // A camera or the filter has an infinity or a NaN in it, or the factor isn't above 0.
  | camera_not_finite
  // The list needs room for this many objects.
  | too_little_room(Int)

// The object is allowed, and the frustum doesn't exclude its own world box.
pub spec fn belongs(frustum: Frustum, boxes: [Sides], allowed: [Bool], object: Int) -> Bool {
  0 <= object < min(boxes.size, allowed.size) and allowed[object] and frustum.passes(boxes[object])
}

// The list has each object that belongs on it, and no other. It has none twice, and they're in
// order.
pub spec fn is_the_list(camera: Camera, boxes: [Sides], allowed: [Bool], list: [i32]) -> Bool {
  frustum = Frustum.of(camera)
  (every object in list { belongs(frustum, boxes, allowed, object) })
    and (every object in 0..boxes.size {
      if belongs(frustum, boxes, allowed, object) { list.has(object) }
    })
    and every i, later in list {
      every j in 0..i {
        list[j] != later and comes_before(camera.eye, boxes, list[j], later)
      }
    }
}

// The first object is nearer, or is just as near and has a lower number.
spec fn comes_before(eye: [F32; 3], boxes: [Sides], first: Int, second: Int) -> Bool {
  if not (0 <= first < boxes.size and 0 <= second < boxes.size) { return false }
  (near, far) = (distance_to(eye, boxes[first]), distance_to(eye, boxes[second]))
  near < far or (near == far and first < second)
}

// How many objects belong on the list.
pub spec fn count_listed(camera: Camera, boxes: [Sides], allowed: [Bool]) -> Int {
  frustum = Frustum.of(camera)
  range_list(0, boxes.size).count(object => belongs(frustum, boxes, allowed, object))
}

// Each object's box, from those that are by slot.
pub spec fn by_object(layout: Layout, boxes: Boxes) -> [Sides] {
  layout.slots.map(slot => boxes.at(slot))
}

// There's a box for each slot, which is empty if the slot has no object.
pub spec fn holes_are_empty(layout: Layout, boxes: Boxes) -> Bool {
  boxes.size() == layout.objects.size
    and every slot, object in layout.objects { object != hole or boxes.is_empty_slot(slot) }
}

// Writes the objects at the start of `visible`, and returns how many there are. `boxes` is by slot.
pub fn cull(
  camera: Camera,
  filter: Filter,
  layout: Layout,
  boxes: Boxes,
  groups: Groups,
  choices: Choices,
  allowed: ProofOnly<List<Bool>>,
  edit visible: [i32],
) -> Size fails NoList {
  spec is_valid = camera.is_finite() and filter.is_valid()
  spec needed = count_listed(camera, by_object(layout, boxes), allowed)
  proved require holes_are_empty(layout, boxes)
    and groups.slot_count() == layout.ends.size
    and groups.are_merged(boxes)
  proved require if filter.is_valid() { choices.pick(filter, layout, allowed) }
  claim succeeds == (is_valid and needed <= visible.size)
  claim (fails :camera_not_finite) == not is_valid
  claim if fails :too_little_room(room) { room == needed }
  claim if succeeds {
    result == needed and is_the_list(camera, by_object(layout, boxes), allowed, visible[..result])
  }

  claim if succeeds { visible[result..] == (old visible)[result..] } else { visible == old visible }

  if not (camera.is_finite() and filter.is_valid()) { fail :camera_not_finite }
  planes = Frustum.of(camera).planes()
  kept = kept_blocks(planes, groups, proof_only(boxes))
  keys = keys_in_view(planes, camera.eye, filter, layout, boxes, choices, allowed, kept)
  spec view = View.of_one(planes.frustum, camera.eye, layout, boxes, allowed)
  proof {
    view.has_the_keys()
    twice_counts_as_once(camera, by_object(layout, boxes), allowed)
  }

  if keys.size > visible.size { fail :too_little_room(keys.size) }

  sorting.write_in_order(keys, edit visible[..keys.size])
  proof {
    view.gives_the_list(camera, camera, visible[..keys.size])
    twice_is_once(camera, by_object(layout, boxes), allowed, visible[..keys.size])
  }

  keys.size
}

// A block or a region that might be in view. It's twice the number, plus 1 if it's enclosed by the
// view, so that what's in it needs no test.
type Kept = i32

inline fn number_of(kept: Kept) -> Int {
  claim 2 * result <= kept <= 2 * result + 1

  kept >> 1
}

inline fn is_enclosed(kept: Kept) -> Bool {
  claim result == (kept != 2 * number_of(kept))

  (kept & 1) == 1
}

simd fn kept_regions(planes: Planes, groups: Groups) -> List<Kept> {
  spec frustum = planes.frustum
  claim are_kept(frustum, groups.boxes, result, groups.regions.size() * block_size)

  var kept = List<Kept>()
  kept.reserve_exact(groups.regions.blocks.size * block_size)
  for number, block in groups.regions.blocks {
    first = number * block_size
    proof reads_block(groups.regions, number)
    var mask = u64(planes.keeps(block))
    enclosed = planes.encloses(block)
    spec var from = 0
    while mask != 0 {
      invariant 0 <= from <= block_size
        and are_kept(frustum, groups.boxes, kept, (first + from) * block_size)
      invariant every k in 0..64 {
        has_bit(mask, k)
          == (from <= k < block_size and frustum.passes(groups.regions.at(first + k)))
      }

      decreases mask

      lane = masks.first_set_bit(mask)

      mask = masks.clear_first_set_bit(mask)
      entry = i32(2 * (first + lane) + ((enclosed >> lane) & 1))
      proof {
        skips_regions(frustum, groups, first + from, first + lane)
        keeps_a_region(frustum, groups, kept, first + lane, entry)
      }

      kept.push(entry)
      spec from = lane + 1
    }

    proof skips_regions(frustum, groups, first + from, first + block_size)
  }

  kept
}

// Returns a bit for each box of a kept block that the frustum doesn't exclude.
inline fn passing(planes: Planes, boxes: Boxes, entry: Kept) -> u16 {
  spec first = number_of(entry) * block_size
  proved require is_right(planes.frustum, boxes, entry)
  claim every k in 0..block_size {
    has_bit(result, k) == planes.frustum.passes(boxes.at(first + k))
  }

  proof reads_block(boxes, number_of(entry))
  block = boxes.blocks[number_of(entry)]
  prove every k in 0..block_size {
    if is_enclosed(entry) {
      planes.frustum.passes(block.at(k)) == (block.at(k)[0] != -F32.infinity())
    }
  } by {
    planes.frustum.passes_no_empty_box(block.at(k))
  }

  if is_enclosed(entry) { block.occupied() } else { planes.keeps(block) }
}

// Returns each block that has a slot of a group that might be in view.
simd fn kept_blocks(planes: Planes, groups: Groups, boxes: ProofOnly<Boxes>) -> List<Kept> {
  spec frustum = planes.frustum
  proved require groups.are_merged(boxes)
  claim are_kept(frustum, boxes, result, groups.slot_count())

  regions = kept_regions(planes, groups)
  var kept = List<Kept>(), done: i32 = 0
  kept.reserve(regions.size * 2 * block_size)
  for i, region in regions {
    invariant done == end_of(kept)
      and are_kept(frustum, boxes, kept, start_of(groups, end_of(regions[..i]) * block_size))

    proof {
      nothing_is_skipped(frustum, groups.boxes, regions, groups.regions.size() * block_size, i)
      skips_groups(
        frustum,
        groups,
        boxes,
        kept,
        end_of(regions[..i]) * block_size,
        number_of(region) * block_size,
      )
    }

    if regions.get(i + 1) is some(next) { groups.boxes.blocks.prefetch(number_of(next)) }
    done = add_region(planes, groups, boxes, region, done, edit kept)
  }

  proof {
    skips_groups(frustum, groups, boxes, kept, end_of(regions) * block_size, groups.boxes.size())
  }

  kept
}

// Adds the blocks of a region's groups that might be in view. `from` is the number after the last
// kept block, and so is the result.
inline fn add_region(
  planes: Planes,
  groups: Groups,
  _boxes: ProofOnly<Boxes>,
  region: Kept,
  from: i32,
  edit kept: List<Kept>,
) -> i32 {
  spec frustum = planes.frustum
  spec start_group = number_of(region) * block_size
  proved require groups.are_merged(_boxes) and is_right(frustum, groups.boxes, region)
  proved require from == end_of(kept)
    and are_kept(frustum, _boxes, kept, start_of(groups, start_group))
  claim result == end_of(kept)
    and are_kept(frustum, _boxes, kept, start_of(groups, start_group + block_size))

  first = number_of(region) * block_size
  var mask = u64(passing(planes, groups.boxes, region)), done = from
  proof reads_block(groups.boxes, number_of(region))
  enclosed = u64(
    if is_enclosed(region) {
      u16.max_value()
    } else {
      planes.encloses(groups.boxes.blocks[number_of(region)])
    }
  )
  prove every k in 0..block_size {
    if has_bit(enclosed, k) { frustum.takes_in(groups.boxes.at(first + k)) }
  }

  // Each pass takes some groups in a row that are all enclosed, or of which none is.
  spec var next = 0
  while mask != 0 {
    invariant 0 <= next <= block_size and mask < 1 << 16
    invariant every k in 0..block_size {
      has_bit(mask, k) == (k >= next and frustum.passes(groups.boxes.at(first + k)))
    }

    invariant done == end_of(kept)
      and are_kept(frustum, _boxes, kept, start_of(groups, first + next))
    decreases block_size - next

    (lane, stop, are_enclosed) = first_stretch(mask, enclosed)
    prove next <= lane and frustum.passes(groups.boxes.at(first + stop - 1)) by {
      prove has_bit(mask, lane) and has_bit(mask, stop - 1)
    }

    prove every group in first + next..first + lane {
      not frustum.passes(groups.boxes.at(group))
    } by {
      prove not has_bit(mask, group - first)
    }

    proof {
      skips_groups(frustum, groups, _boxes, kept, first + next, first + lane)
      frustum.passes_no_empty_box(groups.boxes.at(first + stop - 1))
    }

    prove first + stop <= groups.size()
    mask = bits_from(mask, stop)
    (start, end) = (groups.starts[first + lane], groups.starts[first + stop])
    prove if are_enclosed {
      every at in start..end { frustum.takes_in(_boxes.at(at)) }
    } by {
      prove every group in first + lane..first + stop {
        frustum.takes_in(groups.boxes.at(group))
      } by {
        prove has_bit(enclosed, group - first)
      }

      takes_in_groups(frustum, groups, _boxes, first + lane, first + stop)
    }

    blocks_end = end.ceil_div(block_size)
    whole = (start.ceil_div(block_size), if are_enclosed { end / block_size } else { 0 })
    spec before = kept
    add_blocks(max(start / block_size, done), blocks_end, whole, edit kept)
    proof keeps_a_stretch(frustum, _boxes, before, kept, start, end, whole)
    done = blocks_end
    spec next = stop
  }

  prove every group in first + next..first + block_size {
    not frustum.passes(groups.boxes.at(group))
  } by {
    prove not has_bit(mask, group - first)
  }

  proof skips_groups(frustum, groups, _boxes, kept, first + next, first + block_size)
  done
}

// Finds the mask's first bits in a row that are all in `enclosed`, or of which none is. Returns
// where they start and stop, and which it is.
inline fn first_stretch(mask: u64, enclosed: u64) -> (Size, Size, Bool) {
  require 0 < mask < 1 << 16
  claim result.0 < result.1 <= block_size
  claim every k in 0..block_size {
    if k < result.1 { has_bit(mask, k) == (k >= result.0) }
  }

  claim every k in 0..block_size {
    if result.0 <= k < result.1 { has_bit(enclosed, k) == result.2 }
  }

  lane = masks.first_set_bit(mask)
  are_enclosed = ((enclosed >> lane) & 1) == 1
  alike = mask & if are_enclosed { enclosed } else { ~enclosed }
  (lane, lane + masks.first_set_bit(~(alike >> lane)), are_enclosed)
}

inline fn bits_from(mask: u64, start: Size) -> u64 {
  require start <= block_size
  claim result <= mask
    and every k in 0..block_size { has_bit(result, k) == (has_bit(mask, k) and k >= start) }

  mask & ~((u64(1) << start) - 1)
}

// Adds the blocks from `start` to `end`, of which those in the range `enclosed` are.
inline fn add_blocks(start: i32, end: i32, enclosed: (i32, i32), edit kept: List<Kept>) {
  require 0 <= start <= end <= 1 << 28
  claim kept.size == old kept.size + end - start and has_added(old kept, kept, start, enclosed)

  size = kept.size + end - start
  var first = start
  while first < end {
    var row = [i32(0); 16]
    for k in 0..16 {
      number = first + i32(k)
      row[k] = 2 * number + i32((enclosed.0 <= number) & (number < enclosed.1))
    }

    kept.extend(row)
    first += 16
  }

  kept.truncate(size)
}

// How many blocks early a block is fetched.
const prefetch_distance = 6

// Returns a sort key for each object in the kept blocks that the filter allows, and whose box the
// frustum doesn't exclude.
simd fn keys_in_view(
  planes: Planes,
  eye: [F32; 3],
  filter: Filter,
  layout: Layout,
  boxes: Boxes,
  choices: Choices,
  allowed: ProofOnly<List<Bool>>,
  kept: [Kept],
) -> List<u64> {
  spec view = View.of_one(planes.frustum, eye, layout, boxes, allowed)
  proved require holes_are_empty(layout, boxes)
    and are_kept(planes.frustum, boxes, kept, layout.ends.size)
    and choices.pick(filter, layout, allowed)
  claim result == view.keys(boxes.size())

  simd512.enable()  // The compiler doesn't choose AVX-512 here by itself.

  // The loop is compiled twice, so that a game with no settings doesn't pay for them.
  if choices.are_given() {
    keys_of_blocks(planes, eye, filter, layout, boxes, choices, allowed, kept, true)
  } else if filter.layers != 0 {
    keys_of_blocks(planes, eye, filter, layout, boxes, choices, allowed, kept, false)
  } else {
    []
  }
}

inline fn keys_of_blocks(
  planes: Planes,
  eye: [F32; 3],
  filter: Filter,
  layout: Layout,
  boxes: Boxes,
  choices: Choices,
  allowed: ProofOnly<List<Bool>>,
  kept: [Kept],
  has_cards: Bool,
) -> List<u64> {
  spec view = View.of_one(planes.frustum, eye, layout, boxes, allowed)
  proved require holes_are_empty(layout, boxes)
    and are_kept(planes.frustum, boxes, kept, layout.ends.size)
    and choices.pick(filter, layout, allowed)
  proved require has_cards == choices.are_given() and (has_cards or filter.layers != 0)
  claim result == view.keys(boxes.size())

  (objects, cards) = (layout.objects, choices.cards.blocks)
  var keys = List.filled(kept.size * block_size, u64(0)), count: Size = 0
  for i, entry in kept {
    invariant count <= i * block_size and keys[..count] == view.keys(end_of(kept[..i]) * block_size)

    later = number_of(kept[min(i + prefetch_distance, kept.size - 1)])
    boxes.blocks.prefetch(later)
    if has_cards { cards.prefetch(later) }
    objects.prefetch(later * block_size)
    objects.prefetch(later * block_size + block_size - 1)

    proof {
      view.skips(end_of(kept[..i]) * block_size, number_of(entry) * block_size)
    }

    spec first = number_of(entry) * block_size
    lanes = if has_cards { filter.keeps(cards[number_of(entry)]) } else { u16.max_value() }
    prove view.has_lanes(first, lanes) by {
      if has_cards { choices.cards.reads_block(number_of(entry)) }
    }

    if lanes == 0 {
      proof view.skips(first, first + block_size)
      continue
    }

    added =
      put_block(planes, eye, layout, boxes, allowed, entry, lanes, edit keys[count..][..block_size])
    count += added
  }

  proof { view.skips(end_of(kept) * block_size, boxes.size()) }

  keys.truncate(count)
  keys
}

// Writes the keys from these lanes of a kept block at the start of `keys`, and returns how many
// there are.
inline fn put_block(
  planes: Planes,
  eye: [F32; 3],
  layout: Layout,
  boxes: Boxes,
  _allowed: ProofOnly<List<Bool>>,
  entry: Kept,
  lanes: u16,
  edit keys: [u64],
) -> Size {
  spec view = View.of_one(planes.frustum, eye, layout, boxes, _allowed)
  spec first = number_of(entry) * block_size
  require keys.size == block_size
  proved require boxes.size() == layout.objects.size and is_right(planes.frustum, boxes, entry)
  proved require view.has_lanes(first, lanes)
  claim result <= block_size and view.keys(first + block_size) == view.keys(first) + keys[..result]

  number = number_of(entry)
  proof reads_block(boxes, number)
  mask = passing(planes, boxes, entry) & lanes
  far = distances(eye, boxes.blocks[number])
  count = put_keys(mask, far, layout.objects[number * block_size..][..block_size], edit keys)
  proof view.adds_a_block(first, mask, keys, block_size)
  count
}

// Writes the keys of the mask's lanes at the start of `keys`, and returns how many there are.
inline fn put_keys(mask: u16, far: [F32; 16], objects: [i32], edit keys: [u64]) -> Size {
  require objects.size == 16, keys.size == 16
  claim result == ones_below(mask, 16)
  claim every k in 0..16 {
    if has_bit(mask, k) {
      keys.get(ones_below(mask, k)) == sorting.key_of(far[k].abs().bits(), u32.wrap(objects[k]))
    }
  }

  // No distance is negative, but the prover can't tell the sign of a zero.
  var bits = [u32(0); 16]
  for k in 0..16 { bits[k] = far[k].abs().bits() }

  (low, high) = (u8(mask & 255), u8((mask >> 8) & 255))
  proof {
    counts_each_half(mask)
    ranks_are_in_range(low)
  }

  put_half(low, bits, objects, 0, 0, edit keys)
  put_half(high, bits, objects, 8, low.count_ones(), edit keys)
  prove every k in 8..16 {
    if has_bit(mask, k) {
      keys.get(ones_below(mask, k)) == sorting.key_of(bits[k], u32.wrap(objects[k]))
    }
  }

  low.count_ones() + high.count_ones()
}

// Writes the keys of the chosen lanes, of the eight from `first` on, at `at` in `keys`.
inline fn put_half(
  chosen: u8,
  bits: [u32; 16],
  objects: [i32],
  first: Size,
  at: Size,
  edit keys: [u64],
) {
  require objects.size == 16, keys.size == 16, first <= 8, at <= 8
  claim every i in 0..at { keys[i] == (old keys)[i] }
  claim every k in 0..8 {
    if has_bit(chosen, k) {
      keys.get(at + ones_below(chosen, k))
        == sorting.key_of(bits[first + k], u32.wrap(objects[first + k]))
    }
  }

  proof table_lists_each_lane(chosen)
  lanes = lanes_of[chosen]
  var own_bits = [u32(0); 8], own_objects = [u32(0); 8], high = [u32(0); 8], low = [u32(0); 8]
  for k in 0..8 { own_bits[k] = bits[first + k] }

  // A hole's number wraps, but its box is empty, so its lane is never chosen.
  for k in 0..8 { own_objects[k] = u32.wrap(objects[first + k]) }
  for k in 0..8 { high[k] = own_bits[lanes[k] & 7] }
  for k in 0..8 { low[k] = own_objects[lanes[k] & 7] }
  for k in 0..8 { keys[at + k] = sorting.key_of(high[k], low[k]) }
}

// For each mask of eight lanes, the lanes that it has.
const lanes_of: List<[u8; 8]> = List.filled_by(256, mask => {
  var lanes = [u8(0); 8], count = 0
  for k in 0..8 {
    if (mask >> k) % 2 == 1 {
      lanes[count] = u8(k)
      count += 1
    }
  }

  lanes
})
