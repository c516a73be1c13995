// Lists the objects that either of two cameras might see, as a headset needs.
//
// Each camera finds its own blocks. Those are then taken together, so that an object gets one key,
// and there's one sort.

part of culling

// Does what `cull` does, for two cameras.
pub fn cull_stereo(
  left: Camera,
  right: Camera,
  filter: Filter,
  layout: Layout,
  boxes: Boxes,
  groups: Groups,
  choices: Choices,
  edit visible: [i32],
) -> Size fails NoList {
  if not (left.is_finite() and right.is_finite() and filter.is_valid()) { fail :camera_not_finite }
  sightings = sightings_of(Frustum.of(left).planes(), Frustum.of(right).planes(), groups, boxes)
  picks = pick_by_filter(filter, choices, sightings)
  keys = keys_of_picks(left.eye, right.eye, layout, boxes, sightings, picks)
  if keys.size > visible.size { fail :too_little_room(keys.size) }

  sorting.write_in_order(keys, edit visible[..keys.size])
  keys.size
}

// A block's number, and for each camera a bit for each box that its frustum doesn't exclude.
data Sighting { number: i32, left: u16, right: u16 }

inline fn Sighting.either(self) -> u16 { @left | @right }

// Returns the blocks that have a box in either view, in order.
simd fn sightings_of(left: Planes, right: Planes, groups: Groups, boxes: Boxes) -> List<Sighting> {
  simd512.enable()

  lefts = kept_blocks(left, groups, proof_only(boxes))
  rights = kept_blocks(right, groups, proof_only(boxes))
  var sightings = List<Sighting>(), i: Size = 0, j: Size = 0
  sightings.reserve(lefts.size + rights.size)
  while i < lefts.size or j < rights.size {
    number = min(number_at(lefts, i), number_at(rights, j))
    var sighting = Sighting { number: i32(number), left: 0, right: 0 }
    if number_at(lefts, i) == number {
      sighting.left = passing(left, boxes, lefts[i])
      i += 1
    }

    if number_at(rights, j) == number {
      sighting.right = passing(right, boxes, rights[j])
      j += 1
    }

    if sighting.either() != 0 { sightings.push(sighting) }
  }

  sightings
}

// The number of a kept block, or one that's above them all if there are no more.
inline fn number_at(kept: [Kept], i: Size) -> Int {
  if i < kept.size { number_of(kept[i]) } else { 1 << 30 }
}

// Returns the lanes of each sighting that go on the list.
simd fn pick_by_filter(filter: Filter, choices: Choices, sightings: [Sighting]) -> List<u16> {
  simd512.enable()

  var picks = List.filled(sightings.size, u16(0))
  for i, sighting in sightings {
    if choices.are_given() {
      picks[i] = sighting.either() & filter.keeps(choices.cards.blocks[sighting.number])
    } else if filter.layers != 0 {
      picks[i] = sighting.either()
    }
  }

  picks
}

// Returns a sort key for each object that's picked, by its distance from the nearer eye.
simd fn keys_of_picks(
  left: [F32; 3],
  right: [F32; 3],
  layout: Layout,
  boxes: Boxes,
  sightings: [Sighting],
  picks: [u16],
) -> List<u64> {
  simd512.enable()

  objects = layout.objects
  var keys = List.filled(picks.size * block_size, u64(0)), count: Size = 0
  for i, lanes in picks {
    if lanes == 0 { continue }
    number = Int(sightings[i].number)
    far = nearer_distances(left, right, boxes.blocks[number])
    added = put_keys(
      lanes,
      far,
      objects[number * block_size..][..block_size],
      edit keys[count..][..block_size],
    )
    count += added
  }

  keys.truncate(count)
  keys
}

inline fn nearer_distances(left: [F32; 3], right: [F32; 3], block: Block) -> [F32; block_size] {
  (from_left, from_right) = (distances(left, block), distances(right, block))
  var far = [F32(0); block_size]
  for k in 0..block_size {
    far[k] = if from_right[k] < from_left[k] { from_right[k] } else { from_left[k] }
  }

  far
}
