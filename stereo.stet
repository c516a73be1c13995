// Lists the objects that either of two cameras might see, as a headset needs.
//
// Each camera finds its own blocks. Those are then taken together, so that an object gets one key,
// and there's one sort.

part of culling

// Does what `cull` does, for two cameras. With no filter, each has its own default one.
pub fn cull_stereo(
  left: Camera,
  right: Camera,
  filter: Filter?,
  layout: Layout,
  boxes: Boxes,
  groups: Groups,
  choices: Choices,
  edit visible: [i32],
) -> Size fails NoList {
  if not (left.is_finite() and right.is_finite()) { fail :camera_not_finite }
  if filter is some(given) and not given.is_valid() { fail :camera_not_finite }

  sight = Sight.of(left, right, groups, proof_only(boxes))
  picks = if filter is none and choices.are_given() {
    sight.pick_by_own_eyes(Filter.default(left), Filter.default(right), boxes, choices.cards)
  } else {
    sight.pick_by_filter(filter else Filter.default(left), boxes, choices)
  }

  keys = keys_of_picks(left.eye, right.eye, layout, boxes, sight.pairs, picks)
  if keys.size > visible.size { fail :too_little_room(keys.size) }

  sorting.write_in_order(keys, edit visible[..keys.size])
  keys.size
}

// A block that might be in either view, with its entry for each camera that keeps it.
data Pair { number: i32, left: Kept?, right: Kept? }

// The two views, and the blocks that might be in them, in order.
data Sight { left: Planes, right: Planes, pairs: List<Pair> }

fn Sight.of(left: Camera, right: Camera, groups: Groups, boxes: ProofOnly<Boxes>) -> Sight {
  (left_planes, right_planes) = (Frustum.of(left).planes(), Frustum.of(right).planes())
  lefts = kept_blocks(left_planes, groups, boxes)
  rights = kept_blocks(right_planes, groups, boxes)
  Sight { left: left_planes, right: right_planes, pairs: paired(lefts, rights) }
}

fn paired(lefts: [Kept], rights: [Kept]) -> List<Pair> {
  var pairs = List<Pair>(), i: Size = 0, j: Size = 0
  pairs.reserve(lefts.size + rights.size)
  while i < lefts.size or j < rights.size {
    number = min(number_at(lefts, i), number_at(rights, j))
    var pair = Pair { number: i32(number), left: none, right: none }
    if number_at(lefts, i) == number { (pair.left, i) = (lefts[i], i + 1) }
    if number_at(rights, j) == number { (pair.right, j) = (rights[j], j + 1) }
    pairs.push(pair)
  }

  pairs
}

// The number of a kept block, or one that's above them all if there are no more.
inline fn number_at(kept: [Kept], i: Size) -> Int {
  if i < kept.size { number_of(kept[i]) } else { 1 << 30 }
}

// For each camera, returns a bit for each box of the block that its frustum doesn't exclude.
inline fn Sight.passing(self, boxes: Boxes, pair: Pair) -> (u16, u16) {
  (
    if pair.left is some(entry) { passing(@left, boxes, entry) } else { 0 },
    if pair.right is some(entry) { passing(@right, boxes, entry) } else { 0 },
  )
}

// The number of the block to fetch while that of pair `i` is worked on.
inline fn later_block(pairs: [Pair], i: Size) -> Int {
  require i < pairs.size

  pairs[min(i + prefetch_distance, pairs.size - 1)].number
}

// Returns the lanes of each pair that go on the list.
simd fn Sight.pick_by_filter(self, filter: Filter, boxes: Boxes, choices: Choices) -> List<u16> {
  simd512.enable()

  var picks = List.filled(@pairs.size, u16(0))
  if filter.layers == 0 { return picks }
  cards = choices.cards.blocks
  for i, pair in @pairs {
    boxes.blocks.prefetch(later_block(@pairs, i))
    cards.prefetch(later_block(@pairs, i))
    lanes = if choices.are_given() { filter.keeps(cards[pair.number]) } else { u16.max_value() }
    if lanes == 0 { continue }
    (in_left, in_right) = @passing(boxes, pair)
    picks[i] = (in_left | in_right) & lanes
  }

  picks
}

// Does the same where each camera measures ranges from its own eye.
simd fn Sight.pick_by_own_eyes(
  self,
  left: Filter,
  right: Filter,
  boxes: Boxes,
  cards: Cards,
) -> List<u16> {
  simd512.enable()

  var picks = List.filled(@pairs.size, u16(0)), marks = List.filled(mark_count, Mark {})
  var may_clash = false
  for i, pair in @pairs {
    boxes.blocks.prefetch(later_block(@pairs, i))
    cards.blocks.prefetch(later_block(@pairs, i))
    block = cards.blocks[pair.number]
    (by_left, by_right) = (left.keeps(block), right.keeps(block))
    if (by_left | by_right) == 0 { continue }

    (in_left, in_right) = @passing(boxes, pair)
    picks[i] = (in_left & by_left) | (in_right & by_right)
    disputed = (in_left | in_right) & (by_left ^ by_right)
    if disputed != 0 and mark(block, disputed, by_left, edit marks) { may_clash = true }
  }

  if may_clash {
    @settle_clashes(left, right, boxes, cards, marks, edit picks)
  }

  picks
}

// Levels of detail can only clash at a spot that has one object in range of just the left eye, and
// another in range of just the right. Spots share marks that say so, which rule out most of them.
data Mark { has_left: Bool = false, has_right: Bool = false }

const mark_count = 1 << 12

inline fn Mark.has_both(self) -> Bool { @has_left & @has_right }

inline fn mark_of(spot: Spot) -> u32 {
  ((spot[0] *% 0x9e37_79b1) +% (spot[1] *% 0x85eb_ca6b) +% (spot[2] *% 0xc2b2_ae35)) >> 20
}

inline fn has_lane(lanes: u16, k: Int) -> Bool {
  require 0 <= k < block_size

  ((lanes >> k) & 1) == 1
}

// Marks the spots of the lanes that are in range of just one eye. Returns true if one of those
// marks then has both.
fn mark(block: CardBlock, lanes: u16, by_left: u16, edit marks: [Mark]) -> Bool {
  var has_both = false
  for k in 0..block_size {
    if not has_lane(lanes, k) { continue }
    edit own = marks[mark_of(spot_of(block.at(k).position))]
    if has_lane(by_left, k) { own.has_left = true } else { own.has_right = true }
    if own.has_both() { has_both = true }
  }

  has_both
}

// Picks again by the nearer eye, at each spot where the picks have two levels of detail or none.
simd fn Sight.settle_clashes(
  self,
  left: Filter,
  right: Filter,
  boxes: Boxes,
  cards: Cards,
  marks: [Mark],
  edit picks: [u16],
) {
  simd512.enable()

  var suspects = List.filled(@pairs.size, u16(0)), found = List<Level>()
  for i, pair in @pairs {
    block = cards.blocks[pair.number]
    marked = marked_lanes(block, marks)
    if marked == 0 { continue }
    (in_left, in_right) = @passing(boxes, pair)
    suspects[i] = (in_left | in_right) & marked
    add_levels(block, suspects[i], picks[i], edit found)
  }

  chains = Chains.of(found)
  for i, lanes in suspects {
    if lanes == 0 { continue }
    block = cards.blocks[@pairs[i].number]
    clashing = clashing_lanes(block, lanes, chains)
    if clashing == 0 { continue }
    picks[i] = (picks[i] & ~clashing) | (choosing.nearer_keeps(left, right, block) & clashing)
  }
}

inline fn marked_lanes(block: CardBlock, marks: [Mark]) -> u16 {
  require marks.size == mark_count

  var own = [u32(0); block_size]
  for k in 0..block_size { own[k] = mark_of(spot_of(block.at(k).position)) }

  masks.bitmask_x16(k => marks[own[k]].has_both())
}

// Adds the objects in these lanes that are shown and on some layer.
fn add_levels(block: CardBlock, lanes: u16, picked: u16, edit found: List<Level>) {
  for k in 0..block_size {
    card = block.at(k)
    if has_lane(lanes, k) and card.layers != 0 {
      found.push(Level.of(card.position, card.start, card.end, has_lane(picked, k)))
    }
  }
}

fn clashing_lanes(block: CardBlock, lanes: u16, chains: Chains) -> u16 {
  masks.bitmask_x16(k => has_lane(lanes, k) and chains.clash_at(spot_of(block.at(k).position)))
}

// Returns a sort key for each object that's picked, by its distance from the nearer eye.
simd fn keys_of_picks(
  left: [F32; 3],
  right: [F32; 3],
  layout: Layout,
  boxes: Boxes,
  pairs: [Pair],
  picks: [u16],
) -> List<u64> {
  simd512.enable()

  objects = layout.objects
  var keys = List.filled(picks.count(lanes => lanes != 0) * block_size, u64(0)), count: Size = 0
  for i, lanes in picks {
    if lanes == 0 { continue }
    objects.prefetch(later_block(pairs, i) * block_size)
    number = Int(pairs[i].number)
    far = nearer_distances(left, right, boxes.blocks[number])
    added = put_keys(
      lanes,
      far,
      objects[number * block_size..][..block_size],
      edit keys[count..][..block_size],
    )
    count += added
  }

  keys.truncate(count)
  keys
}

inline fn nearer_distances(left: [F32; 3], right: [F32; 3], block: Block) -> [F32; block_size] {
  (from_left, from_right) = (distances(left, block), distances(right, block))
  var far = [F32(0); block_size]
  for k in 0..block_size {
    far[k] = if from_right[k] < from_left[k] { from_right[k] } else { from_left[k] }
  }

  far
}
