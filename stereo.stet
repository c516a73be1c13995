// Lists the objects that either of two cameras might see, as a headset needs.
//
// Each camera finds its own blocks. Those are then taken together, so that an object gets one key,
// and there's one sort.

part of culling

pub spec fn belongs_to_either(
  left: Frustum,
  right: Frustum,
  boxes: [Sides],
  allowed: [Bool],
  object: Int,
) -> Bool {
  belongs(left, boxes, allowed, object) or belongs(right, boxes, allowed, object)
}

// The list has each object that belongs on either camera's, and no other. It has none twice, and
// they're in order.
pub spec fn is_the_stereo_list(
  left: Camera,
  right: Camera,
  boxes: [Sides],
  allowed: [Bool],
  list: [i32],
) -> Bool {
  (a, b) = (Frustum.of(left), Frustum.of(right))
  (every object in list { belongs_to_either(a, b, boxes, allowed, object) })
    and (every object in 0..boxes.size {
      if belongs_to_either(a, b, boxes, allowed, object) { list.has(object) }
    })
    and is_in_order(left.eye, right.eye, boxes, list)
}

spec fn is_in_order(left: [F32; 3], right: [F32; 3], boxes: [Sides], list: [i32]) -> Bool {
  every i, later in list {
    every j in 0..i {
      list[j] != later and is_nearer(left, right, boxes, list[j], later)
    }
  }
}

// The first object is nearer, or is just as near and has a lower number.
spec fn is_nearer(
  left: [F32; 3],
  right: [F32; 3],
  boxes: [Sides],
  first: Int,
  second: Int,
) -> Bool {
  if not (0 <= first < boxes.size and 0 <= second < boxes.size) { return false }
  near = nearer_distance(left, right, boxes[first])
  far = nearer_distance(left, right, boxes[second])
  near < far or (near == far and first < second)
}

spec fn nearer_distance(left: [F32; 3], right: [F32; 3], sides: Sides) -> F32 {
  (from_left, from_right) = (distance_to(left, sides), distance_to(right, sides))
  if from_right < from_left { from_right } else { from_left }
}

// How many objects belong on the list.
pub spec fn count_in_stereo(left: Camera, right: Camera, boxes: [Sides], allowed: [Bool]) -> Int {
  (a, b) = (Frustum.of(left), Frustum.of(right))
  range_list(0, boxes.size).count(object => belongs_to_either(a, b, boxes, allowed, object))
}

// Does what `cull` does, for two cameras. With no filter, ranges are from the nearer eye.
pub fn cull_stereo(
  left: Camera,
  right: Camera,
  filter: Filter?,
  layout: Layout,
  boxes: Boxes,
  groups: Groups,
  choices: Choices,
  allowed: ProofOnly<List<Bool>>,
  edit visible: [i32],
) -> Size fails NoList {
  spec is_valid = are_valid(left, right, filter)
  spec needed = count_in_stereo(left, right, by_object(layout, boxes), allowed)
  proved require holes_are_empty(layout, boxes)
    and groups.slot_count() == layout.ends.size
    and groups.are_merged(boxes)
  proved require if are_valid(left, right, filter) {
    picks_the_allowed(left, right, filter, layout, choices, allowed)
  }

  claim succeeds == (is_valid and needed <= visible.size)
  claim (fails :camera_not_finite) == not is_valid
  claim if fails :too_little_room(room) { room == needed }
  claim if succeeds {
    result == needed
      and is_the_stereo_list(left, right, by_object(layout, boxes), allowed, visible[..result])
  }

  claim if succeeds { visible[result..] == (old visible)[result..] } else { visible == old visible }

  if not (left.is_finite() and right.is_finite()) { fail :camera_not_finite }
  if filter is some(given) and not given.is_valid() { fail :camera_not_finite }

  sight = Sight.of(left, right, groups, proof_only(boxes))
  picks = sight.pick(left, right, filter, boxes, choices)
  spec view = sight.view(left.eye, right.eye, layout, boxes, allowed)
  prove every i, pair in sight.pairs { view.has_just(pair.number, picks[i]) } by {
    sight.picks_the_view(left, right, filter, choices, view, pair.number, picks[i])
  }

  keys = sight.keys_of_picks(left.eye, right.eye, layout, boxes, allowed, picks)
  proof view.has_the_keys()
  if keys.size > visible.size { fail :too_little_room(keys.size) }

  sorting.write_in_order(keys, edit visible[..keys.size])
  proof view.gives_the_list(left, right, visible[..keys.size])
  keys.size
}

// A block that might be in either view, with its entry for each camera that keeps it.
data Pair { number: i32, left: Kept?, right: Kept? }

// The two views, and the blocks that might be in them, in order.
data Sight { left: Planes, right: Planes, pairs: List<Pair> }

fn Sight.of(left: Camera, right: Camera, groups: Groups, boxes: ProofOnly<Boxes>) -> Sight {
  proved require groups.are_merged(boxes)
    and every slot in groups.slot_count()..boxes.size() { boxes.is_empty_slot(slot) }
  claim identical(result.left.frustum, Frustum.of(left))
    and identical(result.right.frustum, Frustum.of(right))
    and result.is_of(boxes)

  (left_planes, right_planes) = (Frustum.of(left).planes(), Frustum.of(right).planes())
  lefts = kept_blocks(left_planes, groups, boxes)
  rights = kept_blocks(right_planes, groups, boxes)
  sight = Sight { left: left_planes, right: right_planes, pairs: paired(lefts, rights) }
  proof sight.has_what_is_kept(boxes, lefts, rights, groups.slot_count())
  sight
}

fn paired(lefts: [Kept], rights: [Kept]) -> List<Pair> {
  proved require are_rising(lefts) and are_rising(rights)
  claim are_pairs_of(result, lefts, rights, lefts.size, rights.size)

  var pairs = List<Pair>(), i: Size = 0, j: Size = 0
  pairs.reserve(lefts.size + rights.size)
  while i < lefts.size or j < rights.size {
    invariant are_pairs_of(pairs, lefts, rights, i, j)
    decreases lefts.size - i + rights.size - j

    number = min(number_at(lefts, i), number_at(rights, j))
    var pair = Pair { number: i32(number), left: none, right: none }
    if number_at(lefts, i) == number { (pair.left, i) = (lefts[i], i + 1) }
    if number_at(rights, j) == number { (pair.right, j) = (rights[j], j + 1) }
    pairs.push(pair)
  }

  pairs
}

// The number of a kept block, or one that's above them all if there are no more.
inline fn number_at(kept: [Kept], i: Size) -> Int {
  if i < kept.size { number_of(kept[i]) } else { 1 << 30 }
}

// For each camera, returns a bit for each box of the block that its frustum doesn't exclude.
inline fn Sight.passing(self, boxes: Boxes, pair: Pair) -> (u16, u16) {
  spec first = pair.number * block_size
  proved require @has_right(boxes, pair)
  claim every k in 0..block_size {
    has_bit(result.0, k) == @left.frustum.passes(boxes.at(first + k))
      and has_bit(result.1, k) == @right.frustum.passes(boxes.at(first + k))
  }

  (
    if pair.left is some(entry) { passing(@left, boxes, entry) } else { 0 },
    if pair.right is some(entry) { passing(@right, boxes, entry) } else { 0 },
  )
}

// The number of the block to fetch while that of pair `i` is worked on.
inline fn later_block(pairs: [Pair], i: Size) -> Int {
  require i < pairs.size

  pairs[min(i + prefetch_distance, pairs.size - 1)].number
}

// Returns the lanes of each pair that go on the list.
simd fn Sight.pick(
  self,
  left: Camera,
  right: Camera,
  filter: Filter?,
  boxes: Boxes,
  choices: Choices,
) -> List<u16> {
  proved require @is_of(boxes) and (not choices.are_given() or choices.cards.size() == boxes.size())
  proved require are_valid(left, right, filter)
  claim result.size == @pairs.size and every i, pair in @pairs {
    @are_picked(left, right, filter, boxes, choices, pair.number, result[i])
  }

  simd512.enable()

  // The loop is compiled twice, so that a cull with a filter doesn't pay for the test of two eyes.
  match filter {
    some(given) => @pick_lanes(left, right, given, boxes, choices)
    none => @pick_lanes(left, right, none, boxes, choices)
  }
}

inline fn Sight.pick_lanes(
  self,
  left: Camera,
  right: Camera,
  filter: Filter?,
  boxes: Boxes,
  choices: Choices,
) -> List<u16> {
  proved require @is_of(boxes) and (not choices.are_given() or choices.cards.size() == boxes.size())
  proved require are_valid(left, right, filter)
  claim result.size == @pairs.size and every i, pair in @pairs {
    @are_picked(left, right, filter, boxes, choices, pair.number, result[i])
  }

  var picks = List.filled(@pairs.size, u16(0))
  if filter is some(given) and given.layers == 0 { return picks }
  (cards, by_left, by_right) = (choices.cards.blocks, Filter.default(left), Filter.default(right))
  for i, pair in @pairs {
    invariant picks.size == @pairs.size and every j, lanes in picks {
      if j < i {
        @are_picked(left, right, filter, boxes, choices, @pairs[j].number, lanes)
      } else {
        lanes == 0
      }
    }

    boxes.blocks.prefetch(later_block(@pairs, i))
    cards.prefetch(later_block(@pairs, i))
    lanes = if not choices.are_given() {
      u16.max_value()  // The default settings allow any distance, from either eye.
    } else if filter is some(given) {
      given.keeps(cards[pair.number])
    } else {
      choosing.nearer_keeps(by_left, by_right, cards[pair.number])
    }

    if lanes == 0 { continue }
    (in_left, in_right) = @passing(boxes, pair)
    picks[i] = (in_left | in_right) & lanes
  }

  picks
}

// Returns a sort key for each object that's picked, by its distance from the nearer eye.
simd fn Sight.keys_of_picks(
  self,
  left: [F32; 3],
  right: [F32; 3],
  layout: Layout,
  boxes: Boxes,
  _allowed: ProofOnly<List<Bool>>,
  picks: [u16],
) -> List<u64> {
  spec view = @view(left, right, layout, boxes, _allowed)
  proved require @is_of(boxes) and boxes.size() == layout.objects.size and picks.size == @pairs.size
  proved require every i, pair in @pairs {
    @view(left, right, layout, boxes, _allowed).has_just(pair.number, picks[i])
  }

  claim result == view.keys(boxes.size())

  simd512.enable()

  objects = layout.objects
  var keys = List.filled(picks.count(lanes => lanes != 0) * block_size, u64(0)), count: Size = 0
  for i, lanes in picks {
    invariant count <= picks[..i].count(other => other != 0) * block_size
    invariant count <= keys.size and keys[..count] == view.keys(@end_before(i))

    spec first = @pairs[i].number * block_size
    proof {
      @skips_nothing(boxes, i)
      view.skips(@end_before(i), first)
      if lanes == 0 { view.skips(first, first + block_size) }
    }

    if lanes == 0 { continue }
    objects.prefetch(later_block(@pairs, i) * block_size)
    number = Int(@pairs[i].number)
    far = nearer_distances(left, right, boxes.blocks[number])
    edit room = keys[count..][..block_size]
    added = put_keys(lanes, far, objects[number * block_size..][..block_size], edit room)
    proof {
      reads_block(boxes, number)
      view.adds_a_block(first, lanes, room, block_size)
    }

    count += added
  }

  proof { view.skips(@end_before(@pairs.size), boxes.size()) }

  keys.truncate(count)
  keys
}

inline fn nearer_distances(left: [F32; 3], right: [F32; 3], block: Block) -> [F32; block_size] {
  claim every k in 0..block_size {
    identical(result[k], nearer_distance(left, right, block.at(k)))
  }

  (from_left, from_right) = (distances(left, block), distances(right, block))
  var far = [F32(0); block_size]
  for k in 0..block_size {
    far[k] = if from_right[k] < from_left[k] { from_right[k] } else { from_left[k] }
  }

  far
}
