// Why taking two cameras' blocks together loses no object.

part of culling

pub spec fn are_valid(left: Camera, right: Camera, filter: Filter?) -> Bool {
  left.is_finite() and right.is_finite() and if filter is some(given) { given.is_valid() }
}

// The objects that the cards pick are the allowed ones.
pub spec fn picks_the_allowed(
  left: Camera,
  right: Camera,
  filter: Filter?,
  layout: Layout,
  choices: Choices,
  allowed: [Bool],
) -> Bool {
  allowed.size == layout.slots.size
    and (not choices.are_given() or choices.cards.size() == layout.objects.size)
    and every object, slot in layout.slots {
      allowed[object] == lets_through(left, right, filter, choices, slot)
    }
}

// The slot's card passes the filter, or with none, the default filter of the nearer eye.
spec fn lets_through(
  left: Camera,
  right: Camera,
  filter: Filter?,
  choices: Choices,
  slot: Int,
) -> Bool {
  card = choices.cards.at(slot)
  judge = filter else choosing.nearer(Filter.default(left), Filter.default(right), card.position)
  judge.layers != 0 and (not choices.are_given() or judge.takes(card))
}

spec fn are_rising(kept: [Kept]) -> Bool {
  every i, entry in kept {
    every j in 0..i { number_of(kept[j]) < number_of(entry) }
  }
}

spec fn is_entry_for(entry: Kept?, kept: [Kept], number: Int) -> Bool {
  opaque

  if entry is some(own) {
    kept.has(own) and number_of(own) == number
  } else {
    not has_block(kept, number)
  }
}

spec fn has_pair(pairs: [Pair], number: Int) -> Bool {
  any pair in pairs { pair.number == number }
}

spec fn pairs_rise(pairs: [Pair]) -> Bool {
  every i, pair in pairs {
    every j in 0..i { pairs[j].number < pair.number }
  }
}

// The pairs are those for the first `i` of the left blocks, and the first `j` of the right.
spec fn are_pairs_of(pairs: [Pair], lefts: [Kept], rights: [Kept], i: Size, j: Size) -> Bool {
  next = min(number_at(lefts, i), number_at(rights, j))
  i <= lefts.size
    and j <= rights.size
    and pairs.size <= i + j
    and pairs_rise(pairs)
    and (every pair in pairs {
      pair.number < next
        and (pair.left is not none or pair.right is not none)
        and is_entry_for(pair.left, lefts, pair.number)
        and is_entry_for(pair.right, rights, pair.number)
    })
    and (every at in 0..i { has_pair(pairs, number_of(lefts[at])) })
    and every at in 0..j { has_pair(pairs, number_of(rights[at])) }
}

spec fn is_right_for(frustum: Frustum, boxes: Boxes, entry: Kept?, number: Int) -> Bool {
  if entry is some(own) {
    number_of(own) == number and is_right(frustum, boxes, own)
  } else {
    none_passes(frustum, boxes, number * block_size, (number + 1) * block_size)
  }
}

spec fn Sight.has_right(self, boxes: Boxes, pair: Pair) -> Bool {
  opaque

  is_right_for(@left.frustum, boxes, pair.left, pair.number)
    and is_right_for(@right.frustum, boxes, pair.right, pair.number)
}

spec fn Sight.sees(self, boxes: Boxes, slot: Int) -> Bool {
  @left.frustum.passes(boxes.at(slot)) or @right.frustum.passes(boxes.at(slot))
}

spec fn Sight.covers(self, boxes: Boxes) -> Bool {
  opaque

  pairs_rise(@pairs) and every slot in 0..boxes.size() {
    if @sees(boxes, slot) { has_pair(@pairs, slot / block_size) }
  }
}

// The pairs are in order, and have each box that's in either view.
spec fn Sight.is_of(self, boxes: Boxes) -> Bool {
  @covers(boxes) and @pairs.size <= 1 << 32 and every pair in @pairs {
    0 <= pair.number < boxes.blocks.size and @has_right(boxes, pair)
  }
}

proof fn keeps_all_that_passes(frustum: Frustum, boxes: Boxes, kept: [Kept], end: Int) {
  require are_kept(frustum, boxes, kept, end)
  require every slot in end..boxes.size() { boxes.is_empty_slot(slot) }
  claim every slot in 0..boxes.size() {
    if frustum.passes(boxes.at(slot)) { has_block(kept, slot / block_size) }
  }
}

proof fn Sight.has_what_is_kept(self, boxes: Boxes, lefts: [Kept], rights: [Kept], end: Int) {
  require are_kept(@left.frustum, boxes, lefts, end), are_kept(@right.frustum, boxes, rights, end)
  require every slot in end..boxes.size() { boxes.is_empty_slot(slot) }
  require lefts.size <= 1 << 48, rights.size <= 1 << 48
  require are_pairs_of(@pairs, lefts, rights, lefts.size, rights.size)
  claim @is_of(boxes)

  // Neither camera's blocks miss a box in its view.
  keeps_all_that_passes(@left.frustum, boxes, lefts, end)
  keeps_all_that_passes(@right.frustum, boxes, rights, end)
  pigeonhole_in_range(@pairs, pair => Int(pair.number), 0, 1 << 31)
}

// The slot after the blocks of the first `i` pairs.
spec fn Sight.end_before(self, i: Int) -> Int {
  if 0 < i <= @pairs.size { (@pairs[i - 1].number + 1) * block_size } else { 0 }
}

// Nothing is in view between the pairs before `i` and that one, or after the last.
proof fn Sight.skips_nothing(self, boxes: Boxes, i: Int) {
  require @is_of(boxes), 0 <= i <= @pairs.size

  spec next = if i < @pairs.size { @pairs[i].number * block_size } else { boxes.size() }
  claim 0 <= @end_before(i) <= next
  claim every slot in @end_before(i)..next { not @sees(boxes, slot) }
}

spec fn Sight.are_picked(
  self,
  left: Camera,
  right: Camera,
  filter: Filter?,
  boxes: Boxes,
  choices: Choices,
  number: Int,
  lanes: u16,
) -> Bool {
  opaque

  every k in 0..block_size {
    slot = number * block_size + k
    has_bit(lanes, k) == (@sees(boxes, slot) and lets_through(left, right, filter, choices, slot))
  }
}

spec fn Sight.view(
  self,
  eye: [F32; 3],
  other_eye: [F32; 3],
  layout: Layout,
  boxes: Boxes,
  allowed: [Bool],
) -> View {
  View {
    frustum: @left.frustum,
    other_frustum: @right.frustum,
    eye,
    other_eye,
    layout,
    boxes,
    allowed,
  }
}

// These are the lanes of the block that go on the list.
spec fn View.has_just(self, number: Int, lanes: u16) -> Bool {
  opaque

  every k in 0..block_size { has_bit(lanes, k) == @passes(number * block_size + k) }
}

proof fn Sight.picks_the_view(
  self,
  left: Camera,
  right: Camera,
  filter: Filter?,
  choices: Choices,
  view: View,
  number: Int,
  lanes: u16,
) {
  require holes_are_empty(view.layout, view.boxes), 0 <= number < view.boxes.blocks.size
  require identical(view.frustum, @left.frustum), identical(view.other_frustum, @right.frustum)
  require picks_the_allowed(left, right, filter, view.layout, choices, view.allowed)
  require @are_picked(left, right, filter, view.boxes, choices, number, lanes)
  claim view.has_just(number, lanes)
}

// The rules for a list leave only one.
pub proof fn has_one_stereo_list(
  left: Camera,
  right: Camera,
  boxes: [Sides],
  allowed: [Bool],
  a: [i32],
  b: [i32],
) {
  require is_the_stereo_list(left, right, boxes, allowed, a),
    is_the_stereo_list(left, right, boxes, allowed, b)
  claim a == b

  has_one_order(left.eye, right.eye, boxes, a, b, min(a.size, b.size))
}

pub proof fn either_may_come_first(
  left: Camera,
  right: Camera,
  boxes: [Sides],
  allowed: [Bool],
  list: [i32],
) {
  claim count_in_stereo(left, right, boxes, allowed) == count_in_stereo(right, left, boxes, allowed)
  claim is_the_stereo_list(left, right, boxes, allowed, list)
    == is_the_stereo_list(right, left, boxes, allowed, list)
}
