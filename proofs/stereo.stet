// Why taking two cameras' blocks together loses no object, and why the marks lose no clash.

part of culling

pub spec fn are_valid(left: Camera, right: Camera, filter: Filter?) -> Bool {
  left.is_finite() and right.is_finite() and (filter else Filter.default(left)).is_valid()
}

// Of the objects in either view, those that the cards pick are the allowed ones.
pub spec fn picks_the_allowed(
  left: Camera,
  right: Camera,
  filter: Filter?,
  layout: Layout,
  boxes: Boxes,
  choices: Choices,
  allowed: [Bool],
) -> Bool {
  eyes = Eyes.of(left, right, boxes, choices.cards)
  allowed.size == layout.slots.size
    and (not choices.are_given() or choices.cards.size() == layout.objects.size)
    and every object, slot in layout.slots {
      not eyes.see(slot)
        or allowed[object]
          == if filter is none and choices.are_given() {
            eyes.pick(slot)
          } else {
            lets_through(filter else Filter.default(left), choices, slot)
          }
    }
}

spec fn lets_through(filter: Filter, choices: Choices, slot: Int) -> Bool {
  filter.layers != 0 and (not choices.are_given() or filter.takes(choices.cards.at(slot)))
}

spec fn are_rising(kept: [Kept]) -> Bool {
  every i, entry in kept {
    every j in 0..i { number_of(kept[j]) < number_of(entry) }
  }
}

spec fn is_entry_for(entry: Kept?, kept: [Kept], number: Int) -> Bool {
  opaque

  if entry is some(own) {
    kept.has(own) and number_of(own) == number
  } else {
    not has_block(kept, number)
  }
}

spec fn has_pair(pairs: [Pair], number: Int) -> Bool {
  any pair in pairs { pair.number == number }
}

spec fn pairs_rise(pairs: [Pair]) -> Bool {
  every i, pair in pairs {
    every j in 0..i { pairs[j].number < pair.number }
  }
}

// The pairs are those for the first `i` of the left blocks, and the first `j` of the right.
spec fn are_paired(pairs: [Pair], lefts: [Kept], rights: [Kept], i: Size, j: Size) -> Bool {
  next = min(number_at(lefts, i), number_at(rights, j))
  i <= lefts.size
    and j <= rights.size
    and pairs.size <= i + j
    and pairs_rise(pairs)
    and (every pair in pairs {
      pair.number < next
        and (pair.left is not none or pair.right is not none)
        and is_entry_for(pair.left, lefts, pair.number)
        and is_entry_for(pair.right, rights, pair.number)
    })
    and (every at in 0..i { has_pair(pairs, number_of(lefts[at])) })
    and every at in 0..j { has_pair(pairs, number_of(rights[at])) }
}

spec fn is_right_for(frustum: Frustum, boxes: Boxes, entry: Kept?, number: Int) -> Bool {
  if entry is some(own) {
    number_of(own) == number and is_right(frustum, boxes, own)
  } else {
    none_passes(frustum, boxes, number * block_size, (number + 1) * block_size)
  }
}

spec fn Sight.has_right(self, boxes: Boxes, pair: Pair) -> Bool {
  opaque

  is_right_for(@left.frustum, boxes, pair.left, pair.number)
    and is_right_for(@right.frustum, boxes, pair.right, pair.number)
}

spec fn Sight.sees(self, boxes: Boxes, slot: Int) -> Bool {
  @left.frustum.passes(boxes.at(slot)) or @right.frustum.passes(boxes.at(slot))
}

spec fn Sight.covers(self, boxes: Boxes) -> Bool {
  opaque

  pairs_rise(@pairs) and every slot in 0..boxes.size() {
    if @sees(boxes, slot) { has_pair(@pairs, slot / block_size) }
  }
}

// The pairs are in order, and have each box that's in either view.
spec fn Sight.is_of(self, boxes: Boxes) -> Bool {
  @covers(boxes) and @pairs.size <= 1 << 32 and every pair in @pairs {
    0 <= pair.number < boxes.blocks.size and @has_right(boxes, pair)
  }
}

proof fn keeps_all_that_passes(frustum: Frustum, boxes: Boxes, kept: [Kept], end: Int) {
  require are_kept(frustum, boxes, kept, end)
  require every slot in end..boxes.size() { boxes.is_empty_slot(slot) }
  claim every slot in 0..boxes.size() {
    if frustum.passes(boxes.at(slot)) { has_block(kept, slot / block_size) }
  }
}

proof fn Sight.has_what_is_kept(self, boxes: Boxes, lefts: [Kept], rights: [Kept], end: Int) {
  require are_kept(@left.frustum, boxes, lefts, end), are_kept(@right.frustum, boxes, rights, end)
  require every slot in end..boxes.size() { boxes.is_empty_slot(slot) }
  require lefts.size <= 1 << 48, rights.size <= 1 << 48
  require are_paired(@pairs, lefts, rights, lefts.size, rights.size)
  claim @is_of(boxes)

  // Neither camera's blocks miss a box in its view.
  keeps_all_that_passes(@left.frustum, boxes, lefts, end)
  keeps_all_that_passes(@right.frustum, boxes, rights, end)
  pigeonhole_in_range(@pairs, pair => Int(pair.number), 0, 1 << 31)
}

// The slot after the blocks of the first `i` pairs.
spec fn Sight.end_before(self, i: Int) -> Int {
  if 0 < i <= @pairs.size { (@pairs[i - 1].number + 1) * block_size } else { 0 }
}

// Nothing is in view between the pairs before `i` and that one, or after the last.
proof fn Sight.skips_nothing(self, boxes: Boxes, i: Int) {
  require @is_of(boxes), 0 <= i <= @pairs.size

  spec next = if i < @pairs.size { @pairs[i].number * block_size } else { boxes.size() }
  claim 0 <= @end_before(i) <= next
  claim every slot in @end_before(i)..next { not @sees(boxes, slot) }
}

spec fn Sight.are_filtered(
  self,
  filter: Filter,
  boxes: Boxes,
  choices: Choices,
  number: Int,
  lanes: u16,
) -> Bool {
  opaque

  every k in 0..block_size {
    slot = number * block_size + k
    has_bit(lanes, k) == (@sees(boxes, slot) and lets_through(filter, choices, slot))
  }
}

spec fn Sight.view(
  self,
  eye: [F32; 3],
  other_eye: [F32; 3],
  layout: Layout,
  boxes: Boxes,
  allowed: [Bool],
) -> View {
  View {
    frustum: @left.frustum,
    other_frustum: @right.frustum,
    eye,
    other_eye,
    layout,
    boxes,
    allowed,
  }
}

// These are the lanes of the block that go on the list.
spec fn View.has_just(self, number: Int, lanes: u16) -> Bool {
  opaque

  every k in 0..block_size { has_bit(lanes, k) == @passes(number * block_size + k) }
}

// Two cameras that each measure ranges from their own eye, and what's in the slots.
pub spec data Eyes {
  left: Frustum,
  right: Frustum,
  by_left: Filter,
  by_right: Filter,
  boxes: Boxes,
  cards: Cards,
}

pub spec fn Eyes.of(left: Camera, right: Camera, boxes: Boxes, cards: Cards) -> Eyes {
  Eyes {
    left: Frustum.of(left),
    right: Frustum.of(right),
    by_left: Filter.default(left),
    by_right: Filter.default(right),
    boxes,
    cards,
  }
}

spec fn Sight.eyes(self, by_left: Filter, by_right: Filter, boxes: Boxes, cards: Cards) -> Eyes {
  Eyes { left: @left.frustum, right: @right.frustum, by_left, by_right, boxes, cards }
}

spec fn Eyes.are_sound(self) -> Bool {
  @cards.size() == @boxes.size()
    and @by_left.is_valid()
    and @by_right.is_valid()
    and @by_left.layers == u32.max_value()
    and @by_right.layers == u32.max_value()
}

spec fn Eyes.see(self, slot: Int) -> Bool {
  @left.passes(@boxes.at(slot)) or @right.passes(@boxes.at(slot))
}

pub spec fn Eyes.own_culls_list(self, slot: Int) -> Bool {
  (@left.passes(@boxes.at(slot)) and @by_left.takes(@cards.at(slot)))
    or (@right.passes(@boxes.at(slot)) and @by_right.takes(@cards.at(slot)))
}

spec fn Eyes.level(self, slot: Int) -> Level {
  card = @cards.at(slot)
  if not @see(slot) or card.layers == 0 { return levels.no_level }
  Level.of(card.position, card.start, card.end, @own_culls_list(slot))
}

pub spec fn Eyes.levels(self) -> [Level] { range_list(0, @boxes.size()).map(slot => @level(slot)) }

spec fn Eyes.clash_at(self, slot: Int) -> Bool {
  levels.clash(@levels(), spot_of(@cards.at(slot).position))
}

spec fn Eyes.pick(self, slot: Int) -> Bool {
  card = @cards.at(slot)
  if @clash_at(slot) {
    @see(slot) and choosing.nearer(@by_left, @by_right, card.position).takes(card)
  } else {
    @own_culls_list(slot)
  }
}

spec fn Eyes.are_own(self, number: Int, lanes: u16) -> Bool {
  opaque

  every k in 0..block_size {
    has_bit(lanes, k) == @own_culls_list(number * block_size + k)
  }
}

spec fn Eyes.are_final(self, number: Int, lanes: u16) -> Bool {
  opaque

  every k in 0..block_size { has_bit(lanes, k) == @pick(number * block_size + k) }
}

spec fn mark_for(marks: [Mark], card: Card) -> Mark {
  if is_mark_count(marks.size) {
    marks[mark_of(spot_of(card.position), marks.size)]
  } else {
    Mark {}
  }
}

spec fn is_suspect(marks: [Mark], card: Card) -> Bool { mark_for(marks, card).has_both() }

spec fn Mark.has(self, is_left: Bool) -> Bool {
  if is_left { @has_left } else { @has_right }
}

// No mark is lost, and the lanes before `end` have theirs. None has both now, unless it had before,
// or `has_both` says so.
spec fn has_marked(
  before: [Mark],
  marks: [Mark],
  block: CardBlock,
  lanes: u16,
  by_left: u16,
  end: Int,
  has_both: Bool,
) -> Bool {
  marks.size == before.size
    and (every at, own in marks {
      (own.has_left or not before[at].has_left)
        and (own.has_right or not before[at].has_right)
        and (has_both or before[at].has_both() or not own.has_both())
    })
    and every k in 0..block_size {
      if k < end and has_bit(lanes, k) { mark_for(marks, block.at(k)).has(has_bit(by_left, k)) }
    }
}

// Each object before `end` that's in view, and in range of just one eye, has marked its spot.
spec fn Eyes.are_marked(self, marks: [Mark], end: Int) -> Bool {
  every slot in 0..end {
    card = @cards.at(slot)
    if @see(slot) and @by_left.takes(card) != @by_right.takes(card) {
      mark_for(marks, card).has(@by_left.takes(card))
    }
  }
}

spec fn Eyes.have_marked_clashes(self, marks: [Mark]) -> Bool {
  every slot in 0..@boxes.size() {
    if @clash_at(slot) { is_suspect(marks, @cards.at(slot)) }
  }
}

proof fn level_holds_what_is_taken(filter: Filter, card: Card, level: Level, position: [F32; 3]) {
  require filter.is_valid(), filter.layers == u32.max_value(), card.layers != 0
  require level == Level.of(card.position, card.start, card.end, level.is_listed)
  require level.fits(spot_of(position))
  claim level.holds(filter.distance_to(position)) == filter.takes(card)

  filter.takes_what_is_in_range(card)
  filter.is_alike_at_a_spot(position, card.position)
  filter.distance_is_finite(position)
  levels.bits_tell_the_distance(filter.distance_to(position), card.start)
  levels.bits_tell_the_distance(filter.distance_to(position), card.end)
}

proof fn Eyes.clash_only_at_a_mark(self, marks: [Mark], card: Card) {
  require @are_sound(), @are_marked(marks, @boxes.size())
  claim if levels.clash(@levels(), spot_of(card.position)) { is_suspect(marks, card) }

  (spot, all) = (spot_of(card.position), @levels())
  (a, b) = (@by_left.distance_to(card.position), @by_right.distance_to(card.position))
  prove every slot, level in all {
    if level.fits(spot) {
      @see(slot)
        and level.is_listed == @own_culls_list(slot)
        and spot_of(@cards.at(slot).position) == spot
        and level.holds(a) == @by_left.takes(@cards.at(slot))
        and level.holds(b) == @by_right.takes(@cards.at(slot))
    }
  } by {
    if level.fits(spot) {
      level_holds_what_is_taken(@by_left, @cards.at(slot), level, card.position)
      level_holds_what_is_taken(@by_right, @cards.at(slot), level, card.position)
    }
  }

  // Both distances are finite, so a chain to infinity goes past them.
  @by_left.distance_is_finite(card.position)
  @by_right.distance_is_finite(card.position)
  levels.clash_takes_two(all, spot, a, b)
}

proof fn Eyes.clash_only_at_marks(self, marks: [Mark]) {
  require @are_sound(), @are_marked(marks, @boxes.size())
  claim @have_marked_clashes(marks)

  prove every slot in 0..@boxes.size() {
    if @clash_at(slot) { is_suspect(marks, @cards.at(slot)) }
  } by {
    @clash_only_at_a_mark(marks, @cards.at(slot))
  }
}

spec fn Eyes.are_suspects(self, marks: [Mark], number: Int, lanes: u16) -> Bool {
  opaque

  every k in 0..block_size {
    slot = number * block_size + k
    has_bit(lanes, k) == (@see(slot) and is_suspect(marks, @cards.at(slot)))
  }
}

spec fn level_in(block: CardBlock, picked: u16, k: Int) -> Level {
  require 0 <= k < block_size

  card = block.at(k)
  Level.of(card.position, card.start, card.end, has_bit(picked, k))
}

// The levels of the lanes before `end` have been added, and no others.
spec fn has_added_levels(
  before: [Level],
  found: [Level],
  block: CardBlock,
  lanes: u16,
  picked: u16,
  end: Int,
) -> Bool {
  found.size <= before.size + end and every level: Level {
    found.has(level)
      == (before.has(level) or any k in 0..block_size {
        k < end
          and has_bit(lanes, k)
          and block.at(k).layers != 0
          and level == level_in(block, picked, k)
      })
  }
}

// These are levels, and include each one before `end` that's at a marked spot.
spec fn Eyes.are_found(self, marks: [Mark], found: [Level], end: Int) -> Bool {
  found.size <= end and (every level in found { @levels().has(level) }) and every slot in 0..end {
    card = @cards.at(slot)
    if @see(slot) and card.layers != 0 and is_suspect(marks, card) { found.has(@level(slot)) }
  }
}

proof fn Eyes.find_a_block(
  self,
  marks: [Mark],
  before: [Level],
  found: [Level],
  number: Int,
  lanes: u16,
  picked: u16,
) {
  spec first = number * block_size

  require @are_sound(), 0 <= number < @cards.blocks.size, @are_found(marks, before, first)
  require @are_suspects(marks, number, lanes), @are_own(number, picked)
  require has_added_levels(before, found, @cards.blocks[number], lanes, picked, block_size)

  claim @are_found(marks, found, first + block_size)

  @cards.reads_block(number)
  block = @cards.blocks[number]
  prove every k in 0..block_size {
    if has_bit(lanes, k) and block.at(k).layers != 0 {
      level_in(block, picked, k) == @levels()[first + k]
    }
  }

  prove every slot in first..first + block_size {
    card = @cards.at(slot)
    if @see(slot) and card.layers != 0 and is_suspect(marks, card) { found.has(@level(slot)) }
  }
}

proof fn Eyes.found_the_clashes(self, marks: [Mark], found: [Level]) {
  require @are_found(marks, found, @boxes.size())
  claim every slot in 0..@boxes.size() {
    card = @cards.at(slot)
    if is_suspect(marks, card) {
      levels.clash(found, spot_of(card.position)) == @clash_at(slot)
    }
  } by {
    card = @cards.at(slot)
    if is_suspect(marks, card) {
      // At a marked spot, each has the other's levels.
      levels.clash_carries_over(found, @levels(), spot_of(card.position))
      levels.clash_carries_over(@levels(), found, spot_of(card.position))
    }
  }
}

// The suspects that the chains say clash have the nearer eye's answer, and the rest have their own.
spec fn are_settled(
  left: Filter,
  right: Filter,
  block: CardBlock,
  chains: Chains,
  suspects: u16,
  own: u16,
  lanes: u16,
) -> Bool {
  opaque

  every k in 0..block_size {
    card = block.at(k)
    has_bit(lanes, k)
      == if has_bit(suspects, k) and chains.have_clash(spot_of(card.position)) {
        choosing.nearer(left, right, card.position).takes(card)
      } else {
        has_bit(own, k)
      }
  }
}

// The chains have just the clashes that there are, at the marked spots.
spec fn Eyes.agree_with(self, marks: [Mark], chains: Chains) -> Bool {
  opaque

  every slot in 0..@boxes.size() {
    card = @cards.at(slot)
    @clash_at(slot) == (is_suspect(marks, card) and chains.have_clash(spot_of(card.position)))
  }
}

proof fn Eyes.settle_a_block(
  self,
  marks: [Mark],
  chains: Chains,
  number: Int,
  suspects: u16,
  own: u16,
  lanes: u16,
) {
  require @are_sound(), @agree_with(marks, chains), 0 <= number < @cards.blocks.size
  require are_settled(@by_left, @by_right, @cards.blocks[number], chains, suspects, own, lanes)
  require @are_suspects(marks, number, suspects), @are_own(number, own)
  claim @are_final(number, lanes)

  @cards.reads_block(number)
  prove every k in 0..block_size { has_bit(lanes, k) == @pick(number * block_size + k) } by {
    (slot, card) = (number * block_size + k, @cards.blocks[number].at(k))
    prove has_bit(own, k) == @own_culls_list(slot)
    prove has_bit(suspects, k) == (@see(slot) and is_suspect(marks, card))
    prove @clash_at(slot) == (is_suspect(marks, card) and chains.have_clash(spot_of(card.position)))
  }
}

proof fn Sight.picks_the_view(
  self,
  left: Camera,
  right: Camera,
  filter: Filter?,
  choices: Choices,
  view: View,
  number: Int,
  lanes: u16,
) {
  spec eyes = Eyes.of(left, right, view.boxes, choices.cards)

  require holes_are_empty(view.layout, view.boxes), 0 <= number < view.boxes.blocks.size
  require identical(@left.frustum, eyes.left), identical(@right.frustum, eyes.right)
  require identical(view.frustum, eyes.left), identical(view.other_frustum, eyes.right)
  require picks_the_allowed(left, right, filter, view.layout, view.boxes, choices, view.allowed)
  require if filter is none and choices.are_given() {
    eyes.are_final(number, lanes)
  } else {
    @are_filtered(filter else Filter.default(left), view.boxes, choices, number, lanes)
  }

  claim view.has_just(number, lanes)

  prove every k in 0..block_size { has_bit(lanes, k) == view.passes(number * block_size + k) } by {
    slot = number * block_size + k
    eyes.left.passes_no_empty_box(view.boxes.at(slot))
    eyes.right.passes_no_empty_box(view.boxes.at(slot))
    prove not eyes.see(slot) or view.layout.slots.get(view.layout.objects[slot]) == slot
  }
}

// The rules for a list leave only one.
pub proof fn has_one_stereo_list(
  left: Camera,
  right: Camera,
  boxes: [Sides],
  allowed: [Bool],
  a: [i32],
  b: [i32],
) {
  require is_the_stereo_list(left, right, boxes, allowed, a),
    is_the_stereo_list(left, right, boxes, allowed, b)
  claim a == b

  has_one_order(left.eye, right.eye, boxes, a, b, min(a.size, b.size))
}

pub proof fn either_may_come_first(
  left: Camera,
  right: Camera,
  boxes: [Sides],
  allowed: [Bool],
  list: [i32],
) {
  claim count_in_stereo(left, right, boxes, allowed) == count_in_stereo(right, left, boxes, allowed)
  claim is_the_stereo_list(left, right, boxes, allowed, list)
    == is_the_stereo_list(right, left, boxes, allowed, list)
}
