// Why skipping regions and groups loses no object, and why the keys give the list.

part of culling

// The number after the last one that's kept.
spec fn end_of(kept: [Kept]) -> Int {
  if kept.size == 0 { 0 } else { number_of(kept[kept.size - 1]) + 1 }
}

spec fn is_right(frustum: Frustum, boxes: Boxes, entry: Kept) -> Bool {
  first = number_of(entry) * block_size
  entry >= 0
    and first < boxes.size()
    and if is_enclosed(entry) {
      every at in first..first + block_size { frustum.takes_in(boxes.at(at)) }
    }
}

// These blocks are in order, and have each box before `end` that passes the test.
spec fn are_kept(frustum: Frustum, boxes: Boxes, kept: [Kept], end: Int) -> Bool {
  (every entry in kept { is_right(frustum, boxes, entry) })
    and (every i, entry in kept {
      every j in 0..i { number_of(kept[j]) < number_of(entry) }
    })
    and (end_of(kept) - 1) * block_size < end
    and every at in 0..end {
      if frustum.passes(boxes.at(at)) { has_block(kept, at / block_size) }
    }
}

spec fn has_block(kept: [Kept], number: Int) -> Bool {
  any entry in kept { number_of(entry) == number }
}

spec fn none_passes(frustum: Frustum, boxes: Boxes, start: Int, end: Int) -> Bool {
  every at in start..end { not frustum.passes(boxes.at(at)) }
}

// Nothing passes between the blocks before entry `i` and that entry's, or after the last one.
proof fn nothing_is_skipped(frustum: Frustum, boxes: Boxes, kept: [Kept], end: Int, i: Int) {
  require are_kept(frustum, boxes, kept, end), end >= boxes.size(), 0 <= i <= kept.size

  spec next = if i < kept.size { number_of(kept[i]) * block_size } else { boxes.size() }
  claim 0 <= end_of(kept[..i]) * block_size <= next
  claim none_passes(frustum, boxes, end_of(kept[..i]) * block_size, next)
}

proof fn reads_block(boxes: Boxes, number: Int) {
  require 0 <= number < boxes.blocks.size
  claim every k in 0..block_size {
    identical(boxes.blocks[number].at(k), boxes.at(number * block_size + k))
  }

  claim every k in 0..block_size { is_box(boxes.blocks[number].at(k)) }
}

// What's true of a box is true of those in the run that it's around.
proof fn stands_for_its_run(frustum: Frustum, sides: Sides, boxes: Boxes, run: Run) {
  require is_around(sides, boxes, run)
  claim frustum.passes(sides) or none_passes(frustum, boxes, run.start, run.end)
  claim if frustum.takes_in(sides) {
    every at in run.start..run.end { frustum.takes_in(boxes.at(at)) }
  }

  prove every at in run.start..run.end {
    if frustum.passes(boxes.at(at)) { frustum.passes(sides) }
  } by {
    frustum.passes_what_holds(sides, boxes.at(at))
  }
}

proof fn skips_regions(frustum: Frustum, groups: Groups, start: Int, end: Int) {
  require 0 <= start, end <= groups.regions.size(), none_passes(frustum, groups.regions, start, end)
  claim none_passes(frustum, groups.boxes, start * block_size, end * block_size)

  prove every group in start * block_size..end * block_size {
    not frustum.passes(groups.boxes.at(group))
  } by {
    region = group / block_size
    prove merging.is_region_merged(groups.regions, groups.boxes, region)
    stands_for_its_run(frustum, groups.regions.at(region), groups.boxes, Run {
      start: region * block_size,
      end: (region + 1) * block_size,
    })
  }
}

proof fn keeps_a_region(frustum: Frustum, groups: Groups, kept: [Kept], region: Int, entry: Kept) {
  require 0 <= region < groups.regions.size(),
    are_kept(frustum, groups.boxes, kept, region * block_size)
  require frustum.passes(groups.regions.at(region)), number_of(entry) == region
  require if is_enclosed(entry) { frustum.takes_in(groups.regions.at(region)) }
  claim are_kept(frustum, groups.boxes, kept + [entry], (region + 1) * block_size)

  run = Run { start: region * block_size, end: (region + 1) * block_size }
  prove merging.is_region_merged(groups.regions, groups.boxes, region)
  stands_for_its_run(frustum, groups.regions.at(region), groups.boxes, run)
}

// The group's first slot, or the end of the last group if it's past that.
spec fn start_of(groups: Groups, group: Int) -> Int { groups.starts[group.clamp(0, groups.size())] }

proof fn skips_groups(
  frustum: Frustum,
  groups: Groups,
  boxes: Boxes,
  kept: [Kept],
  start: Int,
  end: Int,
) {
  require groups.are_merged(boxes),
    0 <= start <= end,
    none_passes(frustum, groups.boxes, start, end)
  require are_kept(frustum, boxes, kept, start_of(groups, start))
  claim are_kept(frustum, boxes, kept, start_of(groups, end))
  decreases end

  if start < end {
    skips_groups(frustum, groups, boxes, kept, start, end - 1)
    if end <= groups.size() {
      stands_for_its_run(frustum, groups.boxes.at(end - 1), boxes, groups.run(end - 1))
    }
  }
}

proof fn takes_in_groups(frustum: Frustum, groups: Groups, boxes: Boxes, start: Int, end: Int) {
  require groups.are_merged(boxes), 0 <= start <= end <= groups.size()
  require every group in start..end { frustum.takes_in(groups.boxes.at(group)) }
  claim every at in groups.starts[start]..groups.starts[end] { frustum.takes_in(boxes.at(at)) }
  decreases end

  if start < end {
    takes_in_groups(frustum, groups, boxes, start, end - 1)
    stands_for_its_run(frustum, groups.boxes.at(end - 1), boxes, groups.run(end - 1))
  }
}

// The entries for the blocks from `start` on follow the earlier ones.
spec fn has_added(before: [Kept], kept: [Kept], start: Int, enclosed: (i32, i32)) -> Bool {
  before.is_prefix_of(kept) and every i in before.size..kept.size {
    number = start + i - before.size
    kept[i] == 2 * number + Int(enclosed.0 <= number < enclosed.1)
  }
}

proof fn keeps_a_stretch(
  frustum: Frustum,
  boxes: Boxes,
  before: [Kept],
  kept: [Kept],
  start: Int,
  end: Int,
  enclosed: (i32, i32),
) {
  spec first = max(start / block_size, end_of(before))

  require are_kept(frustum, boxes, before, start), 0 <= start < end <= boxes.size()
  require has_added(before, kept, first, enclosed),
    kept.size == before.size + (end + 15) / 16 - first
  require every at in enclosed.0 * block_size..enclosed.1 * block_size {
    frustum.takes_in(boxes.at(at))
  }

  claim are_kept(frustum, boxes, kept, end) and end_of(kept) == (end + 15) / 16

  prove every number in first..(end + 15) / 16 { has_block(kept, number) } by {
    prove number_of(kept[before.size + number - first]) == number
  }
}

// What a cull has to go on. One for a single camera has that camera twice.
spec data View {
  frustum: Frustum,
  other_frustum: Frustum,
  eye: [F32; 3],
  other_eye: [F32; 3],
  layout: Layout,
  boxes: Boxes,
  allowed: List<Bool>,
}

spec fn View.of_one(
  frustum: Frustum,
  eye: [F32; 3],
  layout: Layout,
  boxes: Boxes,
  allowed: [Bool],
) -> View {
  View { frustum, other_frustum: frustum, eye, other_eye: eye, layout, boxes, allowed }
}

spec fn View.passes(self, slot: Int) -> Bool {
  (@frustum.passes(@boxes.at(slot)) or @other_frustum.passes(@boxes.at(slot)))
    and (@allowed.get(@layout.objects.get(slot) else hole) else false)
}

spec fn View.has(self, object: Int) -> Bool {
  belongs_to_either(@frustum, @other_frustum, by_object(@layout, @boxes), @allowed, object)
}

spec fn View.distance(self, slot: Int) -> F32 { nearer_distance(@eye, @other_eye, @boxes.at(slot)) }

// Of the boxes in a block that the frustum doesn't exclude, `lanes` has those that are allowed.
spec fn View.has_lanes(self, first: Int, lanes: u16) -> Bool {
  every k in 0..block_size {
    @passes(first + k) == (@frustum.passes(@boxes.at(first + k)) and has_bit(lanes, k))
  }
}

spec fn View.key(self, slot: Int) -> u64 {
  sorting.key_of(@distance(slot).abs().bits(), u32.wrap(@layout.objects.get(slot) else 0))
}

// The keys of the objects before `end` that pass the test.
spec fn View.keys(self, end: Int) -> [u64] {
  if end <= 0 { return [] }
  if @passes(end - 1) { @keys(end - 1) + [@key(end - 1)] } else { @keys(end - 1) }
}

proof fn View.skips(self, start: Int, end: Int) {
  require 0 <= start <= end, every slot in start..end { not @passes(slot) }
  claim @keys(end) == @keys(start)

  if start < end { @skips(start, end - 1) }
}

// How many of the mask's bits are below bit `k`.
inline fn ones_below(mask: u16, k: Int) -> Int {
  require 0 <= k <= 16

  (u32(mask) & ((u32(1) << k) - 1)).count_ones()
}

proof fn counts_one_more_bit(mask: u16, k: Int) {
  require 0 <= k < 16
  claim ones_below(mask, k + 1) == ones_below(mask, k) + Int(has_bit(mask, k))
}

proof fn counts_each_half(mask: u16) {
  spec low = u8(mask & 255)
  spec high = u8((mask >> 8) & 255)
  claim ones_below(mask, 0) == 0 and ones_below(mask, 16) == low.count_ones() + high.count_ones()
  claim every k in 0..8 {
    has_bit(low, k) == has_bit(mask, k) and ones_below(low, k) == ones_below(mask, k)
  }

  claim every k in 0..8 {
    has_bit(high, k) == has_bit(mask, 8 + k)
      and low.count_ones() + ones_below(high, k) == ones_below(mask, 8 + k)
  }
}

proof fn ranks_are_in_range(mask: u8) {
  claim mask.count_ones() <= 8 and every k in 0..8 {
    if has_bit(mask, k) { ones_below(mask, k) < mask.count_ones() }
  }
}

// The build runs this on the table, so that a proof can rely on it.
fn lists_each_lane(table: [[u8; 8]]) -> Bool {
  claim if result {
    table.size == 256 and every mask in 0..256 { has_lanes(table[mask], u8(mask)) }
  }

  table.size == 256 and every mask in 0..256 { has_lanes(table[mask], u8(mask)) }
}

fn has_lanes(lanes: [u8; 8], mask: u8) -> Bool {
  every k in 0..8 { (mask >> k) & 1 == 0 or lanes.get(ones_below(mask, k)) == k }
}

const is_table_right: Bool = lists_each_lane(lanes_of)

proof fn table_lists_each_lane(mask: u8) {
  claim every k in 0..8 {
    if has_bit(mask, k) { lanes_of[mask].get(ones_below(mask, k)) == k }
  }

  prove is_table_right
  prove has_lanes(lanes_of[mask], mask)
}

proof fn View.adds_a_block(self, first: Int, mask: u16, keys: [u64], end: Int) {
  require first >= 0, 0 <= end <= 16, keys.size == 16
  require every k in 0..16 { has_bit(mask, k) == @passes(first + k) }
  require every k in 0..16 {
    if has_bit(mask, k) { keys.get(ones_below(mask, k)) == @key(first + k) }
  }

  claim ones_below(mask, end) <= end
    and @keys(first + end) == @keys(first) + keys[..ones_below(mask, end)]

  if end > 0 {
    @adds_a_block(first, mask, keys, end - 1)
    counts_one_more_bit(mask, end - 1)
  }
}

proof fn View.key_tells_all(self, slot: Int) {
  require holes_are_empty(@layout, @boxes), @passes(slot)
  claim @layout.has_object(slot)
    and sorting.is_key(@key(slot))
    and sorting.object_of(@key(slot)) == @layout.objects[slot]
  claim @key(slot) == @distance(slot).abs().bits() * (1 << 32) + @layout.objects[slot]
}

// The key is that of an object before `end` that passes the test.
spec fn View.is_key_before(self, key: u64, end: Int) -> Bool {
  slot = @layout.slots.get(sorting.object_of(key)) else -1
  0 <= slot < end and @passes(slot) and key == @key(slot) and sorting.is_key(key)
}

proof fn View.has_each_key_once(self, flags: [Bool], end: Int) {
  require holes_are_empty(@layout, @boxes), 0 <= end <= @layout.objects.size
  require flags.size == @layout.slots.size,
    every object, slot in @layout.slots { flags[object] == @passes(slot) }
  claim @keys(end).all_distinct(key => key) and every key in @keys(end) { @is_key_before(key, end) }
  claim every slot in 0..end {
    if @passes(slot) { @keys(end).has(@key(slot)) }
  }

  claim @keys(end).size
    == @layout.objects[..end].count(object => 0 <= object < flags.size and flags[object])

  if end > 0 {
    @has_each_key_once(flags, end - 1)
    if @passes(end - 1) { @key_tells_all(end - 1) }
  }
}

proof fn View.has_the_keys(self) {
  spec objects = range_list(0, @layout.slots.size)
  spec keys = @keys(@boxes.size())

  require holes_are_empty(@layout, @boxes)

  claim keys.all_distinct(key => key) and every key in keys { @is_key_before(key, @boxes.size()) }
  claim every slot in @layout.slots {
    if @passes(slot) { keys.has(@key(slot)) }
  }

  claim keys.size == objects.count(object => @has(object))

  flags = objects.map(object => @has(object))
  @has_each_key_once(flags, @boxes.size())
  @layout.counts_either_way(flags, flags.size)
}

proof fn View.orders_by_key(self, a: u64, b: u64) {
  require holes_are_empty(@layout, @boxes),
    @is_key_before(a, @boxes.size()),
    @is_key_before(b, @boxes.size()),
    a < b
  claim is_nearer(
    @eye,
    @other_eye,
    by_object(@layout, @boxes),
    sorting.object_of(a),
    sorting.object_of(b),
  )
}

proof fn View.gives_the_list(self, left: Camera, right: Camera, list: [i32]) {
  spec keys = @keys(@boxes.size())

  require holes_are_empty(@layout, @boxes)
  require identical(@frustum, Frustum.of(left)), identical(@eye, left.eye)
  require identical(@other_frustum, Frustum.of(right)), identical(@other_eye, right.eye)
  require list.size == keys.size,
    every at, key in numbers.sorted_copy(keys) { list[at] == sorting.object_of(key) }

  claim is_the_stereo_list(left, right, by_object(@layout, @boxes), @allowed, list)

  sorted = numbers.sorted_copy(keys)
  @has_the_keys()
  sorting.sorting_keeps_the_keys(keys)
  prove every key in sorted { @is_key_before(key, @boxes.size()) }
  prove every object, slot in @layout.slots {
    if @passes(slot) { list.has(object) }
  } by {
    prove sorted.has(@key(slot))
  }

  prove every i, later in list {
    every j in 0..i {
      is_nearer(@eye, @other_eye, by_object(@layout, @boxes), list[j], later)
    }
  } by {
    @orders_by_key(sorted[j], sorted[i])
  }
}

// One camera that's given twice has that camera's own list.
pub proof fn twice_is_once(camera: Camera, boxes: [Sides], allowed: [Bool], list: [i32]) {
  claim is_the_stereo_list(camera, camera, boxes, allowed, list)
    == is_the_list(camera, boxes, allowed, list)
}

pub proof fn twice_counts_as_once(camera: Camera, boxes: [Sides], allowed: [Bool]) {
  claim count_in_stereo(camera, camera, boxes, allowed) == count_listed(camera, boxes, allowed)
}

proof fn has_one_order(
  left: [F32; 3],
  right: [F32; 3],
  boxes: [Sides],
  a: [i32],
  b: [i32],
  count: Int,
) {
  require is_in_order(left, right, boxes, a), is_in_order(left, right, boxes, b)
  require 0 <= count <= min(a.size, b.size)
  require every object in a { b.has(object) }
  require every object in b { a.has(object) }
  claim every i in 0..count { a[i] == b[i] }

  if count > 0 { has_one_order(left, right, boxes, a, b, count - 1) }
}
