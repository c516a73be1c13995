// Merges boxes upward, so that a cull can skip a whole branch by one test.
//
// The slots are cut into *groups*, each with a box that holds its objects' boxes. A branch such as
// a building is one group. Testing objects is so cheap that smaller branches don't pay for boxes of
// their own, so they're *bundled* with their neighbors. A very large branch is split where its own
// branches begin, and its box is that of its groups. Sixteen groups in a row are a *region*, which
// has a box too.

part proofs/merging

must not panic

import ./blocks { Boxes, Run, are_in_order, block_size, covers, is_around, is_reached }
import ./bounds { Reach, Sides, holds }
import ./lists

// The sizes of a branch that's a group by itself.
pub const smallest_group = 8
pub const largest_group = 128

// About how many slots a bundle has.
pub const bundle_size = 32

pub type Groups {
  // Each group's first slot, and then the end of the last group.
  pub readonly starts: List<i32> = [0],
  pub readonly boxes: Boxes = Boxes.empty(),
  // Each of these holds a block of the groups' boxes.
  pub readonly regions: Boxes = Boxes.empty(),
  // The group of every eighth slot.
  landmarks: List<i32> = [],
  // By group, the girth past which one of its objects is taken to have strayed from the others.
  limits: List<F32> = [],
}
  // The groups come one after another, and each has a slot.
  claim @starts.size > 0 and @starts[0] == 0
  claim every group, start in @starts {
    start >= group and every earlier in 0..group { @starts[earlier] < start }
  }
  claim @limits.size == @starts.size - 1
  claim @landmarks.size == (@starts[@starts.size - 1] + 7) / 8
  claim every i, group in @landmarks { 0 <= group < @starts.size - 1 and @starts[group] <= 8 * i }
  // Empty boxes fill up the last block of groups, and of regions.
  claim @boxes.blocks.size == (@starts.size - 1).ceil_div(block_size)
  claim @regions.blocks.size == @boxes.blocks.size.ceil_div(block_size)
  claim every group in @starts.size - 1..@boxes.size() { @boxes.is_empty_slot(group) }
  claim every region in 0..@regions.size() { is_region_merged(@regions, @boxes, region) }

// The region's box is the smallest that holds its groups' boxes.
pub spec fn is_region_merged(regions: Boxes, boxes: Boxes, region: Int) -> Bool {
  opaque

  0 <= region < 1 << 32 and is_around(regions.at(region), boxes, region_run(region))
}

// The group's box is the smallest that holds its objects' boxes.
pub spec fn Groups.is_merged(self, group: Int, boxes: Boxes) -> Bool {
  0 <= group < @size() and is_around(@boxes.at(group), boxes, @run(group))
}

pub spec fn Groups.are_merged(self, boxes: Boxes) -> Bool {
  @slot_count() <= boxes.size() and every group in 0..@size() { @is_merged(group, boxes) }
}

pub spec fn Groups.size(self) -> Int { @starts.size - 1 }

pub spec fn Groups.slot_count(self) -> Int { @starts[@starts.size - 1] }

// Each slot's branch ends after it, and no later than the last slot's.
pub spec fn are_ends(ends: [i32]) -> Bool {
  ends.size < 1 << 31 and every slot, end in ends { slot < end <= ends.size }
}

pub fn Groups.empty() -> Groups {
  claim result.slot_count() == 0

  Groups {}
}

// `ends` has the end of each slot's branch.
pub fn Groups.of(ends: [i32], boxes: Boxes) -> Groups {
  proved require are_ends(ends) and ends.size <= boxes.size()
  claim result.slot_count() == ends.size and result.are_merged(boxes)

  var groups = Groups.empty()
  groups.extend(ends)
  all = [Run { start: 0, end: ends.size }]
  _ = groups.merge(all, boxes)
  for group, edit limit in groups.limits {
    start = groups.starts[group]
    if not is_group(ends[start] - start) { limit = 2.0 * girth(groups.boxes.get(group).sides()) }
  }

  groups
}

pub inline fn Groups.count(self) -> Size { @starts.size - 1 }

pub inline fn Groups.run(self, group: Size) -> Run {
  proved require group < @size()

  Run { start: @starts[group], end: @starts[group + 1] }
}

pub inline fn Groups.at_slot(self, slot: Size) -> Size {
  proved require slot < @slot_count()
  claim result < @size() and @starts[result] <= slot < @starts[result + 1]

  var group: Size = @landmarks[slot / 8]
  group += Int(@starts[group + 1] <= slot)  // One step is usually enough, and this needs no jump.
  while @starts[group + 1] <= slot { group += 1 }

  group
}

inline fn region_run(region: Size) -> Run {
  require region < 1 << 32

  Run { start: region * block_size, end: (region + 1) * block_size }
}

// Groups the slots that are in no group yet. `ends` has the end of each slot's branch. The new
// groups still have to be merged.
pub fn Groups.extend(edit self, ends: [i32]) {
  proved require are_ends(ends) and @slot_count() <= ends.size
  claim @slot_count() == ends.size and @extends(old self)

  var slot: Size = @starts[@count()]
  while slot < ends.size {
    invariant (old @starts).is_prefix_of(@starts)
      and slot == @starts[@starts.size - 1]
      and slot <= ends.size
    invariant every group, start in @starts {
      start >= group and every earlier in 0..group { @starts[earlier] < start }
    }

    invariant @landmarks.size == (slot + 7) / 8
    invariant every i, group in @landmarks {
      0 <= group < @starts.size - 1 and @starts[group] <= 8 * i
    }

    slot = end_of_group(ends, slot)
    lists.resize(edit @landmarks, slot.ceil_div(8), i32(@starts.size - 1))
    @starts.push(i32(slot))
  }

  @boxes.grow_to(@starts.size - 1)
  @regions.grow_to(@boxes.blocks.size)
  lists.resize(edit @limits, @starts.size - 1, F32.infinity())
  prove every region in 0..@regions.size() { is_region_merged(@regions, @boxes, region) } by {
    regions_stay_merged(old self, @regions, @boxes, region)
  }
}

inline fn end_of_group(ends: [i32], start: Size) -> Size {
  proved require are_ends(ends) and start < ends.size
  claim start < result <= ends.size

  if is_group(ends[start] - start) { return ends[start] }
  limit = min((start + 1).round_up(bundle_size), ends.size)
  var slot = start
  while slot < limit and not is_group(ends[slot] - slot) {
    invariant start <= slot <= ends.size
    decreases ends.size - slot

    slot = if ends[slot] - slot > largest_group { slot + 1 } else { ends[slot] }
  }

  slot
}

// The sum of a box's width, height and depth.
inline fn girth(sides: Sides) -> F32 {
  (sides[0] + sides[3]) + (sides[1] + sides[4]) + (sides[2] + sides[5])
}

inline fn is_group(size: Int) -> Bool { smallest_group <= size <= largest_group }

// Remakes the box of each group that has a slot in one of the runs, which are in order. Returns the
// bundles that have been stretched past their limits.
pub simd fn Groups.merge(edit self, runs: [Run], boxes: Boxes) -> List<Size> {
  proved require are_in_order(runs, @slot_count()) and @slot_count() <= boxes.size()
  proved require @are_merged_outside(runs, boxes)
  claim @starts == old @starts and @are_merged(boxes)
  claim every group in result { group < @size() }

  stale = @groups_in(runs)
  var stretched = List<Size>()
  for i, group in stale {
    invariant every j in 0..i {
      is_around(@boxes.at(stale[j]), boxes, (old self).run(stale[j]))
    }

    invariant every other in 0..@boxes.size() {
      stale.has(other) or identical(@boxes.at(other), (old @boxes).at(other))
    }

    if stale.get(i + 2) is some(later) {
      boxes.blocks.prefetch(@starts[later] / block_size)
      boxes.blocks.prefetch((@starts[later + 1] - 1) / block_size)
    }

    sides = boxes.merged_sides(Run { start: @starts[group], end: @starts[group + 1] })
    @boxes.set_sides(group, sides)
    if girth(sides) > @limits[group] { stretched.push(group) }
  }

  prove every region in 0..@regions.size() {
    is_region_merged(@regions, @boxes, region)
      or any group in stale { group / block_size == region }
  }

  merge_regions(edit @regions, @boxes, stale)
  stretched
}

inline fn merge_regions(edit regions: Boxes, boxes: Boxes, stale: [Size]) {
  proved require boxes.blocks.size <= min(regions.size(), 1 << 27)
    and every group in stale { group < boxes.size() }
  proved require every region in 0..regions.size() {
    is_region_merged(regions, boxes, region) or any group in stale { group / block_size == region }
  }

  claim regions.blocks.size == old regions.blocks.size
  claim every region in 0..regions.size() { is_region_merged(regions, boxes, region) }

  for i, group in stale {
    invariant every j in 0..i { is_region_merged(regions, boxes, stale[j] / block_size) }
    invariant every region in 0..regions.size() {
      if is_region_merged(old regions, boxes, region) { is_region_merged(regions, boxes, region) }
    }

    region = group / block_size
    if i == 0 or stale[i - 1] / block_size != region {
      regions.set_sides(region, boxes.merged_sides(region_run(region)))
    }
  }
}

fn Groups.groups_in(self, runs: [Run]) -> List<Size> {
  proved require are_in_order(runs, @slot_count())
  claim every group in result { group < @size() }
  claim every group in 0..@size() {
    if is_touched(@starts, group, runs) { result.has(group) }
  }

  var groups = List<Size>(), done: Size = 0
  spec var next = 0
  groups.reserve(runs.size)
  for i, run in runs {
    invariant 0 <= next <= @size() and done == @starts[next]
    invariant every group in 0..next {
      if is_touched(@starts, group, runs) { groups.has(group) }
    }

    invariant every j in 0..i { runs[j].end <= max(runs[j].start, done) }

    if max(run.start, done) >= run.end { continue }
    var group = @at_slot(max(run.start, done))
    while done < run.end {
      invariant done == @starts[group]
        or (done < run.end and group < @size() and done < @starts[group + 1])

      decreases @size() - group

      groups.push(group)
      group += 1
      done = @starts[group]
    }

    spec next = group
  }

  groups
}

// Lets some bundles grow from now on.
pub fn Groups.lift_limits(edit self, groups: [Size]) {
  proved require every group in groups { group < @size() }
  claim @starts == old @starts and identical(@boxes, old @boxes)

  for group in groups { @limits[group] = F32.infinity() }
}

// Returns the smallest box that holds the boxes in a run that isn't empty.
pub fn Groups.box_of(self, run: Run, boxes: Boxes) -> Reach {
  proved require @are_merged(boxes) and run.start < run.end <= @slot_count()
  claim is_around(result.sides(), boxes, run)

  if run.end - run.start == 1 { return boxes.get(run.start) }
  (first, last) = (@at_slot(run.start), @at_slot(run.end - 1))
  if first == last {
    return if run == @run(first) { @boxes.get(first) } else { boxes.merged(run) }
  }

  head = boxes.merged(Run { start: run.start, end: @starts[first + 1] })
  tail = boxes.merged(Run { start: @starts[last], end: run.end })
  middle = @box_of_groups(first + 1, last)
  proof { groups_add_up(middle.sides(), self, boxes, first + 1, last) }

  head.merged(middle).merged(tail)
}

fn Groups.box_of_groups(self, start: Size, end: Size) -> Reach {
  proved require start <= end <= @size()
  claim is_around(result.sides(), @boxes, Run { start, end })

  whole = Run { start: start.ceil_div(block_size), end: end / block_size }
  if whole.start >= whole.end { return @boxes.merged(Run { start, end }) }

  head = @boxes.merged(Run { start, end: whole.start * block_size })
  tail = @boxes.merged(Run { start: whole.end * block_size, end })
  middle = @regions.merged(whole)
  proof { regions_add_up(middle.sides(), self, whole) }

  head.merged(middle).merged(tail)
}
