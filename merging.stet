// Merges boxes upward, so that a cull can skip a whole branch by one test.
//
// The slots are cut into *groups*, each with a box that holds its objects' boxes. A branch such as
// a building is one group. Testing objects is so cheap that smaller branches don't pay for boxes of
// their own, so they're *bundled* with their neighbors. A very large branch is split where its own
// branches begin, and its box is that of its groups. Sixteen groups in a row are a *region*, which
// has a box too.

import ./blocks { Boxes, Run, block_size, resize }
import ./bounds { Reach }

// The sizes of a branch that's a group by itself.
pub const smallest_group = 8
pub const largest_group = 128

// About how many slots a bundle has.
pub const bundle_size = 32

pub type Groups {
  // Each group's first slot, and then the end of the last group.
  pub readonly starts: List<i32> = [0],
  pub readonly boxes: Boxes = Boxes.empty(),
  // Each of these holds a block of the groups' boxes.
  pub readonly regions: Boxes = Boxes.empty(),
  // The group of every eighth slot.
  landmarks: List<i32> = [],
  // By group, the girth past which one of its objects is taken to have strayed from the others.
  limits: List<F32> = [],
}

pub fn Groups.empty() -> Groups { Groups {} }

// `ends` has the end of each slot's branch.
pub fn Groups.of(ends: [i32], boxes: Boxes) -> Groups {
  var groups = Groups {}
  groups.extend(ends)
  _ = groups.merge([Run { start: 0, end: ends.size }], boxes)
  for group, edit limit in groups.limits {
    start = groups.starts[group]
    if not is_group(ends[start] - start) { limit = 2.0 * girth(groups.boxes.get(group).sides()) }
  }

  groups
}

pub inline fn Groups.count(self) -> Size { @starts.size - 1 }

pub inline fn Groups.run(self, group: Size) -> Run {
  Run { start: @starts[group], end: @starts[group + 1] }
}

pub inline fn Groups.at_slot(self, slot: Size) -> Size {
  var group: Size = @landmarks[slot / 8]
  group += Int(@starts[group + 1] <= slot)  // One step is usually enough, and this needs no jump.
  while @starts[group + 1] <= slot { group += 1 }
  group
}

// The groups cover the slots, one after another, and there's room for their boxes.
pub spec fn Groups.cover(self, slot_count: Size) -> Bool {
  @starts.first() == 0
    and @starts.last() == slot_count
    and (every i in 1..@starts.size { @starts[i - 1] < @starts[i] })
    and @boxes.blocks.size == @count().ceil_div(block_size)
    and @regions.blocks.size == @boxes.blocks.size.ceil_div(block_size)
}

// Each group's box is the smallest that holds its objects' boxes, and so on for each region's.
pub spec fn Groups.are_merged(self, boxes: Boxes) -> Bool {
  (every group in 0..@count() { is_smallest_around(@boxes.get(group), boxes, @run(group)) })
    and every region in 0..@boxes.blocks.size {
      is_smallest_around(@regions.get(region), @boxes, region_run(region))
    }
}

spec fn is_smallest_around(box: Reach, boxes: Boxes, run: Run) -> Bool {
  (every at in run.start..run.end { box.holds(boxes.get(at)) }) and every lane in 0..8 {
    any at in run.start..run.end { boxes.get(at).lanes[lane] == box.lanes[lane] }
  }
}

inline fn region_run(region: Size) -> Run {
  Run { start: region * block_size, end: (region + 1) * block_size }
}

// Groups the slots that are in no group yet. `ends` has the end of each slot's branch. The new
// groups still have to be merged.
pub fn Groups.extend(edit self, ends: [i32]) {
  var slot: Size = @starts[@count()]
  while slot < ends.size {
    if is_group(ends[slot] - slot) {
      slot = ends[slot]
    } else {
      limit = min((slot + 1).round_up(bundle_size), ends.size)
      while slot < limit and not is_group(ends[slot] - slot) {
        slot = if ends[slot] - slot > largest_group { slot + 1 } else { ends[slot] }
      }
    }

    resize(edit @landmarks, slot.ceil_div(8), i32(@starts.size - 1))
    @starts.push(i32(slot))
  }

  @boxes.grow_to(@starts.size - 1)
  @regions.grow_to(@boxes.blocks.size)
  resize(edit @limits, @starts.size - 1, F32.infinity())
}

// The sum of a box's width, height and depth.
inline fn girth(sides: [F32; 6]) -> F32 {
  (sides[0] + sides[3]) + (sides[1] + sides[4]) + (sides[2] + sides[5])
}

inline fn is_group(size: Int) -> Bool { smallest_group <= size <= largest_group }

// Remakes the box of each group that has a slot in one of the runs, which are in order. Returns the
// bundles that have been stretched past their limits.
pub simd fn Groups.merge(edit self, runs: [Run], boxes: Boxes) -> List<Size> {
  stale = @groups_in(runs)
  var stretched = List<Size>()
  for i, group in stale {
    if stale.get(i + 2) is some(later) {
      boxes.blocks.prefetch(@starts[later] / block_size)
      boxes.blocks.prefetch((@starts[later + 1] - 1) / block_size)
    }

    sides = boxes.merged_sides(@run(group))
    @boxes.set_sides(group, sides)
    if girth(sides) > @limits[group] { stretched.push(group) }
  }

  for i, group in stale {
    region = group / block_size
    if i == 0 or stale[i - 1] / block_size != region {
      @regions.set_sides(region, @boxes.merged_sides(region_run(region)))
    }
  }

  stretched
}

fn Groups.groups_in(self, runs: [Run]) -> List<Size> {
  var groups = List<Size>(), done: Size = 0
  groups.reserve(runs.size)
  for run in runs {
    if max(run.start, done) >= run.end { continue }
    var group = @at_slot(max(run.start, done))
    while done < run.end {
      groups.push(group)
      group += 1
      done = @starts[group]
    }
  }

  groups
}

// Lets a bundle grow from now on.
pub fn Groups.lift_limit(edit self, group: Size) { @limits[group] = F32.infinity() }

// Returns the smallest box that holds the boxes in a run that isn't empty.
pub fn Groups.box_of(self, run: Run, boxes: Boxes) -> Reach {
  if run.end - run.start == 1 { return boxes.get(run.start) }
  (first, last) = (@at_slot(run.start), @at_slot(run.end - 1))
  if first == last {
    return if run == @run(first) { @boxes.get(first) } else { boxes.merged(run) }
  }

  head = boxes.merged(Run { start: run.start, end: @starts[first + 1] })
  tail = boxes.merged(Run { start: @starts[last], end: run.end })
  head.merged(@box_of_groups(first + 1, last)).merged(tail)
}

fn Groups.box_of_groups(self, start: Size, end: Size) -> Reach {
  whole = Run { start: start.ceil_div(block_size), end: end / block_size }
  if whole.start >= whole.end { return @boxes.merged(Run { start, end }) }

  head = @boxes.merged(Run { start, end: whole.start * block_size })
  tail = @boxes.merged(Run { start: whole.end * block_size, end })
  head.merged(@regions.merged(whole)).merged(tail)
}
