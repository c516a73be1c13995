// Why merging the groups that the changes touch is enough, and how boxes add up.

part of merging

// Each group that has no slot in the runs has the right box.
pub spec fn Groups.are_merged_outside(self, runs: [Run], boxes: Boxes) -> Bool {
  every group in 0..@size() { @is_merged(group, boxes) or is_touched(@starts, group, runs) }
}

spec fn is_touched(starts: [i32], group: Int, runs: [Run]) -> Bool {
  any run in runs { overlaps(starts, group, run) }
}

spec fn overlaps(starts: [i32], group: Int, run: Run) -> Bool {
  0 <= group < starts.size - 1 and max(starts[group], run.start) < min(starts[group + 1], run.end)
}

// The groups are the earlier ones, and then any more that were added.
pub spec fn Groups.extends(self, earlier: Groups) -> Bool {
  earlier.starts.is_prefix_of(@starts)
    and every group in 0..earlier.size() { identical(@boxes.at(group), earlier.boxes.at(group)) }
}

// The runs cover each slot that's new, or whose box has changed.
pub proof fn only_touched_groups_go_stale(
  earlier: Groups,
  before: Boxes,
  groups: Groups,
  boxes: Boxes,
  runs: [Run],
) {
  require earlier.are_merged(before), groups.extends(earlier)
  require every slot in 0..groups.slot_count() {
    covers(runs, slot)
      or (slot < earlier.slot_count() and identical(boxes.at(slot), before.at(slot)))
  }

  claim groups.are_merged_outside(runs, boxes)

  prove every group in 0..groups.size() {
    groups.is_merged(group, boxes) or is_touched(groups.starts, group, runs)
  } by {
    run = groups.run(group)
    prove every slot in run.start..run.end { not covers(runs, slot) }
    prove not covers(runs, run.start)
    prove earlier.run(group) == run and earlier.is_merged(group, before)
  }
}

// Some group from `first` up to `end` has the slot.
pub proof fn Groups.finds_slot(self, first: Int, end: Int, slot: Int) {
  require 0 <= first <= end <= @size(), @starts[first] <= slot < @starts[end]
  claim any group in first..end { @starts[group] <= slot < @starts[group + 1] }
  decreases end

  if slot < @starts[end - 1] { @finds_slot(first, end - 1, slot) }
}

// What's around some groups' boxes is around their objects' boxes.
proof fn groups_add_up(sides: Sides, groups: Groups, boxes: Boxes, first: Size, end: Size) {
  require groups.are_merged(boxes), first <= end <= groups.size()
  require is_around(sides, groups.boxes, Run { start: first, end })
  claim is_around(sides, boxes, Run {
    start: Size(groups.starts[first]),
    end: Size(groups.starts[end]),
  })

  run = Run { start: Size(groups.starts[first]), end: Size(groups.starts[end]) }
  prove every slot in run.start..run.end { holds(sides, boxes.at(slot)) } by {
    prove every group in first..end {
      if groups.starts[group] <= slot < groups.starts[group + 1] { holds(sides, boxes.at(slot)) }
    }
  }

  prove every side in 0..6 { is_reached(boxes, run, side, sides[side]) } by {
    prove is_reached(groups.boxes, Run { start: first, end }, side, sides[side])
  }
}

// What's around some regions' boxes is around their groups' boxes.
proof fn regions_add_up(sides: Sides, groups: Groups, regions: Run) {
  require regions.start <= regions.end <= groups.boxes.blocks.size,
    is_around(sides, groups.regions, regions)
  claim is_around(sides, groups.boxes, Run {
    start: regions.start * block_size,
    end: regions.end * block_size,
  })

  run = Run { start: regions.start * block_size, end: regions.end * block_size }
  prove every group in run.start..run.end { holds(sides, groups.boxes.at(group)) } by {
    region = group / block_size
    prove is_region_merged(groups.regions, groups.boxes, region)
      and holds(sides, groups.regions.at(region))
  }

  prove every side in 0..6 { is_reached(groups.boxes, run, side, sides[side]) }
}

// A region's box is still right if its groups' boxes are the same.
proof fn region_stays_merged(regions: Boxes, before: Boxes, boxes: Boxes, region: Int) {
  require is_region_merged(regions, before, region)
  require every group in region * block_size..(region + 1) * block_size {
    identical(boxes.at(group), before.at(group))
  }

  claim is_region_merged(regions, boxes, region)
}

// Adding empty boxes leaves every region's box right.
proof fn regions_stay_merged(earlier: Groups, regions: Boxes, boxes: Boxes, region: Int) {
  require 0 <= region < 1 << 32
  require every at: Int {
    identical(regions.at(at), earlier.regions.at(at))
      and identical(boxes.at(at), earlier.boxes.at(at))
  }

  claim is_region_merged(regions, boxes, region)

  if region < earlier.regions.size() {
    region_stays_merged(earlier.regions, earlier.boxes, boxes, region)
  }
}
