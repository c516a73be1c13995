// Merges boxes upward, so that each branch has one that holds all of its objects' boxes. `boxes` is
// by object, and `branches` is by slot.

import ./bounds { Reach }
import ./hierarchy { Hierarchy, no_parent }
import ./placing { Run, is_in_runs }

// The box of the branch at `slot` holds its top object's box, and is held by its parent's.
pub spec fn is_merged(hierarchy: Hierarchy, boxes: [Reach], branches: [Reach], slot: Int) -> Bool {
  holds_own(hierarchy, boxes, branches, slot) and is_held(hierarchy, branches, slot)
}

spec fn holds_own(hierarchy: Hierarchy, boxes: [Reach], branches: [Reach], slot: Int) -> Bool {
  0 <= slot < hierarchy.nodes.size
    and boxes.size == hierarchy.nodes.size
    and branches.size == boxes.size
    and branches[slot].holds(boxes[hierarchy.nodes[slot].object])
}

spec fn is_held(hierarchy: Hierarchy, branches: [Reach], slot: Int) -> Bool {
  if not (0 <= slot < hierarchy.nodes.size and branches.size == hierarchy.nodes.size) {
    return false
  }

  parent = hierarchy.nodes[slot].parent_slot
  parent == no_parent or branches[parent].holds(branches[slot])
}

// The slot is merged, or will be once the stale slots before `end` are remade.
spec fn will_be_merged(
  hierarchy: Hierarchy,
  boxes: [Reach],
  branches: [Reach],
  is_stale: [Bool],
  end: Int,
  slot: Int,
) -> Bool {
  if not holds_own(hierarchy, boxes, branches, slot) or is_stale.size != branches.size {
    return false
  }

  parent = hierarchy.nodes[slot].parent_slot
  is_held(hierarchy, branches, slot) or (0 <= parent < end and is_stale[parent])
}

// Recomputes the boxes of the branches that are in the runs, and of those that are above them.
pub simd fn merge_upward(
  hierarchy: Hierarchy,
  runs: [Run],
  boxes: [Reach],
  edit branches: [Reach],
) {
  spec count = hierarchy.nodes.size
  proved require boxes.size == count and branches.size == count
  proved require every run in runs { run.is_whole(hierarchy.nodes) }
  proved require every slot in 0..count {
    is_merged(hierarchy, boxes, branches, slot) or is_in_runs(runs, slot)
  }

  claim every slot in 0..count { is_merged(hierarchy, boxes, branches, slot) }

  var is_stale = List.filled(branches.size, false)
  for done, run in runs {
    invariant every slot in 0..count {
      will_be_merged(hierarchy, boxes, branches, is_stale, count, slot)
        or any i in done..runs.size { runs[i].start <= slot < runs[i].end }
    }

    merge_run(hierarchy, run, boxes, edit branches, edit is_stale)
  }

  var end = branches.size
  while is_stale[..end].find_last_where(stale => stale) is some(slot) {
    invariant every at in 0..count {
      will_be_merged(hierarchy, boxes, branches, is_stale, end, at)
    }

    decreases end

    branches[slot] = merge_children(hierarchy, slot, boxes, branches)
    parent = hierarchy.nodes[slot].parent_slot
    if parent != no_parent { is_stale[parent] = true }
    end = slot
  }
}

// Remakes the boxes of a run's branches, and notes the parents that those hang from as stale.
inline fn merge_run(
  hierarchy: Hierarchy,
  run: Run,
  boxes: [Reach],
  edit branches: [Reach],
  edit is_stale: [Bool],
) {
  spec count = hierarchy.nodes.size
  proved require boxes.size == count and branches.size == count and is_stale.size == count
  proved require run.is_whole(hierarchy.nodes)
  claim every slot in 0..count {
    if run.start <= slot < run.end
        or will_be_merged(hierarchy, boxes, old branches, old is_stale, count, slot) {
      will_be_merged(hierarchy, boxes, branches, is_stale, count, slot)
    }
  }

  for slot in run.start..run.end {
    invariant every at in run.start..slot { holds_own(hierarchy, boxes, branches, at) }

    branches[slot] = boxes[hierarchy.nodes[slot].object]
  }

  for slot in reverse run.start..run.end {
    invariant every at in run.start..run.end { holds_own(hierarchy, boxes, branches, at) }
    invariant every at in slot..run.end {
      will_be_merged(hierarchy, boxes, branches, is_stale, count, at)
    }

    invariant every at in 0..count {
      run.start <= at < run.end or identical(branches[at], (old branches)[at])
    }

    invariant every at in 0..count { is_stale[at] or not (old is_stale)[at] }

    parent = hierarchy.nodes[slot].parent_slot
    if parent >= run.start {
      branches[parent] = branches[parent].merged(branches[slot])
    } else if parent != no_parent {
      is_stale[parent] = true
    }
  }
}

// A stale box may have shrunk, so it's made again from all of its children's.
inline fn merge_children(
  hierarchy: Hierarchy,
  slot: Size,
  boxes: [Reach],
  branches: [Reach],
) -> Reach {
  proved require slot < hierarchy.nodes.size
    and boxes.size == hierarchy.nodes.size
    and branches.size == boxes.size
  claim result.holds(boxes[hierarchy.nodes[slot].object])
  claim every at, other in hierarchy.nodes {
    if other.parent_slot == slot { result.holds(branches[at]) }
  }

  node = hierarchy.nodes[slot]
  var merged = boxes[node.object], child: Int = slot + 1
  while child < node.end {
    invariant every at, other in hierarchy.nodes {
      if at < child and other.parent_slot == slot { merged.holds(branches[at]) }
    }

    decreases node.end - child

    merged = merged.merged(branches[child])
    child = hierarchy.nodes[child].end
  }

  merged
}
