// Merges boxes upward, so that each branch has one that holds all of its objects' boxes. `boxes` is
// by object, and `branches` is by slot.

import ./bounds { Reach }
import ./hierarchy { Hierarchy, no_parent }
import ./placing { Run }

// Recomputes the boxes of the branches that are in the runs, and of those that are above them.
pub simd fn merge_upward(
  hierarchy: Hierarchy,
  runs: [Run],
  boxes: [Reach],
  edit branches: [Reach],
) {
  var is_stale = List.filled(branches.size, false)
  for run in runs {
    merge_run(hierarchy, run, boxes, edit branches, edit is_stale)
  }

  var end = branches.size
  while is_stale[..end].find_last_where(stale => stale) is some(slot) {
    branches[slot] = merge_children(hierarchy, slot, boxes, branches)
    parent = hierarchy.nodes[slot].parent_slot
    if parent != no_parent { is_stale[parent] = true }
    end = slot
  }
}

// Remakes the boxes of a run's branches, and notes the parents that those hang from as stale.
inline fn merge_run(
  hierarchy: Hierarchy,
  run: Run,
  boxes: [Reach],
  edit branches: [Reach],
  edit is_stale: [Bool],
) {
  for slot in run.start..run.end { branches[slot] = boxes[hierarchy.nodes[slot].object] }
  for slot in reverse run.start..run.end {
    parent = hierarchy.nodes[slot].parent_slot
    if parent >= run.start {
      branches[parent] = branches[parent].merged(branches[slot])
    } else if parent != no_parent {
      is_stale[parent] = true
    }
  }
}

// A stale box may have shrunk, so it's made again from all of its children's.
inline fn merge_children(
  hierarchy: Hierarchy,
  slot: Size,
  boxes: [Reach],
  branches: [Reach],
) -> Reach {
  node = hierarchy.nodes[slot]
  var merged = boxes[node.object], child: Int = slot + 1
  while child < node.end {
    merged = merged.merged(branches[child])
    child = hierarchy.nodes[child].end
  }

  merged
}
