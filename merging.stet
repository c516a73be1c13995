// Merges boxes upward, so that each branch has one that holds all of its objects' boxes. `boxes` is
// by object, and `branches` is by slot.

import ./bounds { Reach }
import ./hierarchy { Node, no_parent }
import ./placing { Run }

// Recomputes the boxes of the branches that are in the runs, and of those that are above them.
pub simd fn merge_upward(nodes: [Node], runs: [Run], boxes: [Reach], edit branches: [Reach]) {
  var is_stale = List.filled(nodes.size, false), stale = List<i32>()
  for run in runs {
    for slot in run.start..run.end { branches[slot] = boxes[nodes[slot].object] }
    for slot in reverse run.start..run.end {
      parent = nodes[slot].parent_slot
      if parent >= run.start {
        branches[parent] = branches[parent].merged(branches[slot])
      } else {
        list_ancestors(nodes, parent, edit is_stale, edit stale)
      }
    }
  }

  // A box above a run may have shrunk, so it's made again from all of its children's.
  for slot in reverse stale {
    var merged = boxes[nodes[slot].object], child = slot + 1
    while child < nodes[slot].end {
      merged = merged.merged(branches[child])
      child = nodes[child].end
    }

    branches[slot] = merged
  }
}

// Adds `lowest` and the slots above it to `stale`, which stays parents first and has none twice.
inline fn list_ancestors(nodes: [Node], lowest: i32, edit is_stale: [Bool], edit stale: List<i32>) {
  first_new = stale.size
  var slot = lowest
  while slot != no_parent and not is_stale[slot] {
    is_stale[slot] = true
    stale.push(slot)
    slot = nodes[slot].parent_slot
  }

  stale[first_new..].reverse()
}
