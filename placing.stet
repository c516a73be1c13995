// Finds the branches that have moved, and recomputes them. `marks` has an entry for each slot,
// which is true if the branch that starts there has to be recomputed.

import masks
import ./bounds { Bounds, Reach }
import ./hierarchy { Hierarchy, no_parent }
import ./matrix { Matrix, attach, identity }

// A stretch of slots that holds one or more whole branches.
pub data Run { start: Size, end: Size }

// Most flags are usually 0, so they're read 64 at a time.
pub simd fn mark_moved(hierarchy: Hierarchy, moved: [u8], edit marks: [Bool]) {
  var first: Size = 0
  while first + 64 <= moved.size {
    var flags = masks.bitmask_x64(k => moved[first + k] != 0)
    while flags != 0 {
      marks[hierarchy.slots[first + masks.first_set_bit(flags)]] = true
      flags = masks.clear_first_set_bit(flags)
    }

    first += 64
  }

  for object in first..moved.size {
    if moved[object] != 0 { marks[hierarchy.slots[object]] = true }
  }
}

// Marks the objects that are new, or whose parent has changed.
pub fn mark_reattached(hierarchy: Hierarchy, old_parents: [i32], edit marks: [Bool]) {
  for object, parent in hierarchy.parents {
    if old_parents.get(object) != parent { marks[hierarchy.slots[object]] = true }
  }
}

// A game may number its objects in any order, so their entries are fetched this many slots early.
const prefetch_distance = 4

// Recomputes each marked branch, parents first, and returns the slots that those took up.
pub simd fn place_marked(
  hierarchy: Hierarchy,
  marks: [Bool],
  locals: [Matrix],
  local_boxes: [Bounds],
  edit worlds: [Matrix],
  edit boxes: [Reach],
) -> List<Run> {
  var runs = List<Run>(), slot: Size = 0
  while marks[slot..].find(true) is some(skipped) {
    slot += skipped
    start = slot

    // The run goes on through the branch, and through any marked one that comes straight after it.
    var end = start + 1
    while slot < end or (slot < marks.size and marks[slot]) {
      if hierarchy.nodes.get(slot + prefetch_distance) is some(later) {
        locals.prefetch(later.object)
        local_boxes.prefetch(later.object)
        worlds.prefetch(later.object)
        boxes.prefetch(later.object)
      }

      node = hierarchy.nodes[slot]
      parent = hierarchy.parents[node.object]
      above = if parent == no_parent { identity } else { worlds[parent] }
      world = attach(above, locals[node.object])
      worlds[node.object] = world
      boxes[node.object] = Reach.of(local_boxes[node.object], world)
      end = max(end, node.end)
      slot += 1
    }

    runs.push(Run { start, end: slot })
  }

  runs
}
