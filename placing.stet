// Finds the branches that have moved, and recomputes them. `marks` has an entry for each slot,
// which is true if the branch that starts there has to be recomputed.

import masks
import ./blocks { Boxes, Run }
import ./bounds { Bounds, Reach }
import ./hierarchy { no_parent }
import ./layout { Layout, hole }
import ./matrix { Matrix, attach, identity }

// The object's world matrix is just what its parent's and its own transform give.
pub spec fn is_placed(parents: [i32], locals: [Matrix], worlds: [Matrix], object: Int) -> Bool {
  if not (0 <= object < parents.size and object < locals.size and object < worlds.size) {
    return false
  }

  parent = parents[object]
  if parent == no_parent {
    return identical(worlds[object], attach(identity, locals[object]))
  }

  0 <= parent < worlds.size and identical(worlds[object], attach(worlds[parent], locals[object]))
}

// Most flags are usually 0, so they're read 64 at a time.
pub simd fn mark_moved(slots: [i32], moved: [u8], edit marks: [Bool]) {
  require moved.size == slots.size

  var first: Size = 0
  while first + 64 <= moved.size {
    var flags = masks.bitmask_x64(k => moved[first + k] != 0)
    while flags != 0 {
      marks[slots[first + masks.first_set_bit(flags)]] = true
      flags = masks.clear_first_set_bit(flags)
    }

    first += 64
  }

  for object in first..moved.size {
    if moved[object] != 0 { marks[slots[object]] = true }
  }
}

// Marks the objects that are new, or whose parent has changed.
pub fn mark_reattached(layout: Layout, old_parents: [i32], edit marks: [Bool]) {
  for object, parent in layout.parents {
    if old_parents.get(object) != parent { marks[layout.slots[object]] = true }
  }
}

// Returns the runs of the marked branches, in order.
pub simd fn marked_runs(layout: Layout, take marks: List<Bool>) -> List<Run> {
  grafts = layout.grafts
  var runs = List<Run>(), end: Size = 0, next_graft: Size = 0
  while marks[end..].find(true) is some(skipped) {
    start = end + skipped
    end = layout.ends[start]
    while end < marks.size and marks[end] { end = layout.ends[end] }
    runs.push(Run { start, end })

    while grafts.get(next_graft) is some(graft) and graft.parent_slot < end {
      if graft.parent_slot >= start { marks[graft.slot] = true }
      next_graft += 1
    }
  }

  runs
}

// A game may number its objects in any order, so their entries are fetched this many slots early.
const prefetch_distance = 8

// Recomputes the objects in the runs, and returns how many there are.
pub simd fn place(
  layout: Layout,
  runs: [Run],
  locals: [Matrix],
  local_boxes: [Bounds],
  edit worlds: [Matrix],
  edit boxes: Boxes,
) -> Size {
  var slots = List<i32>()
  slots.reserve_exact(runs.sum(run => run.end - run.start))
  for run in runs {
    for slot in run.start..run.end {
      if layout.objects[slot] != hole { slots.push(i32(slot)) }
    }
  }

  for i, slot in slots {
    if slots.get(i + prefetch_distance) is some(later_slot) {
      later = layout.objects[later_slot]
      locals.prefetch(later)
      local_boxes.prefetch(later)
      worlds.prefetch(later)
    }

    object = layout.objects[slot]
    parent = layout.parents[object]
    above = if parent == no_parent { identity } else { worlds[parent] }
    world = attach(above, locals[object])
    worlds[object] = world
    boxes.set(slot, Reach.of(local_boxes[object], world))
  }

  slots.size
}
