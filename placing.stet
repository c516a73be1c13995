// Finds the branches that have moved, and recomputes them. `marks` has an entry for each slot,
// which is true if the branch that starts there has to be recomputed.

part proofs/placing

import masks
import ./bounds { Bounds, Reach }
import ./hierarchy { Hierarchy, Node, no_parent }
import ./matrix { Matrix, attach, identity }

// A stretch of slots that holds one or more whole branches.
pub data Run { start: Size, end: Size }

// The object's world matrix is just what its parent's and its own transform give.
pub spec fn is_placed(parents: [i32], locals: [Matrix], worlds: [Matrix], object: Int) -> Bool {
  if not (0 <= object < parents.size and object < locals.size and object < worlds.size) {
    return false
  }

  parent = parents[object]
  if parent == no_parent {
    return identical(worlds[object], attach(identity, locals[object]))
  }

  0 <= parent < worlds.size and identical(worlds[object], attach(worlds[parent], locals[object]))
}

// The object's world box is just what its own box and its world matrix give.
pub spec fn is_boxed(local_boxes: [Bounds], worlds: [Matrix], boxes: [Reach], object: Int) -> Bool {
  0 <= object < local_boxes.size
    and object < worlds.size
    and object < boxes.size
    and identical(boxes[object], Reach.of(local_boxes[object], worlds[object]))
}

// Each branch that starts in the run ends in it.
pub spec fn Run.is_whole(self, nodes: [Node]) -> Bool {
  @start <= @end <= nodes.size and every slot in @start..@end { nodes[slot].end <= @end }
}

pub spec fn is_in_runs(runs: [Run], slot: Int) -> Bool {
  any run in runs { run.start <= slot < run.end }
}

// Most flags are usually 0, so they're read 64 at a time.
pub simd fn mark_moved(hierarchy: Hierarchy, moved: [u8], edit marks: [Bool]) {
  proved require moved.size == hierarchy.slots.size and marks.size == moved.size
  claim has_marked(hierarchy.slots, moved, old marks, marks, moved.size)

  var first: Size = 0
  while first + 64 <= moved.size {
    invariant first <= moved.size and has_marked(hierarchy.slots, moved, old marks, marks, first)

    var flags = masks.bitmask_x64(k => moved[first + k] != 0)
    spec var from = 0
    while flags != 0 {
      invariant 0 <= from <= 64
      invariant every k in 0..64 { has_bit(flags, k) == (k >= from and moved[first + k] != 0) }
      invariant has_marked(hierarchy.slots, moved, old marks, marks, first + from)
      decreases 64 - from

      spec from = masks.first_set_bit(flags) + 1
      marks[hierarchy.slots[first + masks.first_set_bit(flags)]] = true
      flags = masks.clear_first_set_bit(flags)
    }

    first += 64
  }

  for object in first..moved.size {
    if moved[object] != 0 { marks[hierarchy.slots[object]] = true }
  }
}

// Of the objects before `end`, the flagged ones have been marked. Nothing else has changed.
pub spec fn has_marked(slots: [i32], moved: [u8], before: [Bool], marks: [Bool], end: Int) -> Bool {
  marks.size == before.size and moved.size == slots.size and every object, slot in slots {
    0 <= slot < marks.size
      and marks[slot] == (before[slot] or (object < end and moved[object] != 0))
  }
}

// Marks the objects that are new, or whose parent has changed.
pub fn mark_reattached(hierarchy: Hierarchy, old_parents: [i32], edit marks: [Bool]) {
  proved require marks.size == hierarchy.slots.size
  claim every object, parent in hierarchy.parents {
    if old_parents.get(object) != parent { marks[hierarchy.slots[object]] }
  }

  for object, parent in hierarchy.parents {
    if old_parents.get(object) != parent { marks[hierarchy.slots[object]] = true }
  }
}

// A game may number its objects in any order, so their entries are fetched this many slots early.
const prefetch_distance = 4

// Recomputes each marked branch, parents first, and returns the slots that those took up.
pub simd fn place_marked(
  hierarchy: Hierarchy,
  marks: [Bool],
  locals: [Matrix],
  local_boxes: [Bounds],
  edit worlds: [Matrix],
  edit boxes: [Reach],
) -> List<Run> {
  spec count = hierarchy.nodes.size
  proved require marks.size == count and locals.size == count and local_boxes.size == count
  proved require worlds.size == count and boxes.size == count
  claim every object, slot in hierarchy.slots {
    if marks[slot] or is_placed(hierarchy.parents, locals, old worlds, object) {
      is_placed(hierarchy.parents, locals, worlds, object)
    }
  }

  claim every object, slot in hierarchy.slots {
    if marks[slot] or is_boxed(local_boxes, old worlds, old boxes, object) {
      is_boxed(local_boxes, worlds, boxes, object)
    }
  }

  claim every run in result { run.is_whole(hierarchy.nodes) }
  claim 0 <= result.sum(run => run.end - run.start) <= count
  claim every object, slot in hierarchy.slots {
    identical(boxes[object], (old boxes)[object]) or is_in_runs(result, slot)
  }

  var runs = List<Run>(), slot: Size = 0
  while marks[slot..].find(true) is some(skipped) {
    invariant slot <= count and has_placed(hierarchy, marks, locals, old worlds, worlds, slot, slot)
    invariant has_boxed(hierarchy, marks, local_boxes, old worlds, old boxes, worlds, boxes, slot)
    invariant every run in runs { run.is_whole(hierarchy.nodes) }
    invariant 0 <= runs.sum(run => run.end - run.start) <= slot
    invariant every object, at in hierarchy.slots {
      identical(boxes[object], (old boxes)[object]) or is_in_runs(runs, at)
    }

    decreases count - slot

    slot += skipped
    start = slot

    // The run goes on through the branch, and through any marked one that comes straight after it.
    var end = start + 1
    while slot < end or (slot < marks.size and marks[slot]) {
      invariant start <= slot <= end <= count and start < end
      invariant has_placed(hierarchy, marks, locals, old worlds, worlds, slot, end)
      invariant has_boxed(hierarchy, marks, local_boxes, old worlds, old boxes, worlds, boxes, slot)
      invariant every at in start..slot { hierarchy.nodes[at].end <= end }
      invariant every object, at in hierarchy.slots {
        identical(boxes[object], (old boxes)[object]) or start <= at < slot or is_in_runs(runs, at)
      }

      decreases count - slot

      if hierarchy.nodes.get(slot + prefetch_distance) is some(later) {
        locals.prefetch(later.object)
        local_boxes.prefetch(later.object)
        worlds.prefetch(later.object)
        boxes.prefetch(later.object)
      }

      node = hierarchy.nodes[slot]
      parent = hierarchy.parents[node.object]
      above = if parent == no_parent { identity } else { worlds[parent] }
      world = attach(above, locals[node.object])
      worlds[node.object] = world
      boxes[node.object] = Reach.of(local_boxes[node.object], world)
      end = max(end, node.end)
      slot += 1
    }

    runs.push(Run { start, end: slot })
  }

  runs
}
