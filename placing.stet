// Finds the branches that have moved, and recomputes them. `marks` has an entry for each slot,
// which is true if the branch that starts there has to be recomputed.

import masks
import ./blocks { Block, Boxes, Run, block_size }
import ./bounds { Bounds, Reach }
import ./hierarchy { no_parent }
import ./layout { Layout, hole }
import ./matrix { Matrix, attach, identity }

// The object's world matrix is just what its parent's and its own transform give.
pub spec fn is_placed(parents: [i32], locals: [Matrix], worlds: [Matrix], object: Int) -> Bool {
  if not (0 <= object < parents.size and object < locals.size and object < worlds.size) {
    return false
  }

  parent = parents[object]
  if parent == no_parent {
    return identical(worlds[object], attach(identity, locals[object]))
  }

  0 <= parent < worlds.size and identical(worlds[object], attach(worlds[parent], locals[object]))
}

// Most flags are usually 0, so they're read 64 at a time.
pub simd fn mark_moved(slots: [i32], moved: [u8], edit marks: [Bool]) {
  require moved.size == slots.size

  var first: Size = 0
  while first + 64 <= moved.size {
    var flags = masks.bitmask_x64(k => moved[first + k] != 0)
    while flags != 0 {
      marks[slots[first + masks.first_set_bit(flags)]] = true
      flags = masks.clear_first_set_bit(flags)
    }

    first += 64
  }

  for object in first..moved.size {
    if moved[object] != 0 { marks[slots[object]] = true }
  }
}

// Marks the objects that are new, or whose parent has changed.
pub fn mark_reattached(layout: Layout, old_parents: [i32], edit marks: [Bool]) {
  for object, parent in layout.parents {
    if old_parents.get(object) != parent { marks[layout.slots[object]] = true }
  }
}

// Returns the runs of the marked branches, in order.
pub simd fn marked_runs(layout: Layout, take marks: List<Bool>) -> List<Run> {
  grafts = layout.grafts
  var runs = List<Run>(), end: Size = 0, next_graft: Size = 0
  while marks[end..].find(true) is some(skipped) {
    start = end + skipped
    end = layout.ends[start]
    while end < marks.size and marks[end] { end = layout.ends[end] }
    runs.push(Run { start, end })

    while grafts.get(next_graft) is some(graft) and graft.parent_slot < end {
      if graft.parent_slot >= start { marks[graft.slot] = true }
      next_graft += 1
    }
  }

  runs
}

// A game may number its objects in any order, so their entries are fetched this many slots early.
const prefetch_distance = 20

// Recomputes the objects in the runs, and returns how many there are. A child needs its parent's
// matrix, so those are done in turn, but the boxes are set aside and done a block at a time.
pub simd fn place(
  layout: Layout,
  runs: [Run],
  locals: [Matrix],
  local_boxes: [Bounds],
  edit worlds: [Matrix],
  edit boxes: Boxes,
) -> Size {
  require locals.size == layout.parents.size,
    local_boxes.size == locals.size,
    worlds.size == locals.size

  parents = layout.parents
  (batches, objects) = batches_of(layout, runs)
  var placed = [identity; block_size]
  var lows = [[F32(0); 16]; 3]
  var highs = [[F32(0); 16]; 3]
  var done: Size = 0
  for batch in batches {
    boxes.blocks.prefetch(batch.block)
    var mask = u64(batch.lanes)
    while mask != 0 {
      lane = masks.first_set_bit(mask)
      mask = masks.clear_first_set_bit(mask)

      later = objects[done + prefetch_distance]
      locals.prefetch(later)
      local_boxes.prefetch(later)
      worlds.prefetch(later)
      parents.prefetch(later)

      object = objects[done]
      done += 1
      parent = parents[object]
      above = if parent == no_parent { identity } else { worlds[parent] }
      world = attach(above, locals[object])
      worlds[object] = world
      placed[lane] = world
      for axis in 0..3 {
        (lows[axis][lane], highs[axis][lane]) =
          (local_boxes[object].min[axis], local_boxes[object].max[axis])
      }
    }

    // A whole block's boxes take about as long as two that are done singly.
    if batch.lanes.count_ones() > 1 {
      boxes.set_lanes(batch.block, batch.lanes, Block.of(lows, highs, placed))
    } else if batch.lanes != 0 {
      (lane, object) = (batch.lanes.trailing_zeros(), objects[done - 1])
      boxes.set(Int(batch.block) * block_size + lane, Reach.of(local_boxes[object], worlds[object]))
    }
  }

  done
}

// Some of the slots of a block, with a bit for each.
data Batch { block: i32, lanes: u16 }

// Returns the runs' slots that have objects, and those objects, with room to read ahead.
simd fn batches_of(layout: Layout, runs: [Run]) -> (List<Batch>, List<i32>) {
  var batches = List<Batch>(), objects = List<i32>()
  objects.reserve_exact(runs.sum(run => run.end - run.start) + block_size)
  batches.reserve(runs.size * 4)
  for run in runs {
    for block in run.start / block_size..run.end.ceil_div(block_size) {
      first = block * block_size
      (start, end) = (max(run.start, first), min(run.end, first + block_size))
      in_run = u16((1 << (end - first)) - (1 << (start - first)))
      row = layout.objects[first..][..block_size]
      lanes = in_run & masks.bitmask_x16(k => row[k] != hole)
      if lanes == in_run {
        objects.extend(layout.objects[start..end])
      } else {
        for object in layout.objects[start..end] {
          if object != hole { objects.push(object) }
        }
      }

      if edit batches.last() is some(last) and last.block == block {
        last.lanes |= lanes
      } else {
        batches.push(Batch { block: i32(block), lanes })
      }
    }
  }

  objects.grow_by(prefetch_distance, 0)
  (batches, objects)
}
