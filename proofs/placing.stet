// What's true partway through finding the moved branches and recomputing them.

part of placing

// The marks are those from `before`, with one more for each flagged object up to `end`.
spec fn has_marked(layout: Layout, moved: [u8], before: [Bool], marks: [Bool], end: Int) -> Bool {
  marks.size == layout.ends.size
    and before.size == marks.size
    and moved.size == layout.slots.size
    and every object, slot in layout.slots {
      marks[slot] == (before[slot] or (object < end and moved[object] != 0))
    }
}

// The runs are right for the slots before `end`, and the later slots are marked if they need a run.
spec fn has_found(layout: Layout, before: [Bool], marks: [Bool], runs: [Run], end: Int) -> Bool {
  0 <= end <= marks.size
    and marks.size == layout.ends.size
    and before.size == marks.size
    and are_apart(runs, end)
    and every slot, is_marked in marks {
      if layout.has_object(slot) {
        (before[slot] or covers(runs, layout.above(slot)))
          == if slot < end { covers(runs, slot) } else { is_marked }
      }
    }
}

// The run is made of the runs of marked slots.
spec fn is_marked_run(layout: Layout, marks: [Bool], start: Int, end: Int) -> Bool {
  0 <= start < end <= marks.size and marks.size == layout.ends.size and every slot in start..end {
    layout.ends[slot] <= end
      and (marks[slot] or not layout.has_object(slot) or start <= layout.above(slot))
  }
}

// The objects that have to be recomputed, from the slots before `end`.
spec fn due_before(layout: Layout, runs: [Run], end: Int) -> [i32] {
  if end <= 0 { return [] }
  before = due_before(layout, runs, end - 1)
  if is_due(layout, runs, end - 1) { before + [layout.objects[end - 1]] } else { before }
}

// These are all the objects that are due, with room to read ahead.
spec fn are_due(layout: Layout, runs: [Run], objects: [i32]) -> Bool {
  due = due_before(layout, runs, layout.objects.size)
  objects.size == due.size + prefetch_distance and every i, object in due { objects[i] == object }
}

proof fn none_is_due(layout: Layout, runs: [Run], start: Int, end: Int) {
  require 0 <= start <= end, every slot in start..end { not is_due(layout, runs, slot) }
  claim due_before(layout, runs, end) == due_before(layout, runs, start)

  if start < end { none_is_due(layout, runs, start, end - 1) }
}

proof fn all_are_due(layout: Layout, runs: [Run], start: Int, end: Int) {
  require 0 <= start <= end,
    every slot in start..end { is_due(layout, runs, slot) },
    end <= layout.ends.size
  claim due_before(layout, runs, end)
    == due_before(layout, runs, start) + layout.objects[start..end]

  if start < end { all_are_due(layout, runs, start, end - 1) }
}

proof fn due_in_turn(layout: Layout, runs: [Run], slot: Int, end: Int) {
  require 0 <= slot < end, is_due(layout, runs, slot)
  claim due_before(layout, runs, end).get(due_before(layout, runs, slot).size)
    == layout.objects[slot]

  if slot + 1 < end { due_in_turn(layout, runs, slot, end - 1) }
}

proof fn counts_what_is_due(layout: Layout, runs: [Run], flags: [Bool], end: Int) {
  require 0 <= end <= layout.objects.size, flags == layout.slots.map(slot => covers(runs, slot))
  claim due_before(layout, runs, end).size
    == layout.objects[..end].count(object => 0 <= object < flags.size and flags[object])

  if end > 0 { counts_what_is_due(layout, runs, flags, end - 1) }
}

// The slot after the block of the batch before this one.
spec fn end_before(batches: [Batch], i: Int) -> Int {
  if 0 < i <= batches.size { (batches[i - 1].block + 1) * block_size } else { 0 }
}

spec fn has_lanes(layout: Layout, runs: [Run], batch: Batch, end: Int) -> Bool {
  first = batch.block * block_size
  0 <= first < end and first < layout.ends.size and every k in 0..block_size {
    has_bit(batch.lanes, k) == (first + k < end and is_due(layout, runs, first + k))
  }
}

// The batches have just the slots before `end` that are due, in order.
spec fn are_batches(layout: Layout, runs: [Run], batches: [Batch], end: Int) -> Bool {
  (every i, batch in batches {
    has_lanes(layout, runs, batch, end)
      and end_before(batches, i) <= batch.block * block_size
      and (i + 1 == batches.size or (batch.block + 1) * block_size <= end)
      and every slot in end_before(batches, i)..batch.block * block_size {
        not is_due(layout, runs, slot)
      }
  }) and every slot in end_before(batches, batches.size)..end { not is_due(layout, runs, slot) }
}

proof fn skips_to(layout: Layout, runs: [Run], batches: [Batch], start: Int, end: Int) {
  require are_batches(layout, runs, batches, start), 0 <= start <= end
  require every slot in start..end { not is_due(layout, runs, slot) }
  claim are_batches(layout, runs, batches, end)
  claim due_before(layout, runs, end) == due_before(layout, runs, start)
}

// The objects that are due before `end` have their matrices, and the others are as they were.
spec fn has_placed(
  layout: Layout,
  runs: [Run],
  locals: [Matrix],
  before: [Matrix],
  worlds: [Matrix],
  end: Int,
) -> Bool {
  before.size == layout.slots.size
    and worlds.size == before.size
    and every object, slot in layout.slots {
      if slot < end and covers(runs, slot) {
        is_placed(layout.parents, locals, worlds, object)
      } else {
        identical(worlds[object], before[object])
      }
    }
}

// The same, of their boxes.
spec fn has_boxed(
  layout: Layout,
  runs: [Run],
  local_boxes: [Bounds],
  worlds: [Matrix],
  before: Boxes,
  boxes: Boxes,
  end: Int,
) -> Bool {
  local_boxes.size == layout.slots.size
    and worlds.size == local_boxes.size
    and boxes.blocks.size == before.blocks.size
    and every slot, object in layout.objects {
      identical(
        boxes.at(slot),
        if slot < end and is_due(layout, runs, slot) {
          world_sides(local_boxes[object], worlds[object])
        } else {
          before.at(slot)
        },
      )
    }
}

// The lane has the matrix and the box of the object in that lane of the block.
spec fn is_set_aside(
  layout: Layout,
  local_boxes: [Bounds],
  worlds: [Matrix],
  aside: Aside,
  block: Int,
  k: Int,
) -> Bool {
  object = layout.objects.get(block * block_size + k) else hole
  0 <= k < block_size
    and 0 <= object < min(worlds.size, local_boxes.size)
    and identical(aside.worlds[k], worlds[object])
    and every axis in 0..3 {
      identical(aside.lows[axis][k], local_boxes[object].min[axis])
        and identical(aside.highs[axis][k], local_boxes[object].max[axis])
    }
}

proof fn one_more_matrix(
  layout: Layout,
  runs: [Run],
  locals: [Matrix],
  before: [Matrix],
  worlds: [Matrix],
  end: Int,
  slot: Int,
  after: [Matrix],
) {
  spec object = layout.objects.get(slot) else hole

  require has_placed(layout, runs, locals, before, worlds, end),
    0 <= end <= slot,
    is_due(layout, runs, slot)
  require every skipped in end..slot { not is_due(layout, runs, skipped) }
  require after.size == worlds.size, is_placed(layout.parents, locals, after, object)
  require every other, world in after { other == object or identical(world, worlds[other]) }

  claim has_placed(layout, runs, locals, before, after, slot + 1)
}
