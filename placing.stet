// Finds the branches that have moved, and recomputes them. `marks` has an entry for each slot,
// which is true if the branch that starts there has to be recomputed.

part proofs/placing

must not panic

import masks
import ./blocks { Block, Boxes, Run, block_size, box_in, covers }
import ./bounds { Bounds, Reach, is_box, world_sides }
import ./hierarchy { no_parent }
import ./layout { Layout, hole }
import ./matrix { Matrix, attach, identity }

// The object's world matrix is just what its parent's and its own transform give.
pub spec fn is_placed(parents: [i32], locals: [Matrix], worlds: [Matrix], object: Int) -> Bool {
  if not (0 <= object < parents.size and object < locals.size and object < worlds.size) {
    return false
  }

  parent = parents[object]
  if parent == no_parent {
    return identical(worlds[object], attach(identity, locals[object]))
  }

  0 <= parent < worlds.size and identical(worlds[object], attach(worlds[parent], locals[object]))
}

// The runs are among the first `count` slots, in order, and none is empty or overlaps another.
pub spec fn are_apart(runs: [Run], count: Int) -> Bool {
  every i, run in runs {
    run.start < run.end <= count and every j in 0..i { runs[j].end <= run.start }
  }
}

// The slot has an object that has to be recomputed.
pub spec fn is_due(layout: Layout, runs: [Run], slot: Int) -> Bool {
  layout.has_object(slot) and covers(runs, slot)
}

// Most flags are usually 0, so they're read 64 at a time.
pub simd fn mark_moved(layout: Layout, moved: [u8], edit marks: [Bool]) {
  require moved.size == layout.slots.size
  proved require marks.size == layout.ends.size
  claim every object, slot in layout.slots {
    marks[slot] == ((old marks)[slot] or moved[object] != 0)
  }

  slots = layout.slots
  var first: Size = 0
  while first + 64 <= moved.size {
    invariant first <= moved.size and has_marked(layout, moved, old marks, marks, first)

    var flags = masks.bitmask_x64(k => moved[first + k] != 0)
    spec var from = 0
    while flags != 0 {
      invariant 0 <= from <= 64 and has_marked(layout, moved, old marks, marks, first + from)
      invariant every k in 0..64 { has_bit(flags, k) == (k >= from and moved[first + k] != 0) }
      decreases flags

      lane = masks.first_set_bit(flags)
      prove every object in first + from..first + lane { moved[object] == 0 }

      marks[slots[first + lane]] = true
      flags = masks.clear_first_set_bit(flags)
      spec from = lane + 1
    }

    first += 64
  }

  for object in first..moved.size {
    invariant has_marked(layout, moved, old marks, marks, object)

    if moved[object] != 0 { marks[slots[object]] = true }
  }
}

// Marks the objects that are new, or whose parent has changed.
pub fn mark_reattached(layout: Layout, old_parents: [i32], edit marks: [Bool]) {
  proved require marks.size == layout.ends.size
  claim every object, slot in layout.slots {
    marks[slot] == ((old marks)[slot] or old_parents.get(object) != layout.parents[object])
  }

  for object, parent in layout.parents {
    invariant every other, slot in layout.slots {
      marks[slot]
        == ((old marks)[slot]
          or (other < object and old_parents.get(other) != layout.parents[other]))
    }

    if old_parents.get(object) != parent { marks[layout.slots[object]] = true }
  }
}

// Returns the runs of the marked branches, in order.
pub simd fn marked_runs(layout: Layout, take marks: List<Bool>) -> List<Run> {
  proved require marks.size == layout.ends.size
  claim are_apart(result, marks.size)
  claim every slot in layout.slots {
    covers(result, slot) == (marks[slot] or covers(result, layout.above(slot)))
  }

  var runs = List<Run>(), end: Size = 0, next_graft: Size = 0
  while marks[end..].find(true) is some(skipped) {
    invariant has_found(layout, old marks, marks, runs, end)
    invariant next_graft <= layout.grafts.size
      and every i, graft in layout.grafts { (i < next_graft) == (graft.parent_slot < end) }
    decreases marks.size - end

    run = marked_run(layout, marks, end + skipped)
    next_graft = mark_grafts(layout, run, next_graft, edit marks)
    runs.push(run)
    end = run.end
  }

  runs
}

// Returns the run of the marked branch at `start`, with those of any that come straight after it.
inline fn marked_run(layout: Layout, marks: [Bool], start: Size) -> Run {
  proved require start < marks.size and marks.size == layout.ends.size and marks[start]
  claim result.start == start and is_marked_run(layout, marks, start, result.end)

  var end: Size = layout.ends[start]
  while end < marks.size and marks[end] {
    decreases marks.size - end

    end = layout.ends[end]
  }

  Run { start, end }
}

// Marks the branches that are grafted onto the run. It starts looking at graft number `first`, and
// returns the number of the first graft whose parent is after the run.
inline fn mark_grafts(layout: Layout, run: Run, first: Size, edit marks: [Bool]) -> Size {
  proved require is_marked_run(layout, marks, run.start, run.end)
  proved require first <= layout.grafts.size
    and every i in 0..first { layout.grafts[i].parent_slot < run.start }
  claim result <= layout.grafts.size
    and every i, graft in layout.grafts { (i < result) == (graft.parent_slot < run.end) }
  claim every slot in run.end..marks.size {
    marks[slot] == ((old marks)[slot] or run.start <= layout.above(slot) < run.end)
  }

  var next = first
  while layout.grafts.get(next) is some(graft) and graft.parent_slot < run.end {
    invariant next <= layout.grafts.size and every i in 0..next {
      layout.grafts[i].parent_slot < run.end
        and (layout.grafts[i].parent_slot < run.start or marks[layout.grafts[i].slot])
    }

    invariant every slot, is_marked in marks {
      is_marked == (old marks)[slot] or (is_marked and run.start <= layout.above(slot) < run.end)
    }

    decreases layout.grafts.size - next

    if graft.parent_slot >= run.start { marks[graft.slot] = true }
    next += 1
  }

  next
}

// A game may number its objects in any order, so their entries are fetched this many slots early.
const prefetch_distance = 20

// Recomputes the objects in the runs, and returns how many there are. A child needs its parent's
// matrix, so those are done in turn, but the boxes are set aside and done a block at a time.
pub simd fn place(
  layout: Layout,
  runs: [Run],
  locals: [Matrix],
  local_boxes: [Bounds],
  edit worlds: [Matrix],
  edit boxes: Boxes,
) -> Size {
  require locals.size == layout.parents.size,
    local_boxes.size == locals.size,
    worlds.size == locals.size
  proved require are_apart(runs, layout.ends.size) and boxes.size() == layout.objects.size
  claim boxes.blocks.size == old boxes.blocks.size
  claim every object, slot in layout.slots {
    if covers(runs, slot) {
      is_placed(layout.parents, locals, worlds, object)
        and identical(boxes.at(slot), world_sides(local_boxes[object], worlds[object]))
    } else {
      identical(worlds[object], (old worlds)[object])
    }
  }

  claim every slot in 0..boxes.size() {
    is_due(layout, runs, slot) or identical(boxes.at(slot), (old boxes).at(slot))
  }

  claim result == layout.slots.map(slot => covers(runs, slot)).count(flag => flag)

  (batches, objects) = batches_of(layout, runs)
  var aside = Aside {}, done: Size = 0
  for i, batch in batches {
    invariant done == due_before(layout, runs, end_before(batches, i)).size
    invariant has_placed(layout, runs, locals, old worlds, worlds, end_before(batches, i))
    invariant has_boxed(layout, runs, local_boxes, worlds, old boxes, boxes, end_before(batches, i))

    spec first = batch.block * block_size
    proof none_is_due(layout, runs, end_before(batches, i), first)
    boxes.blocks.prefetch(batch.block)
    done = place_batch(
      layout,
      proof_only(runs),
      batch,
      objects,
      done,
      locals,
      local_boxes,
      proof_only(old worlds),
      edit worlds,
      edit aside,
    )

    box_batch(layout, batch, local_boxes, worlds, aside, edit boxes)
  }

  spec flags = layout.slots.map(slot => covers(runs, slot))
  proof {
    none_is_due(layout, runs, end_before(batches, batches.size), layout.objects.size)
    counts_what_is_due(layout, runs, flags, layout.objects.size)
    layout.counts_either_way(flags, flags.size)
  }

  done
}

// By lane, the world matrices of a batch's objects, and the corners of their own boxes.
data Aside {
  worlds: [Matrix; block_size] = [identity; block_size],
  lows: [[F32; block_size]; 3] = [[0.0; block_size]; 3],
  highs: [[F32; block_size]; 3] = [[0.0; block_size]; 3],
}

// Recomputes the matrices of a batch, whose objects start at `from` in `objects`. Returns where
// they end.
inline fn place_batch(
  layout: Layout,
  _runs: ProofOnly<List<Run>>,
  batch: Batch,
  objects: [i32],
  from: Size,
  locals: [Matrix],
  local_boxes: [Bounds],
  _before: ProofOnly<List<Matrix>>,
  edit worlds: [Matrix],
  edit aside: Aside,
) -> Size {
  spec first = batch.block * block_size
  proved require locals.size == worlds.size and local_boxes.size == worlds.size
  proved require has_lanes(layout, _runs, batch, layout.objects.size)
    and are_due(layout, _runs, objects)
  proved require from == due_before(layout, _runs, first).size
    and has_placed(layout, _runs, locals, _before, worlds, first)
  claim result == due_before(layout, _runs, first + block_size).size
  claim has_placed(layout, _runs, locals, _before, worlds, first + block_size)
  claim every object, slot in layout.slots {
    if slot < first { identical(worlds[object], (old worlds)[object]) }
  }

  claim every k in 0..block_size {
    if has_bit(batch.lanes, k) {
      is_set_aside(layout, local_boxes, worlds, aside, batch.block, k)
    }
  }

  parents = layout.parents
  var mask = u64(batch.lanes), done = from
  spec var next = 0
  while mask != 0 {
    invariant 0 <= next <= block_size
      and every k in 0..64 { has_bit(mask, k) == (k >= next and has_bit(batch.lanes, k)) }
    invariant done == due_before(layout, _runs, first + next).size
    invariant has_placed(layout, _runs, locals, _before, worlds, first + next)

    invariant every k in 0..next {
      if has_bit(batch.lanes, k) {
        is_set_aside(layout, local_boxes, worlds, aside, batch.block, k)
      }
    }

    decreases mask

    lane = masks.first_set_bit(mask)
    prove next <= lane < block_size and is_due(layout, _runs, first + lane)
    prove every slot in first + next..first + lane { not is_due(layout, _runs, slot) } by {
      prove not has_bit(mask, slot - first)
    }

    proof {
      none_is_due(layout, _runs, first + next, first + lane)
      due_in_turn(layout, _runs, first + lane, layout.objects.size)
    }

    mask = masks.clear_first_set_bit(mask)
    later = objects[done + prefetch_distance]
    locals.prefetch(later)
    local_boxes.prefetch(later)
    worlds.prefetch(later)
    parents.prefetch(later)

    object = objects[done]
    prove object == layout.objects[first + lane]
    done += 1
    spec earlier = worlds
    place_one(parents, object, locals, local_boxes, lane, edit worlds, edit aside)
    proof one_more_matrix(
      layout,
      _runs,
      locals,
      _before,
      earlier,
      first + next,
      first + lane,
      worlds,
    )
    spec next = lane + 1
  }

  proof none_is_due(layout, _runs, first + next, first + block_size)
  done
}

inline fn place_one(
  parents: [i32],
  object: i32,
  locals: [Matrix],
  local_boxes: [Bounds],
  lane: Size,
  edit worlds: [Matrix],
  edit aside: Aside,
) {
  proved require parents.size == worlds.size
    and locals.size == worlds.size
    and local_boxes.size == worlds.size
  proved require lane < block_size
    and 0 <= object < worlds.size
    and no_parent <= parents[object] < worlds.size
    and parents[object] != object
  claim is_placed(parents, locals, worlds, object)
  claim every other, world in worlds { other == object or identical(world, (old worlds)[other]) }
  claim every k in 0..block_size {
    identical(aside.worlds[k], if k == lane { worlds[object] } else { (old aside).worlds[k] })
  }

  claim every axis in 0..3 {
    every k in 0..block_size {
      identical(
        aside.lows[axis][k],
        if k == lane { local_boxes[object].min[axis] } else { (old aside).lows[axis][k] },
      )
        and identical(
          aside.highs[axis][k],
          if k == lane { local_boxes[object].max[axis] } else { (old aside).highs[axis][k] },
        )
    }
  }

  parent = parents[object]
  above = if parent == no_parent { identity } else { worlds[parent] }
  world = attach(above, locals[object])
  worlds[object] = world
  aside.worlds[lane] = world
  for axis in 0..3 {
    (aside.lows[axis][lane], aside.highs[axis][lane]) =
      (local_boxes[object].min[axis], local_boxes[object].max[axis])
  }
}

// Recomputes the world boxes of a batch, whose matrices are done.
inline fn box_batch(
  layout: Layout,
  batch: Batch,
  local_boxes: [Bounds],
  worlds: [Matrix],
  aside: Aside,
  edit boxes: Boxes,
) {
  spec first = batch.block * block_size
  proved require 0 <= batch.block < boxes.blocks.size
  proved require every k in 0..block_size {
    if has_bit(batch.lanes, k) {
      is_set_aside(layout, local_boxes, worlds, aside, batch.block, k)
    }
  }

  claim boxes.blocks.size == old boxes.blocks.size
  claim every slot, object in layout.objects {
    is_chosen = first <= slot < first + block_size and has_bit(batch.lanes, slot - first)
    identical(
      boxes.at(slot),
      if is_chosen {
        world_sides(local_boxes[object], worlds[object])
      } else {
        (old boxes).at(slot)
      },
    )
  }

  // A whole block's boxes take about as long as two that are done singly.
  if batch.lanes.count_ones() > 1 {
    block = Block.of(aside.lows, aside.highs, aside.worlds)
    prove every k in 0..block_size { is_box(block.at(k)) } by {
      bounds.world_sides_make_a_box(box_in(aside.lows, aside.highs, k), aside.worlds[k])
    }

    prove every k in 0..block_size {
      if has_bit(batch.lanes, k) {
        identical(box_in(aside.lows, aside.highs, k), local_boxes[layout.objects[first + k]])
      }
    }

    boxes.set_lanes(batch.block, batch.lanes, block)
  } else if batch.lanes != 0 {
    slot = Int(batch.block) * block_size + batch.lanes.trailing_zeros()
    object = layout.objects[slot]
    boxes.set(slot, Reach.of(local_boxes[object], worlds[object]))
  }
}

// Some of the slots of a block, with a bit for each.
data Batch { block: i32, lanes: u16 }

// Returns the runs' slots that have objects, and those objects, with room to read ahead.
simd fn batches_of(layout: Layout, runs: [Run]) -> (List<Batch>, List<i32>) {
  proved require are_apart(runs, layout.ends.size)
  claim are_batches(layout, runs, result.0, layout.objects.size) and are_due(layout, runs, result.1)

  var batches = List<Batch>(), objects = List<i32>()
  objects.reserve_exact(slots_in(runs) + block_size)
  batches.reserve(runs.size * 4)
  spec var reached = 0
  for i, run in runs {
    invariant reached == if i == 0 { 0 } else { runs[i - 1].end }
    invariant are_batches(layout, runs, batches, reached)
      and objects == due_before(layout, runs, reached)

    proof skips_to(layout, runs, batches, reached, run.start)
    spec reached = run.start
    for block in run.start / block_size..run.end.ceil_div(block_size) {
      invariant reached == min(max(run.start, block * block_size), run.end)
      invariant are_batches(layout, runs, batches, reached)
        and objects == due_before(layout, runs, reached)

      first = block * block_size
      (start, end) = (max(run.start, first), min(run.end, first + block_size))
      lanes = add_objects(layout, proof_only(runs), first, start, end, edit objects)
      add_lanes(
        proof_only(layout),
        proof_only(runs),
        Batch { block: i32(block), lanes },
        proof_only(start),
        proof_only(end),
        edit batches,
      )
      spec reached = end
    }
  }

  proof skips_to(layout, runs, batches, reached, layout.objects.size)
  objects.grow_by(prefetch_distance, 0)
  (batches, objects)
}

inline fn slots_in(runs: [Run]) -> Size {
  proved require are_apart(runs, 1 << 31)
  claim result <= 1 << 31

  var count: Size = 0
  for i, run in runs {
    invariant count <= if i == 0 { 0 } else { runs[i - 1].end }

    count += run.end - run.start
  }

  count
}

// Adds the objects from `start` to `end`, in the block that begins at `first`, and returns their
// lanes.
inline fn add_objects(
  layout: Layout,
  _runs: ProofOnly<List<Run>>,
  first: Size,
  start: Size,
  end: Size,
  edit objects: List<i32>,
) -> u16 {
  proved require first <= start < end <= first + block_size
    and first + block_size <= layout.objects.size
    and end <= layout.ends.size
  proved require objects == due_before(layout, _runs, start)
    and every slot in start..end { covers(_runs, slot) }
  claim objects == due_before(layout, _runs, end)
  claim every k in 0..block_size {
    has_bit(result, k) == (start <= first + k < end and is_due(layout, _runs, first + k))
  }

  in_run = lanes_between(start - first, end - first)
  row = layout.objects[first..][..block_size]
  lanes = in_run & masks.bitmask_x16(k => row[k] != hole)

  if lanes == in_run {
    proof all_are_due(layout, _runs, start, end)
    objects.extend(layout.objects[start..end])
  } else {
    for object in layout.objects[start..end] {
      if object != hole { objects.push(object) }
    }
  }

  lanes
}

inline fn lanes_between(start: Size, end: Size) -> u16 {
  require start <= end <= block_size
  claim every k in 0..block_size { has_bit(result, k) == (start <= k < end) }

  u16((u32(1) << end) - (u32(1) << start))
}

// Adds a batch, or joins it to the last one if they're in the same block.
inline fn add_lanes(
  _layout: ProofOnly<Layout>,
  _runs: ProofOnly<List<Run>>,
  batch: Batch,
  _start: ProofOnly<Int>,
  _end: ProofOnly<Int>,
  edit batches: List<Batch>,
) {
  spec first = batch.block * block_size
  proved require 0 <= first <= _start < _end <= min(first + block_size, _layout.ends.size)
    and are_batches(_layout, _runs, batches, _start)
  proved require every k in 0..block_size {
    has_bit(batch.lanes, k) == (_start <= first + k < _end and is_due(_layout, _runs, first + k))
  }

  claim are_batches(_layout, _runs, batches, _end)

  if edit batches.last() is some(last) and last.block == batch.block {
    last.lanes |= batch.lanes
  } else {
    batches.push(batch)
  }
}
