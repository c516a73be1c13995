// Tidies the layout, so that objects which are near one another in the world have nearby slots.

part of layout

import ./merging { bundle_size, largest_group, smallest_group }
import ./tiling

// Leaves no holes or grafts, and puts siblings in the order of where their boxes are. What's in the
// `moving` runs is likely to move again, and is kept apart from the rest. Returns the slot that
// each slot's object came from.
pub fn Layout.tidy(edit self, boxes: Boxes, moving: [Run]) -> List<i32> {
  proved require @ends.size <= boxes.size()
  claim @parents == old @parents and @comes_from(old self, result)

  var sizes = @branch_sizes()
  (sources, starts) = @sources_for(@tidy_order(sizes, boxes, moving), edit sizes)
  @renumber(sources, sizes, starts)
  var padded = sources
  lists.resize(edit padded, @objects.size, -1)
  padded
}

// Moves each slot's object in from its source. `ends` and `_starts` are by the old slot.
fn Layout.renumber(edit self, sources: [i32], ends: [i32], _starts: ProofOnly<List<Int>>) {
  proved require @is_arranged(sources, _starts, ends)
  claim @parents == old @parents and @ends.size == sources.size
  claim every slot, source in sources { @objects[slot] == (old @objects)[source] }

  @ends.truncate(sources.size)
  for slot, source in sources {
    invariant every i in 0..slot { @ends[i] == ends[sources[i]] }
    invariant every object, was in old @slots {
      if _starts[was] < slot { @slots[object] == _starts[was] }
    }

    (@slots[@objects[source]], @ends[slot]) = (i32(slot), ends[source])
  }

  @objects.truncate(sources.size.round_up(block_size))
  @objects.fill(hole)
  for object, slot in @slots {
    invariant every i in sources.size..@objects.size { @objects[i] == hole }
    invariant every i, source in sources {
      if (old @objects)[source] < object { @objects[i] == (old @objects)[source] }
    }

    @objects[slot] = i32(object)
  }

  @grafts.clear()
  @detours = 0
  proof renumbering_is_sound(old self, sources, _starts, ends, @slots, @objects, @ends)
}

inline fn Layout.parent_slot(self, slot: Size) -> i32? {
  proved require @has_object(slot)
  claim (result else -1) == @above(slot) and @above(slot) < slot
  claim if result is some(above) { @has_object(above) }

  @slots.get(@parents[@objects[slot]])
}

// By slot, how many objects the branch has.
fn Layout.branch_sizes(self) -> List<i32> {
  claim @are_sizes(result)

  var sizes = List.filled(@ends.size, i32(0))
  spec var counted: [i32] = sizes
  proof {
    @counts_its_slots()
    @nothing_is_under(counted, @ends.size)
  }

  for slot in reverse 0..@ends.size {
    invariant every i, size in sizes {
      size >= 0 and counted[i] == if i >= slot { size } else { 0 }
    }

    invariant every i, size in sizes {
      size == if @has_object(i) { Int(i >= slot) + @under(counted, i, @ends.size) } else { 0 }
    }

    invariant sizes[..slot].sum() + @under(counted, -1, @ends.size)
      == @objects[slot..@ends.size].count(object => object != hole)

    if @objects[slot] == hole { continue }
    proof {
      @under_has_each(counted, -1, @ends.size)
      sum_has_each(sizes[..slot])
    }

    prove sizes[..slot].sum() + sizes[slot] < max_objects
    spec before = sizes
    sizes[slot] += 1
    if @parent_slot(slot) is some(parent) { sizes[parent] += sizes[slot] }
    prove sizes[..slot].sum()
      == before[..slot].sum() + if @above(slot) >= 0 { Int(sizes[slot]) } else { 0 }
    proof @under_changes(counted, slot, sizes[slot], @ends.size)
    spec counted = counted.with_item_at(slot, sizes[slot])
  }

  prove counted == sizes
  sizes
}

// Returns the slots that have objects, with parents first, and siblings in the order that they
// should have.
fn Layout.tidy_order(self, sizes: [i32], boxes: Boxes, moving: [Run]) -> List<i32> {
  proved require @are_sizes(sizes) and @ends.size <= boxes.size()
  claim @is_order(result) and result.size == @parents.size and every slot in 0..@ends.size {
    if @has_object(slot) { result.has(slot) }
  }

  var order = List<i32>()
  order.reserve_exact(@parents.size)
  kinds = @sort_tops(sizes, boxes, moving, edit order)

  // These have large parents, if they have any, so they can go in any order.
  add_tiled(kinds, boxes, edit order)

  for slot, size in sizes {
    invariant @is_order(order)
    invariant every other in 0..@ends.size {
      order.has(other) == (@has_object(other) and (other < slot or @is_top(sizes, other)))
    }

    if size != 0 and @is_inside_a_group(slot, sizes) { order.push(i32(slot)) }
  }

  proof @order_has_every_object(order)
  order
}

// Goes through the branches that are in no group. Adds those that are large or have no box to
// `order`. Returns those that will be bundled, and those that will be groups: first still, and then
// moving.
fn Layout.sort_tops(
  self,
  sizes: [i32],
  boxes: Boxes,
  moving: [Run],
  edit order: List<i32>,
) -> List<List<i32>> {
  proved require @are_sizes(sizes) and @ends.size <= boxes.size() and order.is_empty()
  claim @is_order(order) and every slot, size in sizes {
    if size > largest_group { order.has(slot) }
  }

  claim result.size == 4 and every slots in result { are_tileable(slots, boxes, @ends.size) }
  claim every slot: i32 {
    order.count_of(slot) + count_in(result, slot) == Int(@is_top(sizes, slot))
  }

  var kinds = List.filled(4, List<i32>()), next_run: Size = 0
  for slot, size in sizes {
    invariant every other in 0..slot {
      if sizes[other] > largest_group { order.has(other) }
    }

    invariant kinds.size == 4 and every slots in kinds { are_tileable(slots, boxes, slot) }
    invariant every other: i32 {
      order.count_of(other) + count_in(kinds, other) == Int(other < slot and @is_top(sizes, other))
    }

    proof @parents_are_larger(sizes, slot)
    if size == 0 or @is_inside_a_group(slot, sizes) { continue }
    if size > largest_group or boxes.are_empty_in(@run_at(slot)) {
      order.push(i32(slot))
    } else {
      while moving.get(next_run) is some(run) and run.end <= slot {
        decreases moving.size - next_run

        next_run += 1
      }

      is_moving = moving.get(next_run) is some(run) and run.start <= slot
      kinds[2 * Int(is_moving) + Int(size >= smallest_group)].push(i32(slot))
    }
  }

  kinds
}

// Adds each kind of branch to the order in turn, arranged by where they are.
fn add_tiled(take kinds: List<List<i32>>, boxes: Boxes, edit order: List<i32>) {
  proved require kinds.size == 4
    and every slots in kinds { are_tileable(slots, boxes, max_objects) }
  claim (old order).is_prefix_of(order)
  claim every slot: i32 {
    order.count_of(slot) == (old order).count_of(slot) + count_in(kinds, slot)
  }

  for kind, slots in take kinds {
    var tiled = slots
    tiling.arrange(edit tiled, boxes, if kind % 2 == 0 { bundle_size } else { 4 })

    order.append(tiled)
  }
}

inline fn Layout.is_inside_a_group(self, slot: Size, sizes: [i32]) -> Bool {
  proved require @has_object(slot) and sizes.size == @ends.size
  claim result == not @is_top(sizes, slot)

  @parent_slot(slot) is some(parent) and sizes[parent] <= largest_group
}

// Gives each branch a run inside its parent's, in turn, and returns the old slot for each new one.
// A branch's entry in `sizes` then becomes where its next child goes, and finally where it ends.
// The proof also gets the new slot for each old one.
fn Layout.sources_for(self, order: [i32], edit sizes: [i32]) -> (List<i32>, ProofOnly<List<Int>>) {
  proved require @are_sizes(sizes) and @is_order(order) and order.size == @parents.size
  proved require every slot in 0..@ends.size {
    if @has_object(slot) { order.has(slot) }
  }

  claim @is_arranged(result.0, result.1, sizes)

  var sources = List<i32>(), next_root: i32 = 0
  lists.resize(edit sources, order.size, 0)
  spec var plan = Plan { full: sizes, waiting: sizes, starts: sizes.map(_ => -1) }
  for i, source in order {
    invariant every slot in 0..@ends.size { plan.is_placed(slot) == order[..i].has(slot) }

    proof @has_room(plan, sources, sizes, next_root, source)
    spec before = (sources, sizes, next_root)
    size = sizes[source]
    edit next = if @parent_slot(source) is some(parent) { sizes[parent] } else { next_root }
    slot = replace(edit next, next + size)
    sizes[source] = slot + 1
    sources[slot] = source
    proof @placing_keeps_the_plan(
      plan, before.0, before.1, before.2, source, sources, sizes, next_root,
    )
    spec plan = plan.with_start(source, slot)
  }

  proof @plan_is_finished(plan, order, sources, sizes, next_root)
  (sources, proof_only(plan.starts))
}
