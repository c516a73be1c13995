// Why a tidying gives each branch a run of its own, inside its parent's.

part of layout

// The sum of the weights of the children of `parent` that are before `end`. Roots are under -1.
spec fn Layout.under(self, weights: [i32], parent: Int, end: Int) -> Int {
  if end <= 0 or end > weights.size { return 0 }
  @under(weights, parent, end - 1)
    + if @above(end - 1) == parent { Int(weights[end - 1]) } else { 0 }
}

proof fn Layout.nothing_is_under(self, weights: [i32], end: Int) {
  require every weight in weights { weight == 0 }
  claim every parent: Int { @under(weights, parent, end) == 0 }

  if end > 0 { @nothing_is_under(weights, end - 1) }
}

proof fn Layout.under_has_each(self, weights: [i32], parent: Int, end: Int) {
  require 0 <= end <= weights.size, every weight in weights { weight >= 0 }
  claim @under(weights, parent, end) >= 0
  claim every slot in 0..end {
    if @above(slot) == parent { weights[slot] <= @under(weights, parent, end) }
  }

  if end > 0 { @under_has_each(weights, parent, end - 1) }
}

proof fn Layout.under_changes(self, weights: [i32], slot: Int, weight: i32, end: Int) {
  require 0 <= slot < weights.size, 0 <= end <= weights.size
  claim every parent: Int {
    @under(weights.with_item_at(slot, weight), parent, end)
      == @under(weights, parent, end)
        + if slot < end and @above(slot) == parent { weight - weights[slot] } else { 0 }
  }

  if end > 0 { @under_changes(weights, slot, weight, end - 1) }
}

proof fn sum_has_each(sizes: [i32]) {
  require every size in sizes { size >= 0 }
  claim sizes.sum() >= 0 and every size in sizes { size <= sizes.sum() }
}

proof fn Layout.counts_its_slots(self) {
  claim @objects[..@ends.size].count(object => object != hole) == @parents.size

  @counts_its_objects()
}

// A branch has its top and its children's branches, and the roots' branches have every object.
spec fn Layout.are_sizes(self, sizes: [i32]) -> Bool {
  sizes.size == @ends.size
    and @under(sizes, -1, sizes.size) == @parents.size
    and every slot, size in sizes {
      if @has_object(slot) {
        size > 0 and size == 1 + @under(sizes, slot, sizes.size)
      } else {
        size == 0
      }
    }
}

proof fn Layout.parents_are_larger(self, sizes: [i32], slot: Int) {
  require @are_sizes(sizes), 0 <= slot < sizes.size
  claim if @above(slot) >= 0 { @above(slot) < slot and sizes[slot] < sizes[@above(slot)] }
}

// The slot's branch is in no group.
spec fn Layout.is_top(self, sizes: [i32], slot: Int) -> Bool {
  @has_object(slot)
    and not (0 <= @above(slot) < sizes.size and sizes[@above(slot)] <= largest_group)
}

// These slots have objects. None is there twice, and each comes after its parent.
spec fn Layout.is_order(self, order: [i32]) -> Bool {
  every i, slot in order {
    @has_object(slot)
      and not order[..i].has(slot)
      and (@above(slot) == -1 or order[..i].has(@above(slot)))
  }
}

spec fn are_tileable(slots: [i32], boxes: Boxes, most: Int) -> Bool {
  slots.size <= most and every slot in slots { tiling.has_box(boxes, slot) }
}

spec fn count_in(kinds: [List<i32>], slot: i32) -> Int {
  (if kinds.size > 0 { kinds[0].count_of(slot) } else { 0 })
    + (if kinds.size > 1 { kinds[1].count_of(slot) } else { 0 })
    + (if kinds.size > 2 { kinds[2].count_of(slot) } else { 0 })
    + (if kinds.size > 3 { kinds[3].count_of(slot) } else { 0 })
}

proof fn Layout.order_has_every_object(self, order: [i32]) {
  require @is_order(order),
    every slot in 0..@ends.size {
      if @has_object(slot) { order.has(slot) }
    }

  claim order.size == @parents.size

  pigeonhole(order, slot => slot, @slots)
  pigeonhole(@slots, slot => slot, order)
}

// All of these are by the old slot.
spec data Plan {
  full: List<i32>,     // The branch's size.
  waiting: List<i32>,  // The same, or 0 once it has its run.
  starts: List<Int>,   // Where that starts, or -1.
}

spec fn Plan.is_placed(self, slot: Int) -> Bool { 0 <= slot < @starts.size and @starts[slot] >= 0 }

spec fn Plan.end(self, slot: Int) -> Int {
  if 0 <= slot < min(@starts.size, @full.size) { @starts[slot] + @full[slot] } else { 0 }
}

spec fn Plan.with_start(self, slot: Int, start: Int) -> Plan {
  require 0 <= slot < min(@waiting.size, @starts.size)

  Plan {
    full: @full,
    waiting: @waiting.with_item_at(slot, 0),
    starts: @starts.with_item_at(slot, start),
  }
}

spec fn Layout.is_partly_arranged(
  self,
  plan: Plan,
  sources: [i32],
  next: [i32],
  next_root: Int,
) -> Bool {
  count = @ends.size
  plan.full.size == count
    and plan.waiting.size == count
    and plan.starts.size == count
    and next.size == count
    and sources.size == @parents.size
    and @fills_its_runs(plan, next, next_root)
    and (every slot, start in plan.starts {
      if start >= 0 { @is_inside_its_parent(plan, sources, next, next_root, slot) }
    })
    and every slot in 0..count {
      every top in 0..count { @are_apart_or_nested(plan, next, top, slot) }
    }
}

// What's left of each run is just enough for the branches that have yet to go there.
spec fn Layout.fills_its_runs(self, plan: Plan, next: [i32], next_root: Int) -> Bool {
  count = @ends.size
  plan.full.size == count
    and plan.waiting.size == count
    and next.size == count
    and next_root >= 0
    and next_root + @under(plan.waiting, -1, count) == @parents.size
    and (every slot, size in plan.full {
      size >= Int(@has_object(slot))
        and plan.waiting[slot]
          == if plan.is_placed(slot) or not @has_object(slot) { 0 } else { size }
    })
    and every slot, size in plan.full {
      if plan.is_placed(slot) {
        next[slot] + @under(plan.waiting, slot, count) == plan.end(slot)
      } else {
        not @has_object(slot)
          or (next[slot] == size and 1 + @under(plan.waiting, slot, count) == size)
      }
    }
}

spec fn Layout.is_inside_its_parent(
  self,
  plan: Plan,
  sources: [i32],
  next: [i32],
  next_root: Int,
  slot: Int,
) -> Bool {
  require 0 <= slot < plan.starts.size, next.size == plan.starts.size

  (start, above) = (plan.starts[slot], @above(slot))
  @has_object(slot)
    and 0 <= start < next[slot] <= plan.end(slot) <= next_root <= sources.size
    and sources[start] == slot
    and (above == -1
      or (plan.is_placed(above) and plan.starts[above] < start and plan.end(slot) <= next[above]))
}

spec fn Layout.are_apart_or_nested(self, plan: Plan, next: [i32], top: Int, slot: Int) -> Bool {
  require next.size == plan.starts.size

  if not (plan.is_placed(top)
      and plan.is_placed(slot)
      and plan.starts[top] < plan.starts[slot] < plan.end(top)) {
    return true
  }

  plan.end(slot) <= next[top]
    and plan.is_placed(@above(slot))
    and plan.starts[top] <= plan.starts[@above(slot)]
}

// The branch is waiting, and its parent isn't.
spec fn Layout.is_next(self, plan: Plan, slot: Int) -> Bool {
  @has_object(slot)
    and not plan.is_placed(slot)
    and (@above(slot) == -1 or plan.is_placed(@above(slot)))
}

spec fn Layout.start_for(self, next: [i32], next_root: Int, slot: Int) -> Int {
  if 0 <= @above(slot) < next.size { next[@above(slot)] } else { next_root }
}

proof fn Layout.has_room(self, plan: Plan, sources: [i32], next: [i32], next_root: Int, slot: Int) {
  require @is_partly_arranged(plan, sources, next, next_root), @is_next(plan, slot)
  claim next[slot] == plan.full[slot] and next[slot] > 0 and @start_for(next, next_root, slot) >= 0
  claim @start_for(next, next_root, slot) + next[slot] <= sources.size
  claim if @above(slot) >= 0 { next[@above(slot)] + next[slot] <= plan.end(@above(slot)) }

  @under_has_each(plan.waiting, @above(slot), @ends.size)
}

proof fn Layout.placing_keeps_the_plan(
  self,
  plan: Plan,
  sources: [i32],
  next: [i32],
  next_root: Int,
  source: i32,
  new_sources: [i32],
  new_next: [i32],
  new_root: Int,
) {
  spec start = @start_for(next, next_root, source)

  require @is_partly_arranged(plan, sources, next, next_root), @is_next(plan, source)
  require 0 <= start < sources.size, new_sources == sources.with_item_at(start, source)
  require new_root == if @above(source) == -1 { start + next[source] } else { next_root }
  require new_next.size == next.size,
    every slot, at in new_next {
      at
        == if slot == source {
          start + 1
        } else if slot == @above(source) {
          start + next[source]
        } else {
          Int(next[slot])
        }
    }

  claim @is_partly_arranged(plan.with_start(source, start), new_sources, new_next, new_root)

  (after, parent, end) = (plan.with_start(source, start), @above(source), start + next[source])
  @has_room(plan, sources, next, next_root, source)
  prove @fills_its_runs(after, new_next, new_root) by {
    @under_changes(plan.waiting, source, 0, @ends.size)
  }

  // Each run that's there already is before the new one, after it, or around it.
  prove every other, at in plan.starts {
    at < 0
      or plan.end(other) <= start
      or end <= at
      or (parent >= 0 and at <= plan.starts[parent] and end <= new_next[other])
  }

  prove every slot in 0..@ends.size {
    every top in 0..@ends.size { @are_apart_or_nested(after, new_next, top, slot) }
  }
}

// `sources` and `starts` pair the old slots that have objects with the new ones, and `ends` has
// where each old slot's branch now ends.
spec fn Layout.is_arranged(self, sources: [i32], starts: [Int], ends: [i32]) -> Bool {
  sources.size == @parents.size
    and sources.size <= @ends.size
    and starts.size == @ends.size
    and ends.size == @ends.size
    and (every slot, source in sources { @has_object(source) and starts[source] == slot })
    and (every source, start in starts {
      if @has_object(source) {
        0 <= start < ends[source] <= sources.size
          and sources[start] == source
          and (@above(source) == -1 or starts[@above(source)] < start < ends[@above(source)])
      }
    })
    and every slot, source in sources {
      every top in 0..slot {
        if slot < ends[sources[top]] {
          ends[source] <= ends[sources[top]]
            and @above(source) >= 0
            and top <= starts[@above(source)]
        }
      }
    }
}

proof fn Layout.plan_is_finished(
  self,
  plan: Plan,
  order: [i32],
  sources: [i32],
  ends: [i32],
  next_root: Int,
) {
  require @is_partly_arranged(plan, sources, ends, next_root),
    @is_order(order),
    order.size == @parents.size
  require every slot in 0..@ends.size { plan.is_placed(slot) == @has_object(slot) }
  claim @is_arranged(sources, plan.starts, ends)

  @counts_its_slots()

  // No two runs start in the same slot, and they're as many as the slots, so each slot has one.
  pigeonhole_in_range(order, slot => plan.starts.get(slot) else -1, 0, sources.size)
}

proof fn renumbering_is_sound(
  earlier: Layout,
  sources: [i32],
  starts: [Int],
  old_ends: [i32],
  slots: [i32],
  objects: [i32],
  ends: [i32],
) {
  spec parents = earlier.parents

  require earlier.is_arranged(sources, starts, old_ends),
    slots.size == parents.size,
    ends.size == sources.size,
    objects.size >= ends.size
  require every object, was in earlier.slots { slots[object] == starts[was] }
  require every slot, source in sources {
    ends[slot] == old_ends[source] and objects[slot] == earlier.objects[source]
  }

  claim every object, parent in parents { parent == no_parent or slots[parent] < slots[object] }
  claim are_whole(parents, slots, objects, ends)
  claim every slot in 0..ends.size { is_attached(parents, slots, objects, ends, [], slot) }
}
