// Why a layout stays sound as it's mended.

part of layout

// Each run is that of the branch at its start.
pub spec fn Layout.are_own_runs(self, runs: [Run]) -> Bool {
  every run in runs { run.start < @ends.size and run.end == @ends[run.start] }
}

// The runs cover the children of whatever they cover.
pub spec fn Layout.is_closed(self, runs: [Run]) -> Bool {
  every slot in 0..@ends.size {
    if covers(runs, @above(slot)) { covers(runs, slot) }
  }
}

// A bound on how many runs a branch has, if each has at most `grafts` grafts, which are further on.
spec fn most_runs(grafts: Int, slots_left: Int) -> Int {
  require grafts >= 0
  claim result >= 1

  if slots_left <= 0 { 1 } else { 1 + grafts * most_runs(grafts, slots_left - 1) }
}

proof fn most_runs_grows(grafts: Int, few: Int, many: Int) {
  require grafts >= 1, few <= many
  claim most_runs(grafts, few) <= most_runs(grafts, many)
  decreases many - few

  if few < many { most_runs_grows(grafts, few, many - 1) }
}

spec fn Layout.runs_left(self, runs: [Run]) -> Int {
  runs.sum(run => most_runs(@grafts.size, @ends.size - run.start))
}

// The runs cover just the branches of the tops.
spec fn Layout.has_collected(self, tops: [i32], runs: [Run]) -> Bool {
  @are_own_runs(runs) and @is_closed(runs) and every object, slot in @slots {
    covers(runs, slot) == (tops.has(object) or covers(runs, @above(slot)))
  }
}

// Apart from holes, these are the objects in the runs.
spec fn Layout.are_in(self, objects: [i32], runs: [Run]) -> Bool {
  (every object in objects { hole <= object < @slots.size })
    and every object, slot in @slots { objects.has(object) == covers(runs, slot) }
}

// What `branches_of` returns.
spec fn Layout.are_members(self, tops: [i32], count: Int, members: [i32], vacated: [Run]) -> Bool {
  count <= max_objects
    and is_increasing(members)
    and (every object in members { 0 <= object < count })
    and (every object in 0..count {
      members.has(object) == (object >= @slots.size or covers(vacated, @slots[object]))
    })
    and are_in_order(vacated, @ends.size)
    and @is_closed(vacated)
    and every object, slot in @slots {
      covers(vacated, slot)
        == (object >= count or tops.has(object) or covers(vacated, @above(slot)))
    }
}

spec fn is_increasing(numbers: [i32]) -> Bool {
  every i, number in numbers {
    every j in 0..i { numbers[j] < number }
  }
}

proof fn same_cover(a: [Run], b: [Run]) {
  require is_permutation(a, b)
  claim every slot: Int { covers(a, slot) == covers(b, slot) }
}

// What `parents_among` returns.
spec fn are_parents_among(members: [i32], parents: [i32], among: [i32]) -> Bool {
  among.size == members.size and every i, object in members {
    0 <= object < parents.size
      and no_parent <= parents[object] < parents.size
      and if among[i] == no_parent {
        not members.has(parents[object])
      } else {
        0 <= among[i] < members.size and members[among[i]] == parents[object]
      }
  }
}

// The object that goes in the slot that's `rank` after the old end.
spec fn newcomer(members: [i32], moved: Hierarchy, rank: Int) -> Int {
  if 0 <= rank < moved.nodes.size and 0 <= moved.nodes[rank].object < members.size {
    members[moved.nodes[rank].object]
  } else {
    -1
  }
}

// What `Layout.append` is given.
spec data Mending {
  earlier: Layout,
  parents: List<i32>,
  members: List<i32>,
  vacated: List<Run>,
  moved: Hierarchy,
}

spec fn Mending.is_planned(self) -> Bool {
  (slots, count) = (@earlier.slots, @parents.size)
  count <= max_objects
    and @earlier.ends.size + @members.size <= max_objects
    and is_increasing(@members)
    and are_parents_among(@members, @parents, @moved.parents)
    and are_in_order(@vacated, @earlier.ends.size)
    and @earlier.is_closed(@vacated)
    and (every object in 0..count {
      @members.has(object) == (object >= slots.size or covers(@vacated, slots[object]))
    })
    and every object, slot in slots {
      covers(@vacated, slot) or (object < count and @parents[object] == @earlier.parents[object])
    }
}

// The members before `rank` are in their new slots, and the other objects are where they were.
spec fn Mending.is_done_up_to(
  self,
  rank: Int,
  parents: [i32],
  slots: [i32],
  objects: [i32],
  ends: [i32],
) -> Bool {
  start = @earlier.ends.size
  0 <= rank <= @members.size
    and @moved.nodes.size == @members.size
    and parents.size == @parents.size
    and slots.size == parents.size
    and ends.size == start + @members.size
    and objects.size == (ends.size + 15) / 16 * 16
    and (every slot in 0..start {
      ends[slot] == @earlier.ends[slot]
        and objects[slot] == if covers(@vacated, slot) { hole } else { @earlier.objects[slot] }
    })
    and (every slot in start..start + rank {
      ends[slot] == start + @moved.nodes[slot - start].end
        and objects[slot] == newcomer(@members, @moved, slot - start)
    })
    and (every slot in ends.size..objects.size { objects[slot] == hole })
    and (every object, slot in @earlier.slots {
      covers(@vacated, slot)
        or (object < slots.size and slots[object] == slot and parents[object] == @parents[object])
    })
    and every i, object in @members {
      0 <= object < slots.size
        and if @moved.slots[i] < rank {
          slots[object] == start + @moved.slots[i] and parents[object] == @parents[object]
        }
    }
}

proof fn objects_keep_their_slots(
  mending: Mending,
  parents: [i32],
  slots: [i32],
  objects: [i32],
  ends: [i32],
) {
  require mending.is_planned(),
    mending.is_done_up_to(mending.members.size, parents, slots, objects, ends)
  claim parents == mending.parents and are_ends(ends)
  claim every object, slot in slots { 0 <= slot < ends.size and objects[slot] == object }
  claim every slot, object in objects {
    object == hole or (0 <= object < slots.size and slots[object] == slot)
  }

  claim every object, slot in slots {
    (slot >= mending.earlier.ends.size) == mending.members.has(object)
  }
}

proof fn parents_stay_first(
  mending: Mending,
  parents: [i32],
  slots: [i32],
  objects: [i32],
  ends: [i32],
) {
  require mending.is_planned(),
    mending.is_done_up_to(mending.members.size, parents, slots, objects, ends)
  claim every object, parent in parents {
    parent == no_parent or (0 <= parent < slots.size and slots[parent] < slots[object])
  }

  claim mending.has_moved_parents(parents, slots, objects)

  objects_keep_their_slots(mending, parents, slots, objects, ends)
}

// Where each slot's parent is afterward.
spec fn Mending.has_moved_parents(self, parents: [i32], slots: [i32], objects: [i32]) -> Bool {
  start = @earlier.ends.size
  (every slot in 0..start {
    slot_above(parents, slots, objects, slot)
      == if covers(@vacated, slot) { -1 } else { @earlier.above(slot) }
  })
    and every rank, node in @moved.nodes {
      above = slot_above(parents, slots, objects, start + rank)
      if node.parent_slot == no_parent { above < start } else { above == start + node.parent_slot }
    }
}

proof fn runs_stay_whole(
  mending: Mending,
  parents: [i32],
  slots: [i32],
  objects: [i32],
  ends: [i32],
) {
  require mending.is_planned(),
    mending.is_done_up_to(mending.members.size, parents, slots, objects, ends)
  claim are_whole(parents, slots, objects, ends)
  claim needs_grafts(
    mending.earlier.grafts, mending.moved, mending.earlier.ends.size, parents, slots, objects, ends,
  )

  parents_stay_first(mending, parents, slots, objects, ends)
  (start, nodes) = (mending.earlier.ends.size, mending.moved.nodes)
  prove every slot in start..ends.size {
    every top in start..slot {
      if slot < ends[top] {
        ends[slot] <= ends[top] and top <= slot_above(parents, slots, objects, slot)
      }
    }
  } by {
    prove top - start <= nodes[slot - start].parent_slot
      and nodes[slot - start].end <= nodes[top - start].end
  }
}

// The grafts are right for the slots before `start`, once those of holes are dropped.
spec fn needs_grafts(
  grafts: [Graft],
  moved: Hierarchy,
  start: Int,
  parents: [i32],
  slots: [i32],
  objects: [i32],
  ends: [i32],
) -> Bool {
  0 <= start
    and ends.size == start + moved.nodes.size
    and ends.size <= min(objects.size, max_objects)
    and (every slot in 0..start {
      ends[slot] <= start and is_attached(parents, slots, objects, ends, grafts, slot)
    })
    and (every graft in grafts {
      0 <= graft.slot < start
        and (objects[graft.slot] == hole or is_graft(parents, slots, objects, ends, graft))
    })
    and every rank, node in moved.nodes {
      object = objects[start + rank]
      0 <= object < parents.size
        and if node.parent_slot == no_parent {
          parents[object] == no_parent
            or (0 <= parents[object] < slots.size and 0 <= slots[parents[object]] < start)
        } else {
          slot_above(parents, slots, objects, start + rank) == start + node.parent_slot
            and start + rank < ends[start + node.parent_slot]
        }
    }
}

// The slots of objects are as many as the objects.
pub proof fn Layout.counts_its_objects(self) {
  claim @objects.count(object => object != hole) == @parents.size

  flags = @parents.map(_ => true)
  @counts_either_way(flags, @parents.size)
}

pub proof fn Layout.counts_either_way(self, flags: [Bool], count: Int) {
  require 0 <= count <= flags.size, flags.size == @parents.size
  claim @objects.count(object => 0 <= object < count and flags[object])
    == flags[..count].count(flag => flag)

  if count > 0 {
    @counts_either_way(flags, count - 1)
    count_differs_at(
      @objects,
      @slots[count - 1],
      object => 0 <= object < count and flags[object],
      object => 0 <= object < count - 1 and flags[object],
    )
  }
}

proof fn Layout.slot_bounds_depth(self, object: Int, steps: Int) {
  require 0 <= object < @slots.size,
    steps > @objects[..@slots[object]].count(other => other != hole)
  claim hierarchy.reaches_root(@parents, object, steps)
  decreases steps

  parent = @parents[object]
  if parent != no_parent { @slot_bounds_depth(parent, steps - 1) }
}

pub proof fn Layout.has_no_cycle(self) {
  claim hierarchy.is_forest(@parents)

  @counts_its_objects()
  prove every object in 0..@parents.size {
    hierarchy.reaches_root(@parents, object, @parents.size)
  } by {
    @slot_bounds_depth(object, @parents.size)
  }
}
