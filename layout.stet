// Where each object is in the scene's parents-first order, which is mended as the parents change.
//
// When it's first laid out, each branch is one run of slots. A branch that's new or has another
// parent is then put at the end, which keeps parents first, and leaves holes where it was. So a
// branch is its own run, with the runs that have been *grafted* onto it since.

part tidying, proofs/layout, proofs/tidying

must not panic

import masks
import ./blocks { Boxes, Run, are_in_order, block_size, covers }
import ./hierarchy { Hierarchy, max_objects, no_parent }
import ./merging { are_ends }
import ./pacing { most_detours, most_to_add_or_drop, most_to_move }
import ./lists

// What a slot holds if it has no object.
pub const hole: i32 = -1

// A branch that's outside its parent's run.
pub data Graft { parent_slot: i32, slot: i32 }

pub type Layout {
  pub readonly parents: List<i32> = [],  // by object
  pub readonly slots: List<i32> = [],    // by object
  // By slot. Holes fill up the last block, so that a vector can read all of it.
  pub readonly objects: List<i32> = [],
  // By slot, the one after the last of its run.
  pub readonly ends: List<i32> = [],
  // In the order of their parents' slots.
  pub readonly grafts: List<Graft> = [],
  // A graft is one more run to visit in each branch that it's in. This counts those visits, and may
  // still count some for grafts that have gone.
  detours: Size = 0,
}
  claim @slots.size == @parents.size and @parents.size <= max_objects
  claim @objects.size == (@ends.size + block_size - 1) / block_size * block_size and are_ends(@ends)
  // Each object has a slot of its own.
  claim every object, slot in @slots { 0 <= slot < @ends.size and @objects[slot] == object }
  claim every slot, object in @objects {
    object == hole or (0 <= object < @slots.size and @slots[object] == slot)
  }
  // A child comes after its parent.
  claim every object, parent in @parents {
    parent == no_parent or (0 <= parent < @slots.size and @slots[parent] < @slots[object])
  }
  claim are_whole(@parents, @slots, @objects, @ends)
  // There's a graft for just those objects that are outside their parents' runs.
  claim every i, graft in @grafts {
    every j in 0..i { @grafts[j].parent_slot <= graft.parent_slot }
  }
  claim every graft in @grafts { is_graft(@parents, @slots, @objects, @ends, graft) }
  claim every slot in 0..@ends.size {
    is_attached(@parents, @slots, @objects, @ends, @grafts, slot)
  }

// The slot of the parent of the slot's object, or -1 if there's none.
spec fn slot_above(parents: [i32], slots: [i32], objects: [i32], slot: Int) -> Int {
  if not (0 <= slot < objects.size and 0 <= objects[slot] < parents.size) { return -1 }
  parent = parents[objects[slot]]
  if 0 <= parent < slots.size { slots[parent] } else { -1 }
}

// A run holds all of each run that starts in it, and nothing that's attached outside it.
spec fn are_whole(parents: [i32], slots: [i32], objects: [i32], ends: [i32]) -> Bool {
  ends.size <= objects.size and every slot, end in ends {
    every top in 0..slot {
      if slot < ends[top] {
        end <= ends[top]
          and (objects[slot] == hole or top <= slot_above(parents, slots, objects, slot))
      }
    }
  }
}

spec fn is_graft(parents: [i32], slots: [i32], objects: [i32], ends: [i32], graft: Graft) -> Bool {
  0 <= graft.parent_slot < graft.slot < ends.size
    and ends[graft.parent_slot] <= graft.slot
    and graft.parent_slot == slot_above(parents, slots, objects, graft.slot)
}

spec fn is_attached(
  parents: [i32],
  slots: [i32],
  objects: [i32],
  ends: [i32],
  grafts: [Graft],
  slot: Int,
) -> Bool {
  above = slot_above(parents, slots, objects, slot)
  not 0 <= above < ends.size or slot < ends[above] or any graft in grafts { graft.slot == slot }
}

pub spec fn Layout.above(self, slot: Int) -> Int { slot_above(@parents, @slots, @objects, slot) }

pub spec fn Layout.has_object(self, slot: Int) -> Bool {
  0 <= slot < @ends.size and @objects[slot] != hole
}

// For each slot, `sources` has where its object was in `earlier`, or -1 if it's new or a hole.
pub spec fn Layout.comes_from(self, earlier: Layout, sources: [i32]) -> Bool {
  sources.size == @objects.size
    and every slot, object in @objects { sources[slot] == (earlier.slots.get(object) else -1) }
}

pub fn Layout.empty() -> Layout {
  claim result.parents.is_empty() and result.ends.is_empty()

  Layout {}
}

pub fn Layout.of(take hierarchy: Hierarchy) -> Layout {
  proved require hierarchy.parents.size <= max_objects
  claim result.parents == hierarchy.parents and result.ends.size == hierarchy.parents.size

  count = hierarchy.nodes.size
  var objects = List<i32>(), ends = List<i32>()
  lists.resize(edit objects, count.round_up(block_size), hole)
  lists.resize(edit ends, count, 0)
  for slot, node in hierarchy.nodes { (objects[slot], ends[slot]) = (node.object, node.end) }

  Layout { parents: hierarchy.parents, slots: hierarchy.slots, objects, ends }
}

pub inline fn Layout.slot_count(self) -> Size { @ends.size }

pub inline fn Layout.whole(self) -> Run { Run { start: 0, end: @ends.size } }

pub inline fn Layout.run_at(self, slot: Size) -> Run {
  proved require slot < @ends.size

  Run { start: slot, end: @ends[slot] }
}

// For each slot, where its object was in `earlier`, or -1 if it's new.
pub fn Layout.sources(self, earlier: Layout) -> List<i32> {
  claim @comes_from(earlier, result)

  @objects.map(object => earlier.slots.get(object) else -1)
}

// Returns the grafts whose parents are in the run.
pub fn Layout.grafts_on(self, run: Run) -> [Graft] {
  claim result.size <= @grafts.size
  claim every graft in result {
    run.start <= graft.parent_slot < run.end and @grafts.has(graft)
  }

  claim every graft in @grafts {
    if run.start <= graft.parent_slot < run.end { result.has(graft) }
  }

  rest = @grafts[@grafts.partition_point(graft => graft.parent_slot < run.start)..]
  rest[..rest.find_where(graft => graft.parent_slot >= run.end) else rest.size]
}

// Adds all the runs of the branch at `slot`.
pub fn Layout.add_runs(self, slot: Size, edit runs: List<Run>) {
  proved require slot < @ends.size and @are_own_runs(runs) and @is_closed(runs)
  claim (old runs).is_prefix_of(runs)
    and @are_own_runs(runs)
    and @is_closed(runs)
    and covers(runs, slot)
  claim every other in 0..@ends.size {
    if covers(runs, other) and @has_object(other) {
      covers(old runs, other) or other == slot or covers(runs, @above(other))
    }
  }

  var done = runs.size
  runs.push(@run_at(slot))
  while done < runs.size {
    invariant every other in 0..@ends.size {
      if covers(runs[..done], @above(other)) { covers(runs, other) }
    }

    decreases @runs_left(runs[done..])

    spec before = runs
    @add_grafts(runs[done], edit runs)
    prove runs[done + 1..] == before[done + 1..] + runs[before.size..]

    done += 1
  }
}

// Adds the runs that are grafted onto a branch's own run.
inline fn Layout.add_grafts(self, own: Run, edit runs: List<Run>) {
  proved require own.start < @ends.size and own.end == @ends[own.start] and @are_own_runs(runs)
  claim (old runs).is_prefix_of(runs) and @are_own_runs(runs)
  claim every i in old runs.size..runs.size { own.start <= @above(runs[i].start) < own.end }
  claim every slot in 0..@ends.size {
    if own.start <= @above(slot) < own.end { own.start <= slot < own.end or covers(runs, slot) }
  }

  claim @runs_left(runs[old runs.size..]) < most_runs(@grafts.size, @ends.size - own.start)

  grafts = @grafts_on(own)
  spec each_left = most_runs(@grafts.size, @ends.size - own.start - 1)
  for i, graft in grafts {
    invariant @runs_left(runs[old runs.size..]) <= i * each_left

    proof most_runs_grows(@grafts.size, @ends.size - graft.slot, @ends.size - own.start - 1)
    runs.push(@run_at(graft.slot))
  }

  prove every graft in grafts { covers(runs, graft.slot) }
}

// Returns the objects that have another parent, or none if there are too many to move.
pub simd fn Layout.reattached(self, parents: [i32]) -> List<i32>? {
  claim if result is some(changed) {
    every object in 0..min(parents.size, @parents.size) {
      changed.has(object) == (parents[object] != @parents[object])
    }
  }

  common = min(parents.size, @parents.size)
  var changed = List<i32>(), at: Size = 0
  while at < common {
    invariant every object in 0..common {
      changed.has(object) == (object < at and parents[object] != @parents[object])
    }

    decreases common + 64 - at

    at = skip_equal(parents[..common], @parents[..common], at)
    for object in at..min(at + 64, common) {
      invariant every other in 0..common {
        changed.has(other) == (other < object and parents[other] != @parents[other])
      }

      if parents[object] != @parents[object] { changed.push(i32(object)) }
    }

    if changed.size > most_to_move(@parents.size) { return none }
    at += 64
  }

  changed
}

// Passes over 64 items at a time, for as long as they're equal.
inline fn skip_equal(a: [i32], b: [i32], from: Size) -> Size {
  require a.size == b.size, from <= a.size
  claim from <= result <= a.size and every i in from..result { a[i] == b[i] }

  var at = from
  while at + 64 <= a.size {
    var differences = [i32(0); 16]
    for row in 0..4 {
      invariant every i in at..at + 16 * row { a[i] == b[i] or differences[(i - at) % 16] != 0 }

      for k in 0..16 {
        differences[k] |= a[at + 16 * row + k] ^ b[at + 16 * row + k]
      }
    }

    if masks.bitmask_x16(k => differences[k] != 0) != 0 { break }
    at += 64
  }

  at
}

// What `move_to_end` did.
pub data Move {
  vacated: List<Run>,
  added: Run,
  // For each slot that was added, where its object was, or -1 if it's new.
  sources: List<i32>,
}

// What `move` says is true of the step from `earlier` to this layout.
pub spec fn Layout.follows(self, earlier: Layout, move: Move) -> Bool {
  start = earlier.ends.size
  move.added.start == start
    and move.added.end == @ends.size
    and move.sources.size == @ends.size - start
    and are_in_order(move.vacated, start)
    and (every slot in 0..start {
      @objects[slot] == if covers(move.vacated, slot) { hole } else { earlier.objects[slot] }
    })
    and (every rank, source in move.sources {
      @objects[start + rank] != hole
        and source == (earlier.slots.get(@objects[start + rank]) else -1)
    })
}

// Moves the branches of `tops` to the end, and gives their objects the parents in `parents`. Any
// objects that `parents` adds go there too, and any that it lacks are dropped. Returns none, having
// changed nothing, if that would make a bad scene, or if it's better to lay everything out again.
pub fn Layout.move_to_end(edit self, parents: [i32], tops: [i32]) -> Move? {
  proved require every object in 0..min(parents.size, @parents.size) {
    parents[object] == @parents[object] or tops.has(object)
  }

  claim if result is none { identical(self, old self) }
  claim if result is some(move) { @parents == parents and @follows(old self, move) }

  // Nothing else is moved.
  claim if result is not none {
    every object, slot in @slots {
      (slot >= old @ends.size)
        == (object >= old @parents.size or tops.has(object) or @above(slot) >= old @ends.size)
    }
  }

  (members, vacated) = try @branches_of(tops, parents.size)
  added = Run { start: @ends.size, end: @ends.size + members.size }
  if added.end > min(parents.size + most_to_add_or_drop(@parents.size), max_objects) { return none }

  // Nothing else hangs from a member, so any cycle lies wholly among them.
  moved = Hierarchy.of(try parents_among(members, parents)) catch _ { return none }
  detours = try @detours_with(parents, members, moved)
  sources = moved.nodes.map(node => @slots.get(members[node.object]) else -1)

  @append(parents, members, vacated, moved)
  @detours = detours
  Move { vacated, added, sources }
}

// Returns the count of detours once the members have moved, or none if there would be too many.
fn Layout.detours_with(self, parents: [i32], members: [i32], moved: Hierarchy) -> Size? {
  proved require moved.parents.size == members.size
    and members.size <= max_objects
    and is_increasing(members)

  var tops = List<i32>()
  for i, object in members {
    if moved.parents[i] == no_parent { tops.push(object) }
  }

  if add_detours(@detours, parents, tops) is some(detours) { return detours }

  // Count again, without the grafts that have gone.
  for graft in @grafts {
    object = @objects[graft.slot]
    if position_in(members, object) == no_parent { tops.push(object) }
  }

  add_detours(0, parents, tops)
}

// Adds a detour for each ancestor of each top. Returns none if that makes too many.
fn add_detours(from: Size, parents: [i32], tops: [i32]) -> Size? {
  most = most_detours(parents.size)
  var detours = from
  for top in tops {
    var object = top
    while detours <= most and parents.get(object) is some(parent) and parent != no_parent {
      decreases most + 1 - detours

      (object, detours) = (parent, detours + 1)
    }
  }

  if detours <= most { detours } else { none }
}

// Empties the vacated runs, and puts the members at the end in the order that `moved` gives them.
fn Layout.append(edit self, parents: [i32], members: [i32], vacated: [Run], moved: Hierarchy) {
  spec mending = Mending { earlier: old self, parents, members, vacated, moved }
  proved require mending.is_planned()
  claim @parents == parents
    and mending.is_done_up_to(members.size, @parents, @slots, @objects, @ends)

  (start, end) = (@ends.size, @ends.size + members.size)
  vacate(edit @objects, vacated)
  lists.resize(edit @parents, parents.size, no_parent)
  lists.resize(edit @slots, parents.size, 0)
  lists.resize(edit @objects, end.round_up(block_size), hole)
  lists.resize(edit @ends, end, 0)
  for rank, node in moved.nodes {
    invariant mending.is_done_up_to(rank, @parents, @slots, @objects, @ends)

    (object, slot) = (members[node.object], i32(start + rank))
    (@parents[object], @slots[object]) = (parents[object], slot)
    (@objects[slot], @ends[slot]) = (object, i32(start + node.end))
  }

  proof {
    objects_keep_their_slots(mending, @parents, @slots, @objects, @ends)
    parents_stay_first(mending, @parents, @slots, @objects, @ends)
    runs_stay_whole(mending, @parents, @slots, @objects, @ends)
  }

  regraft(edit @grafts, moved, start, @parents, @slots, @objects, proof_only(@ends))
}

inline fn vacate(edit objects: [i32], runs: [Run]) {
  proved require are_in_order(runs, objects.size)
  claim every slot, object in objects {
    object == if covers(runs, slot) { hole } else { (old objects)[slot] }
  }

  for run in runs { objects[run.start..run.end].fill(hole) }
}

// Drops the grafts of slots that are now holes, and adds one for each top of `moved` that has a
// parent. Its slots begin at `start`.
fn regraft(
  edit grafts: List<Graft>,
  moved: Hierarchy,
  start: Size,
  parents: [i32],
  slots: [i32],
  objects: [i32],
  _ends: ProofOnly<List<i32>>,
) {
  proved require needs_grafts(grafts, moved, start, parents, slots, objects, _ends)
  claim every i, graft in grafts {
    every j in 0..i { grafts[j].parent_slot <= graft.parent_slot }
  }

  claim every graft in grafts { is_graft(parents, slots, objects, _ends, graft) }
  claim every slot in 0.._ends.size { is_attached(parents, slots, objects, _ends, grafts, slot) }

  grafts.retain(graft => objects[graft.slot] != hole)
  for rank, node in moved.nodes {
    if node.parent_slot != no_parent { continue }
    parent = parents[objects[start + rank]]
    if parent != no_parent {
      grafts.push(Graft { parent_slot: slots[parent], slot: i32(start + rank) })
    }
  }

  grafts.sort_by(graft => graft.parent_slot)
}

// Returns the objects that `move_to_end` moves, and the runs that it empties, both in order.
// Returns none if there are too many.
fn Layout.branches_of(self, tops: [i32], count: Size) -> (List<i32>, List<Run>)? {
  claim if result is some((members, vacated)) { @are_members(tops, count, members, vacated) }

  if count > max_objects or (count - @parents.size).abs() > most_to_add_or_drop(@parents.size) {
    return none
  }

  var all_tops = copy tops
  add_range(edit all_tops, count, @parents.size)
  collected = try @collect(all_tops, max(@parents.size - count, 0))
  var members = take collected.0, runs = take collected.1
  members.retain(object => object != hole and object < count)
  add_range(edit members, @parents.size, count)
  spec unsorted = (members, runs)
  members.sort()
  members.dedup()
  runs.sort_by(run => run.start)
  proof same_cover(runs, unsorted.1)
  prove every object in 0..count { members.has(object) == unsorted.0.has(object) }
  (members, runs)
}

inline fn add_range(edit objects: List<i32>, start: Size, end: Size) {
  proved require end <= max_objects
  claim every object: i32 {
    objects.has(object) == ((old objects).has(object) or start <= object < end)
  }

  for object in start..end { objects.push(i32(object)) }
}

// Returns what's in the branches of `tops`, with repeats and holes, and their runs. Returns none if
// that's too much to move, apart from `dropped` of the objects.
fn Layout.collect(self, tops: [i32], dropped: Size) -> (List<i32>, List<Run>)? {
  claim if result is some((found, runs)) { @has_collected(tops, runs) and @are_in(found, runs) }

  var found = List<i32>(), runs = List<Run>()
  for top in tops {
    done = runs.size
    if @slots.get(top) is some(slot) { @add_runs(slot, edit runs) }

    for next in done..runs.size {
      invariant @are_in(found, runs[..next])

      run = runs[next]
      if found.size + run.end - run.start > most_to_move(@parents.size) + dropped { return none }
      found.extend(@objects[run.start..run.end])
    }
  }

  (found, runs)
}

// Returns each member's parent as a position in `members`, or `no_parent` if it isn't one of them.
// Returns none if a parent is unknown.
fn parents_among(members: [i32], parents: [i32]) -> List<i32>? {
  proved require members.size <= max_objects
    and is_increasing(members)
    and every object in members { 0 <= object < parents.size }
  claim if result is some(among) { are_parents_among(members, parents, among) }

  if members.any(object => not no_parent <= parents[object] < parents.size) { return none }
  members.map(object => position_in(members, parents[object]))
}

inline fn position_in(members: [i32], object: i32) -> i32 {
  proved require members.size <= max_objects and is_increasing(members)
  claim if result == no_parent { not members.has(object) } else { members.get(result) == object }

  at = members.partition_point(other => other < object)
  if members.get(at) == object { i32(at) } else { no_parent }
}
