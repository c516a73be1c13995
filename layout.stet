// Where each object is in the scene's parents-first order, which is mended as the parents change.
//
// When it's first laid out, each branch is one run of slots. A branch that's new or has another
// parent is then put at the end, which keeps parents first, and leaves holes where it was. So a
// branch is its own run, with the runs that have been *grafted* onto it since.

import masks
import ./blocks { Boxes, Run, block_size, resize }
import ./hierarchy { Hierarchy, max_objects, no_parent }
import ./merging { bundle_size, largest_group, smallest_group }
import ./tiling

// What a slot holds if it has no object.
pub const hole: i32 = -1

// A branch that's outside its parent's run.
pub data Graft { parent_slot: i32, slot: i32 }

pub type Layout {
  pub readonly parents: List<i32> = [],  // by object
  pub readonly slots: List<i32> = [],    // by object
  // By slot. Holes fill up the last block, so that a vector can read all of it.
  pub readonly objects: List<i32> = [],
  // By slot, the one after the last of its run.
  pub readonly ends: List<i32> = [],
  // In the order of their parents' slots.
  pub readonly grafts: List<Graft> = [],
}

// What every method relies on, and keeps true.
pub spec fn Layout.is_sound(self) -> Bool {
  @slots.size == @parents.size
    and @objects.size == @ends.size.round_up(block_size)
    // Each object has a slot of its own.
    and (every object, slot in @slots { @objects.get(slot) == object and slot < @ends.size })
    and (every slot, object in @objects { object == hole or @slots.get(object) == slot })
    // A child comes after its parent.
    and (every object, parent in @parents {
      parent == no_parent or (0 <= parent < @slots.size and @slots[parent] < @slots[object])
    })
    and (every slot, end in @ends { slot < end <= @ends.size })
    // There's a graft for just those objects that are outside their parents' runs.
    and @grafts.is_sorted_by(graft => graft.parent_slot)
    and Set.of(@grafts) == Set.of(needed_grafts(@parents, @slots, @ends))
}

spec fn needed_grafts(parents: [i32], slots: [i32], ends: [i32]) -> List<Graft> {
  range_list(0, parents.size)
    .filter(
      object => parents[object] != no_parent and slots[object] >= ends[slots[parents[object]]]
    )
    .map(object => Graft { parent_slot: slots[parents[object]], slot: slots[object] })
}

pub fn Layout.empty() -> Layout { Layout {} }

pub fn Layout.of(take hierarchy: Hierarchy) -> Layout {
  count = hierarchy.nodes.size
  var objects = List<i32>(), ends = List<i32>()
  resize(edit objects, count.round_up(block_size), hole)
  resize(edit ends, count, 0)
  for slot, node in hierarchy.nodes { (objects[slot], ends[slot]) = (node.object, node.end) }
  Layout { parents: hierarchy.parents, slots: hierarchy.slots, objects, ends }
}

pub inline fn Layout.slot_count(self) -> Size { @ends.size }

pub inline fn Layout.run_at(self, slot: Size) -> Run { Run { start: slot, end: @ends[slot] } }

// For each slot, where its object was in `earlier`, or -1 if it's new.
pub fn Layout.sources(self, earlier: Layout) -> List<i32> {
  @objects.map(object => earlier.slots.get(object) else -1)
}

// Returns the grafts whose parents are in the run.
pub fn Layout.grafts_on(self, run: Run) -> [Graft] {
  rest = @grafts[@grafts.partition_point(graft => graft.parent_slot < run.start)..]
  rest[..rest.find_where(graft => graft.parent_slot >= run.end) else rest.size]
}

// Adds all the runs of the branch at `slot`.
pub fn Layout.add_runs(self, slot: Size, edit runs: List<Run>) {
  var done = runs.size
  runs.push(@run_at(slot))
  while done < runs.size {
    for graft in @grafts_on(runs[done]) { runs.push(@run_at(graft.slot)) }
    done += 1
  }
}

// Past this many objects, it's quicker to lay everything out again than to move them.
pub fn Layout.most_to_move(self) -> Size { @parents.size / 16 + 16 }

// Returns the objects that have another parent, or none if there are too many to move.
pub simd fn Layout.reattached(self, parents: [i32]) -> List<i32>? {
  common = min(parents.size, @parents.size)
  var changed = List<i32>(), at: Size = 0
  while at < common {
    at = skip_equal(parents[..common], @parents[..common], at)
    for object in at..min(at + 64, common) {
      if parents[object] != @parents[object] { changed.push(i32(object)) }
    }

    if changed.size > @most_to_move() { return none }
    at += 64
  }

  changed
}

// Passes over 64 items at a time, for as long as they're equal.
inline fn skip_equal(a: [i32], b: [i32], from: Size) -> Size {
  require a.size == b.size

  var at = from
  while at + 64 <= a.size {
    var differences = [i32(0); 16]
    for row in 0..4 {
      for k in 0..16 {
        differences[k] |= a[at + 16 * row + k] ^ b[at + 16 * row + k]
      }
    }

    if masks.bitmask_x16(k => differences[k] != 0) != 0 { break }
    at += 64
  }

  at
}

// What `move_to_end` did.
pub data Move {
  vacated: List<Run>,
  added: Run,
  // For each slot that was added, where its object was, or -1 if it's new.
  sources: List<i32>,
}

// Moves the branches of `tops` to the end, and gives their objects the parents in `parents`. Any
// objects that `parents` adds go there too, and any that it lacks are dropped. Returns none, having
// changed nothing, if that would make a bad scene, or if it's better to lay everything out again.
pub fn Layout.move_to_end(edit self, parents: [i32], tops: [i32]) -> Move? {
  (members, vacated) = try @branches_of(tops, parents.size)
  added = Run { start: @ends.size, end: @ends.size + members.size }
  if added.end > min(parents.size + 4 * @most_to_move(), max_objects) { return none }

  // Nothing else hangs from a member, so any cycle lies wholly among them.
  moved = Hierarchy.of(try parents_among(members, parents)) catch _ { return none }
  sources = moved.nodes.map(node => @slots.get(members[node.object]) else -1)

  for run in vacated { @objects[run.start..run.end].fill(hole) }
  @grafts.retain(graft => @objects[graft.slot] != hole)
  resize(edit @parents, parents.size, no_parent)
  resize(edit @slots, parents.size, 0)
  resize(edit @objects, added.end.round_up(block_size), hole)
  resize(edit @ends, added.end, 0)
  for rank, node in moved.nodes {
    (object, slot) = (members[node.object], i32(added.start + rank))
    (@parents[object], @slots[object]) = (parents[object], slot)
    (@objects[slot], @ends[slot]) = (object, i32(added.start + node.end))
    if node.parent_slot == no_parent and parents[object] != no_parent {
      @grafts.push(Graft { parent_slot: @slots[parents[object]], slot })
    }
  }

  @grafts.sort_by(graft => graft.parent_slot)
  Move { vacated, added, sources }
}

// Returns the objects that `move_to_end` moves, and the runs that it empties, both in order.
// Returns none if there are too many.
fn Layout.branches_of(self, tops: [i32], count: Size) -> (List<i32>, List<Run>)? {
  if count > max_objects or (count - @parents.size).abs() > @most_to_move() { return none }

  var members = List<i32>(), runs = List<Run>(), all_tops = copy tops
  for object in @parents.size..count { members.push(i32(object)) }
  for object in count..@parents.size { all_tops.push(i32(object)) }
  for top in all_tops {
    done = runs.size
    if @slots.get(top) is some(slot) { @add_runs(slot, edit runs) }
    for run in runs[done..] {
      if members.size + run.end - run.start > @most_to_move() { return none }
      members.extend(@objects[run.start..run.end])
    }
  }

  members.retain(object => object != hole and object < count)
  members.sort()
  members.dedup()
  runs.sort_by(run => run.start)
  (members, runs)
}

// Returns each member's parent as a position in `members`, or `no_parent` if it isn't one of them.
// Returns none if a parent is unknown.
fn parents_among(members: [i32], parents: [i32]) -> List<i32>? {
  if members.any(object => not no_parent <= parents[object] < parents.size) { return none }
  members.map(object => {
    at = members.partition_point(other => other < parents[object])
    if members.get(at) == parents[object] { i32(at) } else { no_parent }
  })
}

// Lays the objects out again with no holes or grafts, and with siblings in the order of where their
// boxes are. What's in the `moving` runs is likely to move again, and is kept apart from the rest.
// Returns the slot that each slot's object came from.
pub fn Layout.tidy(edit self, boxes: Boxes, moving: [Run]) -> List<i32> {
  var sizes = @branch_sizes()
  var sources = @sources_for(@tidy_order(sizes, boxes, moving), edit sizes)
  @ends.truncate(sources.size)
  for slot, source in sources {
    (@slots[@objects[source]], @ends[slot]) = (i32(slot), sizes[source])
  }

  @objects.truncate(sources.size.round_up(block_size))
  @objects.fill(hole)
  for object, slot in @slots { @objects[slot] = i32(object) }
  @grafts.clear()
  resize(edit sources, @objects.size, -1)
  sources
}

inline fn Layout.parent_slot(self, slot: Size) -> i32? { @slots.get(@parents[@objects[slot]]) }

// By slot, how many objects the branch has.
fn Layout.branch_sizes(self) -> List<i32> {
  var sizes = List.filled(@ends.size, i32(0))
  for slot in reverse 0..@ends.size {
    if @objects[slot] == hole { continue }
    sizes[slot] += 1
    if @parent_slot(slot) is some(parent) { sizes[parent] += sizes[slot] }
  }

  sizes
}

// Returns the slots that have objects, with parents first, and siblings in the order that they
// should have.
fn Layout.tidy_order(self, sizes: [i32], boxes: Boxes, moving: [Run]) -> List<i32> {
  var order = List<i32>(), next_run: Size = 0
  order.reserve_exact(@parents.size)

  // The branches that will be bundled, and those that will be groups: first still, and then moving.
  var kinds = List.filled(4, List<i32>())
  for slot, size in sizes {
    if size == 0 or @is_inside_a_group(slot, sizes) { continue }
    if size > largest_group or boxes.are_empty_in(@run_at(slot)) {
      order.push(i32(slot))
    } else {
      while moving.get(next_run) is some(run) and run.end <= slot { next_run += 1 }
      is_moving = moving.get(next_run) is some(run) and run.start <= slot
      kinds[2 * Int(is_moving) + Int(size >= smallest_group)].push(i32(slot))
    }
  }

  for kind, slots in take kinds {
    start = order.size
    order.append(slots)
    tiling.arrange(edit order[start..], boxes, if kind % 2 == 0 { bundle_size } else { 4 })
  }

  for slot, size in sizes {
    if size != 0 and @is_inside_a_group(slot, sizes) { order.push(i32(slot)) }
  }

  order
}

inline fn Layout.is_inside_a_group(self, slot: Size, sizes: [i32]) -> Bool {
  @parent_slot(slot) is some(parent) and sizes[parent] <= largest_group
}

// Gives each branch a run inside its parent's, in turn, and returns the old slot for each new one.
// A branch's entry in `sizes` then becomes where its next child goes, and finally where it ends.
fn Layout.sources_for(self, order: [i32], edit sizes: [i32]) -> List<i32> {
  var sources = List<i32>(), next_root: i32 = 0
  resize(edit sources, order.size, 0)
  for source in order {
    size = sizes[source]
    edit next = if @parent_slot(source) is some(parent) { sizes[parent] } else { next_root }
    slot = replace(edit next, next + size)
    sizes[source] = slot + 1
    sources[slot] = source
  }

  sources
}
