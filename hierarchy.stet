// Puts objects in a parents-first order, in which each branch is one unbroken stretch.
//
// An *object* is an index into the game's arrays, and a *slot* is a position in the order. A
// *branch* is an object with everything that's attached to it, however indirectly.

part proofs/hierarchy

// A panic would end the game.
must not panic

// The parent of an object that isn't attached to anything.
export const no_parent: i32 = -1

// The most objects that a 32-bit parent can tell apart.
pub const max_objects = (1 << 31) - 1

// Why the arrays that describe a scene were refused.
pub type BadScene =
  // The arrays aren't all the same size.
  | sizes_differ
  // There are more than 2^31 - 1 objects.
  | too_many_objects
  // This object's parent is neither an object nor `no_parent`.
  | unknown_parent(Int)
  // This object is its own ancestor.
  | cycle(Int)
  // This object's range doesn't have a finite start of at least 0, and an end at or above it.
  | bad_range(Int)

pub data Node {
  object: i32,
  parent_slot: i32,  // This is `no_parent` for a root.
  end: i32,          // The slot after the last one of this object's branch.
}

pub type Hierarchy {
  pub readonly parents: List<i32>,  // by object
  pub readonly slots: List<i32>,    // by object
  pub readonly nodes: List<Node>,   // by slot
}
  claim @slots.size == @parents.size and @nodes.size == @parents.size
  // Each object has a slot of its own.
  claim every object, slot in @slots { 0 <= slot < @nodes.size and @nodes[slot].object == object }
  claim every slot in 0..@nodes.size { is_linked(@parents, @slots, @nodes, slot) }
  claim every slot, node in @nodes { slot < node.end <= @nodes.size }
  // A child comes after its parent, and before the end of its parent's branch.
  claim every slot, node in @nodes {
    node.parent_slot == no_parent or (0 <= node.parent_slot < slot < @nodes[node.parent_slot].end)
  }
  // A branch holds nothing that's attached outside it, and all of each branch that starts in it.
  claim branches_are_whole(@nodes)

pub spec fn branches_are_whole(nodes: [Node]) -> Bool {
  every slot, node in nodes {
    every top in 0..slot {
      if slot < nodes[top].end {
        top <= node.parent_slot and slot < node.end <= nodes[top].end
      }
    }
  }
}

// The node at `slot` agrees with the arrays that are by object, and its parent is in an earlier
// slot.
pub spec fn is_linked(parents: [i32], slots: [i32], nodes: [Node], slot: Int) -> Bool {
  if not (0 <= slot < nodes.size and slots.size == parents.size) { return false }
  node = nodes[slot]
  if not (0 <= node.object < slots.size and slots[node.object] == slot) { return false }
  parent = parents[node.object]
  if parent == no_parent { return node.parent_slot == no_parent }
  0 <= parent < slots.size and 0 <= slots[parent] < slot and node.parent_slot == slots[parent]
}

// Following parents up from `object` leaves the scene through a root, in at most `steps` steps.
pub spec fn reaches_root(parents: [i32], object: Int, steps: Int) -> Bool {
  if object == -1 { return true }
  steps > 0 and 0 <= object < parents.size and reaches_root(parents, parents[object], steps - 1)
}

// There's no cycle, and no parent that isn't an object.
pub spec fn is_forest(parents: [i32]) -> Bool {
  every object in 0..parents.size { reaches_root(parents, object, parents.size) }
}

// The object, its parent, that one's parent and so on, for at most `steps` objects.
pub spec fn ancestry(parents: [i32], object: Int, steps: Int) -> [Int] {
  if steps <= 0 or not 0 <= object < parents.size { return [] }
  [object] + ancestry(parents, parents[object], steps - 1)
}

// This is the first thing that's wrong with the parents, and any object that it names is at fault.
pub spec fn is_the_fault(parents: [i32], fault: BadScene) -> Bool {
  match fault {
    :sizes_differ | :bad_range(_) => false
    :too_many_objects => parents.size > max_objects
    :unknown_parent(object) => parents.size <= max_objects
      and 0 <= object < parents.size
      and not no_parent <= parents[object] < parents.size
    :cycle(object) => are_in_range(parents)
      and 0 <= object < parents.size
      and ancestry(parents, parents[object], parents.size).has(object)
  }
}

// Siblings are in the order of their numbers.
pub inline fn Hierarchy.of(parents: [i32]) -> Hierarchy fails BadScene {
  claim succeeds == (parents.size <= max_objects and is_forest(parents))
  claim if succeeds { result.parents == parents }
  claim if fails fault { is_the_fault(parents, fault) }
  claim terminates

  Hierarchy.like(parents, [], [])
}

// Siblings keep the order that they had earlier, when these were the objects by slot and the slots
// by object. New ones come after them.
pub fn Hierarchy.like(parents: [i32], old_objects: [i32], old_slots: [i32]) -> Hierarchy
    fails BadScene {
  proved require are_inverses(old_objects, old_slots)
  claim succeeds == (parents.size <= max_objects and is_forest(parents))
  claim if succeeds { result.parents == parents }
  claim if fails fault { is_the_fault(parents, fault) }
  claim terminates

  if parents.size > max_objects { fail :too_many_objects }
  if parents.find_where(parent => not no_parent <= parent < parents.size) is some(object) {
    fail :unknown_parent(object)
  }

  (slots, nodes) = walk_from_roots(parents, Children.of(parents, old_objects, old_slots))
  if slots.find(unreached) is some(object) {
    proof unreached_has_no_root(parents, slots, object, parents.size)
    fail :cycle(cycle_above(parents, slots, object))
  }

  hierarchy = Hierarchy { parents, slots, nodes }
  proof has_no_cycle(hierarchy)
  hierarchy
}

const unreached: i32 = -1
const end_of_list: i32 = -1

// Each object's children, as a linked list that's in the order of their ranks. `first` is read at
// `parent + 1`, so that its first entry is the first root.
data Children { first: List<i32>, next: List<i32>, ranks: ProofOnly<List<Int>> }

fn Children.of(parents: [i32], old_objects: [i32], old_slots: [i32]) -> Children {
  proved require are_in_range(parents) and are_inverses(old_objects, old_slots)
  claim lists_children(parents, result)

  spec ranks = ranks_of(parents.size, old_objects, old_slots)
  var first = List.filled(parents.size + 1, end_of_list)
  var next = List.filled(parents.size, end_of_list)
  first_new = min(old_slots.size, parents.size)
  for object in reverse first_new..parents.size {
    invariant are_listed_from(parents, ranks, first, next, old_objects.size + object)

    next[object] = replace(edit first[parents[object] + 1], i32(object))
  }

  for slot, object in reverse old_objects {
    invariant are_listed_from(parents, ranks, first, next, slot)

    if 0 <= object < first_new {
      next[object] = replace(edit first[parents[object] + 1], object)
    }
  }

  Children { first, next, ranks: proof_only(ranks) }
}

// Visits the objects depth first. No root leads to an object that's on or below a cycle, so its
// slot is left `unreached`.
fn walk_from_roots(parents: [i32], children: Children) -> (List<i32>, List<Node>) {
  proved require are_in_range(parents) and lists_children(parents, children)
  claim is_partly_ordered(parents, result.0, result.1)
  claim every slot in 0..result.1.size { not is_open(result.1, slot) }
  claim branches_are_whole(result.1)
  claim is_stuck(parents, result.0)

  var slots = List.filled(parents.size, unreached), nodes = List<Node>()
  nodes.reserve(parents.size)

  // `open` is the slot whose children are being visited, and `next` is the next of those.
  var open = no_parent, next = children.first[0]
  loop {
    invariant is_partly_ordered(parents, slots, nodes)
    invariant is_open_path(nodes, open) and branches_are_whole(nodes)
    invariant has_visited_up_to(parents, children.ranks, slots, nodes, open, next)
    decreases (parents.size - nodes.size, open + 1)

    if next != end_of_list {
      slot = i32(nodes.size)
      slots[next] = slot
      nodes.push(Node { object: next, parent_slot: open, end: slot })
      (open, next) = (slot, children.first[next + 1])
    } else if open != no_parent {
      nodes[open].end = i32(nodes.size)
      (open, next) = (nodes[open].parent_slot, children.next[nodes[open].object])
    } else {
      return (slots, nodes)
    }
  }
}

// Returns an object of the cycle that `start` is on or hangs from. The way up to it has fewer steps
// than there are objects, and any further steps go round it.
fn cycle_above(parents: [i32], slots: [i32], start: Size) -> Int {
  proved require is_stuck(parents, slots) and start < slots.size and slots[start] == unreached
  claim 0 <= result < parents.size and ancestry(parents, parents[result], parents.size).has(result)

  var object: Int = start
  for steps in 0..parents.size {
    invariant object == ancestor(parents, start, steps)
      and 0 <= object < slots.size
      and slots[object] == unreached

    object = parents[object]
  }

  proof long_way_goes_round(parents, slots, start)
  object
}
