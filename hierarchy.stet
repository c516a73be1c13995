// Puts objects in a parents-first order, in which each branch is one unbroken stretch.
//
// An *object* is an index into the game's arrays, and a *slot* is a position in the order. A
// *branch* is an object with everything that's attached to it, however indirectly.

// The parent of an object that isn't attached to anything.
export const no_parent: i32 = -1

// The most objects that a 32-bit parent can tell apart.
const max_objects = (1 << 31) - 1

// Why the arrays that describe a scene were refused.
pub type BadScene =
  // The arrays aren't all the same size.
  | sizes_differ
  // There are more than 2^31 - 1 objects.
  | too_many_objects
  // This object's parent is neither an object nor `no_parent`.
  | unknown_parent(Int)
  // This object is its own ancestor.
  | cycle(Int)

pub data Node {
  object: i32,
  parent_slot: i32,  // This is `no_parent` for a root.
  end: i32,          // The slot after the last one of this object's branch.
}

pub type Hierarchy {
  pub readonly parents: List<i32>,  // by object
  pub readonly slots: List<i32>,    // by object
  pub readonly nodes: List<Node>,   // by slot
}

pub fn Hierarchy.empty() -> Hierarchy { Hierarchy { parents: [], slots: [], nodes: [] } }

pub fn Hierarchy.of(parents: [i32]) -> Hierarchy fails BadScene {
  if parents.size > max_objects { fail :too_many_objects }
  if parents.find_where(parent => not no_parent <= parent < parents.size) is some(object) {
    fail :unknown_parent(object)
  }

  (slots, nodes) = walk_from_roots(parents)
  if slots.find(unreached) is some(object) { fail :cycle(cycle_above(parents, object)) }
  Hierarchy { parents, slots, nodes }
}

const unreached: i32 = -1
const end_of_list: i32 = -1

// Visits the objects depth first, with siblings in the order of their numbers. No root leads to an
// object that's on or below a cycle, so its slot is left `unreached`.
fn walk_from_roots(parents: [i32]) -> (List<i32>, List<Node>) {
  // `first_child` is read at `parent + 1`, so that its first entry is the first root.
  var first_child = List.filled(parents.size + 1, end_of_list)
  var next_sibling = List.filled(parents.size, end_of_list)
  for object, parent in reverse parents {
    next_sibling[object] = first_child[parent + 1]
    first_child[parent + 1] = i32(object)
  }

  var slots = List.filled(parents.size, unreached), nodes = List<Node>()
  nodes.reserve(parents.size)

  // `open` is the slot whose children are being visited, and `next` is the next of those.
  var open = no_parent, next = first_child[0]
  loop {
    if next != end_of_list {
      slot = i32(nodes.size)
      slots[next] = slot
      nodes.push(Node { object: next, parent_slot: open, end: slot })
      (open, next) = (slot, first_child[next + 1])
    } else if open != no_parent {
      nodes[open].end = i32(nodes.size)
      (open, next) = (nodes[open].parent_slot, next_sibling[nodes[open].object])
    } else {
      return (slots, nodes)
    }
  }
}

// Returns an object of the cycle that `start` is on or hangs from. The way up to it has fewer steps
// than there are objects, and any further steps go round it.
fn cycle_above(parents: [i32], start: Int) -> Int {
  var object = start
  for _ in 0..parents.size { object = parents[object] }
  object
}
