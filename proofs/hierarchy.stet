// Why the walk from the roots gives a parents-first order, and misses only what a cycle cuts off.

part of hierarchy

spec fn are_in_range(parents: [i32]) -> Bool {
  parents.size <= max_objects and every parent in parents { no_parent <= parent < parents.size }
}

// Each object has a slot of its own, and the other slots have negative numbers.
pub spec fn are_inverses(objects: [i32], slots: [i32]) -> Bool {
  (every object, slot in slots { 0 <= slot < objects.size and objects[slot] == object })
    and every slot, object in objects {
      object < 0 or (object < slots.size and slots[object] == slot)
    }
}

// An object's rank is its old slot, or is above all of those if it's new.
spec fn ranks_of(count: Int, old_objects: [i32], old_slots: [i32]) -> [Int] {
  range_list(0, count).map(object => {
    if 0 <= object < old_slots.size { Int(old_slots[object]) } else { old_objects.size + object }
  })
}

// `child` is the child of `parent` with the lowest rank from `from` on, or `end_of_list` if there's
// none.
spec fn is_first_child(parents: [i32], ranks: [Int], parent: Int, from: Int, child: Int) -> Bool {
  ranks.size == parents.size
    and (child == end_of_list
      or (0 <= child < parents.size and ranks[child] >= from and parents[child] == parent))
    and every other, rank in ranks {
      if rank >= from and parents[other] == parent { 0 <= child and ranks[child] <= rank }
    }
}

// The lists have just the objects whose ranks are at least `from`.
spec fn are_listed_from(
  parents: [i32],
  ranks: [Int],
  first: [i32],
  next: [i32],
  from: Int,
) -> Bool {
  first.size == parents.size + 1
    and next.size == parents.size
    and ranks.size == parents.size
    and (every i, child in first { is_first_child(parents, ranks, i - 1, from, child) })
    and every i, sibling in next {
      if ranks[i] >= from {
        is_first_child(parents, ranks, parents[i], ranks[i] + 1, sibling)
      }
    }
}

spec fn lists_children(parents: [i32], children: Children) -> Bool {
  are_listed_from(parents, children.ranks, children.first, children.next, 0)
    and every object, rank in children.ranks {
      rank >= 0 and every other in 0..object { children.ranks[other] != rank }
    }
}

// The walk is still inside this slot's branch, so it has no end yet.
spec fn is_open(nodes: [Node], slot: Int) -> Bool {
  0 <= slot < nodes.size and nodes[slot].end == slot
}

// The objects that have been reached are as a Hierarchy has them, apart from the open ones' ends.
spec fn is_partly_ordered(parents: [i32], slots: [i32], nodes: [Node]) -> Bool {
  slots.size == parents.size
    and nodes.size == slots.count(slot => slot != unreached)
    and (every object, slot in slots {
      slot == unreached or (0 <= slot < nodes.size and nodes[slot].object == object)
    })
    and (every slot in 0..nodes.size { is_linked(parents, slots, nodes, slot) })
    and (every slot, node in nodes { slot <= node.end <= nodes.size })
    and every slot, node in nodes {
      if 0 <= node.parent_slot < slot {
        is_open(nodes, node.parent_slot) or slot < nodes[node.parent_slot].end
      }
    }
}

// The open slots are `open` and its ancestors.
spec fn is_open_path(nodes: [Node], open: Int) -> Bool {
  (open == no_parent or is_open(nodes, open))
    and (every slot, node in nodes {
      if is_open(nodes, slot) {
        slot <= open and (node.parent_slot == no_parent or is_open(nodes, node.parent_slot))
      }
    })
    and every slot, node in nodes {
      every above in 0..slot {
        if is_open(nodes, above) { above <= node.parent_slot }
      }
    }
}

// The walk has reached the children of `open` that are before `next`, each open object's siblings
// up to that object, and all the children of the objects that it has left.
spec fn has_visited_up_to(
  parents: [i32],
  ranks: [Int],
  slots: [i32],
  nodes: [Node],
  open: Int,
  next: Int,
) -> Bool {
  if slots.size != parents.size
      or ranks.size != parents.size
      or not no_parent <= open < nodes.size {
    return false
  }

  current: Int = if open == no_parent { no_parent } else { nodes[open].object }
  (next == end_of_list or (0 <= next < parents.size and parents[next] == current))
    and (every object, parent in parents {
      if parent == current {
        (slots[object] != unreached) == (next == end_of_list or ranks[object] < ranks[next])
      }
    })
    and (every slot, node in nodes {
      every object, parent in parents {
        if is_open(nodes, slot)
            and 0 <= node.object < parents.size
            and parent == parents[node.object] {
          (slots[object] != unreached) == (ranks[object] <= ranks[node.object])
        }
      }
    })
    and every object, parent in parents {
      if 0 <= parent < slots.size
          and slots[parent] != unreached
          and not is_open(nodes, slots[parent]) {
        slots[object] != unreached
      }
    }
}

// Each object that wasn't reached has a parent that wasn't either.
spec fn is_stuck(parents: [i32], slots: [i32]) -> Bool {
  slots.size == parents.size and every object, parent in parents {
    if slots[object] == unreached { 0 <= parent < slots.size and slots[parent] == unreached }
  }
}

proof fn unreached_has_no_root(parents: [i32], slots: [i32], object: Int, steps: Int) {
  require is_stuck(parents, slots), 0 <= object < slots.size, slots[object] == unreached
  claim not reaches_root(parents, object, steps)

  if steps > 0 {
    unreached_has_no_root(parents, slots, parents[object], steps - 1)
  }
}

proof fn slot_bounds_depth(hierarchy: Hierarchy, object: Int, steps: Int) {
  require 0 <= object < hierarchy.slots.size, steps > hierarchy.slots[object]
  claim reaches_root(hierarchy.parents, object, steps)
  decreases steps

  parent = hierarchy.parents[object]
  if parent != no_parent { slot_bounds_depth(hierarchy, parent, steps - 1) }
}

pub proof fn has_no_cycle(hierarchy: Hierarchy) {
  claim is_forest(hierarchy.parents)

  count = hierarchy.parents.size
  prove every object in 0..count { reaches_root(hierarchy.parents, object, count) } by {
    slot_bounds_depth(hierarchy, object, count)
  }
}

spec fn ancestor(parents: [i32], object: Int, steps: Int) -> Int {
  if steps <= 0 { return object }
  parents.get(ancestor(parents, object, steps - 1)) else no_parent
}

proof fn steps_add_up(parents: [i32], object: Int, first: Int, more: Int) {
  require first >= 0, more >= 0
  claim ancestor(parents, ancestor(parents, object, first), more)
    == ancestor(parents, object, first + more)

  if more > 0 { steps_add_up(parents, object, first, more - 1) }
}

proof fn ancestry_has(parents: [i32], slots: [i32], object: Int, steps: Int, most: Int) {
  require is_stuck(parents, slots),
    0 <= object < slots.size,
    slots[object] == unreached,
    0 <= steps < most
  claim ancestry(parents, object, most).has(ancestor(parents, object, steps))
  decreases steps

  if steps > 0 {
    ancestry_has(parents, slots, parents[object], steps - 1, most - 1)
    steps_add_up(parents, object, 1, steps - 1)
  }
}

// A way that has a step for each object passes one of them twice, and goes round from there on.
proof fn long_way_goes_round(parents: [i32], slots: [i32], start: Int) {
  spec last = ancestor(parents, start, parents.size)

  require is_stuck(parents, slots), 0 <= start < slots.size, slots[start] == unreached

  claim 0 <= last < parents.size and ancestry(parents, parents[last], parents.size).has(last)

  count = parents.size
  prove every steps in 0..count + 1 { slots.get(ancestor(parents, start, steps)) == unreached }

  if not ancestry(parents, parents[last], count).has(last) {
    prove every j in 0..count + 1 {
      every i in 0..j { ancestor(parents, start, i) != ancestor(parents, start, j) }
    } by {
      steps_add_up(parents, start, i, count - i)
      steps_add_up(parents, start, j, count - i)
      steps_add_up(parents, start, count + 1, j - i - 1)
      ancestry_has(parents, slots, parents[last], j - i - 1, count)
    }

    pigeonhole_in_range(
      range_list(0, count + 1),
      steps => ancestor(parents, start, steps),
      0,
      count,
    )
  }
}
