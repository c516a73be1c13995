// Why skipping branches and sorting keys gives the list that testing every object would.

part of culling

spec fn are_merged(hierarchy: Hierarchy, boxes: [Reach], branches: [Reach]) -> Bool {
  boxes.size == hierarchy.nodes.size
    and branches.size == boxes.size
    and every slot in 0..branches.size { is_merged(hierarchy, boxes, branches, slot) }
}

// The slot is in a branch that the frustum excludes.
spec fn is_skipped(frustum: Frustum, hierarchy: Hierarchy, branches: [Reach], slot: Int) -> Bool {
  branches.size == hierarchy.nodes.size and any top, node in hierarchy.nodes {
    top <= slot < node.end and frustum.excludes(branches[top])
  }
}

// `objects` has no object twice, and has those from the slots before `end` that aren't skipped.
spec fn are_candidates(
  frustum: Frustum,
  hierarchy: Hierarchy,
  branches: [Reach],
  objects: [i32],
  end: Int,
) -> Bool {
  objects.all_distinct(object => object)
    and (every object in objects {
      0 <= object < hierarchy.slots.size and hierarchy.slots[object] < end
    })
    and every slot, node in hierarchy.nodes {
      slot >= end or objects.has(node.object) or is_skipped(frustum, hierarchy, branches, slot)
    }
}

proof fn branch_holds(
  hierarchy: Hierarchy,
  boxes: [Reach],
  branches: [Reach],
  top: Int,
  slot: Int,
) {
  require are_merged(hierarchy, boxes, branches), 0 <= top <= slot < hierarchy.nodes.size
  require slot < hierarchy.nodes[top].end
  claim branches[top].holds(branches[slot])
  decreases slot

  if slot > top {
    branch_holds(hierarchy, boxes, branches, top, hierarchy.nodes[slot].parent_slot)
  }
}

proof fn skipping_loses_nothing(
  frustum: Frustum,
  hierarchy: Hierarchy,
  boxes: [Reach],
  branches: [Reach],
) {
  require are_merged(hierarchy, boxes, branches)
  claim every object, slot in hierarchy.slots {
    if is_skipped(frustum, hierarchy, branches, slot) { frustum.excludes(boxes[object]) }
  }

  prove every object, slot in hierarchy.slots {
    every top, node in hierarchy.nodes {
      if top <= slot < node.end and frustum.excludes(branches[top]) {
        frustum.excludes(boxes[object])
      }
    }
  } by {
    branch_holds(hierarchy, boxes, branches, top, slot)
    excludes_what_it_holds(frustum, branches[top], boxes[object])
  }
}

spec fn is_key(frustum: Frustum, eye: [F32; 3], boxes: [Reach], key: u64) -> Bool {
  object = key % (1 << 32)
  object < 1 << 31
    and object < boxes.size
    and not frustum.excludes(boxes[object])
    and key / (1 << 32) == distance(eye, boxes[object]).ordered_bits()
}

// There's one key for each object that the frustum doesn't exclude.
spec fn are_the_keys(frustum: Frustum, eye: [F32; 3], boxes: [Reach], keys: [u64]) -> Bool {
  (every key in keys { is_key(frustum, eye, boxes, key) })
    and keys.all_distinct(key => key % (1 << 32))
    and every object, box in boxes {
      frustum.excludes(box) or any key in keys { key % (1 << 32) == object }
    }
}

proof fn order_is_no_matter(
  frustum: Frustum,
  eye: [F32; 3],
  boxes: [Reach],
  keys: [u64],
  reordered: [u64],
) {
  require are_the_keys(frustum, eye, boxes, keys), is_permutation(reordered, keys)
  claim are_the_keys(frustum, eye, boxes, reordered)
}

proof fn sorted_keys_give_the_list(camera: Camera, boxes: [Reach], keys: [u64], list: [i32]) {
  require are_the_keys(Frustum.of(camera), camera.eye, boxes, keys)
  require every i in 1..keys.size { keys[i - 1] <= keys[i] }
  require list.size == keys.size, every i, key in keys { list[i] == key % (1 << 32) }
  claim is_the_list(camera, boxes, list)

  prove every j in 0..keys.size {
    every i in 0..j { keys[i] <= keys[j] }
  }
}
