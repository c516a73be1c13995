// What's true partway through `place_marked`.

part of placing

// The slots before `done` are finished, and the rest are untouched. None from `end` on has a parent
// that has changed.
spec fn has_placed(
  hierarchy: Hierarchy,
  marks: [Bool],
  locals: [Matrix],
  before: [Matrix],
  worlds: [Matrix],
  done: Int,
  end: Int,
) -> Bool {
  count = hierarchy.slots.size
  marks.size == count
    and before.size == count
    and worlds.size == count
    and (every object, slot in hierarchy.slots {
      if slot < done and (marks[slot] or is_placed(hierarchy.parents, locals, before, object)) {
        is_placed(hierarchy.parents, locals, worlds, object)
      }
    })
    and every object, slot in hierarchy.slots {
      identical(worlds[object], before[object])
        or (slot < done and hierarchy.nodes[slot].end <= end)
    }
}

// The marked slots before `done` have their boxes, and no box that was right has gone wrong.
spec fn has_boxed(
  hierarchy: Hierarchy,
  marks: [Bool],
  local_boxes: [Bounds],
  old_worlds: [Matrix],
  old_boxes: [Reach],
  worlds: [Matrix],
  boxes: [Reach],
  done: Int,
) -> Bool {
  marks.size == hierarchy.slots.size and every object, slot in hierarchy.slots {
    if (slot < done and marks[slot]) or is_boxed(local_boxes, old_worlds, old_boxes, object) {
      is_boxed(local_boxes, worlds, boxes, object)
    }
  }
}
