// How the steps of an update add up, and why its inputs leave only one answer for each matrix.

part of scene

// The objects that are in both scenes have the same settings, matrices and boxes.
spec fn Scene.keeps(self, earlier: Scene) -> Bool {
  @choices.keep(earlier.choices, @worlds.size)
    and every object in 0..min(@worlds.size, earlier.worlds.size) { @has_same(earlier, object) }
}

// The marks are on each object that's new or reattached, and otherwise only in its branch.
spec fn are_reattached(layout: Layout, old_parents: [i32], marks: [Bool]) -> Bool {
  marks.size == layout.ends.size and every object, slot in layout.slots {
    if old_parents.get(object) != layout.parents[object] {
      marks[slot]
    } else {
      not marks[slot] or marks.get(layout.above(slot)) == true
    }
  }
}

// The runs cover an object if it has changed, or if they cover its parent.
spec fn follow_changes(layout: Layout, old_parents: [i32], moved: [u8], runs: [Run]) -> Bool {
  moved.size == layout.parents.size and every object, slot in layout.slots {
    covers(runs, slot)
      == (has_changed(old_parents, layout.parents, moved, object)
        or covers(runs, layout.above(slot)))
  }
}

proof fn runs_cover_the_moved_branches(
  layout: Layout,
  old_parents: [i32],
  moved: [u8],
  runs: [Run],
) {
  require follow_changes(layout, old_parents, moved, runs)
  claim every object, slot in layout.slots {
    covers(runs, slot) == has_moved(old_parents, layout.parents, moved, object)
  }

  layout.has_no_cycle()
  prove every object, slot in layout.slots {
    covers(runs, slot) == has_moved(old_parents, layout.parents, moved, object)
  } by {
    covered_if_moved(layout, old_parents, moved, runs, object, layout.parents.size)
  }
}

proof fn covered_if_moved(
  layout: Layout,
  old_parents: [i32],
  moved: [u8],
  runs: [Run],
  object: Int,
  steps: Int,
) {
  require follow_changes(layout, old_parents, moved, runs)
  require 0 <= object < layout.parents.size, hierarchy.reaches_root(layout.parents, object, steps)
  claim covers(runs, layout.slots[object]) == ancestry(layout.parents, object, steps)
    .any(other => has_changed(old_parents, layout.parents, moved, other))
  decreases steps

  parent = layout.parents[object]
  if parent != -1 {
    covered_if_moved(layout, old_parents, moved, runs, parent, steps - 1)
  }
}

// The objects in the runs are right, and the others are as they were.
spec fn Scene.has_recomputed(
  self,
  earlier: Scene,
  runs: [Run],
  locals: [Matrix],
  boxes: [Bounds],
) -> Bool {
  identical(@layout, earlier.layout) and every object, slot in @layout.slots {
    if covers(runs, slot) {
      is_placed(@layout.parents, locals, @worlds, object) and @is_boxed(boxes, object)
    } else {
      @has_same(earlier, object)
    }
  }
}

// A slot's box once the added slots have theirs.
spec fn box_after(before: Boxes, move: Move, slot: Int) -> Sides {
  source = move.sources.get(slot - move.added.start) else -1
  before.at(if source >= 0 { Int(source) } else { slot })
}

proof fn boxes_follow_their_objects(earlier: Scene, layout: Layout, move: Move, boxes: Boxes) {
  require layout.follows(earlier.layout, move), boxes.size() == layout.objects.size
  require every slot in 0..boxes.size() {
    identical(
      boxes.at(slot),
      if covers(move.vacated, slot) { no_sides } else { box_after(earlier.boxes, move, slot) },
    )
  }

  claim every slot, object in layout.objects { object != hole or boxes.is_empty_slot(slot) }
  claim every object in 0..min(layout.slots.size, earlier.worlds.size) {
    identical(boxes.at(layout.slots[object]), earlier.sides_of(object))
  }
}

pub proof fn Scene.has_no_cycle(self) {
  claim is_forest(@parents())

  @layout.has_no_cycle()
}

pub proof fn same_if_current(a: Scene, b: Scene, locals: [Matrix]) {
  require a.parents() == b.parents(), a.is_current(locals), b.is_current(locals)
  claim identical(a.world_matrices(), b.world_matrices())

  prove every object in 0..a.worlds.size { identical(a.worlds[object], b.worlds[object]) } by {
    same_matrix(a, b, locals, object)
  }
}

proof fn same_matrix(a: Scene, b: Scene, locals: [Matrix], object: Int) {
  require a.parents() == b.parents(), a.is_current(locals), b.is_current(locals)
  require 0 <= object < a.worlds.size
  claim identical(a.worlds[object], b.worlds[object])
  decreases a.layout.slots[object]

  parent = a.layout.parents[object]
  if parent != hierarchy.no_parent { same_matrix(a, b, locals, parent) }
}

// The sides are those of the smallest box that holds the boxes in the runs.
spec fn is_around_runs(sides: Sides, boxes: Boxes, runs: [Run]) -> Bool {
  (every slot in 0..boxes.size() {
    if covers(runs, slot) { holds(sides, boxes.at(slot)) }
  }) and every side in 0..6 { is_reached_in(boxes, runs, side, sides[side]) }
}

spec fn is_reached_in(boxes: Boxes, runs: [Run], side: Int, far: F32) -> Bool {
  require 0 <= side < 6

  far == -F32.infinity()
    or any slot in 0..boxes.size() { covers(runs, slot) and boxes.at(slot)[side] == far }
}

// The runs cover an object if it's `top`, or if they cover its parent.
spec fn hang_from(layout: Layout, runs: [Run], top: Int) -> Bool {
  every object, slot in layout.slots {
    covers(runs, slot) == (object == top or covers(runs, layout.above(slot)))
  }
}

proof fn covered_if_in_branch(layout: Layout, runs: [Run], top: Int, object: Int, steps: Int) {
  require hang_from(layout, runs, top)
  require 0 <= object < layout.parents.size, hierarchy.reaches_root(layout.parents, object, steps)
  claim covers(runs, layout.slots[object]) == ancestry(layout.parents, object, steps).has(top)
  decreases steps

  parent = layout.parents[object]
  if parent != -1 { covered_if_in_branch(layout, runs, top, parent, steps - 1) }
}

proof fn Scene.runs_are_the_branch(self, top: Int, runs: [Run], sides: Sides) {
  require hang_from(@layout, runs, top), is_around_runs(sides, @boxes, runs)
  claim @is_around_branch(sides, top)

  @layout.has_no_cycle()
  prove every object, slot in @layout.slots {
    covers(runs, slot) == @is_in_branch(object, top)
  } by {
    covered_if_in_branch(@layout, runs, top, object, @worlds.size)
  }
}

proof fn Scene.own_run_is_the_branch(self, top: Int, sides: Sides) {
  require 0 <= top < @worlds.size

  spec own = @layout.run_at(Size(@layout.slots[top]))

  require is_around(sides, @boxes, own),
    every graft in @layout.grafts { not own.start <= graft.parent_slot < own.end }

  claim @is_around_branch(sides, top)

  @runs_are_the_branch(top, [own], sides)
}

pub proof fn Scene.defaults_allow_all(self, camera: Camera) {
  require @has_only_defaults(), camera.is_finite()
  claim every is_allowed in @allowed(Filter.default(camera)) { is_allowed }

  filter = Filter.default(camera)
  prove every other: Int { not @settings_of(other).is_hidden }
  prove every object, is_allowed in @allowed(filter) { is_allowed } by {
    filter.distance_is_finite(@worlds[object].position())
  }
}

proof fn Scene.picks_by_the_rules(self, left: Camera, right: Camera) {
  require left.is_finite(), right.is_finite()
  claim culling.picks_the_allowed(
    left,
    right,
    none,
    @layout,
    @choices,
    @allowed_in_stereo(left, right),
  )

  @choices.pick_by_the_rules(Filter.default(left), @layout, @worlds)
  @choices.pick_by_the_rules(Filter.default(right), @layout, @worlds)
}
