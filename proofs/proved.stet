// The lemmas behind the rules in proved/: first for what's listed, and then for levels of detail,
// for what can't affect a list, and for two cameras.

part of proved

proof fn allows_the_rest(scene: Scene, settings: [Settings], filter: Filter) {
  require scene.has_settings(settings)
  claim every object, world in scene.world_matrices() {
    scene.allowed(filter)[object]
      == not is_kept_off(scene.parents(), settings, filter, object, world)
  }

  prove every other: Int {
    identical(scene.settings_of(other), settings.get(other) else default_settings)
  }
}

proof fn allows_the_chosen(scene: Scene, settings: [Settings], cull: Cull) {
  require scene.has_settings(settings)
  claim every object, world in scene.world_matrices() {
    cull.allowed(scene)[object]
      == not is_kept_off(scene.parents(), settings, cull.filter_at(world.position()), object, world)
  }

  allows_the_rest(scene, settings, cull.filter_for(cull.camera))
  allows_the_rest(scene, settings, cull.filter_for(cull.other()))
}

proof fn passes_what_it_shows(scene: Scene, boxes: [Bounds], camera: Camera) {
  require scene.has_boxes(boxes)
  claim every object, world in scene.world_matrices() {
    every point: Point {
      if shows(camera, boxes[object], world, point) {
        Frustum.of(camera).passes(scene.world_boxes()[object])
      }
    }
  } by {
    bounds.world_box_has_room(boxes[object], world, point)
    camera.passes_what_it_sees(bounds.world_sides(boxes[object], world), world.times(point))
  }
}

proof fn widening_keeps_order(a: F32, b: F32) {
  require a <= b
  claim F64(a) <= F64(b)

  if a.is_finite() and b.is_finite() {
    prove -1e39 <= F64(a) <= F64(b) <= 1e39
  } else {
    prove F64(a) == -F64.infinity() or F64(b) == F64.infinity()
  }
}

// Of the first `count` ranges, one has the distance if it's short of their end, and otherwise none.
proof fn one_range_reaches(ranges: [Settings], far: F64, count: Int) {
  require meet_end_to_end(ranges), 0.0 <= far < F64.infinity(), 0 < count <= ranges.size
  claim if far < F64(ranges[count - 1].end) {
    any i in 0..count {
      every j in 0..count { ranges[j].reaches(far) == (j == i) }
    }
  } else {
    every j in 0..count { not ranges[j].reaches(far) }
  }

  last = ranges[count - 1]
  widening_keeps_order(last.start, last.end)
  if count > 1 { one_range_reaches(ranges, far, count - 1) }

  prove if last.reaches(far) {
    every j in 0..count { ranges[j].reaches(far) == (j == count - 1) }
  }
}

spec fn has_just_one(objects: [i32], flags: [Bool]) -> Bool {
  any i in 0..objects.size {
    every j, object in objects { (flags.get(object) else false) == (j == i) }
  }
}

proof fn allows_one_level(
  scene: Scene,
  settings: [Settings],
  levels: [i32],
  position: [F32; 3],
  cull: Cull,
) {
  require cull.is_valid(), are_levels(scene, settings, levels, position, cull)
  claim has_just_one(levels, cull.allowed(scene))

  ranges = levels.map(level => settings.get(level) else default_settings)
  filter = cull.filter_at(position)
  far = filter.distance_to(position)
  allows_the_chosen(scene, settings, cull)
  filter.distance_is_finite(position)
  one_range_reaches(ranges, far, ranges.size)
  prove every j, level in levels { cull.allowed(scene)[level] == ranges[j].reaches(far) }
}

proof fn ranges_overlap_at(a: Settings, b: Settings, far: F64) {
  require 0.0 <= far < F64.infinity()
  claim if a.reaches(far) and b.reaches(far) { overlap(a, b) }

  if a.end <= a.start { widening_keeps_order(a.end, a.start) }
  if b.end <= b.start { widening_keeps_order(b.end, b.start) }
  if b.end <= a.start { widening_keeps_order(b.end, a.start) }
  if a.end <= b.start { widening_keeps_order(a.end, b.start) }
}

proof fn allows_one_at_most(scene: Scene, a: Int, b: Int, filter: Filter) {
  require filter.is_valid(), are_at_one_position(scene, a, b)
  require not overlap(scene.settings_of(a), scene.settings_of(b))
  claim identical(
    filter.distance_to(scene.position_of(a)),
    filter.distance_to(scene.position_of(b)),
  )
  claim scene.allowed(filter).get(a) != true or scene.allowed(filter).get(b) != true

  here = scene.position_of(a)
  filter.is_alike_at(here, scene.position_of(b))
  filter.distance_is_finite(here)
  ranges_overlap_at(scene.settings_of(a), scene.settings_of(b), filter.distance_to(here))
}

proof fn have_the_same_answers(a: Scene, b: Scene, arrays: Arrays, filter: Filter) {
  require is_up_to_date(a, arrays), is_up_to_date(b, arrays)
  claim identical(a.world_boxes(), b.world_boxes()) and a.allowed(filter) == b.allowed(filter)

  same_if_current(a, b, arrays.locals)
  allows_the_rest(a, arrays.settings, filter)
  allows_the_rest(b, arrays.settings, filter)
  prove every object in 0..arrays.parents.size {
    identical(a.world_boxes()[object], b.world_boxes()[object])
  }

  prove every object in 0..arrays.parents.size {
    a.allowed(filter)[object] == b.allowed(filter)[object]
  }
}

proof fn allow_the_same_in_stereo(a: Scene, b: Scene, arrays: Arrays, left: Camera, right: Camera) {
  require is_up_to_date(a, arrays), is_up_to_date(b, arrays)
  claim a.allowed_in_stereo(left, right) == b.allowed_in_stereo(left, right)

  same_if_current(a, b, arrays.locals)

  // Whichever eye is nearer, the scenes agree on what it allows.
  have_the_same_answers(a, b, arrays, Filter.default(left))
  have_the_same_answers(a, b, arrays, Filter.default(right))
}

// Scenes that agree on all that an object is attached to give it the same ancestry and matrix.
proof fn is_placed_alike(
  a: Scene,
  of_a: Arrays,
  b: Scene,
  of_b: Arrays,
  object: Int,
  steps: Int,
  b_steps: Int,
) {
  require is_up_to_date(a, of_a), is_up_to_date(b, of_b), 0 <= object < of_a.parents.size
  require reaches_root(of_a.parents, object, steps), reaches_root(of_b.parents, object, b_steps)
  require agree_on(of_a, of_b, ancestry(of_a.parents, object, steps))
  claim ancestry(of_a.parents, object, steps) == ancestry(of_b.parents, object, b_steps)
  claim object < of_b.parents.size
    and identical(a.world_matrices()[object], b.world_matrices()[object])
  decreases steps

  parent = of_a.parents[object]
  if parent != -1 {
    is_placed_alike(a, of_a, b, of_b, parent, steps - 1, b_steps - 1)
  }
}

proof fn is_treated_alike(
  a: Scene,
  of_a: Arrays,
  b: Scene,
  of_b: Arrays,
  object: Int,
  filter: Filter,
) {
  require is_up_to_date(a, of_a), is_up_to_date(b, of_b), 0 <= object < of_a.parents.size
  require agree_on(of_a, of_b, ancestry(of_a.parents, object, of_a.parents.size))
  claim object < of_b.parents.size and identical(a.position_of(object), b.position_of(object))
  claim identical(a.world_boxes()[object], b.world_boxes()[object])
  claim a.allowed(filter)[object] == b.allowed(filter)[object]

  a.has_no_cycle()
  b.has_no_cycle()
  is_placed_alike(a, of_a, b, of_b, object, of_a.parents.size, of_b.parents.size)
  allows_the_rest(a, of_a.settings, filter)
  allows_the_rest(b, of_b.settings, filter)
}

proof fn swapping_allows_the_same(scene: Scene, left: Camera, right: Camera) {
  require left.is_finite(), right.is_finite()
  claim scene.allowed_in_stereo(left, right) == scene.allowed_in_stereo(right, left)

  prove every object in 0..scene.world_matrices().size {
    scene.is_allowed_in_stereo(left, right, object)
      == scene.is_allowed_in_stereo(right, left, object)
  } by {
    Filter.default(left).distance_is_finite(scene.position_of(object))
    Filter.default(right).distance_is_finite(scene.position_of(object))
  }
}
