// The lemmas behind the rules about settings.

part of proved

proof fn allows_the_rest(scene: Scene, settings: [Settings], filter: Filter) {
  require scene.has_settings(settings)
  claim every object, world in scene.world_matrices() {
    scene.allowed(filter)[object]
      == not is_kept_off(scene.parents(), settings, filter, object, world)
  }

  prove every other: Int {
    identical(scene.settings_of(other), settings.get(other) else default_settings)
  }
}

// Of the first `count` ranges, one has the distance if it's short of their end, and otherwise none.
proof fn one_range_reaches(ranges: [Settings], far: F64, count: Int) {
  require meet_end_to_end(ranges), 0.0 <= far < F64.infinity(), 0 < count <= ranges.size
  claim if far < F64(ranges[count - 1].end) {
    any i in 0..count {
      every j in 0..count { ranges[j].reaches(far) == (j == i) }
    }
  } else {
    every j in 0..count { not ranges[j].reaches(far) }
  }

  last = ranges[count - 1]
  widening_keeps_order(last.start, last.end)
  if count > 1 { one_range_reaches(ranges, far, count - 1) }

  prove if last.reaches(far) {
    every j in 0..count { ranges[j].reaches(far) == (j == count - 1) }
  }
}

proof fn have_the_same_answers(a: Scene, b: Scene, arrays: Arrays, filter: Filter) {
  require is_up_to_date(a, arrays), is_up_to_date(b, arrays)
  claim identical(a.world_boxes(), b.world_boxes()) and a.allowed(filter) == b.allowed(filter)

  same_if_current(a, b, arrays.locals)
  allows_the_rest(a, arrays.settings, filter)
  allows_the_rest(b, arrays.settings, filter)
  prove every object in 0..arrays.parents.size {
    identical(a.world_boxes()[object], b.world_boxes()[object])
  }

  prove every object in 0..arrays.parents.size {
    a.allowed(filter)[object] == b.allowed(filter)[object]
  }
}

spec fn allowed_for(scene: Scene, left: Camera, right: Camera, filter: Filter?) -> [Bool] {
  if filter is some(given) { scene.allowed(given) } else { scene.allowed_in_stereo(left, right) }
}

proof fn swapping_allows_the_same(scene: Scene, left: Camera, right: Camera) {
  require left.is_finite(), right.is_finite()
  claim scene.allowed_in_stereo(left, right) == scene.allowed_in_stereo(right, left)

  prove scene.levels(left, right) == scene.levels(right, left)
  prove every object in 0..scene.world_matrices().size {
    scene.is_allowed_in_stereo(left, right, object)
      == scene.is_allowed_in_stereo(right, left, object)
  } by {
    Filter.default(left).distance_is_finite(scene.position_of(object))
    Filter.default(right).distance_is_finite(scene.position_of(object))
  }
}

proof fn passes_what_it_shows(scene: Scene, boxes: [Bounds], camera: Camera) {
  require scene.has_boxes(boxes)
  claim every object, world in scene.world_matrices() {
    every point: Point {
      if shows(camera, boxes[object], world, point) {
        Frustum.of(camera).passes(scene.world_boxes()[object])
      }
    }
  } by {
    bounds.world_box_has_room(boxes[object], world, point)
    camera.passes_what_it_sees(bounds.world_sides(boxes[object], world), world.times(point))
  }
}

proof fn hides_by_the_settings(scene: Scene, settings: [Settings]) {
  require scene.has_settings(settings)
  claim every object in 0..settings.size {
    scene.hides(object) == is_hidden(scene.parents(), settings, object)
  }
}

spec fn has_just_one(objects: [i32], flags: [Bool]) -> Bool {
  any i in 0..objects.size {
    every j, object in objects { (flags.get(object) else false) == (j == i) }
  }
}

proof fn allows_one_level(
  scene: Scene,
  settings: [Settings],
  objects: [i32],
  position: [F32; 3],
  left: Camera,
  right: Camera,
  filter: Filter,
) {
  require filter.is_valid(), are_levels(scene, settings, objects, position, left, right, filter)
  claim has_just_one(objects, scene.allowed(filter))

  ranges = objects.map(object => settings.get(object) else default_settings)
  far = filter.distance_to(position)
  allows_the_rest(scene, settings, filter)
  filter.distance_is_finite(position)
  one_range_reaches(ranges, far, ranges.size)
  prove every j, object in objects { scene.allowed(filter)[object] == ranges[j].reaches(far) }
}

// The first `count` ranges make a chain, if each one that isn't empty is among the levels.
proof fn ranges_make_a_chain(
  all: [Level],
  position: [F32; 3],
  ranges: [Settings],
  flags: [Bool],
  count: Int,
) {
  require meet_end_to_end(ranges), flags.size == ranges.size, 0 < count <= ranges.size
  require every j, own in ranges {
    if own.start < own.end {
      all.has(Level.of(position, own.start, own.end, flags[j]))
    } else {
      not flags[j]
    }
  }

  claim ranges[count - 1].end >= 0.0
  claim levels.has_chain(
    all,
    spot_of(position),
    bits_of(ranges[count - 1].end),
    min(flags[..count].count(flag => flag), 2),
  )

  own = ranges[count - 1]
  if count > 1 {
    ranges_make_a_chain(all, position, ranges, flags, count - 1)
    levels.bits_follow_distances(ranges[count - 2].end, own.start)
  }
}

proof fn one_flag_is_alone(flags: [Bool], count: Int) {
  require 0 <= count <= flags.size
  claim if flags[..count].count(flag => flag) == 0 {
    every j in 0..count { not flags[j] }
  }

  claim if flags[..count].count(flag => flag) == 1 {
    any i in 0..count {
      every j in 0..count { flags[j] == (j == i) }
    }
  }

  if count > 0 { one_flag_is_alone(flags, count - 1) }
}

proof fn allows_one_level_in_stereo(
  scene: Scene,
  settings: [Settings],
  objects: [i32],
  position: [F32; 3],
  left: Camera,
  right: Camera,
) {
  require left.is_finite(), right.is_finite()
  require are_levels(scene, settings, objects, position, left, right, Filter.default(left))
  claim has_just_one(objects, scene.allowed_in_stereo(left, right))

  (all, allowed) = (scene.levels(left, right), scene.allowed_in_stereo(left, right))
  if levels.clash(all, spot_of(position)) {
    // One eye decides for them all.
    nearer = choosing.nearer(Filter.default(left), Filter.default(right), position)
    allows_one_level(scene, settings, objects, position, left, right, nearer)
    prove every object in objects { allowed[object] == scene.allowed(nearer)[object] }
  } else {
    // They make a chain, so it would be a clash if any other number of them were listed.
    ranges = objects.map(object => settings.get(object) else default_settings)
    flags =
      objects.map(object => scene.lists_alone(left, object) or scene.lists_alone(right, object))
    prove every j, own in ranges {
      if own.start < own.end {
        all.has(Level.of(position, own.start, own.end, flags[j]))
      } else {
        not flags[j]
      }
    } by {
      is_a_level(scene, settings, objects, position, left, right, objects[j])
    }

    ranges_make_a_chain(all, position, ranges, flags, ranges.size)
    prove bits_of(F32.infinity()) == levels.endless
    prove flags[..flags.size].count(flag => flag) == 1
    one_flag_is_alone(flags, flags.size)
    prove every j, object in objects { allowed[object] == flags[j] }
  }
}

proof fn is_a_level(
  scene: Scene,
  settings: [Settings],
  objects: [i32],
  position: [F32; 3],
  left: Camera,
  right: Camera,
  object: i32,
) {
  spec own = settings.get(object) else default_settings
  spec is_listed = scene.lists_alone(left, object) or scene.lists_alone(right, object)

  require left.is_finite(), right.is_finite(), objects.has(object)
  require are_levels(scene, settings, objects, position, left, right, Filter.default(left))

  claim scene.levels(left, right).has(Level.of(position, own.start, own.end, is_listed))
  claim if own.end <= own.start { not is_listed }

  hides_by_the_settings(scene, settings)
  prove scene.levels(left, right)[object] == Level.of(position, own.start, own.end, is_listed)
  Filter.default(left).distance_is_finite(position)
  Filter.default(right).distance_is_finite(position)
}

proof fn allow_the_same_in_stereo(a: Scene, b: Scene, arrays: Arrays, left: Camera, right: Camera) {
  require is_up_to_date(a, arrays), is_up_to_date(b, arrays)
  claim a.allowed_in_stereo(left, right) == b.allowed_in_stereo(left, right)

  same_if_current(a, b, arrays.locals)

  // Each eye's own cull agrees, and so the levels do.
  have_the_same_answers(a, b, arrays, Filter.default(left))
  have_the_same_answers(a, b, arrays, Filter.default(right))
  hides_by_the_settings(a, arrays.settings)
  hides_by_the_settings(b, arrays.settings)
  prove every object in 0..arrays.parents.size {
    a.level_of(left, right, object) == b.level_of(left, right, object)
  }

  prove a.levels(left, right) == b.levels(left, right)
  prove every object in 0..arrays.parents.size {
    a.is_allowed_in_stereo(left, right, object) == b.is_allowed_in_stereo(left, right, object)
  }
}
