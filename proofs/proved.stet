// The lemmas behind the rules about settings.

part of proved

proof fn allows_the_rest(scene: Scene, settings: [Settings], filter: Filter) {
  require scene.has_settings(settings)
  claim every object, world in scene.world_matrices() {
    scene.allowed(filter)[object]
      == not is_kept_off(scene.parents(), settings, filter, object, world)
  }

  prove every other: Int {
    identical(scene.settings_of(other), settings.get(other) else default_settings)
  }
}

// Of the first `count` ranges, one has the distance if it's short of their end, and otherwise none.
proof fn one_range_reaches(ranges: [Settings], far: F64, count: Int) {
  require meet_end_to_end(ranges), 0.0 <= far < F64.infinity(), 0 < count <= ranges.size
  claim if far < F64(ranges[count - 1].end) {
    any i in 0..count {
      every j in 0..count { ranges[j].reaches(far) == (j == i) }
    }
  } else {
    every j in 0..count { not ranges[j].reaches(far) }
  }

  last = ranges[count - 1]
  widening_keeps_order(last.start, last.end)
  if count > 1 { one_range_reaches(ranges, far, count - 1) }

  prove if last.reaches(far) {
    every j in 0..count { ranges[j].reaches(far) == (j == count - 1) }
  }
}

proof fn have_the_same_answers(a: Scene, b: Scene, arrays: Arrays, filter: Filter) {
  require is_up_to_date(a, arrays), is_up_to_date(b, arrays)
  claim identical(a.world_boxes(), b.world_boxes()) and a.allowed(filter) == b.allowed(filter)

  same_if_current(a, b, arrays.locals)
  allows_the_rest(a, arrays.settings, filter)
  allows_the_rest(b, arrays.settings, filter)
  prove every object in 0..arrays.parents.size {
    identical(a.world_boxes()[object], b.world_boxes()[object])
  }

  prove every object in 0..arrays.parents.size {
    a.allowed(filter)[object] == b.allowed(filter)[object]
  }
}

spec fn allowed_for(scene: Scene, left: Camera, right: Camera, filter: Filter?) -> [Bool] {
  if filter is some(given) { scene.allowed(given) } else { scene.allowed_in_stereo(left, right) }
}

proof fn swapping_allows_the_same(scene: Scene, left: Camera, right: Camera) {
  require left.is_finite(), right.is_finite()
  claim scene.allowed_in_stereo(left, right) == scene.allowed_in_stereo(right, left)

  prove scene.levels(left, right) == scene.levels(right, left)
  prove every object in 0..scene.world_matrices().size {
    scene.is_allowed_in_stereo(left, right, object)
      == scene.is_allowed_in_stereo(right, left, object)
  } by {
    Filter.default(left).distance_is_finite(scene.position_of(object))
    Filter.default(right).distance_is_finite(scene.position_of(object))
  }
}

proof fn passes_what_it_shows(scene: Scene, boxes: [Bounds], camera: Camera) {
  require scene.has_boxes(boxes)
  claim every object, world in scene.world_matrices() {
    every point: Point {
      if shows(camera, boxes[object], world, point) {
        Frustum.of(camera).passes(scene.world_boxes()[object])
      }
    }
  } by {
    bounds.world_box_has_room(boxes[object], world, point)
    camera.passes_what_it_sees(bounds.world_sides(boxes[object], world), world.times(point))
  }
}
