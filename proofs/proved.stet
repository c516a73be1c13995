// The lemmas behind the rules about settings.

part of proved

proof fn allows_the_rest(scene: Scene, settings: [Settings], filter: Filter) {
  require scene.has_settings(settings)
  claim every object, world in scene.world_matrices() {
    scene.allowed(filter)[object]
      == not is_kept_off(scene.parents(), settings, filter, object, world)
  }

  prove every other: Int {
    identical(scene.settings_of(other), settings.get(other) else default_settings)
  }
}

// Of the first `count` ranges, one has the distance if it's short of their end, and otherwise none.
proof fn one_range_reaches(ranges: [Settings], far: F64, count: Int) {
  require meet_end_to_end(ranges), 0.0 <= far < F64.infinity(), 0 < count <= ranges.size
  claim if far < F64(ranges[count - 1].end) {
    any i in 0..count {
      every j in 0..count { ranges[j].reaches(far) == (j == i) }
    }
  } else {
    every j in 0..count { not ranges[j].reaches(far) }
  }

  last = ranges[count - 1]
  widening_keeps_order(last.start, last.end)
  prove last.reaches(far) == (F64(last.start) <= far < F64(last.end))
  if count > 1 {
    one_range_reaches(ranges, far, count - 1)
    prove F64(last.start) == F64(ranges[count - 2].end)
  }

  prove if last.reaches(far) {
    every j in 0..count { ranges[j].reaches(far) == (j == count - 1) }
  }
}

proof fn widening_keeps_order(a: F32, b: F32) {
  require a <= b
  claim F64(a) <= F64(b)

  if a.is_finite() and b.is_finite() {
    prove -1e39 <= F64(a) <= F64(b) <= 1e39
  } else {
    prove F64(a) == -F64.infinity() or F64(b) == F64.infinity()
  }
}
