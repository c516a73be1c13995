// The rules for levels of detail.

part of proved

// Take shown objects in view, on the filter's layers and at one position, whose ranges meet end to
// end from 0 to infinity. Exactly one is listed, whatever their boxes.
pub fn lists_one_level(
  scene: Scene,
  settings: [Settings],
  levels: [i32],
  position: [F32; 3],
  camera: Camera,
  filter: Filter,
  edit visible: [i32],
) -> Size fails NoList {
  proved require scene.has_settings(settings) and every level in levels {
    0 <= level < settings.size
      and not is_hidden(scene.parents(), settings, level)
      and Frustum.of(camera).passes(scene.world_boxes()[level])
      and (settings[level].layers & filter.layers) != 0
      and identical(scene.world_matrices()[level].position(), position)
  }

  proved require meet_end_to_end(levels.map(level => settings[level]))
  claim if succeeds {
    result <= visible.size and any i in 0..levels.size {
      every j, level in levels { visible[..result].has(level) == (j == i) }
    }
  }

  count = scene.cull_with_filter(camera, filter, edit visible)
  spec ranges = levels.map(level => settings[level])
  spec far = filter.distance_to(position)
  proof {
    allows_the_rest(scene, settings, filter)
    filter.distance_is_finite(position)
    one_range_reaches(ranges, far, ranges.size)
  }

  prove every j, level in levels { visible[..count].has(level) == ranges[j].reaches(far) }
  count
}

spec fn meet_end_to_end(ranges: [Settings]) -> Bool {
  ranges.size > 0
    and ranges[0].start == 0.0
    and ranges[ranges.size - 1].end == F32.infinity()
    and every i, range in ranges {
      range.start <= range.end and (i == 0 or range.start == ranges[i - 1].end)
    }
}

// Take shown objects that are each in either view, on the filter's layers and at one position,
// whose ranges meet end to end from 0 to infinity. Exactly one is listed, whatever their boxes.
pub fn lists_one_level_in_stereo(
  scene: Scene,
  settings: [Settings],
  objects: [i32],
  position: [F32; 3],
  left: Camera,
  right: Camera,
  filter: Filter?,
) -> List<i32> fails NoList {
  proved require are_levels(
    scene,
    settings,
    objects,
    position,
    left,
    right,
    filter else Filter.default(left),
  )
  claim if succeeds {
    any i in 0..objects.size {
      every j, object in objects { result.has(object) == (j == i) }
    }
  }

  cull = Cull { camera: left, second: right, filter }
  list = cull.list(scene)
  proof {
    decider = filter else choosing.nearer(Filter.default(left), Filter.default(right), position)
    allows_one_level(scene, settings, objects, position, left, right, decider)
  }

  prove every object in objects { list.has(object) == cull.allowed(scene)[object] }

  list
}

spec fn are_levels(
  scene: Scene,
  settings: [Settings],
  objects: [i32],
  position: [F32; 3],
  left: Camera,
  right: Camera,
  filter: Filter,
) -> Bool {
  scene.has_settings(settings)
    and (every object in objects {
      0 <= object < settings.size
        and not is_hidden(scene.parents(), settings, object)
        and (Frustum.of(left).passes(scene.world_boxes()[object])
          or Frustum.of(right).passes(scene.world_boxes()[object]))
        and (settings[object].layers & filter.layers) != 0
        and identical(scene.world_matrices()[object].position(), position)
    })
    and meet_end_to_end(objects.map(object => settings.get(object) else default_settings))
}

// Two objects at one position whose ranges don't overlap are never both listed.
pub fn never_lists_two_levels(scene: Scene, a: i32, b: i32, cull: Cull) -> List<i32> fails NoList {
  proved require are_at_one_position(scene, a, b)
    and not overlap(scene.settings_of(a), scene.settings_of(b))
  claim if succeeds { not (result.has(a) and result.has(b)) }

  list = cull.list(scene)
  proof {
    allows_one_at_most(scene, a, b, cull.filter_for(cull.camera))
    allows_one_at_most(scene, a, b, cull.filter_for(cull.other()))
  }

  list
}

// Their coordinates are equal, as 0 and -0 are, or are the same NaNs.
spec fn are_at_one_position(scene: Scene, a: Int, b: Int) -> Bool {
  (here, there) = (scene.position_of(a), scene.position_of(b))
  every axis in 0..3 {
    here[axis] == there[axis] or identical(here[axis], there[axis])
  }
}

spec fn overlap(a: Settings, b: Settings) -> Bool {
  a.start < a.end and b.start < b.end and a.start < b.end and b.start < a.end
}
