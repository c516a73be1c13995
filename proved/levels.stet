// The rules for levels of detail.

part of proved

// Exactly one of a whole set of levels of detail is listed, whatever their boxes.
pub fn lists_one_level(
  scene: Scene,
  settings: [Settings],
  levels: [i32],
  position: [F32; 3],
  cull: Cull,
  edit visible: [i32],
) -> Size fails NoList {
  proved require are_levels(scene, settings, levels, position, cull)
  claim if succeeds {
    result <= visible.size and any i in 0..levels.size {
      every j, level in levels { visible[..result].has(level) == (j == i) }
    }
  }

  count = cull.write(scene, edit visible)
  proof allows_one_level(scene, settings, levels, position, cull)
  prove every level in levels { visible[..count].has(level) == cull.allowed(scene)[level] }
  count
}

// They're shown, each in either view, on the filter's layers and at one position, and their ranges
// meet end to end from 0 to infinity.
spec fn are_levels(
  scene: Scene,
  settings: [Settings],
  levels: [i32],
  position: [F32; 3],
  cull: Cull,
) -> Bool {
  scene.has_settings(settings)
    and (every level in levels {
      0 <= level < settings.size
        and not is_hidden(scene.parents(), settings, level)
        and (Frustum.of(cull.camera).passes(scene.world_boxes()[level])
          or Frustum.of(cull.other()).passes(scene.world_boxes()[level]))
        and (settings[level].layers & cull.filter_at(position).layers) != 0
        and identical(scene.world_matrices()[level].position(), position)
    })
    and meet_end_to_end(levels.map(level => settings.get(level) else default_settings))
}

spec fn meet_end_to_end(ranges: [Settings]) -> Bool {
  ranges.size > 0
    and ranges[0].start == 0.0
    and ranges[ranges.size - 1].end == F32.infinity()
    and every i, range in ranges {
      range.start <= range.end and (i == 0 or range.start == ranges[i - 1].end)
    }
}

// Two objects at one position whose ranges don't overlap are never both listed.
pub fn never_lists_two_levels(scene: Scene, a: i32, b: i32, cull: Cull) -> List<i32> fails NoList {
  proved require are_at_one_position(scene, a, b)
    and not overlap(scene.settings_of(a), scene.settings_of(b))
  claim if succeeds { not (result.has(a) and result.has(b)) }

  list = cull.list(scene)
  proof {
    allows_one_at_most(scene, a, b, cull.filter_for(cull.camera))
    allows_one_at_most(scene, a, b, cull.filter_for(cull.other()))
  }

  list
}

// Their coordinates are equal, as 0 and -0 are, or are the same NaNs.
spec fn are_at_one_position(scene: Scene, a: Int, b: Int) -> Bool {
  (here, there) = (scene.position_of(a), scene.position_of(b))
  every axis in 0..3 {
    here[axis] == there[axis] or identical(here[axis], there[axis])
  }
}

spec fn overlap(a: Settings, b: Settings) -> Bool {
  a.start < a.end and b.start < b.end and a.start < b.end and b.start < a.end
}
