// Places a game's objects, which are attached to one another, and lists those that a camera might
// see.

part upkeep, proofs/scene

// A panic would end the game, and so would an endless loop. The exports that have loops also claim
// to terminate, since only a release checks `must terminate`.
must not panic
must terminate

import ./blocks { Boxes, Run, block_size, covers, is_around }
import ./bounds { Bounds, Sides, holds, no_sides, nowhere, world_sides }
import ./camera { Camera, Frustum }
import ./choosing { Choices, Filter, Settings }
import ./culling { NoList }
import ./hierarchy { BadScene, Hierarchy, ancestry, is_forest, is_the_fault, max_objects }
import ./layout { Layout, Move, hole }
import ./lists
import ./matrix { Matrix, identity }
import ./merging { Groups, bundle_size }
import ./pacing
import ./placing { is_placed }

// What the library remembers from one frame to the next.
pub type Scene {
  layout: Layout = Layout.empty(),
  worlds: List<Matrix> = [],     // by object
  boxes: Boxes = Boxes.empty(),  // by slot
  groups: Groups = Groups.empty(),
  choices: Choices = Choices.empty(),
  // About how many slots are out of place, which slows culls a little.
  misplaced: Size = 0,
  // The sum of that over the updates since the layout was last tidied.
  wear: Int = 0,
}
  claim @worlds.size == @layout.parents.size and culling.holes_are_empty(@layout, @boxes)
  // No group's box is ever out of date.
  claim @groups.slot_count() == @layout.ends.size and @groups.are_merged(@boxes)
  claim @choices.fit(@layout, @worlds)
  claim @misplaced <= max_objects and 0 <= @wear <= pacing.patience * max_objects

// The parents that the last update was given.
pub spec fn Scene.parents(self) -> [i32] { @layout.parents }

// The object's world box.
pub spec fn Scene.sides_of(self, object: Int) -> Sides {
  @boxes.at(@layout.slots.get(object) else -1)
}

// Each object's world box.
pub spec fn Scene.world_boxes(self) -> [Sides] { culling.by_object(@layout, @boxes) }

// The object's world box is just what its own box and its world matrix give.
pub spec fn Scene.is_boxed(self, boxes: [Bounds], object: Int) -> Bool {
  0 <= object < min(@worlds.size, boxes.size)
    and identical(@sides_of(object), world_sides(boxes[object], @worlds[object]))
}

// Each world box is what these boxes and the world matrices give.
pub spec fn Scene.has_boxes(self, boxes: [Bounds]) -> Bool {
  boxes.size == @worlds.size and every object in 0..boxes.size { @is_boxed(boxes, object) }
}

// The object has just the matrix and the box that it had in the earlier scene.
pub spec fn Scene.has_same(self, earlier: Scene, object: Int) -> Bool {
  0 <= object < min(@worlds.size, earlier.worlds.size)
    and identical(@worlds[object], earlier.worlds[object])
    and identical(@sides_of(object), earlier.sides_of(object))
}

// Each world matrix is what these local transforms give.
pub spec fn Scene.is_current(self, locals: [Matrix]) -> Bool {
  locals.size == @worlds.size
    and every object in 0..locals.size { is_placed(@layout.parents, locals, @worlds, object) }
}

// The object is flagged, new or reattached.
pub spec fn has_changed(old_parents: [i32], parents: [i32], moved: [u8], object: Int) -> Bool {
  (moved.get(object) else 0) != 0 or old_parents.get(object) != parents.get(object)
}

// The object is in the branch of one that has changed.
pub spec fn has_moved(old_parents: [i32], parents: [i32], moved: [u8], object: Int) -> Bool {
  opaque

  ancestry(parents, object, parents.size)
    .any(other => has_changed(old_parents, parents, moved, other))
}

pub spec fn count_moved(old_parents: [i32], parents: [i32], moved: [u8]) -> Int {
  range_list(0, parents.size).count(object => has_moved(old_parents, parents, moved, object))
}

// What an update with these arrays does to the earlier scene's matrices and boxes.
pub spec fn Scene.is_updated(
  self,
  earlier: Scene,
  parents: [i32],
  locals: [Matrix],
  boxes: [Bounds],
  moved: [u8],
) -> Bool {
  @parents() == parents
    // A matrix is right afterward if the object is flagged, new or reattached, or if it was right
    // before.
    and (every object in 0..parents.size {
      if has_changed(earlier.parents(), parents, moved, object)
          or is_placed(parents, locals, earlier.worlds, object) {
        is_placed(parents, locals, @worlds, object)
      }
    })
    // So is a world box.
    and (every object in 0..parents.size {
      if has_changed(earlier.parents(), parents, moved, object) or earlier.is_boxed(boxes, object) {
        @is_boxed(boxes, object)
      }
    })
    // Just the moved branches are recomputed. Any other object keeps its matrix and its box,
    // whatever the arrays now say about it.
    and every object in 0..parents.size {
      if has_moved(earlier.parents(), parents, moved, object) {
        is_placed(parents, locals, @worlds, object) and @is_boxed(boxes, object)
      } else {
        @has_same(earlier, object)
      }
    }
}

pub spec fn Scene.settings_of(self, object: Int) -> Settings { @choices.of(object) }

// How many objects have been in an update with settings since they were added. They're the first.
pub spec fn Scene.settings_read(self) -> Int { @choices.settings_read }

// The objects have just these settings.
pub spec fn Scene.has_settings(self, settings: [Settings]) -> Bool {
  settings.size == @worlds.size
    and every object, own in settings { identical(@settings_of(object), own) }
}

pub spec fn Scene.has_only_defaults(self) -> Bool {
  every object in 0..@worlds.size { identical(@settings_of(object), choosing.default_settings) }
}

// Returns the settings of an object that was never given any: shown, on every layer, and from 0 to
// infinity.
export fn default_settings() -> Settings {
  claim not result.is_hidden and result.layers == 0xffff_ffff
  claim result.start == 0.0 and result.end == F32.infinity()

  // This isn't an exported constant, since C++ rejects the way that a header spells its infinity.
  choosing.default_settings
}

// Makes a scene with no objects.
export fn Scene.new() -> Scene {
  claim result.parents().is_empty() and result.settings_read() == 0
  claim terminates

  Scene {}
}

// Brings the scene up to date with the game's arrays, which have an entry for each object, and
// returns how many world matrices it recomputed. An object's `moved` flag has to be nonzero if its
// transform or its box has changed since the last update that succeeded. An object that's new, or
// that has another parent, needs no flag. Objects keep their settings, and new ones have the
// default until an update with settings reads theirs. A refused call changes nothing.
export fn Scene.update(
  edit self,
  parents: [i32],
  locals: [Matrix],
  boxes: [Bounds],
  moved: [u8],
) -> Size fails BadScene {
  spec sizes_agree =
    locals.size == parents.size and boxes.size == parents.size and moved.size == parents.size

  // Bad input is always refused, before anything is written, and good input never is.
  claim succeeds == (sizes_agree and parents.size <= max_objects and is_forest(parents))
  claim if fails { identical(self, old self) }
  claim if fails fault {
    if sizes_agree { is_the_fault(parents, fault) } else { fault is :sizes_differ }
  }

  claim if succeeds { @is_updated(old self, parents, locals, boxes, moved) }
  claim if succeeds { result == count_moved((old self).parents(), parents, moved) }
  claim if succeeds {
    every object in 0..parents.size {
      identical(
        @settings_of(object),
        if object < old @worlds.size { (old self).settings_of(object) } else { default_settings() },
      )
    }
  }

  claim if succeeds {
    @settings_read() == min((old self).settings_read(), parents.size)
  }

  claim terminates

  count = parents.size
  if locals.size != count or boxes.size != count or moved.size != count { fail :sizes_differ }

  old_count = @worlds.size
  spec old_parents = @layout.parents
  var marks = @follow(parents)
  placing.mark_moved(@layout, moved, edit marks)
  runs = placing.marked_runs(@layout, marks)
  proof runs_cover_the_moved_branches(@layout, old_parents, moved, runs)

  (recomputed, stretched) = @recompute(runs, locals, boxes)
  @keep_tidy(old_count, parents, stretched, runs)
  recomputed
}

// Does the same with two more arrays. An object's settings are only read if its `changed` flag is
// nonzero, or if no update with settings has succeeded since it was added. Changing them recomputes
// no matrix. If the other arrays are sound, a bad range that's read is refused, naming the lowest
// such object.
export fn Scene.update_with_settings(
  edit self,
  parents: [i32],
  locals: [Matrix],
  boxes: [Bounds],
  moved: [u8],
  settings: [Settings],
  changed: [u8],
) -> Size fails BadScene {
  spec settings_read = (old self).settings_read()
  spec sizes_agree = locals.size == parents.size
    and boxes.size == parents.size
    and moved.size == parents.size
    and settings.size == parents.size
    and changed.size == parents.size
  spec is_sound = sizes_agree and parents.size <= max_objects and is_forest(parents)

  claim succeeds
    == (is_sound and choosing.has_valid_ranges(settings, changed, settings_read, parents.size))
  claim if fails { identical(self, old self) }
  claim if fails fault {
    if not sizes_agree {
      fault is :sizes_differ
    } else if not is_sound {
      is_the_fault(parents, fault)
    } else {
      fault is :bad_range(object)
        and choosing.has_valid_ranges(settings, changed, settings_read, object)
        and not choosing.has_valid_ranges(settings, changed, settings_read, object + 1)
    }
  }

  // Settings have no effect on matrices, boxes or the count.
  claim if succeeds { @is_updated(old self, parents, locals, boxes, moved) }
  claim if succeeds { result == count_moved((old self).parents(), parents, moved) }
  claim if succeeds {
    every object, given in settings {
      is_read = changed[object] != 0 or object >= settings_read
      identical(@settings_of(object), if is_read { given } else { (old self).settings_of(object) })
    }
  }

  claim if succeeds { @settings_read() == parents.size }
  claim terminates

  sizes = [locals.size, boxes.size, moved.size, settings.size, changed.size]
  if sizes.any(size => size != parents.size) { fail :sizes_differ }

  objects = choosing.objects_to_read(changed, @choices.settings_read)
  if objects.first_where(object => not settings[object].has_valid_range()) is some(object) {
    _ = Hierarchy.of(parents)  // Bad parents are reported first.
    fail :bad_range(object)
  }

  recomputed = @update(parents, locals, boxes, moved)
  @choices.set(@layout, @worlds, objects, settings)
  recomputed
}

// Recomputes the objects in the runs, and their groups' boxes. Returns how many objects there were,
// and the bundles that they have stretched.
fn Scene.recompute(
  edit self,
  runs: [Run],
  locals: [Matrix],
  boxes: [Bounds],
) -> (Size, List<Size>) {
  proved require placing.are_apart(runs, @layout.ends.size)
    and locals.size == @worlds.size
    and boxes.size == @worlds.size
  claim @has_recomputed(old self, runs, locals, boxes) and @choices.keep(old @choices, @worlds.size)
  claim result.0 == @layout.slots.map(slot => covers(runs, slot)).count(flag => flag)
  claim every group in result.1 { group < @groups.size() }

  recomputed = placing.place(@layout, runs, locals, boxes, edit @worlds, edit @boxes)
  @choices.reposition(@layout, @worlds, runs, proof_only(old @worlds))
  proof merging.only_touched_groups_go_stale(@groups, old @boxes, @groups, @boxes, runs)
  (recomputed, @groups.merge(runs, @boxes))
}

// For each object, whether its settings let a camera with this filter draw it.
pub spec fn Scene.allowed(self, filter: Filter) -> [Bool] {
  @choices.allowed(@parents(), @worlds, filter)
}

// Writes the objects that the camera might see at the start of `visible`, from nearest to farthest,
// and returns how many there are. The order is by the distance from the eye to the nearest point of
// an object's world box, and a tie goes to the lower number. Settings apply as they would for a
// filter with every layer, the camera's eye and a factor of 1. Room for every object is always
// enough. A refused call writes nothing.
export fn Scene.cull(self, camera: Camera, edit visible: [i32]) -> Size fails NoList {
  spec allowed = @allowed(Filter.default(camera))
  spec needed = culling.count_listed(camera, @world_boxes(), allowed)
  claim if succeeds {
    result <= visible.size
      and culling.is_the_list(camera, @world_boxes(), allowed, visible[..result])
  }

  claim if succeeds { visible[result..] == (old visible)[result..] }

  // A finite camera is only refused if the list has too little room.
  claim succeeds == (camera.is_finite() and needed <= visible.size)
  claim if camera.is_finite() and visible.size >= @worlds.size { succeeds }
  claim (fails :camera_not_finite) == not camera.is_finite()
  claim if fails :too_little_room(room) { room == needed }
  claim if fails { visible == old visible }
  claim terminates

  @cull_with_filter(camera, Filter.default(camera), edit visible)
}

// Does the same, but leaves off the objects that are hidden, on none of the filter's layers, or
// outside their ranges. The order is still by distance from the eye.
export fn Scene.cull_with_filter(self, camera: Camera, filter: Filter, edit visible: [i32]) -> Size
    fails NoList {
  spec is_valid = camera.is_finite() and filter.is_valid()
  spec allowed = @allowed(filter)
  spec needed = culling.count_listed(camera, @world_boxes(), allowed)
  claim if succeeds {
    result <= visible.size
      and culling.is_the_list(camera, @world_boxes(), allowed, visible[..result])
  }

  claim if succeeds { visible[result..] == (old visible)[result..] }
  claim succeeds == (is_valid and needed <= visible.size)
  claim if is_valid and visible.size >= @worlds.size { succeeds }
  claim (fails :camera_not_finite) == not is_valid
  claim if fails :too_little_room(room) { room == needed }
  claim if fails { visible == old visible }
  claim terminates

  proof @choices.pick_by_the_rules(filter, @layout, @worlds)
  culling.cull(
    camera,
    filter,
    @layout,
    @boxes,
    @groups,
    @choices,
    proof_only(allowed),
    edit visible,
  )
}

pub spec fn Scene.position_of(self, object: Int) -> [F32; 3] {
  (@worlds.get(object) else identity).position()
}

// For each object, whether two cameras with no filter draw it when it's in either view.
pub spec fn Scene.allowed_in_stereo(self, left: Camera, right: Camera) -> [Bool] {
  range_list(0, @worlds.size).map(object => @is_allowed_in_stereo(left, right, object))
}

pub spec fn Scene.is_allowed_in_stereo(self, left: Camera, right: Camera, object: Int) -> Bool {
  nearer = choosing.nearer(Filter.default(left), Filter.default(right), @position_of(object))
  @allowed(nearer).get(object) else false
}

// Writes one list for both eyes of a headset, of the objects that either camera might see. Each
// range is measured from whichever eye is nearer to the object's world position, and the order is
// by the distance from whichever is nearer to its world box, even if only the other one sees it.
// It's refused as `cull` is, if either camera is bad.
export fn Scene.cull_stereo(self, left: Camera, right: Camera, edit visible: [i32]) -> Size
    fails NoList {
  spec is_valid = left.is_finite() and right.is_finite()
  spec allowed = @allowed_in_stereo(left, right)
  spec needed = culling.count_in_stereo(left, right, @world_boxes(), allowed)
  claim if succeeds {
    result <= visible.size
      and culling.is_the_stereo_list(left, right, @world_boxes(), allowed, visible[..result])
  }

  claim if succeeds { visible[result..] == (old visible)[result..] }
  claim succeeds == (is_valid and needed <= visible.size)
  claim if is_valid and visible.size >= @worlds.size { succeeds }
  claim (fails :camera_not_finite) == not is_valid
  claim if fails :too_little_room(room) { room == needed }
  claim if fails { visible == old visible }
  claim terminates

  proof {
    if is_valid { @picks_by_the_rules(left, right) }
  }

  culling.cull_stereo(
    left,
    right,
    none,
    @layout,
    @boxes,
    @groups,
    @choices,
    proof_only(allowed),
    edit visible,
  )
}

// Does the same with one filter for both cameras, and so one viewpoint. The list then has just what
// their own culls with that filter would list between them.
export fn Scene.cull_stereo_with_filter(
  self,
  left: Camera,
  right: Camera,
  filter: Filter,
  edit visible: [i32],
) -> Size fails NoList {
  spec is_valid = left.is_finite() and right.is_finite() and filter.is_valid()
  spec allowed = @allowed(filter)
  spec needed = culling.count_in_stereo(left, right, @world_boxes(), allowed)
  claim if succeeds {
    result <= visible.size
      and culling.is_the_stereo_list(left, right, @world_boxes(), allowed, visible[..result])
  }

  claim if succeeds { visible[result..] == (old visible)[result..] }
  claim succeeds == (is_valid and needed <= visible.size)
  claim if is_valid and visible.size >= @worlds.size { succeeds }
  claim (fails :camera_not_finite) == not is_valid
  claim if fails :too_little_room(room) { room == needed }
  claim if fails { visible == old visible }
  claim terminates

  proof @choices.pick_by_the_rules(filter, @layout, @worlds)
  culling.cull_stereo(
    left,
    right,
    filter,
    @layout,
    @boxes,
    @groups,
    @choices,
    proof_only(allowed),
    edit visible,
  )
}

// Lends each object's world matrix, until the scene is next updated or freed.
export fn Scene.world_matrices(self) -> [Matrix] {
  claim identical(result, @worlds) and result.size == @parents().size

  @worlds
}

// Returns a box in the world that holds the object's own box, or none if there's no such object.
export fn Scene.world_box(self, object: Int) -> Bounds? {
  claim (result is not none) == (0 <= object < @worlds.size)
  claim if result is some(box) { identical(box.sides(), @sides_of(object)) }
  claim terminates

  @boxes.get(try @layout.slots.get(object)).bounds()
}

// The object is `top`, or is attached to it however indirectly.
pub spec fn Scene.is_in_branch(self, object: Int, top: Int) -> Bool {
  opaque

  ancestry(@parents(), object, @worlds.size).has(top)
}

// The sides are those of the smallest box that holds the world boxes in the branch.
pub spec fn Scene.is_around_branch(self, sides: Sides, top: Int) -> Bool {
  (every object in 0..@worlds.size {
    if @is_in_branch(object, top) { holds(sides, @sides_of(object)) }
  })
    and every side in 0..6 {
      sides[side] == -F32.infinity() or any object in 0..@worlds.size {
        @is_in_branch(object, top) and @sides_of(object)[side] == sides[side]
      }
    }
}

// Returns the smallest box that holds the world boxes of the object and of all that's attached to
// it, or none if there's no such object.
export fn Scene.branch_box(self, object: Int) -> Bounds? {
  claim (result is not none) == (0 <= object < @worlds.size)
  claim if result is some(box) { @is_around_branch(box.sides(), object) }
  claim terminates

  slot = try @layout.slots.get(object)
  own = @layout.run_at(slot)
  if @layout.grafts_on(own).is_empty() {
    whole = @groups.box_of(own, @boxes)
    proof @own_run_is_the_branch(object, whole.sides())
    return whole.bounds()
  }

  var runs = List<Run>(), box = nowhere
  @layout.add_runs(slot, edit runs)
  for i, run in runs {
    invariant is_around_runs(box.sides(), @boxes, runs[..i])

    box = box.merged(@groups.box_of(run, @boxes))
  }

  proof @runs_are_the_branch(object, runs, box.sides())
  box.bounds()
}
