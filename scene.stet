// Places a game's objects, which are attached to one another, and lists those that a camera might
// see.

import ./blocks { Boxes, Run, block_size, resize }
import ./bounds { Bounds, Reach, nowhere }
import ./camera { Camera }
import ./culling { NoList }
import ./hierarchy { BadScene, Hierarchy, is_forest, max_objects }
import ./layout { Layout }
import ./matrix { Matrix, identity }
import ./merging { Groups, bundle_size }
import ./placing { is_placed }

// The layout is tidied once putting that off has cost about as much as doing it, which is after
// this many frames with every slot out of place.
const patience = 16

// What the library remembers from one frame to the next.
pub type Scene {
  layout: Layout = Layout.empty(),
  worlds: List<Matrix> = [],     // by object
  boxes: Boxes = Boxes.empty(),  // by slot
  groups: Groups = Groups.empty(),
  // About how many slots are out of place, which slows culls a little.
  misplaced: Size = 0,
  // The sum of that over the updates since the layout was last tidied.
  wear: Int = 0,
}

// What's true of every scene that a game can have. Above all, no group's box is out of date.
pub spec fn Scene.is_sound(self) -> Bool {
  @worlds.size == @layout.parents.size
    and @boxes.blocks.size * block_size == @layout.objects.size
    and @groups.slot_count() == @layout.slot_count()
    and @groups.are_merged(@boxes)
}

// Each object's world box.
spec fn Scene.reaches(self) -> List<Reach> { @layout.slots.map(slot => @boxes.get(slot)) }

// The object's world box is just what its own box and its world matrix give.
spec fn Scene.is_boxed(self, boxes: [Bounds], object: Size) -> Bool {
  object < @worlds.size and @world_box(object) == Reach.of(boxes[object], @worlds[object]).bounds()
}

// Each world matrix is what these local transforms give.
pub spec fn Scene.is_current(self, locals: [Matrix]) -> Bool {
  locals.size == @worlds.size
    and every object in 0..locals.size { is_placed(@layout.parents, locals, @worlds, object) }
}

// Makes a scene with no objects.
export fn Scene.new() -> Scene {
  claim result.is_sound()

  Scene {}
}

// Brings the scene up to date with the game's arrays, which have an entry for each object, and
// returns how many world matrices it recomputed. An object's `moved` flag has to be nonzero if its
// transform or its box has changed since the last update that succeeded. An object that's new, or
// that has another parent, needs no flag. A refused call changes nothing.
export fn Scene.update(
  edit self,
  parents: [i32],
  locals: [Matrix],
  boxes: [Bounds],
  moved: [u8],
) -> Size fails BadScene {
  spec was_sound = (old self).is_sound()
  spec is_good = locals.size == parents.size
    and boxes.size == parents.size
    and moved.size == parents.size
    and parents.size <= max_objects
    and is_forest(parents)
  tested claim if was_sound { @is_sound() }

  // Bad input is always refused, before anything is written, and good input never is.
  tested claim if was_sound and not is_good { fails }
  claim if fails { identical(self, old self) }
  claim if is_good { succeeds }

  // A matrix is right afterward if the object is flagged, new or reattached, or if it was right
  // before.
  tested claim if was_sound and succeeds { @layout.parents == parents }
  tested claim if was_sound and succeeds {
    every object, parent in parents {
      if moved[object] != 0
          or (old @layout.parents).get(object) != parent
          or is_placed(parents, locals, old @worlds, object) {
        is_placed(parents, locals, @worlds, object)
      }
    }
  }

  // So is a world box.
  tested claim if was_sound and succeeds {
    every object, parent in parents {
      if moved[object] != 0
          or (old @layout.parents).get(object) != parent
          or (old self).is_boxed(boxes, object) {
        @is_boxed(boxes, object)
      }
    }
  }

  count = parents.size
  if locals.size != count or boxes.size != count or moved.size != count { fail :sizes_differ }

  is_new_level = count > 2 * @worlds.size
  var marks = @follow(parents)
  placing.mark_moved(@layout, moved, edit marks)
  runs = placing.marked_runs(@layout, marks)
  recomputed = placing.place(@layout, runs, locals, boxes, edit @worlds, edit @boxes)
  stretched = @groups.merge(runs, @boxes)
  if is_new_level {
    // It isn't known yet what will keep moving, so another tidying will soon be due.
    @tidy([])
    @misplaced = count / 4
  } else {
    if not stretched.is_empty() { @move_strays(parents, stretched, runs) }
    @wear += @misplaced
    if @wear > patience * count { @tidy(runs) }
  }

  recomputed
}

// A prop that has gone far away would keep its old neighbors from ever being skipped. So what has
// just moved in a stretched bundle is taken out of it, unless there's too much of that.
fn Scene.move_strays(edit self, parents: [i32], stretched: [Size], moved: [Run]) {
  var strays = List<i32>()
  for group in stretched {
    bundle = @groups.run(group)
    for run in moved[moved.partition_point(run => run.end <= bundle.start)..] {
      if run.start >= bundle.end { break }
      strays.extend(@layout.objects[max(run.start, bundle.start)..min(run.end, bundle.end)])
    }
  }

  if @move_to_end(parents, strays) is none {
    for group in stretched { @groups.lift_limit(group) }
    @misplaced += stretched.size * bundle_size
  }
}

// Closes the holes, and puts neighbors in the world next to one another.
fn Scene.tidy(edit self, moving: [Run]) {
  (@wear, @misplaced) = (0, 0)
  if @worlds.size <= bundle_size { return }

  sources = @layout.tidy(@boxes, moving)
  @boxes.rearrange(sources)
  @groups = Groups.of(@layout.ends, @boxes)
}

// Takes on the game's parents, and returns marks on the objects that are new or reattached.
fn Scene.follow(edit self, parents: [i32]) -> List<Bool> fails BadScene {
  if @layout.reattached(parents) is some(reattached) {
    if reattached.is_empty() and parents.size == @worlds.size {
      return List.filled(@layout.slot_count(), false)
    }

    if @move_to_end(parents, reattached) is some(added) {
      var marks = List.filled(added.end, false)
      marks[added.start..].fill(true)
      return marks
    }
  }

  next = Layout.of(Hierarchy.of(parents))
  var marks = List.filled(parents.size, false)
  placing.mark_reattached(next, @layout.parents, edit marks)
  @lay_out(next)
  marks
}

// Moves some branches to the end of the order, as `Layout.move_to_end` does, with their boxes.
// Returns the slots that they went to.
fn Scene.move_to_end(edit self, parents: [i32], tops: [i32]) -> Run? {
  move = try @layout.move_to_end(parents, tops)
  resize(edit @worlds, parents.size, identity)
  @boxes.grow_to(move.added.end)
  for rank, source in move.sources {
    if source >= 0 { @boxes.set(move.added.start + rank, @boxes.get(source)) }
  }

  for run in move.vacated {
    for slot in run.start..run.end { @boxes.set(slot, nowhere) }
  }

  @groups.extend(@layout.ends)
  _ = @groups.merge(move.vacated + [move.added], @boxes)
  @misplaced += move.sources.size
  move.added
}

// Changes to another layout. The objects that are in both keep their matrices and boxes.
fn Scene.lay_out(edit self, take next: Layout) {
  count = next.parents.size
  @misplaced = count
  sources = next.sources(@layout)
  @layout = next
  resize(edit @worlds, count, identity)
  @boxes.rearrange(sources)
  @groups = Groups.of(@layout.ends, @boxes)
}

// Writes the objects that the camera might see at the start of `visible`, from nearest to farthest,
// and returns how many there are. An object's distance is from the eye to the nearest point of its
// world box, and a tie goes to the lower number. Room for every object is always enough. A refused
// call writes nothing.
export fn Scene.cull(self, camera: Camera, edit visible: [i32]) -> Size fails NoList {
  tested claim if @is_sound() and succeeds {
    result <= visible.size and culling.is_the_list(camera, @reaches(), visible[..result])
  }

  claim if succeeds { visible[result..] == (old visible)[result..] }
  claim if fails { visible == old visible }
  tested claim if @is_sound() and camera.is_finite() and visible.size >= @worlds.size { succeeds }

  culling.cull(camera, @layout.objects, @boxes, @groups, edit visible)
}

// Lends each object's world matrix, until the scene is next updated or freed.
export fn Scene.world_matrices(self) -> [Matrix] { @worlds }

// Returns a box in the world that holds the object's own box, or none if there's no such object.
export fn Scene.world_box(self, object: Int) -> Bounds? {
  @boxes.get(try @layout.slots.get(object)).bounds()
}

// Returns the smallest box that holds the world boxes of the object and of all that's attached to
// it, or none if there's no such object.
export fn Scene.branch_box(self, object: Int) -> Bounds? {
  slot = try @layout.slots.get(object)
  own = @layout.run_at(slot)
  if @layout.grafts_on(own).is_empty() { return @groups.box_of(own, @boxes).bounds() }

  var runs = List<Run>(), box = nowhere
  @layout.add_runs(slot, edit runs)
  for run in runs { box = box.merged(@groups.box_of(run, @boxes)) }
  box.bounds()
}
