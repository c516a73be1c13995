// Keeps the scene's layout in step with the game's parents, and in an order that's quick to cull.
// pacing.stet says when it's mended, laid out again or tidied.

part of scene

// Takes on the game's parents, and returns marks on the objects that are new or reattached.
fn Scene.follow(edit self, parents: [i32]) -> List<Bool> fails BadScene {
  claim succeeds == (parents.size <= max_objects and is_forest(parents))
  claim if fails fault { is_the_fault(parents, fault) }
  claim if fails { identical(self, old self) }
  claim if succeeds {
    @parents() == parents
      and @keeps(old self)
      and are_reattached(@layout, (old self).parents(), result)
  }

  if @layout.reattached(parents) is some(reattached) {
    if reattached.is_empty() and parents.size == @worlds.size {
      proof @layout.has_no_cycle()
      return List.filled(@layout.slot_count(), false)
    }

    if @move_to_end(parents, reattached) is some(added) {
      proof @layout.has_no_cycle()
      var marks = List.filled(added.end, false)
      marks[added.start..].fill(true)
      return marks
    }
  }

  // It can't be mended, so it's laid out again. Neighbors stay together, so that a cull can still
  // skip what hasn't changed.
  next = Layout.of(Hierarchy.like(parents, @layout.objects, @layout.slots))
  var marks = List.filled(parents.size, false)
  placing.mark_reattached(next, @layout.parents, edit marks)
  @lay_out(next)
  marks
}

// Mends the layout, as `Layout.move_to_end` does, and moves the branches' boxes with them. Returns
// the slots that they went to.
fn Scene.move_to_end(edit self, parents: [i32], tops: [i32]) -> Run? {
  proved require every object in 0..min(parents.size, @worlds.size) {
    parents[object] == @layout.parents[object] or tops.has(object)
  }

  claim if result is none { identical(self, old self) }
  claim if result is some(added) {
    @parents() == parents
      and @keeps(old self)
      and added.start <= added.end
      and added.end == @layout.ends.size
      and every object, slot in @layout.slots {
        (slot >= added.start)
          == (object >= old @worlds.size or tops.has(object) or @layout.above(slot) >= added.start)
      }
  }

  move = try @layout.move_to_end(parents, tops)
  lists.resize(edit @worlds, parents.size, identity)
  @choices.follow(@layout, @worlds, move.added)
  move_boxes(edit @boxes, move)
  proof boxes_follow_their_objects(old self, @layout, move, @boxes)

  @groups.extend(@layout.ends)
  changed = move.vacated + [move.added]
  proof merging.only_touched_groups_go_stale(old @groups, old @boxes, @groups, @boxes, changed)
  _ = @groups.merge(changed, @boxes)
  @misplace(move.sources.size)
  move.added
}

// Gives the added slots their boxes, and empties those that were vacated.
inline fn move_boxes(edit boxes: Boxes, move: Move) {
  proved require move.added.end == move.added.start + move.sources.size
    and move.added.end <= max_objects
  proved require blocks.are_in_order(move.vacated, move.added.start)
    and every source in move.sources { source < move.added.start }
  claim boxes.blocks.size == max(old boxes.blocks.size, move.added.end.ceil_div(block_size))
  claim every slot in 0..boxes.size() {
    identical(
      boxes.at(slot),
      if covers(move.vacated, slot) { no_sides } else { box_after(old boxes, move, slot) },
    )
  }

  boxes.grow_to(move.added.end)
  spec size = boxes.blocks.size
  for rank, source in move.sources {
    invariant boxes.blocks.size == size and every slot in 0..boxes.size() {
      identical(
        boxes.at(slot),
        if slot < move.added.start + rank {
          box_after(old boxes, move, slot)
        } else {
          (old boxes).at(slot)
        },
      )
    }

    if source >= 0 { boxes.set(move.added.start + rank, boxes.get(source)) }
  }

  for i, run in move.vacated {
    invariant boxes.blocks.size == size and every slot in 0..boxes.size() {
      identical(
        boxes.at(slot),
        if covers(move.vacated[..i], slot) { no_sides } else { box_after(old boxes, move, slot) },
      )
    }

    boxes.clear(run)
  }
}

// Lays the objects out again, as `next` has them. Those that were there before keep their matrices
// and boxes.
fn Scene.lay_out(edit self, take next: Layout) {
  claim identical(@layout, next) and @keeps(old self)

  // Closing the holes shifts objects across their bundles' edges, so a tidying will soon be due.
  count = next.parents.size
  @misplaced = max(@misplaced, pacing.misplaced_in_a_rough_order(count))
  sources = next.sources(@layout)
  @layout = next
  lists.resize(edit @worlds, count, identity)
  fill_slots(@layout, @worlds, sources, edit @choices, edit @boxes, edit @groups)
}

// Moves objects to other slots where that will make culls quicker. It changes no answer.
fn Scene.keep_tidy(edit self, old_count: Size, parents: [i32], stretched: [Size], moved: [Run]) {
  proved require parents == @layout.parents and every group in stretched { group < @groups.size() }
  proved require placing.are_apart(moved, @layout.ends.size)
  claim @parents() == parents and @keeps(old self)

  if pacing.is_new_level(old_count, parents.size) {
    // It isn't known yet what will keep moving, so another tidying will soon be due.
    @tidy([])
    @misplaced = pacing.misplaced_in_a_rough_order(parents.size)
  } else {
    if not stretched.is_empty() { @move_strays(parents, stretched, moved) }
    wear = @wear + @misplaced
    if pacing.is_worn_out(wear, parents.size) { @tidy(moved) } else { @wear = wear }
  }
}

// A prop that has gone far away would keep its old neighbors from ever being skipped. So what has
// just moved in a stretched bundle is taken out of it, unless there's too much of that.
fn Scene.move_strays(edit self, parents: [i32], stretched: [Size], moved: [Run]) {
  proved require parents == @layout.parents and every group in stretched { group < @groups.size() }
  proved require placing.are_apart(moved, @layout.ends.size)
  claim @parents() == parents and @keeps(old self)

  var strays = List<i32>()
  for group in stretched {
    bundle = @groups.run(group)
    for run in moved[moved.partition_point(run => run.end <= bundle.start)..] {
      if run.start >= bundle.end { break }
      strays.extend(@layout.objects[max(run.start, bundle.start)..min(run.end, bundle.end)])
    }
  }

  if @move_to_end(parents, strays) is none {
    @groups.lift_limits(stretched)
    @misplace(stretched.size * bundle_size)
  }
}

// No scene has more slots than `max_objects`, so no more than that are out of place.
inline fn Scene.misplace(edit self, count: Int) {
  require 0 <= count <= 1 << 62

  @misplaced = min(@misplaced + count, max_objects)
}

// Closes the holes, and puts neighbors in the world next to one another.
fn Scene.tidy(edit self, moving: [Run]) {
  claim @parents() == (old self).parents() and @keeps(old self)

  (@wear, @misplaced) = (0, 0)
  if @worlds.size <= bundle_size { return }

  sources = @layout.tidy(@boxes, moving)
  fill_slots(@layout, @worlds, sources, edit @choices, edit @boxes, edit @groups)
}

// Remakes all that's kept by slot, once any object may have another. `sources` has where each
// slot's object was. This isn't a method, since the scene's claims don't hold until it's done.
inline fn fill_slots(
  layout: Layout,
  worlds: [Matrix],
  sources: [i32],
  edit choices: Choices,
  edit boxes: Boxes,
  edit groups: Groups,
) {
  choices.follow(layout, worlds, layout.whole())
  boxes.rearrange(sources)
  groups = Groups.of(layout.ends, boxes)
}
