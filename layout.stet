// Where each object is in the scene's parents-first order.

import ./blocks { Run, block_size }
import ./hierarchy { Hierarchy, no_parent }

// What a slot holds if it has no object.
pub const hole: i32 = -1

pub type Layout {
  pub readonly parents: List<i32> = [],  // by object
  pub readonly slots: List<i32> = [],    // by object
  // By slot. Holes fill up the last block, so that a vector can read all of it.
  pub readonly objects: List<i32> = [],
  // By slot, the one after the last of its branch.
  pub readonly ends: List<i32> = [],
}
  tested claim @slots.size == @parents.size and @objects.size == @ends.size.round_up(block_size)
  // Each object has a slot of its own.
  tested claim every object, slot in @slots { @objects.get(slot) == object and slot < @ends.size }
  tested claim every slot, object in @objects { object == hole or @slots.get(object) == slot }
  // A child comes after its parent.
  tested claim every object, parent in @parents {
    parent == no_parent or (0 <= parent < @slots.size and @slots[parent] < @slots[object])
  }
  tested claim every slot, end in @ends { slot < end <= @ends.size }

pub fn Layout.empty() -> Layout { Layout {} }

pub fn Layout.of(take hierarchy: Hierarchy) -> Layout {
  count = hierarchy.nodes.size
  var objects = List.filled(count.round_up(block_size), hole), ends = List.filled(count, i32(0))
  for slot, node in hierarchy.nodes { (objects[slot], ends[slot]) = (node.object, node.end) }
  Layout { parents: hierarchy.parents, slots: hierarchy.slots, objects, ends }
}

pub inline fn Layout.slot_count(self) -> Size { @ends.size }

pub inline fn Layout.run_at(self, slot: Size) -> Run { Run { start: slot, end: @ends[slot] } }

// For each slot, where its object was in `earlier`, or -1 if it's new.
pub fn Layout.sources(self, earlier: Layout) -> List<i32> {
  @objects.map(object => earlier.slots.get(object) else -1)
}
