// Orders branches by where they are, so that those which share a box are near one another. That
// only affects how quick a cull is, and never its answer.

must not panic

import sorted/numbers
import ./blocks { Boxes }

// There's a box that isn't empty at the slot, or after it.
pub spec fn has_box(boxes: Boxes, slot: Int) -> Bool {
  opaque

  slot >= 0 and any at in slot..boxes.size() { not boxes.is_empty_slot(at) }
}

// A slab, as its start, its end and whether it runs backward.
type Slab = (Size, Size, Bool)

// A bound on how many more slabs there will be.
spec fn work_left(slabs: [Slab]) -> Int { slabs.sum(slab => max(2 * (slab.1 - slab.0) - 1, 1)) }

// Orders branches, which are given by their first slots, so that any `tile_size` in a row are close
// together. It cuts them into slabs along the axis that they're most spread on, and then does the
// same to each slab. Each branch has to have a box that isn't empty.
pub fn arrange(edit slots: [i32], boxes: Boxes, tile_size: Size) {
  proved require 0 < tile_size <= 1024
    and slots.size < 1 << 31
    and every slot in slots { has_box(boxes, slot) }
  claim is_permutation(slots, old slots)

  var slabs: List<Slab> = [(0, slots.size, false)]
  while slabs.pop() is some((start, end, is_backward)) {
    invariant is_permutation(slots, old slots) and every slot in slots { has_box(boxes, slot) }
    invariant every slab in slabs { slab.0 <= slab.1 <= slots.size }
    decreases work_left(slabs)

    tiles = (end - start).ceil_div(tile_size)
    if tiles < 2 { continue }

    (axis, count) = best_cut(spreads(slots[start..end], boxes), tiles)
    sort_along(edit slots[start..end], boxes, axis)

    // Every other slab runs backward, so that it starts near where the last one ended.
    if is_backward { slots[start..end].reverse() }
    prove 0 < tiles.ceil_div(count) < tiles
    cut(start, end, tiles.ceil_div(count) * tile_size, edit slabs)
  }
}

// Adds the slabs of `step` branches each that lie from `start` to `end`.
inline fn cut(start: Size, end: Size, step: Size, edit slabs: List<Slab>) {
  proved require 0 < step < end - start and every slab in slabs { slab.0 <= slab.1 }
  claim every i, slab in slabs {
    if i < old slabs.size { slab == (old slabs)[i] } else { slab.0 <= slab.1 <= end }
  }

  claim work_left(slabs) < work_left(old slabs) + 2 * (end - start) - 1

  var at = start, is_backward = false
  spec var count = 0
  while at < end {
    invariant work_left(slabs) == work_left(old slabs) + 2 * (at - start) - count

    next = min(at + step, end)
    slabs.push((at, next, is_backward))
    (at, is_backward) = (next, not is_backward)
    spec count += 1
  }
}

// Returns the axis to cut, and into how many slabs, for the tiles to come out about square.
fn best_cut(spreads: [F64; 3], tiles: Int) -> (Size, Int) {
  require tiles >= 2
  claim result.0 < 3 and 2 <= result.1 <= tiles

  var axes: [Size; 3] = [0, 1, 2]
  axes.sort_by(axis => -spreads[axis])
  (long, middle, short) = (spreads[axes[0]], spreads[axes[1]], spreads[axes[2]])
  in_plane = (F64(tiles) * long / middle).sqrt()
  in_space = (F64(tiles) * (long / middle) * (long / short)).cbrt()
  (
    axes[0],
    in_plane
      .min_ignoring_nan(in_space)
      .min_ignoring_nan(F64(tiles))
      .round()
      .to_int_clamped(2, tiles),
  )
}

const sample_size = 32

// How wide the middle half of a sample is on each axis, which a few far-off branches can't change.
fn spreads(slots: [i32], boxes: Boxes) -> [F64; 3] {
  proved require 0 < slots.size < 1 << 31 and every slot in slots { has_box(boxes, slot) }

  size = min(slots.size, sample_size)
  var widths = [0.0; 3], sample = [F32(0); sample_size]
  for axis in 0..3 {
    for i in 0..size {
      sample[i] = position(slots[i * slots.size / size], boxes, axis)
    }

    sample[..size].sort()
    widths[axis] = F64(sample[size - 1 - size / 4]) - F64(sample[size / 4])
  }

  widths
}

fn sort_along(edit slots: [i32], boxes: Boxes, axis: Size) {
  proved require axis < 3 and every slot in slots { has_box(boxes, slot) }
  claim is_permutation(slots, old slots)

  var keys = List<u64>()
  keys.reserve_exact(slots.size)
  for slot in slots {
    keys.push((u64(position(slot, boxes, axis).ordered_bits()) << 32) + u64(slot))
  }

  spec unsorted = keys
  numbers.sort_u64s(edit keys)
  for i, key in keys { slots[i] = slot_of(key) }

  prove slots == keys.map(key => slot_of(key)) and old slots == unsorted.map(key => slot_of(key))
}

inline fn slot_of(key: u64) -> i32 { i32(key % (1 << 31)) }

// A branch is taken to be where its first box is.
inline fn position(slot: Size, boxes: Boxes, axis: Size) -> F32 {
  proved require axis < 3 and has_box(boxes, slot)

  var at = slot
  while boxes.is_empty_at(at) {
    decreases boxes.size() - at

    at += 1
  }

  boxes.side(at, 3 + axis)
}
