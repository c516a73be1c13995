// Orders branches by where they are, so that those which share a box are near one another. That
// only affects how quick a cull is, and never its answer.

import sorted/numbers
import ./blocks { Boxes }

// Orders branches, which are given by their first slots, so that any `tile_size` in a row are close
// together. It cuts them into slabs along the axis that they're most spread on, and then does the
// same to each slab. Each branch has to have a box that isn't empty.
pub fn arrange(edit slots: [i32], boxes: Boxes, tile_size: Size) {
  var slabs = [(0, slots.size, false)].list()
  while slabs.pop() is some((start, end, is_backward)) {
    tiles = (end - start).ceil_div(tile_size)
    if tiles < 2 { continue }

    (axis, count) = best_cut(spreads(slots[start..end], boxes), tiles)
    sort_along(edit slots[start..end], boxes, axis)

    // Every other slab runs backward, so that it starts near where the last one ended.
    if is_backward { slots[start..end].reverse() }
    step = tiles.ceil_div(count) * tile_size
    for number in 0..(end - start).ceil_div(step) {
      slabs.push((start + number * step, min(start + (number + 1) * step, end), number % 2 == 1))
    }
  }
}

// Returns the axis to cut, and into how many slabs, for the tiles to come out about square.
fn best_cut(spreads: [F64; 3], tiles: Int) -> (Size, Int) {
  var axes: [Size; 3] = [0, 1, 2]
  axes.sort_by(axis => -spreads[axis])
  (long, middle, short) = (spreads[axes[0]], spreads[axes[1]], spreads[axes[2]])
  in_plane = (F64(tiles) * long / middle).sqrt()
  in_space = (F64(tiles) * (long / middle) * (long / short)).cbrt()
  (
    axes[0],
    in_plane
      .min_ignoring_nan(in_space)
      .min_ignoring_nan(F64(tiles))
      .round()
      .to_int_clamped(2, tiles),
  )
}

const sample_size = 32

// How wide the middle half of a sample is on each axis, which a few far-off branches can't change.
fn spreads(slots: [i32], boxes: Boxes) -> [F64; 3] {
  size = min(slots.size, sample_size)
  var widths = [0.0; 3], sample = [F32(0); sample_size]
  for axis in 0..3 {
    for i in 0..size {
      sample[i] = position(slots[i * slots.size / size], boxes, axis)
    }

    sample[..size].sort()
    widths[axis] = F64(sample[size - 1 - size / 4]) - F64(sample[size / 4])
  }

  widths
}

fn sort_along(edit slots: [i32], boxes: Boxes, axis: Size) {
  var keys = slots.map(slot => (u64(position(slot, boxes, axis).ordered_bits()) << 32) + u64(slot))
  numbers.sort_u64s(edit keys)
  for i, key in keys { slots[i] = i32(key % (1 << 32)) }
}

// A branch is taken to be where its first box is.
inline fn position(slot: Size, boxes: Boxes, axis: Size) -> F32 {
  var at = slot
  while boxes.is_empty_at(at) { at += 1 }
  boxes.side(at, 3 + axis)
}
