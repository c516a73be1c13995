// Stores world boxes so that a vector can work on 16 of them at once.

part proofs/blocks

must not panic

import masks
import ./bounds {
  Bounds, Reach, Sides, box_underflow_margin, holds, is_box, no_sides, rounding_margin, scaled,
  world_sides,
}
import ./matrix { Matrix }
import ./lists

pub const block_size = 16

// A stretch of slots.
pub data Run { start: Size, end: Size }

pub spec fn covers(runs: [Run], slot: Int) -> Bool {
  any run in runs { run.start <= slot < run.end }
}

// The runs are among the first `count` slots, in the order of their starts.
pub spec fn are_in_order(runs: [Run], count: Int) -> Bool {
  every i, run in runs {
    run.start <= run.end <= count and every j in 0..i { runs[j].start <= run.start }
  }
}

// How far 16 boxes reach toward -x, -y, -z, +x, +y and +z.
pub data Block { sides: [[F32; block_size]; 6] }

pub spec fn Block.at(self, k: Int) -> Sides {
  require 0 <= k < block_size

  [@sides[0][k], @sides[1][k], @sides[2][k], @sides[3][k], @sides[4][k], @sides[5][k]]
}

// Returns a bit for each box that isn't empty.
pub inline fn Block.occupied(self) -> u16 {
  claim every k in 0..block_size { has_bit(result, k) == (@at(k)[0] != -F32.infinity()) }

  masks.bitmask_x16(k => @sides[0][k] != -F32.infinity())
}

const empty_block = Block { sides: [[-F32.infinity(); block_size]; 6] }

// A list of boxes, which empty ones fill up to a whole block.
pub type Boxes { pub readonly blocks: List<Block> = [] }
  claim every at in 0..@blocks.size * block_size { is_box(sides_at(@blocks, at)) }

spec fn sides_at(blocks: [Block], at: Int) -> Sides {
  opaque

  if 0 <= at < blocks.size * block_size {
    blocks[at / block_size].at(at % block_size)
  } else {
    no_sides
  }
}

// A position that's outside the list has an empty box.
pub spec fn Boxes.at(self, at: Int) -> Sides { sides_at(@blocks, at) }

pub spec fn Boxes.is_empty_slot(self, at: Int) -> Bool { identical(@at(at), no_sides) }

pub spec fn Boxes.size(self) -> Int { @blocks.size * block_size }

// The sides are those of the smallest box that holds the boxes in the run.
pub spec fn is_around(sides: Sides, boxes: Boxes, run: Run) -> Bool {
  (every at in run.start..run.end { holds(sides, boxes.at(at)) })
    and every side in 0..6 { is_reached(boxes, run, side, sides[side]) }
}

pub spec fn is_reached(boxes: Boxes, run: Run, side: Int, far: F32) -> Bool {
  require 0 <= side < 6

  far == -F32.infinity() or any at in run.start..run.end { boxes.at(at)[side] == far }
}

pub fn Boxes.empty() -> Boxes {
  claim result.size() == 0

  Boxes {}
}

// Adds empty boxes until there are at least `count`.
pub fn Boxes.grow_to(edit self, count: Size) {
  proved require count <= 1 << 32
  claim @blocks.size == max(old @blocks.size, count.ceil_div(block_size))
  claim every at: Int { identical(@at(at), (old self).at(at)) }

  lists.resize(edit @blocks, max(@blocks.size, count.ceil_div(block_size)), empty_block)
}

pub inline fn Boxes.side(self, at: Size, side: Size) -> F32 {
  proved require at < @size() and side < 6
  claim identical(result, @at(at)[side])

  @blocks[at / block_size].sides[side][at % block_size]
}

pub inline fn Boxes.is_empty_at(self, at: Size) -> Bool {
  proved require at < @size()
  claim result == @is_empty_slot(at)

  @side(at, 0) == -F32.infinity()
}

pub inline fn Boxes.are_empty_in(self, run: Run) -> Bool {
  proved require run.end <= @size()
  claim result == every at in run.start..run.end { @is_empty_slot(at) }

  for at in run.start..run.end {
    if not @is_empty_at(at) { return false }
  }

  true
}

pub inline fn Boxes.get(self, at: Size) -> Reach {
  proved require at < @size()
  claim identical(result.sides(), @at(at))

  var sides = [F32(0); 6]
  for side in 0..6 { sides[side] = @side(at, side) }

  Reach.of_sides(sides)
}

pub inline fn Boxes.set(edit self, at: Size, box: Reach) {
  proved require at < @size()
  claim @blocks.size == old @blocks.size
  claim every i: Int {
    identical(@at(i), if i == at { box.sides() } else { (old self).at(i) })
  }

  @set_sides(at, box.sides())
}

pub inline fn Boxes.set_sides(edit self, at: Size, sides: Sides) {
  proved require at < @size() and is_box(sides)
  claim @blocks.size == old @blocks.size
  claim every i: Int {
    identical(@at(i), if i == at { sides } else { (old self).at(i) })
  }

  edit block = @blocks[at / block_size]
  for side in 0..6 { block.sides[side][at % block_size] = sides[side] }
}

pub inline fn Boxes.clear(edit self, run: Run) {
  proved require run.start <= run.end <= @size()
  claim @blocks.size == old @blocks.size
  claim every at in 0..@size() {
    identical(@at(at), if run.start <= at < run.end { no_sides } else { (old self).at(at) })
  }

  for slot in run.start..run.end { @set_sides(slot, no_sides) }
}

// Copies the boxes that `lanes` has bits for.
pub inline fn Boxes.set_lanes(edit self, number: Size, lanes: u16, from: Block) {
  proved require number < @blocks.size and every k in 0..block_size { is_box(from.at(k)) }
  claim @blocks.size == old @blocks.size
  claim every at: Int {
    k = at - number * block_size
    identical(
      @at(at),
      if 0 <= k < block_size and has_bit(lanes, k) { from.at(k) } else { (old self).at(at) },
    )
  }

  @blocks[number].set_lanes(lanes, from)
}

inline fn Block.set_lanes(edit self, lanes: u16, from: Block) {
  claim every k in 0..block_size {
    identical(@at(k), if has_bit(lanes, k) { from.at(k) } else { (old self).at(k) })
  }

  for side in 0..6 { set_row(edit @sides[side], lanes, from.sides[side]) }
}

inline fn set_row(edit row: [F32; 16], lanes: u16, from: [F32; 16]) {
  claim every k in 0..block_size {
    identical(row[k], if has_bit(lanes, k) { from[k] } else { (old row)[k] })
  }

  for k in 0..block_size {
    is_chosen = (u32(lanes) & (u32(1) << k)) != 0
    row[k] = if is_chosen { from[k] } else { row[k] }
  }
}

// Its end is within an i32 of the start of its first block.
pub spec fn is_short(run: Run) -> Bool { run.end < (1 << 31) or run.end - run.start <= block_size }

// Returns the smallest box that holds those in the run.
pub simd fn Boxes.merged(self, run: Run) -> Reach {
  proved require run.start <= run.end <= @size() and is_short(run)
  claim is_around(result.sides(), self, run)

  Reach.of_sides(@merged_sides(run))
}

// The same, as its six sides.
pub inline fn Boxes.merged_sides(self, run: Run) -> Sides {
  proved require run.start <= run.end <= @size() and is_short(run)
  claim is_around(result, self, run) and is_box(result)

  none_yet = [-F32.infinity(); block_size]
  var most = [none_yet, none_yet, none_yet, none_yet, none_yet, none_yet]
  var number: Size = run.start / block_size
  while number * block_size < run.end {
    invariant every side in 0..6 { is_highest_by_lane(self, run, number, side, most[side]) }
    decreases run.end + block_size - number * block_size

    block = @blocks[number]
    (first, last) = (i32(run.start - number * block_size), i32(run.end - number * block_size))
    spec before = most
    for side in 0..6 { raise(edit most[side], block.sides[side], first, last) }

    prove every side in 0..6 { is_highest_by_lane(self, run, number + 1, side, most[side]) } by {
      one_more_block(self, run, number, side, before[side], most[side])
    }

    number += 1
  }

  sides = highest_of_each(most)
  prove every side in 0..6 { is_highest_of(most[side], sides[side]) } by {
    folds_find_the_highest(most[side])
  }

  prove every side in 0..6 { is_reached(self, run, side, sides[side]) }
  proof what_is_around_boxes_is_a_box(sides, self, run)
  sides
}

// Raises the lanes from `first` up to `last` to the row's.
inline fn raise(edit most: [F32; 16], row: [F32; 16], first: i32, last: i32) {
  claim is_raised(most, old most, row, first, last)

  for k in 0..block_size {
    is_in_run = (first <= i32(k)) & (i32(k) < last)
    far = larger(row[k], most[k])
    most[k] = if is_in_run { far } else { most[k] }
  }
}

inline fn highest_of_each(most: [[F32; 16]; 6]) -> Sides {
  proved require every side in 0..6 {
    every k in 0..16 { most[side][k] >= -F32.infinity() }
  }

  claim every side in 0..6 {
    result[side] == larger(highest_of_8(most[side], 0), highest_of_8(most[side], 1))
  }

  // Each step halves the lanes that a side has, and puts two rows' sides in one.
  (a, b, c) = (fold(most[0], most[1], 8), fold(most[2], most[3], 8), fold(most[4], most[5], 8))
  prove has_highest_of_2(a, most[0], most[1])
    and has_highest_of_2(b, most[2], most[3])
    and has_highest_of_2(c, most[4], most[5])
  (front, back) = (fold(a, b, 4), fold(c, c, 4))
  prove every k in 0..4 {
    front[k] == highest_of_4(most[0], k) and front[8 + k] == highest_of_4(most[1], k)
  }

  prove every k in 0..4 {
    front[4 + k] == highest_of_4(most[2], k) and front[12 + k] == highest_of_4(most[3], k)
  }

  prove every k in 0..4 {
    back[k] == highest_of_4(most[4], k) and back[8 + k] == highest_of_4(most[5], k)
  }

  quarters = fold(front, back, 2)
  all = fold(quarters, quarters, 1)
  [all[0], all[8], all[4], all[12], all[2], all[10]]
}

// The lanes without `bit` get the larger of two of `a`'s, and those with it, of two of `b`'s.
inline fn fold(a: [F32; 16], b: [F32; 16], bit: Size) -> [F32; 16] {
  proved require bit is 1 | 2 | 4 | 8
  claim every k in 0..16 {
    identical(
      result[k],
      if (k & bit) == 0 { larger(a[k], a[k + bit]) } else { larger(b[k], b[k - bit]) },
    )
  }

  var near = [F32(0); 16], far = [F32(0); 16], most = [F32(0); 16]
  for k in 0..16 {
    near[k] = if (k & bit) == 0 { a[k] } else { b[k] }
  }

  for k in 0..16 {
    far[k] = if (k & bit) == 0 { a[k ^ bit] } else { b[k ^ bit] }
  }

  for k in 0..16 { most[k] = larger(near[k], far[k]) }
  most
}

// Unlike `max`, this is one instruction. Neither number may be a NaN.
pub inline fn larger(a: F32, b: F32) -> F32 {
  if a > b { a } else { b }
}

// Gives each position the box that was at its source, or an empty one if that's negative. It moves
// one side at a time, so as not to need a second copy of the boxes.
pub fn Boxes.rearrange(edit self, sources: [i32]) {
  proved require sources.size % block_size == 0 and sources.size <= 1 << 31 and @size() <= 1 << 31
  proved require every source in sources { -1 <= source < @size() }
  claim @size() == sources.size
  claim every at, source in sources { identical(@at(at), (old self).at(source)) }

  old_count = @blocks.size
  @grow_to(sources.size)
  spec grown = @blocks
  move_sides(edit @blocks, old_count, sources)
  @blocks.truncate(sources.size / block_size)
  prove every at, source in sources { identical(sides_at(@blocks, at), sides_at(grown, source)) }
}

simd fn move_sides(edit blocks: [Block], old_count: Size, sources: [i32]) {
  require sources.size % block_size == 0
  proved require old_count <= min(blocks.size, 1 << 27) and sources.size <= blocks.size * block_size
  proved require every source in sources { -1 <= source < old_count * block_size }
  claim every side in 0..6 {
    every at, source in sources {
      identical(side_at(blocks, at, side), side_at(old blocks, source, side))
    }
  }

  var before = List.filled(old_count * block_size + 1, -F32.infinity())
  for side in 0..6 {
    invariant every s in side..6 {
      every number, block in blocks { identical(block.sides[s], (old blocks)[number].sides[s]) }
    }

    save_side(blocks[..old_count], side, edit before)
    deal_side(edit blocks, side, sources, before)
  }
}

// The first item of `saved` stands for an empty box, and is left alone.
inline fn save_side(blocks: [Block], side: Size, edit saved: [F32]) {
  proved require side < 6
    and saved.size == blocks.size * block_size + 1
    and saved[0] == -F32.infinity()
  claim every i, far in saved { identical(far, side_at(blocks, i - 1, side)) }

  for number in 0..blocks.size {
    saved[1 + number * block_size..][..block_size].copy_from(blocks[number].sides[side])
  }
}

inline fn deal_side(edit blocks: [Block], side: Size, sources: [i32], saved: [F32]) {
  proved require side < 6
    and sources.size % block_size == 0
    and sources.size <= blocks.size * block_size
  proved require every source in sources { -1 <= source < saved.size - 1 }
  claim every at, source in sources { identical(side_at(blocks, at, side), saved[1 + source]) }
  claim has_same_other_sides(blocks, old blocks, side)

  for number in 0..sources.size / block_size {
    edit row = blocks[number].sides[side]
    for k, source in sources[number * block_size..][..block_size] {
      row[k] = saved[1 + Int(source)]
    }
  }
}

pub spec fn box_in(lows: [[F32; 16]; 3], highs: [[F32; 16]; 3], k: Int) -> Bounds {
  require 0 <= k < 16

  Bounds { min: [lows[0][k], lows[1][k], lows[2][k]], max: [highs[0][k], highs[1][k], highs[2][k]] }
}

// Returns just what `Reach.of` would for each of 16 objects. `lows` and `highs` are the corners of
// their own boxes, with a row for each axis.
pub inline fn Block.of(lows: [[F32; 16]; 3], highs: [[F32; 16]; 3], worlds: [Matrix; 16]) -> Block {
  claim every k in 0..16 {
    identical(result.at(k), world_sides(box_in(lows, highs, k), worlds[k]))
  }

  var centers = across(worlds, 3), radii = [[F32(0); 16]; 3]
  for row in 0..3 {
    invariant every r in 0..row { are_radii(radii[r], lows, highs, worlds, r, 0) }

    radii[row] = margins(centers[row])
  }

  for axis in 0..3 {
    steps = across(worlds, axis)
    (middle, widened) = middles_and_halves(lows[axis], highs[axis])
    for row in 0..3 {
      invariant every r in 0..3 {
        are_centers(centers[r], lows, highs, worlds, r, if r < row { axis + 1 } else { axis })
      }

      invariant every r in 0..3 {
        are_radii(radii[r], lows, highs, worlds, r, if r < row { axis + 1 } else { axis })
      }

      add_steps(edit centers[row], edit radii[row], steps[row], middle, widened)
    }
  }

  var sides = [[F32(0); 16]; 6]
  for side in 0..6 {
    invariant every s in 0..side {
      every k in 0..16 {
        identical(sides[s][k], bounds.world_side(box_in(lows, highs, k), worlds[k], s))
      }
    }

    for k in 0..16 {
      invariant every j in 0..k {
        identical(sides[side][j], bounds.world_side(box_in(lows, highs, j), worlds[j], side))
      }

      (center, radius) = (centers[side % 3][k], radii[side % 3][k])
      far = if side < 3 { radius - center } else { center + radius }
      far_or_endless = if far.abs() < F32.infinity() { far } else { F32.infinity() }
      empty = (lows[0][k] > highs[0][k]) | (lows[1][k] > highs[1][k]) | (lows[2][k] > highs[2][k])
      sides[side][k] = if empty { -F32.infinity() } else { far_or_endless }
    }
  }

  Block { sides }
}

inline fn margins(centers: [F32; 16]) -> [F32; 16] {
  claim every k in 0..16 {
    identical(result[k], centers[k].abs() * rounding_margin + box_underflow_margin)
  }

  var radii = [F32(0); 16]
  for k in 0..16 {
    radii[k] = centers[k].abs() * rounding_margin + box_underflow_margin
  }

  radii
}

inline fn middles_and_halves(lows: [F32; 16], highs: [F32; 16]) -> ([F32; 16], [F32; 16]) {
  claim every k in 0..16 { identical(result.0[k], bounds.middle_of(lows[k], highs[k])) }
  claim every k in 0..16 {
    identical(result.1[k], bounds.widened_half(lows[k], highs[k]))
  }

  var middle = [F32(0); 16], widened = [F32(0); 16]
  for k in 0..16 {
    middle[k] = highs[k] * 0.5 + lows[k] * 0.5
    half = highs[k] * 0.5 - lows[k] * 0.5
    widened[k] = half + ((middle[k].abs() + half) * rounding_margin + box_underflow_margin)
  }

  (middle, widened)
}

inline fn add_steps(
  edit centers: [F32; 16],
  edit radii: [F32; 16],
  steps: [F32; 16],
  middle: [F32; 16],
  widened: [F32; 16],
) {
  claim every k in 0..16 {
    identical(centers[k], (old centers)[k] + scaled(steps[k], middle[k]))
  }

  claim every k in 0..16 {
    identical(radii[k], (old radii)[k] + scaled(steps[k].abs(), widened[k]))
  }

  for k in 0..16 {
    centers[k] += scaled(steps[k], middle[k])
    radii[k] += scaled(steps[k].abs(), widened[k])
  }
}

// Turns one column of each of 16 matrices into a row for each axis. The steps are those that a
// vector has instructions for.
inline fn across(worlds: [Matrix; 16], column: Size) -> [[F32; 16]; 3] {
  proved require column < 4
  claim every axis in 0..3 {
    every k in 0..16 {
      identical(result[axis][k], worlds[k].items[4 * column + axis])
    }
  }

  var quarters = [[F32(0); 16]; 4]
  for j in 0..4 {
    for k in 0..16 {
      quarters[j][k] = worlds[k / 4 * 4 + j].items[4 * column + k % 4]
    }
  }

  var pairs = [[F32(0); 16]; 4], rows = [[F32(0); 16]; 3]
  for j in 0..4 {
    for k in 0..16 {
      at = k / 4 * 4 + j % 2 * 2 + k % 4 / 2
      pairs[j][k] = if k % 2 == 0 { quarters[j / 2 * 2][at] } else { quarters[j / 2 * 2 + 1][at] }
    }
  }

  for axis in 0..3 {
    for k in 0..16 {
      at = k / 4 * 4 + axis % 2 * 2 + k % 2
      rows[axis][k] = if k % 4 < 2 { pairs[axis / 2][at] } else { pairs[2 + axis / 2][at] }
    }
  }

  rows
}
