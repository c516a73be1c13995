// Stores world boxes so that a vector can work on 16 of them at once.

import masks
import ./bounds { Reach, rounding_margin, underflow_margin }
import ./matrix { Matrix }

pub const block_size = 16

// A stretch of slots.
pub data Run { start: Size, end: Size }

// How far 16 boxes reach toward -x, -y, -z, +x, +y and +z.
pub data Block { sides: [[F32; block_size]; 6] }

// Returns a bit for each box that isn't empty.
pub inline fn Block.occupied(self) -> u16 {
  masks.bitmask_x16(k => @sides[0][k] != -F32.infinity())
}

const empty_block = Block { sides: [[-F32.infinity(); block_size]; 6] }

// A list of boxes, which empty ones fill up to a whole block.
pub type Boxes { pub readonly blocks: List<Block> = [] }

pub fn Boxes.empty() -> Boxes { Boxes {} }

// Adds empty boxes until there are at least `count`.
pub fn Boxes.grow_to(edit self, count: Size) {
  resize(edit @blocks, max(@blocks.size, count.ceil_div(block_size)), empty_block)
}

// A list that doubled its room whenever an object was added would waste half of the scene's memory.
pub fn resize<T: Copy + Owned>(edit items: List<T>, size: Size, filler: T) {
  items.truncate(size)
  if size > items.size { items.reserve_exact(with_room(size) - items.size) }
  items.grow_to(size, filler)
}

// Rounds up by a 64th at most, to a number that stays the same while `size` grows a little.
fn with_room(size: Size) -> Int { size.round_up(1 << max(u64(size).bit_width() - 7, 0)) }

pub inline fn Boxes.side(self, at: Size, side: Size) -> F32 {
  @blocks[at / block_size].sides[side][at % block_size]
}

pub inline fn Boxes.is_empty_at(self, at: Size) -> Bool { @side(at, 0) == -F32.infinity() }

pub inline fn Boxes.are_empty_in(self, run: Run) -> Bool {
  for at in run.start..run.end {
    if not @is_empty_at(at) { return false }
  }

  true
}

pub inline fn Boxes.get(self, at: Size) -> Reach {
  var sides = [F32(0); 6]
  for side in 0..6 { sides[side] = @side(at, side) }

  Reach.of_sides(sides)
}

pub inline fn Boxes.set(edit self, at: Size, box: Reach) { @set_sides(at, box.sides()) }

pub inline fn Boxes.set_sides(edit self, at: Size, sides: [F32; 6]) {
  edit block = @blocks[at / block_size]
  for side in 0..6 { block.sides[side][at % block_size] = sides[side] }
}

// Copies the boxes that `lanes` has bits for.
pub inline fn Boxes.set_lanes(edit self, number: Size, lanes: u16, from: Block) {
  edit block = @blocks[number]
  for side in 0..6 {
    for k in 0..block_size {
      is_chosen = (u32(lanes) & (u32(1) << k)) != 0
      block.sides[side][k] = if is_chosen { from.sides[side][k] } else { block.sides[side][k] }
    }
  }
}

// Returns the smallest box that holds those in the run.
pub simd fn Boxes.merged(self, run: Run) -> Reach { Reach.of_sides(@merged_sides(run)) }

// The same, as its six sides.
pub inline fn Boxes.merged_sides(self, run: Run) -> [F32; 6] {
  none_yet = [-F32.infinity(); block_size]
  var most = [none_yet, none_yet, none_yet, none_yet, none_yet, none_yet]
  var number: Size = run.start / block_size
  while number * block_size < run.end {
    block = @blocks[number]
    (first, last) = (i32(run.start - number * block_size), i32(run.end - number * block_size))
    for side in 0..6 {
      for k in 0..block_size {
        is_in_run = (first <= i32(k)) & (i32(k) < last)
        far = larger(block.sides[side][k], most[side][k])
        most[side][k] = if is_in_run { far } else { most[side][k] }
      }
    }

    number += 1
  }

  // Each step halves the lanes that a side has, and puts two rows' sides in one.
  (a, b, c) = (fold(most[0], most[1], 8), fold(most[2], most[3], 8), fold(most[4], most[5], 8))
  quarters = fold(fold(a, b, 4), fold(c, c, 4), 2)
  all = fold(quarters, quarters, 1)
  [all[0], all[8], all[4], all[12], all[2], all[10]]
}

// The lanes without `bit` get the larger of two of `a`'s, and those with it, of two of `b`'s.
inline fn fold(a: [F32; 16], b: [F32; 16], bit: Size) -> [F32; 16] {
  var near = [F32(0); 16], far = [F32(0); 16], most = [F32(0); 16]
  for k in 0..16 {
    near[k] = if (k & bit) == 0 { a[k] } else { b[k] }
  }

  for k in 0..16 {
    far[k] = if (k & bit) == 0 { a[k ^ bit] } else { b[k ^ bit] }
  }

  for k in 0..16 { most[k] = larger(near[k], far[k]) }
  most
}

// Unlike `max`, this is one instruction. Neither number may be a NaN.
pub inline fn larger(a: F32, b: F32) -> F32 {
  if a > b { a } else { b }
}

// Gives each position the box that was at its source, or an empty one if that's negative. It moves
// one side at a time, so as not to need a second copy of the boxes.
pub simd fn Boxes.rearrange(edit self, sources: [i32]) {
  require sources.size % block_size == 0

  old_count = @blocks.size
  @grow_to(sources.size)
  var before = List.filled(old_count * block_size + 1, -F32.infinity())
  for side in 0..6 {
    for number in 0..old_count {
      before[1 + number * block_size..][..block_size].copy_from(@blocks[number].sides[side])
    }

    for number in 0..sources.size / block_size {
      edit row = @blocks[number].sides[side]
      for k, source in sources[number * block_size..][..block_size] { row[k] = before[1 + source] }
    }
  }

  @blocks.truncate(sources.size / block_size)
}

// Returns just what `Reach.of` would for each of 16 objects. `lows` and `highs` are the corners of
// their own boxes, with a row for each axis.
pub inline fn Block.of(lows: [[F32; 16]; 3], highs: [[F32; 16]; 3], worlds: [Matrix; 16]) -> Block {
  var centers = across(k => worlds[k / 4].items[12 + k % 4]), radii = [[F32(0); 16]; 3]
  for row in 0..3 {
    for k in 0..16 {
      radii[row][k] = centers[row][k].abs() * rounding_margin + underflow_margin
    }
  }

  for axis in 0..3 {
    steps = across(k => worlds[k / 4].items[4 * axis + k % 4])
    var middle = [F32(0); 16], widened = [F32(0); 16]
    for k in 0..16 {
      middle[k] = highs[axis][k] * 0.5 + lows[axis][k] * 0.5
      half = highs[axis][k] * 0.5 - lows[axis][k] * 0.5
      widened[k] = half + ((middle[k].abs() + half) * rounding_margin + underflow_margin)
    }

    for row in 0..3 {
      for k in 0..16 {
        centers[row][k] += steps[row][k] * middle[k]
        radii[row][k] += steps[row][k].abs() * widened[k]
      }
    }
  }

  var sides = [[F32(0); 16]; 6]
  for side in 0..6 {
    for k in 0..16 {
      (center, radius) = (centers[side % 3][k], radii[side % 3][k])
      far = if side < 3 { radius - center } else { center + radius }
      known = if far.abs() < F32.infinity() { far } else { F32.infinity() }
      empty = (lows[0][k] > highs[0][k]) | (lows[1][k] > highs[1][k]) | (lows[2][k] > highs[2][k])
      sides[side][k] = if empty { -F32.infinity() } else { known }
    }
  }

  Block { sides }
}

// Turns 16 points, each of x, y, z and a spare number, into a row for each axis. The steps are
// those that a vector has instructions for.
inline fn across(number: fn(Int) -> F32) -> [[F32; 16]; 3] {
  var quarters = [[F32(0); 16]; 4]
  for j in 0..4 {
    for k in 0..16 { quarters[j][k] = number(4 * (k / 4 * 4 + j) + k % 4) }
  }

  var pairs = [[F32(0); 16]; 4], rows = [[F32(0); 16]; 3]
  for j in 0..4 {
    for k in 0..16 {
      at = k / 4 * 4 + j % 2 * 2 + k % 4 / 2
      pairs[j][k] = if k % 2 == 0 { quarters[j / 2 * 2][at] } else { quarters[j / 2 * 2 + 1][at] }
    }
  }

  for axis in 0..3 {
    for k in 0..16 {
      at = k / 4 * 4 + axis % 2 * 2 + k % 2
      rows[axis][k] = if k % 4 < 2 { pairs[axis / 2][at] } else { pairs[2 + axis / 2][at] }
    }
  }

  rows
}
