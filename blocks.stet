// Stores world boxes so that a vector can work on 16 of them at once.

import masks
import ./bounds { Reach, rounding_margin, underflow_margin }
import ./matrix { Matrix }

pub const block_size = 16

// A stretch of slots.
pub data Run { start: Size, end: Size }

// How far 16 boxes reach toward -x, -y, -z, +x, +y and +z.
pub data Block { sides: [[F32; block_size]; 6] }

// Returns a bit for each box that isn't empty.
pub inline fn Block.occupied(self) -> u16 {
  masks.bitmask_x16(k => @sides[0][k] != -F32.infinity())
}

const empty_block = Block { sides: [[-F32.infinity(); block_size]; 6] }

// A list of boxes, which empty ones fill up to a whole block.
pub type Boxes { pub readonly blocks: List<Block> = [] }

pub fn Boxes.empty() -> Boxes { Boxes {} }

// Adds empty boxes until there are at least `count`.
pub fn Boxes.grow_to(edit self, count: Size) {
  resize(edit @blocks, max(@blocks.size, count.ceil_div(block_size)), empty_block)
}

// A list that doubled its room whenever an object was added would waste half of the scene's memory.
pub fn resize<T: Copy + Owned>(edit items: List<T>, size: Size, filler: T) {
  items.truncate(size)
  if size > items.size { items.reserve_exact(with_room(size) - items.size) }
  items.grow_to(size, filler)
}

// Rounds up by a 64th at most, to a number that stays the same while `size` grows a little.
fn with_room(size: Size) -> Int { size.round_up(1 << max(u64(size).bit_width() - 7, 0)) }

pub inline fn Boxes.side(self, at: Size, side: Size) -> F32 {
  @blocks[at / block_size].sides[side][at % block_size]
}

// Returns the position of the run's first box that isn't empty.
pub inline fn Boxes.first_in(self, run: Run) -> Size? {
  for at in run.start..run.end {
    if @side(at, 0) != -F32.infinity() { return at }
  }

  none
}

pub inline fn Boxes.get(self, at: Size) -> Reach {
  var sides = [F32(0); 6]
  for side in 0..6 { sides[side] = @side(at, side) }

  Reach.of_sides(sides)
}

pub inline fn Boxes.set(edit self, at: Size, box: Reach) {
  edit block = @blocks[at / block_size]
  for axis in 0..3 {
    block.sides[axis][at % block_size] = box.lanes[axis]
    block.sides[3 + axis][at % block_size] = box.lanes[4 + axis]
  }
}

// Copies the boxes that `lanes` has bits for.
pub inline fn Boxes.set_lanes(edit self, number: Size, lanes: u16, from: Block) {
  edit block = @blocks[number]
  for side in 0..6 {
    for k in 0..block_size {
      is_chosen = (u32(lanes) & (u32(1) << k)) != 0
      block.sides[side][k] = if is_chosen { from.sides[side][k] } else { block.sides[side][k] }
    }
  }
}

// Returns the smallest box that holds those in the run.
pub inline fn Boxes.merged(self, run: Run) -> Reach {
  var most = [[-F32.infinity(); block_size]; 6]
  for number in run.start / block_size..run.end.ceil_div(block_size) {
    first = i32(max(run.start - number * block_size, 0))
    last = i32(min(run.end - number * block_size, block_size))
    for side in 0..6 {
      for k in 0..block_size {
        far = @blocks[number].sides[side][k]
        is_in_run = (first <= i32(k)) & (i32(k) < last)
        most[side][k] = if is_in_run { larger(far, most[side][k]) } else { most[side][k] }
      }
    }
  }

  var sides = [F32(0); 6]
  for side in 0..6 { sides[side] = largest(most[side]) }
  Reach.of_sides(sides)
}

// Unlike `max`, this is one instruction. Neither number may be a NaN.
pub inline fn larger(a: F32, b: F32) -> F32 {
  if a > b { a } else { b }
}

pub inline fn largest(row: [F32; 16]) -> F32 {
  var a = [F32(0); 16], b = [F32(0); 16]
  for k in 0..16 { a[k] = larger(row[k], row[k ^ 8]) }
  for k in 0..16 { b[k] = larger(a[k], a[k ^ 4]) }
  for k in 0..16 { a[k] = larger(b[k], b[k ^ 2]) }
  for k in 0..16 { b[k] = larger(a[k], a[k ^ 1]) }
  b[0]
}

// Gives each position the box that was at its source, or an empty one if that's negative. It moves
// one side at a time, so as not to need a second copy of the boxes.
pub simd fn Boxes.rearrange(edit self, sources: [i32]) {
  require sources.size % block_size == 0

  old_count = @blocks.size
  @grow_to(sources.size)
  var before = List.filled(old_count * block_size + 1, -F32.infinity())
  for side in 0..6 {
    for number in 0..old_count {
      before[1 + number * block_size..][..block_size].copy_from(@blocks[number].sides[side])
    }

    for number in 0..sources.size / block_size {
      edit row = @blocks[number].sides[side]
      for k, source in sources[number * block_size..][..block_size] { row[k] = before[1 + source] }
    }
  }

  @blocks.truncate(sources.size / block_size)
}

// Returns just what `Reach.of` would for each of 16 objects. `lows` and `highs` are the corners of
// their own boxes, with a row for each axis.
pub inline fn Block.of(lows: [[F32; 16]; 3], highs: [[F32; 16]; 3], worlds: [Matrix; 16]) -> Block {
  var centers = across(k => worlds[k / 4].items[12 + k % 4]), radii = [[F32(0); 16]; 3]
  for row in 0..3 {
    for k in 0..16 {
      radii[row][k] = centers[row][k].abs() * rounding_margin + underflow_margin
    }
  }

  for axis in 0..3 {
    steps = across(k => worlds[k / 4].items[4 * axis + k % 4])
    var middle = [F32(0); 16], widened = [F32(0); 16]
    for k in 0..16 {
      middle[k] = highs[axis][k] * 0.5 + lows[axis][k] * 0.5
      half = highs[axis][k] * 0.5 - lows[axis][k] * 0.5
      widened[k] = half + ((middle[k].abs() + half) * rounding_margin + underflow_margin)
    }

    for row in 0..3 {
      for k in 0..16 {
        centers[row][k] += steps[row][k] * middle[k]
        radii[row][k] += steps[row][k].abs() * widened[k]
      }
    }
  }

  var sides = [[F32(0); 16]; 6]
  for side in 0..6 {
    for k in 0..16 {
      (center, radius) = (centers[side % 3][k], radii[side % 3][k])
      far = if side < 3 { radius - center } else { center + radius }
      known = if far.abs() < F32.infinity() { far } else { F32.infinity() }
      empty = (lows[0][k] > highs[0][k]) | (lows[1][k] > highs[1][k]) | (lows[2][k] > highs[2][k])
      sides[side][k] = if empty { -F32.infinity() } else { known }
    }
  }

  Block { sides }
}

// Turns 16 points, each of x, y, z and a spare number, into a row for each axis. The steps are
// those that a vector has instructions for.
inline fn across(number: fn(Int) -> F32) -> [[F32; 16]; 3] {
  var quarters = [[F32(0); 16]; 4]
  for j in 0..4 {
    for k in 0..16 { quarters[j][k] = number(4 * (k / 4 * 4 + j) + k % 4) }
  }

  var pairs = [[F32(0); 16]; 4], rows = [[F32(0); 16]; 3]
  for j in 0..4 {
    for k in 0..16 {
      at = k / 4 * 4 + j % 2 * 2 + k % 4 / 2
      pairs[j][k] = if k % 2 == 0 { quarters[j / 2 * 2][at] } else { quarters[j / 2 * 2 + 1][at] }
    }
  }

  for axis in 0..3 {
    for k in 0..16 {
      at = k / 4 * 4 + axis % 2 * 2 + k % 2
      rows[axis][k] = if k % 4 < 2 { pairs[axis / 2][at] } else { pairs[2 + axis / 2][at] }
    }
  }

  rows
}
