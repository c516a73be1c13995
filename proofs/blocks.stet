// What's true partway through making, merging or rearranging boxes.

part of blocks

// Each lane has the highest of the run's boxes that are in that lane of the blocks before `number`.
spec fn is_highest_by_lane(boxes: Boxes, run: Run, number: Int, side: Int, row: [F32; 16]) -> Bool {
  require 0 <= side < 6

  (every k in 0..16 { row[k] >= -F32.infinity() })
    and (every at in run.start..min(run.end, number * block_size) {
      boxes.at(at)[side] <= row[at % block_size]
    })
    and every k in 0..16 { is_reached(boxes, run, side, row[k]) }
}

spec fn is_highest_of(row: [F32; 16], far: F32) -> Bool {
  (every k in 0..16 { row[k] <= far }) and any k in 0..16 { row[k] == far }
}

pub proof fn what_is_around_boxes_is_a_box(sides: Sides, boxes: Boxes, run: Run) {
  require is_around(sides, boxes, run)
  claim is_box(sides)

  prove every at in run.start..run.end { boxes.is_empty_slot(at) or is_box(sides) }
}

pub proof fn Boxes.has_boxes(self, at: Int) { claim is_box(@at(at)) }

spec fn is_raised(
  most: [F32; 16],
  before: [F32; 16],
  row: [F32; 16],
  first: Int,
  last: Int,
) -> Bool {
  every k in 0..16 {
    identical(most[k], if first <= k < last { larger(row[k], before[k]) } else { before[k] })
  }
}

proof fn one_more_block(
  boxes: Boxes,
  run: Run,
  number: Int,
  side: Int,
  before: [F32; 16],
  most: [F32; 16],
) {
  require 0 <= side < 6, 0 <= number < boxes.blocks.size
  require is_highest_by_lane(boxes, run, number, side, before)
  require is_raised(
    most,
    before,
    boxes.blocks[number].sides[side],
    run.start - number * block_size,
    run.end - number * block_size,
  )
  claim is_highest_by_lane(boxes, run, number + 1, side, most)

  prove every k in 0..16 {
    identical(boxes.blocks[number].sides[side][k], boxes.at(number * block_size + k)[side])
      and boxes.blocks[number].sides[side][k] >= -F32.infinity()
  }
}

spec fn side_at(blocks: [Block], at: Int, side: Int) -> F32 {
  require 0 <= side < 6

  if 0 <= at < blocks.size * block_size {
    blocks[at / block_size].sides[side][at % block_size]
  } else {
    -F32.infinity()
  }
}

spec fn has_same_other_sides(blocks: [Block], before: [Block], side: Int) -> Bool {
  blocks.size == before.size and every number, block in blocks {
    every other in 0..6 {
      other == side or identical(block.sides[other], before[number].sides[other])
    }
  }
}

// These are the comparisons that the folds make for one row.
spec fn highest_of_2(row: [F32; 16], k: Int) -> F32 {
  require 0 <= k < 8

  larger(row[k], row[k + 8])
}

spec fn has_highest_of_2(folded: [F32; 16], a: [F32; 16], b: [F32; 16]) -> Bool {
  every k in 0..8 {
    folded[k] == highest_of_2(a, k) and folded[8 + k] == highest_of_2(b, k)
  }
}

spec fn highest_of_4(row: [F32; 16], k: Int) -> F32 {
  require 0 <= k < 4

  larger(highest_of_2(row, k), highest_of_2(row, k + 4))
}

spec fn highest_of_8(row: [F32; 16], k: Int) -> F32 {
  require 0 <= k < 2

  larger(highest_of_4(row, k), highest_of_4(row, k + 2))
}

proof fn folds_find_the_highest(row: [F32; 16]) {
  require every k in 0..16 { row[k] >= -F32.infinity() }
  claim is_highest_of(row, larger(highest_of_8(row, 0), highest_of_8(row, 1)))

  prove every k in 0..4 {
    any j in 0..16 { row[j] == highest_of_4(row, k) }
  }

  prove every k in 0..16 { row[k] <= highest_of_4(row, k % 4) }
}

spec fn are_centers(
  centers: [F32; 16],
  lows: [[F32; 16]; 3],
  highs: [[F32; 16]; 3],
  worlds: [Matrix; 16],
  row: Int,
  axes: Int,
) -> Bool {
  require 0 <= row < 3, 0 <= axes <= 3

  every k in 0..16 {
    identical(centers[k], bounds.center_after(box_in(lows, highs, k), worlds[k], row, axes))
  }
}

spec fn are_radii(
  radii: [F32; 16],
  lows: [[F32; 16]; 3],
  highs: [[F32; 16]; 3],
  worlds: [Matrix; 16],
  row: Int,
  axes: Int,
) -> Bool {
  require 0 <= row < 3, 0 <= axes <= 3

  every k in 0..16 {
    identical(radii[k], bounds.radius_after(box_in(lows, highs, k), worlds[k], row, axes))
  }
}
