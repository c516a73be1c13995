import random
import ./plain
import ./samples {
  any_box, any_transform, cube, extreme_box, extreme_transform, no_box, quarter_turn, shift,
}

test "a box turns with its object" {
  box = Reach.of(Bounds { min: [1.0, 0.0, 0.0], max: [4.0, 1.0, 2.0] }, quarter_turn).bounds()
  expect box.min.map(x => x.round()) == [-1.0, 1.0, 0.0]
  expect box.max.map(x => x.round()) == [0.0, 4.0, 2.0]
}

test "a world box holds each corner, and is hardly any larger" (seed: u64) {
  var rng = random.new(seed)
  for _ in 0..50 {
    (box, world) = (any_box(edit rng), any_transform(edit rng, 10.0))
    placed = Reach.of(box, world).bounds()
    corners = plain.corners(box, world)
    expect plain.is_empty(placed) == corners.is_empty()
    if corners.is_empty() { continue }
    expect corners.all(corner => plain.holds(placed, corner))
    for axis in 0..3 {
      expect corners.any(corner => corner[axis] - F64(placed.min[axis]) < 1e-4)
      expect corners.any(corner => F64(placed.max[axis]) - corner[axis] < 1e-4)
    }
  }
}

test "it holds each corner when the numbers overflow or underflow" (seed: u64) {
  var rng = random.new(seed)
  for _ in 0..200 {
    (box, world) = (extreme_box(edit rng), extreme_transform(edit rng))
    placed = Reach.of(box, world).bounds()
    expect plain.corners(box, world).all(corner => plain.holds(placed, corner))
  }
}

test "on each axis, a world box is as tight as the numbers that bear on that axis allow" (
  seed: u64,
) {
  var rng = random.new(seed)
  for _ in 0..50 {
    var box = extreme_box(edit rng), world = any_transform(edit rng, 10.0)
    for axis in 0..3 {
      if rng.chance(0.3) {
        edge = [F32.max_value(), F32.infinity(), F32.nan()][rng.below(3)]
        (box.min[axis], box.max[axis]) = (-edge, edge)
      }
    }

    for edit step in world.items[..12] {
      if rng.chance(0.5) { step = 0.0 }
    }

    placed = Reach.of(box, world).bounds()
    for row in 0..3 {
      var low = F64(world.items[12 + row]), high = low, size = low.abs()
      for axis in 0..3 {
        step = F64(world.items[4 * axis + row])
        if step == 0.0 { continue }
        (a, b) = (step * F64(box.min[axis]), step * F64(box.max[axis]))
        (low, high, size) = (low + min(a, b), high + max(a, b), size + a.abs() + b.abs())
      }

      // No number that bears on it is near an overflow.
      if size < 1e30 {
        expect F64(placed.min[row]) <= low <= F64(placed.min[row]) + 3e-6 * size + 1e-29
        expect F64(placed.max[row]) >= high >= F64(placed.max[row]) - 3e-6 * size - 1e-29
      }
    }
  }
}

test "a box that can't be placed reaches to infinity" {
  bad = each(F32.nan(), F32.infinity())
  expect Reach.of(cube(bad), shift(0.0, 0.0, 0.0)).bounds() == cube(F32.infinity())

  placed = Reach.of(cube(1.0), shift(bad, 0.0, 0.0)).bounds()
  expect placed.min[0] == -F32.infinity() and placed.max[0] == F32.infinity()
}

test "an empty box stays empty wherever it's put, and adds nothing to a merge" {
  empty = Reach.of(no_box, shift(each(3.0, F32.nan()), 0.0, 0.0))
  other = Reach.of(cube(1.0), shift(5.0, 6.0, 7.0))
  expect empty.bounds() == no_box
  expect empty.merged(other) == other and other.merged(empty) == other
}
