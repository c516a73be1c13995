// The arithmetic of a world box, one side at a time, and why the box is never inside out.

part of bounds

pub spec fn middle_of(low: F32, high: F32) -> F32 { high * 0.5 + low * 0.5 }

pub spec fn widened_half(low: F32, high: F32) -> F32 {
  half = high * 0.5 - low * 0.5
  half + ((middle_of(low, high).abs() + half) * rounding_margin + box_underflow_margin)
}

// One coordinate of the world box's center, once some of the object's own axes have been added in.
pub spec fn center_after(box: Bounds, world: Matrix, row: Int, axes: Int) -> F32 {
  require 0 <= row < 4, 0 <= axes <= 3

  if axes == 0 { return world.items[12 + row] }
  center_after(box, world, row, axes - 1)
    + scaled(world.items[4 * (axes - 1) + row], middle_of(box.min[axes - 1], box.max[axes - 1]))
}

pub spec fn radius_after(box: Bounds, world: Matrix, row: Int, axes: Int) -> F32 {
  require 0 <= row < 4, 0 <= axes <= 3

  if axes == 0 {
    return world.items[12 + row].abs() * rounding_margin + box_underflow_margin
  }

  radius_after(box, world, row, axes - 1) + scaled(
    world.items[4 * (axes - 1) + row].abs(),
    widened_half(box.min[axes - 1], box.max[axes - 1]),
  )
}

pub spec fn or_endless(far: F32) -> F32 {
  if far.abs() < F32.infinity() { far } else { F32.infinity() }
}

pub spec fn world_side(box: Bounds, world: Matrix, side: Int) -> F32 {
  require 0 <= side < 6

  if box.min[0] > box.max[0] or box.min[1] > box.max[1] or box.min[2] > box.max[2] {
    return -F32.infinity()
  }

  (center, radius) = (center_after(box, world, side % 3, 3), radius_after(box, world, side % 3, 3))
  or_endless(if side < 3 { radius - center } else { center + radius })
}

proof fn half_is_not_negative(low: F32, high: F32) {
  require not low > high
  claim not widened_half(low, high) < 0.0

  half = high * 0.5 - low * 0.5
  prove not half < 0.0
  prove not middle_of(low, high).abs() + half < 0.0
}

proof fn radius_is_not_negative(box: Bounds, world: Matrix, row: Int, axes: Int) {
  require 0 <= row < 4, 0 <= axes <= 3, every axis in 0..3 { not box.min[axis] > box.max[axis] }
  claim not radius_after(box, world, row, axes) < 0.0

  if axes > 0 {
    radius_is_not_negative(box, world, row, axes - 1)
    half_is_not_negative(box.min[axes - 1], box.max[axes - 1])
  }
}

proof fn sides_are_in_order(center: F32, radius: F32) {
  require not radius < 0.0
  claim -or_endless(radius - center) <= or_endless(center + radius)
}

pub proof fn world_sides_make_a_box(box: Bounds, world: Matrix) {
  claim is_box(world_sides(box, world))

  if not (box.min[0] > box.max[0] or box.min[1] > box.max[1] or box.min[2] > box.max[2]) {
    prove every row in 0..3 {
      -world_side(box, world, row) <= world_side(box, world, 3 + row)
    } by {
      radius_is_not_negative(box, world, row, 3)
      sides_are_in_order(center_after(box, world, row, 3), radius_after(box, world, row, 3))
    }
  }
}
