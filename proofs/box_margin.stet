// Why a world box holds each point of its object's box, with room to spare for a plane's test.
//
// A center and a radius stand for a range, whose ends are drawn in by some roundings' worth of
// their size. The point stays in that range, and each step of the arithmetic uses up some of them.

part of bounds

// The most that one rounding in 32 bits can change a number by, as a share of its size.
pub const one_rounding = 1.0 / 16_777_216.0

// `x` is over `exact` by that many roundings, less a little for underflow.
pub spec fn is_over(x: F32, exact: F64, roundings: F64, less: F64) -> Bool {
  F64(x) >= exact + roundings * one_rounding * exact.abs() - less
}

pub spec fn has_room_around(sides: Sides, point: Point) -> Bool {
  every axis in 0..3 { has_room_on_axis(sides[axis], sides[3 + axis], point[axis]) }
}

pub spec fn has_room_on_axis(backward: F32, forward: F32, x: F64) -> Bool {
  x.abs() <= 1e25
    and backward.abs() <= 1e26
    and forward.abs() <= 1e26
    and is_over(backward, -x, 14.0, 0.0)
    and is_over(forward, x, 14.0, 0.0)
}

spec fn top(center: F32, radius: F32, roundings: F64) -> F64 {
  F64(center) + F64(radius) - roundings * one_rounding * (F64(center).abs() + F64(radius))
}

spec fn bottom(center: F32, radius: F32, roundings: F64) -> F64 {
  F64(center) - F64(radius) + roundings * one_rounding * (F64(center).abs() + F64(radius))
}

// `x` is in the range, and at least `gap` from its ends.
spec fn fits(x: F64, center: F32, radius: F32, roundings: F64, gap: F64) -> Bool {
  bottom(center, radius, roundings) + gap <= x <= top(center, radius, roundings) - gap
}

spec fn are_within(x: F64, center: F32, radius: F32, most: F32) -> Bool {
  x.abs() <= F64(most) and center.abs() <= most and 0.0 <= radius <= most
}

proof fn widening_has_room(x: F64, middle: F32, half: F32) {
  spec widened = half + ((middle.abs() + half) * rounding_margin + box_underflow_margin)

  require are_within(x, middle, half, 1.1e12)
  require (x - F64(middle)).abs()
    <= F64(half) + 4.0 * one_rounding * (F64(middle).abs() + F64(half)) + 1e-40

  claim are_within(x, middle, widened, 1.2e12)
  claim bottom(middle, widened, 25.0) <= x <= top(middle, widened, 25.0) by {
    cases middle >= 0.0, x >= F64(middle), x >= 0.0
  }
}

proof fn own_axis_has_room(low: F32, high: F32, x: F64) {
  spec middle = middle_of(low, high)
  spec widened = widened_half(low, high)

  require low.abs() <= largest_ordinary, high.abs() <= largest_ordinary, F64(low) <= x <= F64(high)

  claim are_within(x, middle, widened, 1.2e12)
    and bottom(middle, widened, 25.0) <= x <= top(middle, widened, 25.0)

  half = high * 0.5 - low * 0.5
  prove are_within(x, middle, half, 1.1e12)
  prove (x - F64(middle)).abs()
      <= F64(half) + 4.0 * one_rounding * (F64(middle).abs() + F64(half)) + 1e-40 by {
    cases low >= 0.0, high >= 0.0, middle >= 0.0
  }

  widening_has_room(x, middle, half)
}

proof fn stretching_has_room(center: F32, radius: F32, step: F32) {
  require are_within(0.0, center, radius, 1.2e12), 0.0 <= step <= largest_ordinary
  claim F64(step) * top(center, radius, 25.0)
    <= top(step * center, step.abs() * radius, 22.0) + 1e-40

  claim F64(step) * bottom(center, radius, 25.0)
    >= bottom(step * center, step.abs() * radius, 22.0) - 1e-40
}

proof fn mirroring_has_room(center: F32, radius: F32, step: F32) {
  require are_within(0.0, center, radius, 1.2e12), -largest_ordinary <= step <= 0.0
  claim F64(step) * bottom(center, radius, 25.0)
    <= top(step * center, step.abs() * radius, 22.0) + 1e-40

  claim F64(step) * top(center, radius, 25.0)
    >= bottom(step * center, step.abs() * radius, 22.0) - 1e-40
}

proof fn product_keeps_order(factor: F64, low: F64, high: F64) {
  require factor.abs() <= 1e13, -1e13 <= low <= high <= 1e13
  claim if factor >= 0.0 { factor * low <= factor * high } else { factor * low >= factor * high }
}

// What one of the object's own axes adds to a coordinate.
spec fn is_term(x: F64, center: F32, radius: F32) -> Bool {
  are_within(x, center, radius, 1.3e24)
    and bottom(center, radius, 22.0) - 1e-40 <= x <= top(center, radius, 22.0) + 1e-40
}

proof fn term_has_room(low: F32, high: F32, x: F64, step: F32) {
  require low.abs() <= largest_ordinary,
    high.abs() <= largest_ordinary,
    F64(low) <= x <= F64(high),
    step.abs() <= largest_ordinary
  claim is_term(
    F64(step) * x,
    scaled(step, middle_of(low, high)),
    scaled(step.abs(), widened_half(low, high)),
  )

  own_axis_has_room(low, high, x)
  scaling_has_room(x, middle_of(low, high), widened_half(low, high), step)
}

proof fn scaling_has_room(x: F64, center: F32, radius: F32, step: F32) {
  require are_within(x, center, radius, 1.2e12), step.abs() <= largest_ordinary
  require bottom(center, radius, 25.0) <= x <= top(center, radius, 25.0)
  claim is_term(F64(step) * x, step * center, step.abs() * radius)

  product_keeps_order(F64(step), bottom(center, radius, 25.0), x)
  product_keeps_order(F64(step), x, top(center, radius, 25.0))
  if step >= 0.0 {
    stretching_has_room(center, radius, step)
  } else {
    mirroring_has_room(center, radius, step)
  }
}

proof fn translation_has_room(shift: F32) {
  spec radius = shift.abs() * rounding_margin + box_underflow_margin

  require shift.abs() <= largest_ordinary

  claim are_within(F64(shift), shift, radius, 1.3e24)
  claim fits(F64(shift), shift, radius, 22.0, 1e-31)
}

proof fn sum_keeps_order(a: F64, above_a: F64, b: F64, above_b: F64) {
  require -1e30 <= a <= above_a <= 1e30, -1e30 <= b <= above_b <= 1e30
  claim a + b <= above_a + above_b
}

// What's left of the room once some of the axes have been added in, and how large the sums can be.
table Stage  | roundings: F64 | gap: F64 | most: F32 {
  no_axes    | 22.0           | 1e-31    | 1.3e24
  one_axis   | 20.0           | 1e-32    | 2.7e24
  two_axes   | 18.0           | 1e-33    | 4.1e24
  three_axes | 16.0           | 1e-34    | 5.5e24
}

// The two ranges, added up, are inside the range that the rounded sums give.
spec fn adds_up(from: Stage, to: Stage, center: F32, radius: F32, step: F32, spread: F32) -> Bool {
  high = (top(center, radius, from.roundings) - from.gap) + (top(step, spread, 22.0) + 1e-40)
  low = (bottom(center, radius, from.roundings) + from.gap) + (bottom(step, spread, 22.0) - 1e-40)
  high <= top(center + step, radius + spread, to.roundings) - to.gap
    and low >= bottom(center + step, radius + spread, to.roundings) + to.gap
}

proof fn ranges_add_up(center: F32, radius: F32, step: F32, spread: F32) {
  require are_within(0.0, center, radius, 6e24), are_within(0.0, step, spread, 6e24)
  claim adds_up(:no_axes, :one_axis, center, radius, step, spread) by {
    cases center >= 0.0, step >= 0.0, center + step >= 0.0
  }

  claim adds_up(:one_axis, :two_axes, center, radius, step, spread) by {
    cases center >= 0.0, step >= 0.0, center + step >= 0.0
  }

  claim adds_up(:two_axes, :three_axes, center, radius, step, spread) by {
    cases center >= 0.0, step >= 0.0, center + step >= 0.0
  }
}

proof fn sum_is_within(
  from: Stage,
  to: Stage,
  x: F64,
  center: F32,
  radius: F32,
  y: F64,
  step: F32,
  spread: F32,
) {
  require Int(to) == Int(from) + 1,
    are_within(x, center, radius, from.most),
    are_within(y, step, spread, 1.3e24)
  claim are_within(x + y, center + step, radius + spread, to.most)
}

proof fn sum_has_room(
  from: Stage,
  to: Stage,
  x: F64,
  center: F32,
  radius: F32,
  y: F64,
  step: F32,
  spread: F32,
) {
  require Int(to) == Int(from) + 1, is_term(y, step, spread)
  require are_within(x, center, radius, from.most),
    fits(x, center, radius, from.roundings, from.gap)
  claim are_within(x + y, center + step, radius + spread, to.most)
  claim fits(x + y, center + step, radius + spread, to.roundings, to.gap)

  (high, more) = (top(center, radius, from.roundings) - from.gap, top(step, spread, 22.0) + 1e-40)
  (low, less) =
    (bottom(center, radius, from.roundings) + from.gap, bottom(step, spread, 22.0) - 1e-40)
  sum_is_within(from, to, x, center, radius, y, step, spread)
  ranges_add_up(center, radius, step, spread)
  prove adds_up(from, to, center, radius, step, spread) by { cases from, to }
  prove high.abs() <= 1e30 and low.abs() <= 1e30 by { cases from }
  sum_keeps_order(x, high, y, more)
  sum_keeps_order(low, x, less, y)
}

proof fn sides_have_room(x: F64, center: F32, radius: F32) {
  require are_within(x, center, radius, 5.5e24), fits(x, center, radius, 16.0, 1e-34)
  claim has_room_on_axis(radius - center, center + radius, x)
}

proof fn row_has_room(box: Bounds, world: Matrix, point: Point, row: Int) {
  require box.is_ordinary(), world.is_ordinary(), box.has(point), 0 <= row < 3
  claim has_room_on_axis(
    world_side(box, world, row),
    world_side(box, world, 3 + row),
    world.moves(point, row),
  )

  (t, a, b, c) =
    (world.items[12 + row], world.items[row], world.items[4 + row], world.items[8 + row])
  translation_has_room(t)
  term_has_room(box.min[0], box.max[0], point[0], a)
  term_has_room(box.min[1], box.max[1], point[1], b)
  term_has_room(box.min[2], box.max[2], point[2], c)

  (x, y, z) = (F64(a) * point[0], F64(b) * point[1], F64(c) * point[2])
  sum_has_room(
    :no_axes,
    :one_axis,
    F64(t),
    center_after(box, world, row, 0),
    radius_after(box, world, row, 0),
    x,
    scaled(a, middle_of(box.min[0], box.max[0])),
    scaled(a.abs(), widened_half(box.min[0], box.max[0])),
  )
  sum_has_room(
    :one_axis,
    :two_axes,
    F64(t) + x,
    center_after(box, world, row, 1),
    radius_after(box, world, row, 1),
    y,
    scaled(b, middle_of(box.min[1], box.max[1])),
    scaled(b.abs(), widened_half(box.min[1], box.max[1])),
  )
  sum_has_room(
    :two_axes,
    :three_axes,
    F64(t) + x + y,
    center_after(box, world, row, 2),
    radius_after(box, world, row, 2),
    z,
    scaled(c, middle_of(box.min[2], box.max[2])),
    scaled(c.abs(), widened_half(box.min[2], box.max[2])),
  )
  sides_have_room(
    F64(t) + x + y + z,
    center_after(box, world, row, 3),
    radius_after(box, world, row, 3),
  )
  prove every axis in 0..3 { box.min[axis] <= box.max[axis] }
}

pub proof fn world_box_has_room(box: Bounds, world: Matrix, point: Point) {
  require box.is_ordinary(), world.is_ordinary(), box.has(point)
  claim has_room_around(world_sides(box, world), world.times(point))

  // Each coordinate has room by itself.
  prove every row in 0..3 {
    has_room_on_axis(
      world_side(box, world, row),
      world_side(box, world, 3 + row),
      world.moves(point, row),
    )
  } by {
    row_has_room(box, world, point, row)
  }
}
