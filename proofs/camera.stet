// Why a test of a branch's box can stand for a test of each box inside it, in spite of rounding.

part of camera

pub proof fn excludes_what_it_holds(frustum: Frustum, outer: Reach, inner: Reach) {
  require outer.holds(inner), frustum.excludes(outer)
  claim frustum.excludes(inner)

  if not inner.is_empty() {
    prove every side in 0..8 {
      is_at_most(total(frustum, inner, side), total(frustum, outer, side))
    } by {
      total_is_monotone(frustum, outer, inner, side)
    }
  }
}

// A sum that's infinite or a NaN excludes nothing, so it needn't be above anything.
spec fn is_at_most(small: F32, large: F32) -> Bool { small <= large or not large < F32.infinity() }

spec fn term(frustum: Frustum, box: Reach, side: Int, lane: Int) -> F32 {
  require 0 <= side < 8, 0 <= lane < 8

  frustum.weights[lane][side] * box.lanes[lane]
}

spec fn pair(frustum: Frustum, box: Reach, side: Int, axis: Int) -> F32 {
  require 0 <= side < 8, 0 <= axis < 3

  term(frustum, box, side, axis) + term(frustum, box, side, axis + 4)
}

spec fn total(frustum: Frustum, box: Reach, side: Int) -> F32 {
  require 0 <= side < 8

  pair(frustum, box, side, 0) + pair(frustum, box, side, 1) + pair(frustum, box, side, 2)
}

proof fn total_is_monotone(frustum: Frustum, outer: Reach, inner: Reach, side: Int) {
  require outer.holds(inner), not inner.is_empty(), 0 <= side < 8
  claim is_at_most(total(frustum, inner, side), total(frustum, outer, side))

  // These steps follow the test's own arithmetic, one rounding at a time.
  prove every axis in 0..3 {
    is_at_most(pair(frustum, inner, side, axis), pair(frustum, outer, side, axis))
  } by {
    product_is_monotone(frustum.weights[axis][side], inner.lanes[axis], outer.lanes[axis])

    // The lane that faces the other way.
    product_is_monotone(
      frustum.weights[axis + 4][side],
      inner.lanes[axis + 4],
      outer.lanes[axis + 4],
    )
    sum_is_monotone(
      term(frustum, inner, side, axis),
      term(frustum, outer, side, axis),
      term(frustum, inner, side, axis + 4),
      term(frustum, outer, side, axis + 4),
    )
  }

  (x, y, z) =
    (pair(frustum, inner, side, 0), pair(frustum, inner, side, 1), pair(frustum, inner, side, 2))
  (u, v, w) =
    (pair(frustum, outer, side, 0), pair(frustum, outer, side, 1), pair(frustum, outer, side, 2))

  // The first two axes.
  sum_is_monotone(x, u, y, v)

  // The last addition, which gives the total.
  sum_is_monotone(x + y, u + v, z, w)
}

proof fn product_is_monotone(weight: F32, small: F32, large: F32) {
  require not weight < 0.0, -F32.infinity() < small <= large
  claim is_at_most(weight * small, weight * large)
}

proof fn sum_is_monotone(a: F32, above_a: F32, b: F32, above_b: F32) {
  require is_at_most(a, above_a), is_at_most(b, above_b)
  claim is_at_most(a + b, above_a + above_b)

  // Raise one side.
  prove is_at_most(a + b, above_a + b)

  // With one side raised, raise the other.
  prove is_at_most(above_a + b, above_a + above_b)
}
