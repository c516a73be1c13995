// Why a test of a branch's box can stand for a test of each box inside it, in spite of rounding,
// and why testing a block gives the plain test's answers.

part of camera

pub proof fn excludes_what_it_holds(frustum: Frustum, outer: Reach, inner: Reach) {
  require outer.holds(inner), frustum.excludes(outer)
  claim frustum.excludes(inner)

  if not inner.is_empty() {
    prove every side in 0..8 {
      is_at_most(total(frustum, inner, side), total(frustum, outer, side))
    } by {
      total_is_monotone(frustum, outer, inner, side)
    }
  }
}

// A sum that's infinite or a NaN excludes nothing, so it needn't be above anything.
spec fn is_at_most(small: F32, large: F32) -> Bool { small <= large or not large < F32.infinity() }

spec fn term(frustum: Frustum, box: Reach, side: Int, lane: Int) -> F32 {
  require 0 <= side < 8, 0 <= lane < 8

  frustum.weights[lane][side] * box.lanes[lane]
}

spec fn pair(frustum: Frustum, box: Reach, side: Int, axis: Int) -> F32 {
  require 0 <= side < 8, 0 <= axis < 3

  term(frustum, box, side, axis) + term(frustum, box, side, axis + 4)
}

spec fn leeway(frustum: Frustum, box: Reach, side: Int) -> F32 {
  require 0 <= side < 8

  frustum.blurs[side] * farthest(box.sides(), 6)
}

spec fn total(frustum: Frustum, box: Reach, side: Int) -> F32 {
  require 0 <= side < 8

  pair(frustum, box, side, 0)
    + pair(frustum, box, side, 1)
    + pair(frustum, box, side, 2)
    + leeway(frustum, box, side)
}

proof fn total_is_monotone(frustum: Frustum, outer: Reach, inner: Reach, side: Int) {
  require outer.holds(inner), not inner.is_empty(), 0 <= side < 8
  claim is_at_most(total(frustum, inner, side), total(frustum, outer, side))

  // These steps follow the test's own arithmetic, one rounding at a time.
  prove every axis in 0..3 {
    is_at_most(pair(frustum, inner, side, axis), pair(frustum, outer, side, axis))
  } by {
    // The lane that faces backward.
    product_is_monotone(frustum.weights[axis][side], inner.lanes[axis], outer.lanes[axis])

    // The lane that faces the other way.
    product_is_monotone(
      frustum.weights[axis + 4][side],
      inner.lanes[axis + 4],
      outer.lanes[axis + 4],
    )
    sum_is_monotone(
      term(frustum, inner, side, axis),
      term(frustum, outer, side, axis),
      term(frustum, inner, side, axis + 4),
      term(frustum, outer, side, axis + 4),
    )
  }

  (x, y, z) =
    (pair(frustum, inner, side, 0), pair(frustum, inner, side, 1), pair(frustum, inner, side, 2))
  (u, v, w) =
    (pair(frustum, outer, side, 0), pair(frustum, outer, side, 1), pair(frustum, outer, side, 2))

  // The first two axes.
  sum_is_monotone(x, u, y, v)

  // The third.
  sum_is_monotone(x + y, u + v, z, w)

  // The last addition, which gives the total.
  farthest_tells(inner.sides())
  farthest_tells(outer.sides())
  product_is_monotone(frustum.blurs[side], farthest(inner.sides(), 6), farthest(outer.sides(), 6))
  sum_is_monotone(x + y + z, u + v + w, leeway(frustum, inner, side), leeway(frustum, outer, side))
}

proof fn product_is_monotone(weight: F32, small: F32, large: F32) {
  require not weight < 0.0, -F32.infinity() < small <= large
  claim is_at_most(weight * small, weight * large)
}

proof fn sum_is_monotone(a: F32, above_a: F32, b: F32, above_b: F32) {
  require is_at_most(a, above_a), is_at_most(b, above_b)
  claim is_at_most(a + b, above_a + above_b)

  // Raise one side.
  prove is_at_most(a + b, above_a + b)

  // With one side raised, raise the other.
  prove is_at_most(above_a + b, above_a + above_b)
}

pub proof fn Frustum.passes_what_holds(self, outer: Sides, inner: Sides) {
  require @passes(inner), is_box(outer), holds(outer, inner)
  claim @passes(outer)

  if not @passes(outer) {
    excludes_what_it_holds(self, Reach.of_sides(outer), Reach.of_sides(inner))
  }
}

pub proof fn Frustum.passes_no_empty_box(self, sides: Sides) {
  claim if @passes(sides) { sides[0] != -F32.infinity() }
  claim if @takes_in(sides) and is_box(sides) and sides[0] != -F32.infinity() { @passes(sides) }
}

// The side, its opposite and its weight are those that the frustum's plane has on the axis.
spec fn is_axis_of(
  frustum: Frustum,
  plane: Int,
  axis: Int,
  side: Int,
  opposite: Int,
  weight: F32,
) -> Bool {
  require 0 <= plane < 6, 0 <= axis < 3

  if frustum.weights[axis][plane] > 0.0 {
    side == axis and opposite == 3 + axis and identical(weight, frustum.weights[axis][plane])
  } else {
    side == 3 + axis and opposite == axis and identical(weight, frustum.weights[4 + axis][plane])
  }
}

// What an axis adds to a plane's test, at the box's side that's farther inside the plane.
spec fn Planes.most(self, plane: Int, axis: Int, sides: Sides) -> F32 {
  require 0 <= plane < 6, 0 <= axis < 3

  @weights[plane][axis] * sides[@sides[plane][axis]]
}

// The same, at its other side.
spec fn Planes.least(self, plane: Int, axis: Int, sides: Sides) -> F32 {
  require 0 <= plane < 6, 0 <= axis < 3

  -(@weights[plane][axis] * sides[@opposites[plane][axis]])
}

spec fn Planes.is_beyond(self, plane: Int, sides: Sides) -> Bool {
  opaque

  require 0 <= plane < 6

  @most(plane, 0, sides)
      + @most(plane, 1, sides)
      + @most(plane, 2, sides)
      + @blurs[plane] * farthest(sides, 6)
    < @limits[plane]
}

spec fn Planes.is_inside(self, plane: Int, sides: Sides) -> Bool {
  opaque

  require 0 <= plane < 6

  @least(plane, 0, sides) + @least(plane, 1, sides) + @least(plane, 2, sides) >= @limits[plane]
}

spec fn is_endless(sides: Sides) -> Bool {
  any side in 0..6 { sides[side] == F32.infinity() }
}

spec fn farthest(sides: Sides, count: Int) -> F32 {
  require 1 <= count <= 6

  if count == 1 { sides[0] } else { larger(farthest(sides, count - 1), sides[count - 1]) }
}

proof fn farthest_tells(sides: Sides) {
  require is_box(sides)
  claim every side in 0..6 { sides[side] <= farthest(sides, 6) }
  claim any side in 0..6 { sides[side] == farthest(sides, 6) }
  claim sides[0] == -F32.infinity() or farthest(sides, 6) >= 0.0
  claim (farthest(sides, 6) == F32.infinity()) == is_endless(sides)
  claim (farthest(sides, 6) == -F32.infinity()) == (sides[0] == -F32.infinity())
}

// They're equal, though their zeros may have different signs, or both are NaNs.
spec fn is_alike(a: F32, b: F32) -> Bool { a == b or (a.is_nan() and b.is_nan()) }

proof fn zero_weight_adds_nothing(x: F32, zero: F32, far: F32) {
  require zero == 0.0, far.is_finite()
  claim is_alike(x + zero * far, x) and is_alike(zero * far + x, x)
}

proof fn sums_are_alike(a: F32, other_a: F32, b: F32, other_b: F32) {
  require is_alike(a, other_a), is_alike(b, other_b)
  claim is_alike(a + b, other_a + other_b)
}

proof fn Planes.agree_on_a_plane(self, box: Reach, plane: Int) {
  require 0 <= plane < 6, not box.is_empty(), not is_endless(box.sides())
  claim @is_beyond(plane, box.sides()) == (total(@frustum, box, plane) < @frustum.limits[plane])

  (frustum, sides) = (@frustum, box.sides())
  prove every axis in 0..3 {
    is_alike(pair(frustum, box, plane, axis), @most(plane, axis, sides))
  } by {
    prove identical(box.lanes[axis], sides[axis])
      and identical(box.lanes[4 + axis], sides[3 + axis])
    if frustum.weights[axis][plane] > 0.0 {
      zero_weight_adds_nothing(
        term(frustum, box, plane, axis),
        frustum.weights[4 + axis][plane],
        box.lanes[4 + axis],
      )
    } else {
      zero_weight_adds_nothing(
        term(frustum, box, plane, 4 + axis),
        frustum.weights[axis][plane],
        box.lanes[axis],
      )
    }
  }

  (x, y, z) =
    (pair(frustum, box, plane, 0), pair(frustum, box, plane, 1), pair(frustum, box, plane, 2))
  (u, v, w) = (@most(plane, 0, sides), @most(plane, 1, sides), @most(plane, 2, sides))
  sums_are_alike(x, u, y, v)
  sums_are_alike(x + y, u + v, z, w)
  sums_are_alike(x + y + z, u + v + w, leeway(frustum, box, plane), leeway(frustum, box, plane))
}

proof fn endless_is_beyond_no_plane(frustum: Frustum, box: Reach, plane: Int) {
  require 0 <= plane < 8, is_endless(box.sides())
  claim not total(frustum, box, plane) < F32.infinity()

  prove every lane in 0..8 {
    if box.lanes[lane] == F32.infinity() { not term(frustum, box, plane, lane) < F32.infinity() }
  }

  prove every axis in 0..3 {
    if box.lanes[axis] == F32.infinity() or box.lanes[4 + axis] == F32.infinity() {
      not pair(frustum, box, plane, axis) < F32.infinity()
    }
  }

  prove any axis in 0..3 { not pair(frustum, box, plane, axis) < F32.infinity() }
}

proof fn spare_lanes_exclude_nothing(frustum: Frustum, box: Reach, plane: Int) {
  require 6 <= plane < 8
  claim not total(frustum, box, plane) < frustum.limits[plane]

  prove every lane in 0..8 { not term(frustum, box, plane, lane) < 0.0 }
  prove every axis in 0..3 { not pair(frustum, box, plane, axis) < 0.0 }
  prove not leeway(frustum, box, plane) < 0.0
}

proof fn Planes.agree_with_the_frustum(self, sides: Sides) {
  require is_box(sides)
  claim @frustum.passes(sides)
    == (is_endless(sides)
      or (sides[0] != -F32.infinity() and every plane in 0..6 { not @is_beyond(plane, sides) }))

  box = Reach.of_sides(sides)
  if is_endless(sides) {
    prove every plane in 0..8 { not total(@frustum, box, plane) < @frustum.limits[plane] } by {
      endless_is_beyond_no_plane(@frustum, box, plane)
    }
  } else {
    if not box.is_empty() {
      prove every plane in 0..6 {
        @is_beyond(plane, sides) == (total(@frustum, box, plane) < @frustum.limits[plane])
      } by {
        @agree_on_a_plane(box, plane)
      }

      prove every plane in 6..8 { not total(@frustum, box, plane) < @frustum.limits[plane] } by {
        spare_lanes_exclude_nothing(@frustum, box, plane)
      }
    }
  }
}

proof fn product_is_no_less(weight: F32, opposite: F32, far: F32) {
  require not weight < 0.0, -opposite <= far
  claim not weight * far < -(weight * opposite)
}

proof fn sum_is_no_less(a: F32, above_a: F32, b: F32, above_b: F32) {
  require not above_a < a, not above_b < b
  claim not above_a + above_b < a + b

  prove not above_a + b < a + b
}

proof fn leeway_only_adds(sum: F32, limit: F32, blur: F32, far: F32) {
  require not sum < limit, not blur < 0.0, far >= 0.0
  claim not sum + blur * far < limit
}

proof fn Planes.inside_is_not_beyond(self, plane: Int, outer: Sides, inner: Sides) {
  require 0 <= plane < 6,
    @is_inside(plane, outer),
    holds(outer, inner),
    is_box(inner),
    inner[0] != -F32.infinity()
  claim not @is_beyond(plane, inner)

  prove every axis in 0..3 { not @most(plane, axis, inner) < @least(plane, axis, outer) } by {
    product_is_no_less(
      @weights[plane][axis],
      outer[@opposites[plane][axis]],
      inner[@sides[plane][axis]],
    )
  }

  (x, y, z) = (@least(plane, 0, outer), @least(plane, 1, outer), @least(plane, 2, outer))
  (u, v, w) = (@most(plane, 0, inner), @most(plane, 1, inner), @most(plane, 2, inner))
  sum_is_no_less(x + y, u + v, z, w)
  leeway_only_adds(u + v + w, @limits[plane], @blurs[plane], farthest(inner, 6))
}

proof fn Planes.take_in_what_is_inside(self, outer: Sides) {
  require every plane in 0..6 { @is_inside(plane, outer) }
  claim @frustum.takes_in(outer)

  prove every inner: Sides {
    if is_box(inner) and inner[0] != -F32.infinity() and holds(outer, inner) {
      @frustum.passes(inner)
    }
  } by {
    @agree_with_the_frustum(inner)
    prove every plane in 0..6 { not @is_beyond(plane, inner) } by {
      @inside_is_not_beyond(plane, outer, inner)
    }
  }
}
