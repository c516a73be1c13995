// Why a plane's test passes any box that has room around a point in view, in spite of rounding.

part of camera

spec fn is_plane_of(plane: Plane, camera: Camera, row: Int, is_upper: Bool) -> Bool {
  require 0 <= row < 3

  turned =
    camera.bulk(row, is_upper, 0) + camera.bulk(row, is_upper, 1) + camera.bulk(row, is_upper, 2)
  identical(plane.blur, clip_margin * turned)
    and identical(
      plane.offset,
      camera.plane(row, is_upper, 3) + clip_margin * camera.bulk(row, is_upper, 3),
    )
    and every axis in 0..3 {
      identical(plane.normal[axis], camera.plane(row, is_upper, axis))
    }
}

spec fn has_plane(
  weights: [[F32; 8]; 8],
  blurs: [F32; 8],
  limits: [F32; 8],
  side: Int,
  plane: Plane,
) -> Bool {
  require 0 <= side < 6

  identical(blurs[side], F32(plane.blur * scale_of(plane)).abs())
    and identical(limits[side], limit_of(plane.offset * scale_of(plane)))
    and every axis in 0..3 {
      identical(weights[axis][side], weight_of(plane.normal[axis] * scale_of(plane), true))
        and identical(
          weights[4 + axis][side],
          weight_of(plane.normal[axis] * scale_of(plane), false),
        )
    }
}

spec fn is_ordinary_plane(plane: Plane) -> Bool {
  plane.offset.abs() <= 3e12
    and 0.0 <= plane.blur <= 2e6
    and (every axis in 0..3 { plane.normal[axis].abs() <= 2e12 })
    and ((every axis in 0..3 { plane.normal[axis] == 0.0 })
      or any axis in 0..3 { plane.normal[axis].abs() >= 1e-12 })
}

spec fn is_scaled(normal: F64, scale: F64) -> Bool {
  normal.abs() <= 2e12 and 1e-14 <= scale <= 1e12 and (normal * scale).abs() <= 0.3
}

proof fn quarter_scales(normal: F64, largest: F64) {
  require 1e-12 <= largest <= 2e12, normal.abs() <= largest
  claim is_scaled(normal, 0.25 / largest)
}

proof fn plane_is_scaled(plane: Plane) {
  require is_ordinary_plane(plane)
  claim every axis in 0..3 { is_scaled(plane.normal[axis], scale_of(plane)) }

  largest = max(plane.normal[0].abs(), max(plane.normal[1].abs(), plane.normal[2].abs()))
  prove every axis in 0..3 { plane.normal[axis].abs() <= largest }
  if largest > 0.0 {
    prove every axis in 0..3 { is_scaled(plane.normal[axis], 0.25 / largest) } by {
      quarter_scales(plane.normal[axis], largest)
    }
  }
}

proof fn forward_side_has_room(normal: F64, x: F64, side: F32) {
  require normal.abs() <= 0.3,
    x.abs() <= 1e25,
    side.abs() <= 1e26,
    F32(normal) >= 0.0,
    is_over(side, x, 14.0, 0.0)
  claim is_over(F32(normal).abs() * side, normal * x, 10.0, 1e-7) by {
    cases normal >= 0.0, x >= 0.0, side >= 0.0
  }
}

proof fn backward_side_has_room(normal: F64, x: F64, side: F32) {
  require normal.abs() <= 0.3,
    x.abs() <= 1e25,
    side.abs() <= 1e26,
    F32(normal) < 0.0,
    is_over(side, -x, 14.0, 0.0)
  claim is_over(F32(normal).abs() * side, normal * x, 10.0, 1e-7) by {
    cases normal >= 0.0, x >= 0.0, side >= 0.0
  }
}

proof fn scale_can_come_last(normal: F64, x: F64, scale: F64) {
  require normal.abs() <= 2e12, x.abs() <= 1e25, 1e-14 <= scale <= 1e12
  claim (normal * scale * x - normal * x * scale).abs()
      <= 1e-14 * (normal * x * scale).abs() + 1e-8 by {
    cases normal >= 0.0, x >= 0.0
  }
}

spec fn is_axis_term(term: F32, exact: F64) -> Bool {
  term.abs() <= 1e26 and exact.abs() <= 1e26 and is_over(term, exact, 9.0, 2e-7)
}

proof fn is_over_what_is_close(term: F32, exact: F64, close: F64) {
  require term.abs() <= 1e26,
    exact.abs() <= 1e25,
    close.abs() <= 1e50,
    is_over(term, exact, 10.0, 1e-7),
    (exact - close).abs() <= 1e-14 * close.abs() + 1e-8
  claim is_axis_term(term, close) by { cases exact >= 0.0, close >= 0.0 }
}

proof fn axis_has_room(normal: F64, scale: F64, x: F64, backward: F32, forward: F32) {
  spec weighed =
    weight_of(normal * scale, true) * backward + weight_of(normal * scale, false) * forward

  require is_scaled(normal, scale), has_room_on_axis(backward, forward, x)

  claim is_axis_term(weighed, normal * x * scale)

  weight = F32(normal * scale)
  term = weight.abs() * if weight < 0.0 { backward } else { forward }
  if weight < 0.0 {
    backward_side_has_room(normal * scale, x, backward)
  } else {
    forward_side_has_room(normal * scale, x, forward)
  }

  prove term.abs() <= 1e26
  zero_weight_adds_nothing(term, 0.0, if weight < 0.0 { forward } else { backward })
  prove weighed == term
  scale_can_come_last(normal, x, scale)
  is_over_what_is_close(weighed, normal * scale * x, normal * x * scale)
}

proof fn farthest_has_room(sides: Sides, point: Point) {
  require is_box(sides), has_room_around(sides, point)
  claim 0.0 <= largest_coordinate(point) <= 1e25 and 0.0 <= farthest(sides, 6) <= 1e26
  claim is_over(farthest(sides, 6), largest_coordinate(point), 13.0, 0.0)

  farthest_tells(sides)
  prove every axis in 0..3 { is_over(farthest(sides, 6), point[axis].abs(), 13.0, 0.0) } by {
    more_is_over(sides[axis], farthest(sides, 6), -point[axis])
    more_is_over(sides[3 + axis], farthest(sides, 6), point[axis])
    both_ways_have_room(farthest(sides, 6), point[axis])
  }
}

proof fn both_ways_have_room(most: F32, x: F64) {
  require 0.0 <= most <= 1e26,
    x.abs() <= 1e25,
    is_over(most, x, 14.0, 0.0),
    is_over(most, -x, 14.0, 0.0)
  claim is_over(most, x.abs(), 13.0, 0.0) by { cases x >= 0.0 }
}

proof fn more_is_over(side: F32, most: F32, x: F64) {
  require is_over(side, x, 14.0, 0.0), side.abs() <= 1e26, most.abs() <= 1e26, side <= most
  claim is_over(most, x, 14.0, 0.0)

  prove F64(side) <= F64(most)
}

// It may overflow, but long before that it outweighs the rest of the test.
spec fn is_blur_term(term: F32, exact: F64) -> Bool {
  term >= 1e27 or (0.0 <= term < 1e27 and 0.0 <= exact <= 2e27 and is_over(term, exact, 9.0, 1e-7))
}

proof fn blur_has_room(blur: F64, scale: F64, x: F64, most: F32) {
  require 0.0 <= blur <= 2e6,
    1e-14 <= scale <= 1e12,
    0.0 <= x <= 1e25,
    0.0 <= most <= 1e26,
    is_over(most, x, 13.0, 0.0)
  claim is_blur_term(F32(blur * scale).abs() * most, blur * x * scale)
}

// The sum of four terms, with a rounding's worth of each one's size.
spec fn sum_with_room(a: F64, b: F64, c: F64, d: F64) -> F64 {
  a + b + c + d + one_rounding * (a.abs() + b.abs() + c.abs() + d.abs())
}

spec fn is_axes_total(sum: F32, a: F64, b: F64, c: F64) -> Bool {
  sum.abs() <= 4e26
    and F64(sum) >= a + b + c + 4.0 * one_rounding * (a.abs() + b.abs() + c.abs()) - 6.5e-7
}

proof fn axes_have_room(x: F32, a: F64, y: F32, b: F64, z: F32, c: F64) {
  require is_axis_term(x, a), is_axis_term(y, b), is_axis_term(z, c)
  claim is_axes_total(x + y + z, a, b, c) by {
    cases a >= 0.0, b >= 0.0, c >= 0.0, x + y >= 0.0, x + y + z >= 0.0
  }
}

proof fn total_has_room(sum: F32, a: F64, b: F64, c: F64, extra: F32, d: F64) {
  require a.abs() <= 1e26, b.abs() <= 1e26, c.abs() <= 1e26, is_axes_total(sum, a, b, c)
  require 0.0 <= extra <= 1e27, 0.0 <= d <= 2e27, is_over(extra, d, 9.0, 1e-7)
  claim F64(sum + extra) >= sum_with_room(a, b, c, d) - 8e-7 by {
    cases a >= 0.0, b >= 0.0, c >= 0.0, sum + extra >= 0.0
  }
}

proof fn scale_spreads(a: F64, b: F64, c: F64, d: F64, scale: F64) {
  require a.abs() <= 1e38,
    b.abs() <= 1e38,
    c.abs() <= 1e38,
    0.0 <= d <= 1e38,
    1e-14 <= scale <= 1e12
  claim (a + b + c + d) * scale
      <= sum_with_room(a * scale, b * scale, c * scale, d * scale) + 1e-8 by {
    cases a >= 0.0, b >= 0.0, c >= 0.0
  }
}

// A little less than `x`, which leaves room for rounding in 64 bits.
spec fn nearly(x: F64) -> F64 { x - 1e-12 * x.abs() - 1e-8 }

proof fn scale_keeps_the_side(sum: F64, offset: F64, scale: F64) {
  require sum.abs() <= 1e39, offset.abs() <= 3e12, 1e-14 <= scale <= 1e12, sum >= -offset
  claim sum * scale >= nearly(-(offset * scale))
}

proof fn limit_has_room(offset: F64, scaled: F64, room: F64, total: F32) {
  require offset.abs() <= 1e25, scaled.abs() <= 1e52, room.abs() <= 1e28, total.abs() <= 1e28
  require scaled >= nearly(-offset), scaled <= room + 1e-8, F64(total) >= room - 8e-7
  claim total >= limit_of(offset)

  prove F64(total) >= F64(limit_of(offset)) by { cases offset >= 0.0, room >= 0.0 }
}

proof fn plane_passes(frustum: Frustum, box: Reach, side: Int, plane: Plane, point: Point) {
  require 0 <= side < 6,
    is_ordinary_plane(plane),
    has_plane(frustum.weights, frustum.blurs, frustum.limits, side, plane),
    has_room_around(box.sides(), point)
  require plane.normal[0] * point[0]
      + plane.normal[1] * point[1]
      + plane.normal[2] * point[2]
      + plane.blur * largest_coordinate(point)
    >= -plane.offset
  claim total(frustum, box, side) >= frustum.limits[side]

  scale = scale_of(plane)
  plane_is_scaled(plane)
  prove every axis in 0..3 {
    is_axis_term(pair(frustum, box, side, axis), plane.normal[axis] * point[axis] * scale)
  } by {
    prove identical(box.lanes[axis], box.sides()[axis])
      and identical(box.lanes[4 + axis], box.sides()[3 + axis])
    axis_has_room(plane.normal[axis], scale, point[axis], box.lanes[axis], box.lanes[4 + axis])
  }

  prove every axis in 0..3 { (plane.normal[axis] * point[axis]).abs() <= 1e38 }
  farthest_has_room(box.sides(), point)
  blur_has_room(plane.blur, scale, largest_coordinate(point), farthest(box.sides(), 6))
  sum_passes(
    pair(frustum, box, side, 0),
    pair(frustum, box, side, 1),
    pair(frustum, box, side, 2),
    leeway(frustum, box, side),
    plane.normal[0] * point[0],
    plane.normal[1] * point[1],
    plane.normal[2] * point[2],
    plane.blur * largest_coordinate(point),
    plane.offset,
    scale,
  )
}

proof fn sum_passes(
  x: F32,
  y: F32,
  z: F32,
  extra: F32,
  a: F64,
  b: F64,
  c: F64,
  d: F64,
  offset: F64,
  scale: F64,
) {
  require a.abs() <= 1e38,
    b.abs() <= 1e38,
    c.abs() <= 1e38,
    0.0 <= d <= 1e38,
    offset.abs() <= 3e12,
    1e-14 <= scale <= 1e12
  require is_axis_term(x, a * scale),
    is_axis_term(y, b * scale),
    is_axis_term(z, c * scale),
    is_blur_term(extra, d * scale),
    a + b + c + d >= -offset
  claim x + y + z + extra >= limit_of(offset * scale)

  axes_have_room(x, a * scale, y, b * scale, z, c * scale)
  if extra >= 1e27 {
    prove x + y + z + extra >= 1e26
    prove limit_of(offset * scale) <= 1e26
  } else {
    total_has_room(x + y + z, a * scale, b * scale, c * scale, extra, d * scale)
    scale_spreads(a, b, c, d, scale)
    scale_keeps_the_side(a + b + c + d, offset, scale)
    limit_has_room(
      offset * scale,
      (a + b + c + d) * scale,
      sum_with_room(a * scale, b * scale, c * scale, d * scale),
      x + y + z + extra,
    )
  }
}

proof fn has_ordinary_planes(camera: Camera, side: Int) {
  require camera.is_ordinary(), 0 <= side < 6
  claim is_ordinary_plane(plane_of(camera, side))

  prove every column in 0..4 { camera.plane(side / 2, side % 2 == 1, column).abs() <= 2e12 }
  prove every column in 0..4 { 0.0 <= camera.bulk(side / 2, side % 2 == 1, column) <= 2e12 }
  prove camera.has_ordinary_normal(side / 2, side % 2 == 1)
}

pub proof fn Camera.passes_what_it_sees(self, sides: Sides, point: Point) {
  require @is_ordinary(), @sees(point), is_box(sides), has_room_around(sides, point)
  claim Frustum.of(self).passes(sides)

  (frustum, box) = (Frustum.of(self), Reach.of_sides(sides))
  prove every side in 0..6 { total(frustum, box, side) >= frustum.limits[side] } by {
    has_ordinary_planes(self, side)
    prove @is_within(side / 2, side % 2 == 1, point)
    plane_passes(frustum, box, side, plane_of(self, side), point)
  }

  prove every side in 6..8 { not total(frustum, box, side) < frustum.limits[side] } by {
    spare_lanes_exclude_nothing(frustum, box, side)
  }
}
