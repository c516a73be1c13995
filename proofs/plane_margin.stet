// Why a plane's test passes any box that has room around a point in view, in spite of rounding.

part of camera

spec fn has_plane(weights: [[F32; 8]; 8], limits: [F32; 8], side: Int, plane: [F64; 4]) -> Bool {
  require 0 <= side < 6

  identical(limits[side], limit_of(plane[3] * scale_of(plane))) and every axis in 0..3 {
    identical(weights[axis][side], weight_of(plane[axis] * scale_of(plane), true))
      and identical(weights[4 + axis][side], weight_of(plane[axis] * scale_of(plane), false))
  }
}

spec fn is_ordinary_plane(plane: [F64; 4]) -> Bool {
  (every column in 0..4 { plane[column].abs() <= 2e12 })
    and ((every axis in 0..3 { plane[axis] == 0.0 })
      or any axis in 0..3 { plane[axis].abs() >= 1e-12 })
}

spec fn is_scaled(normal: F64, scale: F64) -> Bool {
  normal.abs() <= 2e12 and 1e-14 <= scale <= 1e12 and (normal * scale).abs() <= 0.3
}

proof fn quarter_scales(normal: F64, largest: F64) {
  require 1e-12 <= largest <= 2e12, normal.abs() <= largest
  claim is_scaled(normal, 0.25 / largest)
}

proof fn plane_is_scaled(plane: [F64; 4]) {
  require is_ordinary_plane(plane)
  claim every axis in 0..3 { is_scaled(plane[axis], scale_of(plane)) }

  largest = max(plane[0].abs(), max(plane[1].abs(), plane[2].abs()))
  prove every axis in 0..3 { plane[axis].abs() <= largest }
  if largest > 0.0 {
    prove every axis in 0..3 { is_scaled(plane[axis], 0.25 / largest) } by {
      quarter_scales(plane[axis], largest)
    }
  }
}

proof fn forward_side_has_room(normal: F64, x: F64, side: F32) {
  require normal.abs() <= 0.3,
    x.abs() <= 1e25,
    side.abs() <= 1e26,
    F32(normal) >= 0.0,
    is_over(side, x, 14.0, 0.0)
  claim is_over(F32(normal).abs() * side, normal * x, 10.0, 1e-7) by {
    cases normal >= 0.0, x >= 0.0, side >= 0.0
  }
}

proof fn backward_side_has_room(normal: F64, x: F64, side: F32) {
  require normal.abs() <= 0.3,
    x.abs() <= 1e25,
    side.abs() <= 1e26,
    F32(normal) < 0.0,
    is_over(side, -x, 14.0, 0.0)
  claim is_over(F32(normal).abs() * side, normal * x, 10.0, 1e-7) by {
    cases normal >= 0.0, x >= 0.0, side >= 0.0
  }
}

proof fn scale_can_come_last(normal: F64, x: F64, scale: F64) {
  require normal.abs() <= 2e12, x.abs() <= 1e25, 1e-14 <= scale <= 1e12
  claim (normal * scale * x - normal * x * scale).abs()
      <= 1e-14 * (normal * x * scale).abs() + 1e-8 by {
    cases normal >= 0.0, x >= 0.0
  }
}

spec fn is_axis_term(term: F32, exact: F64) -> Bool {
  term.abs() <= 1e26 and exact.abs() <= 1e26 and is_over(term, exact, 9.0, 2e-7)
}

proof fn is_over_what_is_close(term: F32, exact: F64, close: F64) {
  require term.abs() <= 1e26,
    exact.abs() <= 1e25,
    close.abs() <= 1e50,
    is_over(term, exact, 10.0, 1e-7),
    (exact - close).abs() <= 1e-14 * close.abs() + 1e-8
  claim is_axis_term(term, close) by { cases exact >= 0.0, close >= 0.0 }
}

proof fn axis_has_room(normal: F64, scale: F64, x: F64, backward: F32, forward: F32) {
  spec weighed =
    weight_of(normal * scale, true) * backward + weight_of(normal * scale, false) * forward

  require is_scaled(normal, scale), has_room_on_axis(backward, forward, x)

  claim is_axis_term(weighed, normal * x * scale)

  weight = F32(normal * scale)
  term = weight.abs() * if weight < 0.0 { backward } else { forward }
  if weight < 0.0 {
    backward_side_has_room(normal * scale, x, backward)
  } else {
    forward_side_has_room(normal * scale, x, forward)
  }

  prove term.abs() <= 1e26
  zero_weight_adds_nothing(term, 0.0, if weight < 0.0 { forward } else { backward })
  prove weighed == term
  scale_can_come_last(normal, x, scale)
  is_over_what_is_close(weighed, normal * scale * x, normal * x * scale)
}

// The sum of three terms, with a rounding's worth of each one's size.
spec fn sum_with_room(a: F64, b: F64, c: F64) -> F64 {
  a + b + c + one_rounding * (a.abs() + b.abs() + c.abs())
}

proof fn total_has_room(x: F32, a: F64, y: F32, b: F64, z: F32, c: F64) {
  require is_axis_term(x, a), is_axis_term(y, b), is_axis_term(z, c)
  claim F64(x + y + z) >= sum_with_room(a, b, c) - 7e-7 by {
    cases a >= 0.0, b >= 0.0, c >= 0.0, x + y >= 0.0, x + y + z >= 0.0
  }
}

proof fn scale_spreads(a: F64, b: F64, c: F64, scale: F64) {
  require a.abs() <= 1e38, b.abs() <= 1e38, c.abs() <= 1e38, 1e-14 <= scale <= 1e12
  claim (a + b + c) * scale <= sum_with_room(a * scale, b * scale, c * scale) + 1e-8 by {
    cases a >= 0.0, b >= 0.0, c >= 0.0
  }
}

// A little less than `x`, which leaves room for rounding in 64 bits.
spec fn nearly(x: F64) -> F64 { x - 1e-12 * x.abs() - 1e-8 }

proof fn scale_keeps_the_side(sum: F64, offset: F64, scale: F64) {
  require sum.abs() <= 1e39, offset.abs() <= 2e12, 1e-14 <= scale <= 1e12, sum >= -offset
  claim sum * scale >= nearly(-(offset * scale))
}

proof fn limit_has_room(offset: F64, scaled: F64, room: F64, total: F32) {
  require offset.abs() <= 1e25, scaled.abs() <= 1e52, room.abs() <= 1e27, total.abs() <= 1e27
  require scaled >= nearly(-offset), scaled <= room + 1e-8, F64(total) >= room - 7e-7
  claim total >= limit_of(offset)

  prove F64(total) >= F64(limit_of(offset)) by { cases offset >= 0.0, room >= 0.0 }
}

proof fn plane_passes(frustum: Frustum, box: Reach, side: Int, plane: [F64; 4], point: Point) {
  require 0 <= side < 6,
    is_ordinary_plane(plane),
    has_plane(frustum.weights, frustum.limits, side, plane),
    has_room_around(box.sides(), point)
  require plane[0] * point[0] + plane[1] * point[1] + plane[2] * point[2] >= -plane[3]
  claim total(frustum, box, side) >= frustum.limits[side]

  scale = scale_of(plane)
  plane_is_scaled(plane)
  prove every axis in 0..3 {
    is_axis_term(pair(frustum, box, side, axis), plane[axis] * point[axis] * scale)
  } by {
    prove identical(box.lanes[axis], box.sides()[axis])
      and identical(box.lanes[4 + axis], box.sides()[3 + axis])
    axis_has_room(plane[axis], scale, point[axis], box.lanes[axis], box.lanes[4 + axis])
  }

  prove every axis in 0..3 { (plane[axis] * point[axis]).abs() <= 1e38 }
  sum_passes(
    pair(frustum, box, side, 0),
    pair(frustum, box, side, 1),
    pair(frustum, box, side, 2),
    plane[0] * point[0],
    plane[1] * point[1],
    plane[2] * point[2],
    plane[3],
    scale,
  )
}

proof fn sum_passes(x: F32, y: F32, z: F32, a: F64, b: F64, c: F64, offset: F64, scale: F64) {
  require a.abs() <= 1e38,
    b.abs() <= 1e38,
    c.abs() <= 1e38,
    offset.abs() <= 2e12,
    1e-14 <= scale <= 1e12
  require is_axis_term(x, a * scale),
    is_axis_term(y, b * scale),
    is_axis_term(z, c * scale),
    a + b + c >= -offset
  claim x + y + z >= limit_of(offset * scale)

  total_has_room(x, a * scale, y, b * scale, z, c * scale)
  scale_spreads(a, b, c, scale)
  scale_keeps_the_side(a + b + c, offset, scale)
  limit_has_room(
    offset * scale,
    (a + b + c) * scale,
    sum_with_room(a * scale, b * scale, c * scale),
    x + y + z,
  )
}

proof fn has_ordinary_planes(camera: Camera, side: Int) {
  require camera.is_ordinary(), 0 <= side < 6
  claim is_ordinary_plane(plane_of(camera, side))

  prove every column in 0..4 { camera.plane(side / 2, side % 2 == 1, column).abs() <= 2e12 }
  prove camera.has_ordinary_normal(side / 2, side % 2 == 1)
}

pub proof fn Camera.passes_what_it_sees(self, sides: Sides, point: Point) {
  require @is_ordinary(), @sees(point), is_box(sides), has_room_around(sides, point)
  claim Frustum.of(self).passes(sides)

  (frustum, box) = (Frustum.of(self), Reach.of_sides(sides))
  prove every side in 0..6 { total(frustum, box, side) >= frustum.limits[side] } by {
    has_ordinary_planes(self, side)
    prove @is_within(side / 2, side % 2 == 1, point)
    plane_passes(frustum, box, side, plane_of(self, side), point)
  }

  prove every side in 6..8 { not total(frustum, box, side) < frustum.limits[side] } by {
    spare_lanes_exclude_nothing(frustum, box, side)
  }
}
