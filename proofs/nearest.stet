// Why a box's distance is that of its nearest point, in spite of rounding.

part of camera

spec fn is_in(sides: Sides, point: [F32; 3]) -> Bool {
  every axis in 0..3 { -sides[axis] <= point[axis] <= sides[3 + axis] }
}

// The distance between two points.
spec fn between(a: [F32; 3], b: [F32; 3]) -> F32 { length_of(differences(a, b)) }

spec fn differences(a: [F32; 3], b: [F32; 3]) -> [F32; 3] {
  [apart(a[0], b[0]), apart(a[1], b[1]), apart(a[2], b[2])]
}

spec fn apart(a: F32, b: F32) -> F32 {
  if a < b { b - a } else { a - b }
}

spec fn length_of(way: [F32; 3]) -> F32 {
  F32((squared(way[0]) + squared(way[1]) + squared(way[2])).sqrt())
}

spec fn squared(x: F32) -> F64 { F64(x) * F64(x) }

pub proof fn no_point_is_nearer(eye: [F32; 3], sides: Sides, point: [F32; 3]) {
  require is_in(sides, point), every x in eye { x.is_finite() }
  claim distance_to(eye, sides) <= between(eye, point)

  prove every axis in 0..3 {
    0.0 <= gaps_to(eye, sides)[axis] <= differences(eye, point)[axis]
  } by {
    gap_is_least(eye[axis], sides[axis], sides[3 + axis], point[axis])
  }

  length_keeps_order(gaps_to(eye, sides), differences(eye, point))
  distance_is_a_length(eye, sides)
}

pub proof fn some_point_is_as_near(eye: [F32; 3], sides: Sides) {
  require is_box(sides), sides[0] != -F32.infinity(), every x in eye { x.is_finite() }
  claim any point: [F32; 3] {
    is_in(sides, point) and between(eye, point) <= distance_to(eye, sides)
  }

  nearest = [
    clamped(eye[0], sides[0], sides[3]),
    clamped(eye[1], sides[1], sides[4]),
    clamped(eye[2], sides[2], sides[5]),
  ]
  prove every axis in 0..3 {
    0.0 <= differences(eye, nearest)[axis] <= gaps_to(eye, sides)[axis]
  } by {
    gap_is_reached(eye[axis], sides[axis], sides[3 + axis])
  }

  length_keeps_order(differences(eye, nearest), gaps_to(eye, sides))
  distance_is_a_length(eye, sides)
}

spec fn gap_of(x: F32, backward: F32, forward: F32) -> F32 {
  larger(larger(-x - backward, x - forward), 0.0)
}

spec fn gaps_to(eye: [F32; 3], sides: Sides) -> [F32; 3] {
  [
    gap_of(eye[0], sides[0], sides[3]),
    gap_of(eye[1], sides[1], sides[4]),
    gap_of(eye[2], sides[2], sides[5]),
  ]
}

spec fn clamped(x: F32, backward: F32, forward: F32) -> F32 {
  if x < -backward { -backward } else if x > forward { forward } else { x }
}

proof fn distance_is_a_length(eye: [F32; 3], sides: Sides) {
  claim distance_to(eye, sides) == length_of(gaps_to(eye, sides))

  gaps = gaps_to(eye, sides)
  (x, y, z) = (squared(gaps[0]), squared(gaps[1]), squared(gaps[2]))
  prove identical(squares(eye, sides, 3), 0.0 + x + y + z) by { unfold squares(eye, sides, 3) 4 }
  prove x >= 0.0 and y >= 0.0 and z >= 0.0
  prove 0.0 + x == x
  root_keeps_order(0.0 + x, x, y, y, z, z)
  root_keeps_order(x, 0.0 + x, y, y, z, z)
}

proof fn terms_can_swap(x: F32, backward: F32) {
  claim identical(-x - backward, -backward - x)

  prove identical(-x - backward, -x + -backward)
  prove identical(-backward - x, -backward + -x)
}

proof fn gap_is_least(x: F32, backward: F32, forward: F32, inside: F32) {
  require x.is_finite(), -backward <= inside <= forward
  claim 0.0 <= gap_of(x, backward, forward) <= apart(x, inside)

  terms_can_swap(x, backward)
  prove x - forward <= x - inside
  prove -backward - x <= inside - x
  prove if x < inside { x - inside <= 0.0 <= inside - x } else { inside - x <= 0.0 <= x - inside }
}

proof fn gap_is_reached(x: F32, backward: F32, forward: F32) {
  require x.is_finite(), -backward <= forward
  claim 0.0 <= apart(x, clamped(x, backward, forward)) <= gap_of(x, backward, forward)

  terms_can_swap(x, backward)
  prove x - x == 0.0
}

proof fn length_keeps_order(short: [F32; 3], long: [F32; 3]) {
  require every axis in 0..3 { 0.0 <= short[axis] <= long[axis] }
  claim length_of(short) <= length_of(long)

  // Each axis's square keeps the order, and then so does the root of their sum.
  square_keeps_order(short[0], long[0])
  square_keeps_order(short[1], long[1])
  square_keeps_order(short[2], long[2])  // The third axis is no different.
  root_keeps_order(
    squared(short[0]),
    squared(long[0]),
    squared(short[1]),
    squared(long[1]),
    squared(short[2]),
    squared(long[2]),
  )
}

proof fn square_keeps_order(small: F32, large: F32) {
  require 0.0 <= small <= large
  claim 0.0 <= squared(small) <= squared(large)

  if large <= F32.max_value() {
    prove 0.0 <= F64(small) <= F64(large) <= 1e39  // So no product overflows.
    prove squared(small) <= F64(small) * F64(large)
    prove F64(small) * F64(large) <= squared(large)  // The product is between the squares.
  } else {
    prove F64(large) == F64.infinity()  // No other number is above the largest.
    prove squared(large) == F64.infinity()
  }
}

proof fn root_keeps_order(a: F64, above_a: F64, b: F64, above_b: F64, c: F64, above_c: F64) {
  require 0.0 <= a <= above_a, 0.0 <= b <= above_b, 0.0 <= c <= above_c
  claim F32((a + b + c).sqrt()) <= F32((above_a + above_b + above_c).sqrt())

  prove 0.0 <= a + b <= above_a + b <= above_a + above_b
  prove 0.0 <= a + b + c <= above_a + above_b + c <= above_a + above_b + above_c
}
