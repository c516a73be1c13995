// Boxes, and how they're carried into the world without losing any part of them to rounding.

part proofs/bounds, proofs/box_margin

must not panic

import ./matrix { Matrix, Point, largest_ordinary }

// A box whose sides are parallel to the axes. It's empty if `min` is above `max` on any axis, which
// suits an object that has nothing to draw.
pub data Bounds { min: [F32; 3], max: [F32; 3] }

pub spec fn Bounds.is_ordinary(self) -> Bool {
  every axis in 0..3 {
    @min[axis].abs() <= largest_ordinary and @max[axis].abs() <= largest_ordinary
  }
}

pub spec fn Bounds.has(self, point: Point) -> Bool {
  every axis in 0..3 { F64(@min[axis]) <= point[axis] <= F64(@max[axis]) }
}

// A box in the world, as one vector: how far it reaches toward -x, -y and -z in lanes 0 to 2, and
// toward +x, +y and +z in lanes 4 to 6. Merging two is then a single maximum. Lanes 3 and 7 mean
// nothing.
pub type Reach { pub readonly lanes: [F32; 8] }
  // No lane is a NaN, and only an empty box has one that's minus infinity.
  claim (every lane in @lanes { lane == -F32.infinity() })
    or every lane in @lanes { lane > -F32.infinity() }
  // Nor is it inside out.
  claim @lanes[0] == -F32.infinity() or every axis in 0..3 { -@lanes[axis] <= @lanes[4 + axis] }

// How far a box reaches toward -x, -y, -z, +x, +y and +z.
pub type Sides = [F32; 6]

pub const no_sides: Sides = [-F32.infinity(); 6]

// The sides are those of some Reach.
pub spec fn is_box(sides: Sides) -> Bool {
  identical(sides, no_sides)
    or ((every side in 0..6 { sides[side] > -F32.infinity() })
      and every axis in 0..3 { -sides[axis] <= sides[3 + axis] })
}

pub spec fn holds(outer: Sides, inner: Sides) -> Bool {
  every side in 0..6 { inner[side] <= outer[side] }
}

pub spec fn Bounds.sides(self) -> Sides {
  [-@min[0], -@min[1], -@min[2], @max[0], @max[1], @max[2]]
}

// The sides of an object's world box.
pub spec fn world_sides(box: Bounds, world: Matrix) -> Sides {
  opaque

  [
    world_side(box, world, 0),
    world_side(box, world, 1),
    world_side(box, world, 2),
    world_side(box, world, 3),
    world_side(box, world, 4),
    world_side(box, world, 5),
  ]
}

pub spec fn Reach.holds(self, other: Reach) -> Bool {
  every lane in 0..8 { other.lanes[lane] <= @lanes[lane] }
}

pub const nowhere = Reach { lanes: [-F32.infinity(); 8] }

// What a lane's coordinate is multiplied by.
const directions: [F32; 8] = [-1.0, -1.0, -1.0, -1.0, 1.0, 1.0, 1.0, 1.0]

// A world box is widened by this share of the sizes of the terms that it was added up from. That's
// 32 roundings' worth. Making the box takes 11 at most, and testing it against a plane takes 6.
pub const rounding_margin: F32 = 1.0 / 524_288.0

// This covers numbers too small to round by a share of their size. It's well above the subnormal
// numbers, which are slow to multiply.
pub const box_underflow_margin: F32 = 1e-30

// A step of zero adds nothing, even for an endless length, so an endless sea keeps its height.
pub inline fn scaled(step: F32, length: F32) -> F32 {
  product = step * length
  if step == 0.0 { 0.0 } else { product }
}

// Returns a world box that holds every point of `box`, as `world` would place it if arithmetic were
// exact. Where a NaN or an overflow leaves that unknown, it reaches to infinity.
pub inline fn Reach.of(box: Bounds, world: Matrix) -> Reach {
  claim identical(result.sides(), world_sides(box, world))

  proof world_sides_make_a_box(box, world)
  if box.min[0] > box.max[0] or box.min[1] > box.max[1] or box.min[2] > box.max[2] {
    return nowhere
  }

  var center = [F32(0); 8], radius = [F32(0); 8]
  for lane in 0..8 {
    center[lane] = world.items[12 + lane % 4]
    radius[lane] = center[lane].abs() * rounding_margin + box_underflow_margin
  }

  for axis in 0..3 {
    middle = box.max[axis] * 0.5 + box.min[axis] * 0.5
    half = box.max[axis] * 0.5 - box.min[axis] * 0.5
    widened = half + ((middle.abs() + half) * rounding_margin + box_underflow_margin)
    for lane in 0..8 {
      step = world.items[4 * axis + lane % 4]
      center[lane] += scaled(step, middle)
      radius[lane] += scaled(step.abs(), widened)
    }
  }

  var lanes = [F32(0); 8]
  for lane in 0..8 {
    far = center[lane] * directions[lane] + radius[lane]
    lanes[lane] = if far.abs() < F32.infinity() { far } else { F32.infinity() }
  }

  prove every row in 0..3 {
    identical(lanes[row], world_side(box, world, row))
      and identical(lanes[4 + row], world_side(box, world, 3 + row))
  }

  Reach { lanes }
}

pub inline fn Reach.sides(self) -> Sides {
  claim is_box(result)

  [@lanes[0], @lanes[1], @lanes[2], @lanes[4], @lanes[5], @lanes[6]]
}

pub inline fn Reach.of_sides(sides: Sides) -> Reach {
  proved require is_box(sides)
  claim identical(result.sides(), sides)
  claim identical(result.lanes[3], sides[0]) and identical(result.lanes[7], sides[3])

  Reach { lanes: [sides[0], sides[1], sides[2], sides[0], sides[3], sides[4], sides[5], sides[3]] }
}

pub inline fn Reach.is_empty(self) -> Bool { @lanes[0] == -F32.infinity() }

// Returns the smallest box that holds both.
pub inline fn Reach.merged(self, other: Reach) -> Reach {
  claim result.holds(self) and result.holds(other)
  claim holds(result.sides(), @sides()) and holds(result.sides(), other.sides())
  claim every side in 0..6 {
    result.sides()[side] == @sides()[side] or result.sides()[side] == other.sides()[side]
  }

  var lanes = [F32(0); 8]
  for lane in 0..8 {
    lanes[lane] = if @lanes[lane] > other.lanes[lane] { @lanes[lane] } else { other.lanes[lane] }
  }

  Reach { lanes }
}

pub fn Reach.bounds(self) -> Bounds {
  claim identical(result.sides(), @sides())

  Bounds { min: [-@lanes[0], -@lanes[1], -@lanes[2]], max: [@lanes[4], @lanes[5], @lanes[6]] }
}
