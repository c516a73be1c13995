// Boxes, and how they're carried into the world without losing any part of them to rounding.

import ./matrix { Matrix }

// A box whose sides are parallel to the axes. It's empty if `min` is above `max` on any axis, which
// suits an object that has nothing to draw.
pub data Bounds { min: [F32; 3], max: [F32; 3] }

// A box in the world, as one vector: how far it reaches toward -x, -y and -z in lanes 0 to 2, and
// toward +x, +y and +z in lanes 4 to 6. Merging two is then a single maximum. Lanes 3 and 7 mean
// nothing.
pub type Reach { pub readonly lanes: [F32; 8] }
  // No lane is a NaN, and only an empty box has one that's minus infinity.
  claim (every lane in @lanes { lane == -F32.infinity() })
    or every lane in @lanes { lane > -F32.infinity() }

pub spec fn Reach.holds(self, other: Reach) -> Bool {
  every lane in 0..8 { other.lanes[lane] <= @lanes[lane] }
}

pub const nowhere = Reach { lanes: [-F32.infinity(); 8] }

// What a lane's coordinate is multiplied by.
const directions: [F32; 8] = [-1.0, -1.0, -1.0, -1.0, 1.0, 1.0, 1.0, 1.0]

// A world box is widened by this share of the sizes of the terms that it was added up from. That's
// 32 roundings' worth. Making the box takes 11 at most, and testing it against a plane takes 5.
pub const rounding_margin: F32 = 1.0 / 524_288.0

// This covers numbers too small to round by a share of their size. It's well above the subnormal
// numbers, which are slow to multiply.
pub const underflow_margin: F32 = 1e-30

// Returns a world box that holds every point of `box`, as `world` would place it if arithmetic were
// exact. Where a NaN or an overflow leaves that unknown, it reaches to infinity.
pub inline fn Reach.of(box: Bounds, world: Matrix) -> Reach {
  if box.min[0] > box.max[0] or box.min[1] > box.max[1] or box.min[2] > box.max[2] {
    return nowhere
  }

  var center = [F32(0); 8], radius = [F32(0); 8]
  for lane in 0..8 {
    center[lane] = world.items[12 + lane % 4]
    radius[lane] = center[lane].abs() * rounding_margin + underflow_margin
  }

  for axis in 0..3 {
    middle = box.max[axis] * 0.5 + box.min[axis] * 0.5
    half = box.max[axis] * 0.5 - box.min[axis] * 0.5
    widened = half + ((middle.abs() + half) * rounding_margin + underflow_margin)
    for lane in 0..8 {
      step = world.items[4 * axis + lane % 4]
      center[lane] += step * middle
      radius[lane] += step.abs() * widened
    }
  }

  var lanes = [F32(0); 8]
  for lane in 0..8 {
    far = center[lane] * directions[lane] + radius[lane]
    lanes[lane] = if far.abs() < F32.infinity() { far } else { F32.infinity() }
  }

  Reach { lanes }
}

// Its reaches toward -x, -y, -z, +x, +y and +z.
pub inline fn Reach.sides(self) -> [F32; 6] {
  [@lanes[0], @lanes[1], @lanes[2], @lanes[4], @lanes[5], @lanes[6]]
}

pub inline fn Reach.of_sides(sides: [F32; 6]) -> Reach {
  if sides[0] == -F32.infinity() { return nowhere }
  if not sides.all(side => side > -F32.infinity()) { panic("a box is partly empty") }
  Reach { lanes: [sides[0], sides[1], sides[2], sides[0], sides[3], sides[4], sides[5], sides[3]] }
}

pub inline fn Reach.is_empty(self) -> Bool { @lanes[0] == -F32.infinity() }

// Returns the smallest box that holds both.
pub inline fn Reach.merged(self, other: Reach) -> Reach {
  claim result.holds(self) and result.holds(other)

  var lanes = [F32(0); 8]
  for lane in 0..8 {
    lanes[lane] = if @lanes[lane] > other.lanes[lane] { @lanes[lane] } else { other.lanes[lane] }
  }

  Reach { lanes }
}

pub fn Reach.bounds(self) -> Bounds {
  Bounds { min: [-@lanes[0], -@lanes[1], -@lanes[2]], max: [@lanes[4], @lanes[5], @lanes[6]] }
}
