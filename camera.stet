// Tells whether a box is certainly outside a camera's view, and how far away it is.

part proofs/camera, proofs/nearest, proofs/plane_margin

must not panic

import masks
import ./blocks { Block, block_size, larger }
import ./bounds {
  Reach, Sides, has_room_around, has_room_on_axis, holds, is_box, is_over, one_rounding,
  rounding_margin,
}
import ./matrix { Matrix, Point }

// The range of depths, after the division by w, that the projection keeps.
pub type DepthRange =
  // As in Direct3D, Vulkan and Metal, whether or not depth is reversed.
  | zero_to_one
  // As in OpenGL.
  | minus_one_to_one

pub data Camera {
  // Takes a point in the world to clip space. It may be orthographic, or have no far plane.
  view_projection: Matrix,
  depth_range: DepthRange,
  // The point in the world that distances are measured from.
  eye: [F32; 3],
}

pub fn Camera.is_finite(self) -> Bool {
  @view_projection.items.all(x => x.is_finite()) and @eye.all(x => x.is_finite())
}

// A point is in view if its x, y and z in clip space are each from -w to w, except that z may have
// to be from 0. This is one number of the plane for one of those six bounds.
spec fn Camera.plane(self, row: Int, is_upper: Bool, column: Int) -> F64 {
  require 0 <= row < 3, 0 <= column < 4

  (own, w) =
    (F64(@view_projection.items[4 * column + row]), F64(@view_projection.items[4 * column + 3]))
  if is_upper { w - own } else if row == 2 and @depth_range is :zero_to_one { own } else { w + own }
}

// The sizes of the items that that number is made from, added up.
spec fn Camera.bulk(self, row: Int, is_upper: Bool, column: Int) -> F64 {
  require 0 <= row < 3, 0 <= column < 4

  (own, w) =
    (F64(@view_projection.items[4 * column + row]), F64(@view_projection.items[4 * column + 3]))
  if not is_upper and row == 2 and @depth_range is :zero_to_one {
    own.abs()
  } else {
    w.abs() + own.abs()
  }
}

// The point is on the plane's inner side, or a game that works in 32 bits might find that it is.
// Each coordinate in clip space is a sum of four terms, and in whatever order they're added, it's
// off by less than five roundings of their sizes.
spec fn Camera.is_within(self, row: Int, is_upper: Bool, point: Point) -> Bool {
  require 0 <= row < 3

  error = 5.0 * one_rounding
  turned = @bulk(row, is_upper, 0) + @bulk(row, is_upper, 1) + @bulk(row, is_upper, 2)
  @plane(row, is_upper, 0) * point[0]
      + @plane(row, is_upper, 1) * point[1]
      + @plane(row, is_upper, 2) * point[2]
      + error * turned * largest_coordinate(point)
    >= -(@plane(row, is_upper, 3) + error * @bulk(row, is_upper, 3))
}

spec fn largest_coordinate(point: Point) -> F64 {
  max(point[0].abs(), max(point[1].abs(), point[2].abs()))
}

pub spec fn Camera.sees(self, point: Point) -> Bool {
  every row in 0..3 {
    @is_within(row, false, point) and @is_within(row, true, point)
  }
}

// Its numbers aren't huge, and no plane's normal is tiny unless it's zero, as an endless view's is.
pub spec fn Camera.is_ordinary(self) -> Bool {
  @view_projection.is_ordinary() and every row in 0..3 {
    @has_ordinary_normal(row, false) and @has_ordinary_normal(row, true)
  }
}

spec fn Camera.has_ordinary_normal(self, row: Int, is_upper: Bool) -> Bool {
  require 0 <= row < 3

  (every axis in 0..3 { @plane(row, is_upper, axis) == 0.0 })
    or any axis in 0..3 { @plane(row, is_upper, axis).abs() >= 1e-12 }
}

// The six planes of a view, side by side in a vector's first six lanes. A box is beyond a plane if
// the sum of its reaches, each times its weight, is under that plane's limit. The sum also has its
// farthest reach times the plane's blur, since a game's own rounding grows with the coordinates.
// The last two lanes are all zeros, which no box is beyond.
pub type Frustum { weights: [[F32; 8]; 8], blurs: [F32; 8], limits: [F32; 8] }
  claim every blur in @blurs { not blur < 0.0 }
  claim every row in @weights {
    every weight in row { not weight < 0.0 }
  }
  claim every side in 0..8 {
    every axis in 0..3 {
      has_one_weight(@weights[axis][side], @weights[4 + axis][side])
    }
  }
  claim every side in 6..8 {
    @limits[side] == 0.0
      and @blurs[side] == 0.0
      and every lane in 0..8 { @weights[lane][side] == 0.0 }
  }

// Of a box's two sides on an axis, a plane gives weight to just one.
spec fn has_one_weight(backward: F32, forward: F32) -> Bool {
  backward == 0.0 or (backward > 0.0 and forward == 0.0)
}

// A box with these sides isn't excluded.
pub spec fn Frustum.passes(self, sides: Sides) -> Bool {
  opaque

  is_box(sides) and not @excludes(Reach.of_sides(sides))
}

// No box that's inside these sides is excluded, unless it's empty.
pub spec fn Frustum.takes_in(self, outer: Sides) -> Bool {
  opaque

  every inner: Sides {
    if is_box(inner) and inner[0] != -F32.infinity() and holds(outer, inner) { @passes(inner) }
  }
}

// The most that a plane's test can lose to underflow. A weight that's rounded to a subnormal number
// is off by up to 2^-150, and a box can reach 2^128, on each of three axes.
const plane_underflow_margin = 1e-6

// A game's coordinates in clip space may be off by this share of the sizes of their terms. That
// matters most at the far plane, where z and w are almost equal over a long way.
const clip_margin = 5.0 / 16_777_216.0

// The camera has to be finite.
pub fn Frustum.of(camera: Camera) -> Frustum {
  claim every side in 0..6 {
    has_plane(result.weights, result.blurs, result.limits, side, plane_of(camera, side))
  }

  var weights = [[F32(0); 8]; 8], blurs = [F32(0); 8], limits = [F32(0); 8]
  for side in 0..6 {
    plane = plane_of(camera, side)
    scale = scale_of(plane)
    spec before = weights
    for axis in 0..3 {
      invariant every lane in 0..8 {
        every s in 0..8 {
          identical(
            weights[lane][s],
            if s == side and lane % 4 < axis {
              weight_of(plane.normal[lane % 4] * scale, lane < 4)
            } else {
              before[lane][s]
            },
          )
        }
      }

      weights[axis][side] = weight_of(plane.normal[axis] * scale, true)
      weights[4 + axis][side] = weight_of(plane.normal[axis] * scale, false)
    }

    blurs[side] = F32(plane.blur * scale).abs()
    limits[side] = limit_of(plane.offset * scale)
  }

  Frustum { weights, blurs, limits }
}

// With weights of a quarter at most, no finite box can make the sum overflow.
inline fn scale_of(plane: Plane) -> F64 {
  largest = max(plane.normal[0].abs(), max(plane.normal[1].abs(), plane.normal[2].abs()))
  if largest > 0.0 { 0.25 / largest } else { 1.0 }
}

// The weight of one of a box's two sides on an axis, where the plane's normal has this part.
inline fn weight_of(normal: F64, is_backward: Bool) -> F32 {
  if (F32(normal) < 0.0) == is_backward { F32(normal).abs() } else { 0.0 }
}

inline fn limit_of(offset: F64) -> F32 {
  F32(-offset - offset.abs() * F64(rounding_margin) - plane_underflow_margin)
}

// A point is on the inner side if its product with `normal`, plus `offset`, plus `blur` times its
// largest coordinate's size, is at least 0.
data Plane { normal: [F64; 3], offset: F64, blur: F64 }

// Returns the left, right, bottom, top, near or far plane.
fn plane_of(camera: Camera, side: Int) -> Plane {
  require 0 <= side < 6
  claim is_plane_of(result, camera, side / 2, side % 2 == 1)

  var exact = [0.0; 4], bulk = [0.0; 4]
  for column in 0..4 {
    along = F64(camera.view_projection.items[4 * column + side / 2])

    w = F64(camera.view_projection.items[4 * column + 3])
    (exact[column], bulk[column]) = match side {
      4 if camera.depth_range is :zero_to_one => (along, along.abs())
      0 | 2 | 4 => (w + along, w.abs() + along.abs())
      else => (w - along, w.abs() + along.abs())
    }
  }

  Plane {
    normal: [exact[0], exact[1], exact[2]],
    offset: exact[3] + clip_margin * bulk[3],
    blur: clip_margin * (bulk[0] + bulk[1] + bulk[2]),
  }
}

// True if the box is empty or is wholly beyond one of the planes. A box that reaches to infinity
// makes each sum infinite or a NaN, and so is never excluded.
pub inline fn Frustum.excludes(self, box: Reach) -> Bool {
  claim result == (box.is_empty() or any side in 0..8 { total(self, box, side) < @limits[side] })

  var most = box.sides()[0], beyond: u32 = 0
  for side in 1..6 { most = larger(most, box.sides()[side]) }
  prove identical(most, farthest(box.sides(), 6))

  for side in 0..8 {
    x = @weights[0][side] * box.lanes[0] + @weights[4][side] * box.lanes[4]
    y = @weights[1][side] * box.lanes[1] + @weights[5][side] * box.lanes[5]
    z = @weights[2][side] * box.lanes[2] + @weights[6][side] * box.lanes[6]
    beyond |= if x + y + z + @blurs[side] * most < @limits[side] { u32(1) << side } else { 0 }
  }

  (beyond != 0) | box.is_empty()
}

// The same planes, for testing a block. Of a box's two sides on an axis, a plane gives weight only
// to the one that's farther inside it, so the other is left out.
pub type Planes {
  sides: [[Side; 3]; 6],
  opposites: [[Side; 3]; 6],
  weights: [[F32; 3]; 6],
  blurs: [F32; 6],
  limits: [F32; 6],
  pub readonly frustum: ProofOnly<Frustum>,
}
  claim every plane in 0..6 { identical(@blurs[plane], @frustum.blurs[plane]) }
  claim every plane in 0..6 {
    identical(@limits[plane], @frustum.limits[plane]) and every axis in 0..3 {
      is_axis_of(
        @frustum,
        plane,
        axis,
        @sides[plane][axis],
        @opposites[plane][axis],
        @weights[plane][axis],
      )
    }
  }

type Side = Int where 0 <= it < 6

pub fn Frustum.planes(self) -> Planes {
  claim identical(result.frustum, self)

  var sides: [[Side; 3]; 6] = [[0; 3]; 6], opposites: [[Side; 3]; 6] = [[0; 3]; 6]
  var weights = [[F32(0); 3]; 6], blurs = [F32(0); 6], limits = [F32(0); 6]
  for plane in 0..6 {
    (blurs[plane], limits[plane]) = (@blurs[plane], @limits[plane])
    for axis in 0..3 {
      invariant every p in 0..plane + 1 {
        every a in 0..3 {
          if p < plane or a < axis {
            is_axis_of(self, p, a, sides[p][a], opposites[p][a], weights[p][a])
          }
        }
      }

      (backward, forward) = (@weights[axis][plane], @weights[4 + axis][plane])
      sides[plane][axis] = if backward > 0.0 { axis } else { 3 + axis }
      opposites[plane][axis] = if backward > 0.0 { 3 + axis } else { axis }
      weights[plane][axis] = if backward > 0.0 { backward } else { forward }
    }
  }

  Planes { sides, opposites, weights, blurs, limits, frustum: proof_only(self) }
}

// Returns a bit for each box of the block, which is set if the frustum doesn't exclude it.
pub inline fn Planes.keeps(self, block: Block) -> u16 {
  proved require every k in 0..block_size { is_box(block.at(k)) }
  claim every k in 0..block_size { has_bit(result, k) == @frustum.passes(block.at(k)) }

  most = farthest_sides(block)
  var beyond: u16 = 0
  for plane in 0..6 {
    invariant every k in 0..block_size {
      has_bit(beyond, k) == any p in 0..plane { @is_beyond(p, block.at(k)) }
    }

    beyond |= @beyond(plane, block, most)
  }

  endless = masks.bitmask_x16(k => most[k] == F32.infinity())
  empty = masks.bitmask_x16(k => most[k] == -F32.infinity())
  kept = endless | ~(beyond | empty)

  prove every k in 0..block_size { has_bit(kept, k) == @frustum.passes(block.at(k)) } by {
    @agree_with_the_frustum(block.at(k))
    farthest_tells(block.at(k))
  }

  kept
}

// Returns a bit for each box of the block, which is set if it's beyond the plane.
inline fn Planes.beyond(self, plane: Side, block: Block, most: [F32; block_size]) -> u16 {
  proved require every k in 0..block_size { identical(most[k], farthest(block.at(k), 6)) }
  claim every k in 0..block_size { has_bit(result, k) == @is_beyond(plane, block.at(k)) }

  (sides, weights) = (@sides[plane], @weights[plane])
  masks.bitmask_x16(k => {
    x = weights[0] * block.sides[sides[0]][k]
    y = weights[1] * block.sides[sides[1]][k]
    z = weights[2] * block.sides[sides[2]][k]
    x + y + z + @blurs[plane] * most[k] < @limits[plane]
  })
}

inline fn farthest_sides(block: Block) -> [F32; block_size] {
  claim every k in 0..block_size { identical(result[k], farthest(block.at(k), 6)) }

  var most = block.sides[0]
  for side in 1..6 {
    for k in 0..block_size { most[k] = larger(most[k], block.sides[side][k]) }
  }

  most
}

// Returns a bit for each box of the block, which is only set if the frustum excludes no box that it
// holds, apart from empty ones. This tests the corner that's least far inside each plane.
pub inline fn Planes.encloses(self, block: Block) -> u16 {
  claim every k in 0..block_size {
    if has_bit(result, k) { @frustum.takes_in(block.at(k)) }
  }

  var inside = u16.max_value()
  for plane in 0..6 { inside &= @inside(plane, block) }

  prove every k in 0..block_size {
    if has_bit(inside, k) { @frustum.takes_in(block.at(k)) }
  } by {
    @take_in_what_is_inside(block.at(k))
  }

  inside
}

// Returns a bit for each box of the block, which is set if all of it is inside the plane.
inline fn Planes.inside(self, plane: Side, block: Block) -> u16 {
  claim every k in 0..block_size { has_bit(result, k) == @is_inside(plane, block.at(k)) }

  (sides, weights) = (@opposites[plane], @weights[plane])
  masks.bitmask_x16(k => {
    x = weights[0] * block.sides[sides[0]][k]
    y = weights[1] * block.sides[sides[1]][k]
    z = weights[2] * block.sides[sides[2]][k]
    -x + -y + -z >= @limits[plane]
  })
}

// The distance from `eye` to the nearest point of a box that isn't empty.
pub spec fn distance_to(eye: [F32; 3], sides: Sides) -> F32 {
  opaque

  claim result >= 0.0

  F32(squares(eye, sides, 3).sqrt())
}

// The sum of the squares of the gaps between the eye and the box, on some of the axes.
spec fn squares(eye: [F32; 3], sides: Sides, axes: Int) -> F64 {
  require 0 <= axes <= 3
  claim result >= 0.0

  if axes == 0 { return 0.0 }
  gap = F64(larger(larger(-eye[axes - 1] - sides[axes - 1], eye[axes - 1] - sides[axes + 2]), 0.0))
  squares(eye, sides, axes - 1) + gap * gap
}

// Works out that distance for one box.
pub inline fn distance(eye: [F32; 3], box: Reach) -> F32 {
  claim identical(result, distance_to(eye, box.sides()))

  var sum = 0.0  // The squares would overflow in 32 bits.
  for axis in 0..3 {
    invariant identical(sum, squares(eye, box.sides(), axis))

    (before, after) = (-eye[axis] - box.lanes[axis], eye[axis] - box.lanes[4 + axis])
    gap = F64(larger(larger(before, after), 0.0))
    sum += gap * gap
  }

  F32(sum.sqrt())
}

// Returns the distance to each box of a block, just as `distance` does.
pub inline fn distances(eye: [F32; 3], block: Block) -> [F32; block_size] {
  claim every k in 0..block_size { identical(result[k], distance_to(eye, block.at(k))) }

  var sums = [0.0; block_size], far = [F32(0); block_size]

  for axis in 0..3 {
    invariant every k in 0..block_size { identical(sums[k], squares(eye, block.at(k), axis)) }

    var gaps = [F32(0); block_size]
    for k in 0..block_size {
      (before, after) = (-eye[axis] - block.sides[axis][k], eye[axis] - block.sides[3 + axis][k])
      gaps[k] = larger(larger(before, after), 0.0)
    }

    for k in 0..block_size {
      invariant every j in 0..block_size {
        identical(sums[j], squares(eye, block.at(j), if j < k { axis + 1 } else { axis }))
      }

      square = F64(gaps[k]) * F64(gaps[k])
      sums[k] = if axis == 0 { square } else { sums[k] + square }
    }
  }

  for k in 0..block_size { far[k] = F32(sums[k].sqrt()) }
  far
}
