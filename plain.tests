// Slow and obvious answers, written from the spec, for the tests to compare the library with. It
// shares only the types with the library.

import ./bounds { Bounds }
import ./camera { Camera }
import ./choosing { Filter, Settings }
import ./matrix { Matrix }

pub fn matrix_of(entry: fn(Int, Int) -> F32) -> Matrix {
  var items = [F32(0); 16]
  for i in 0..16 { items[i] = entry(i % 4, i / 4) }
  Matrix { items }
}

pub fn product(a: Matrix, b: Matrix) -> Matrix {
  matrix_of((row, column) => {
    var sum = F32(0)
    for k in 0..4 { sum += a.items[4 * k + row] * b.items[4 * column + k] }
    sum
  })
}

pub fn world(parents: [i32], locals: [Matrix], object: Int) -> Matrix {
  if parents[object] == -1 { return locals[object] }
  product(world(parents, locals, parents[object]), locals[object])
}

pub fn worlds(parents: [i32], locals: [Matrix]) -> List<Matrix> {
  List.filled_by(parents.size, object => world(parents, locals, object))
}

// Whether `object` is `top`, or is attached to it however indirectly.
pub fn is_in_branch(parents: [i32], object: Int, top: Int) -> Bool {
  object == top or (parents[object] != -1 and is_in_branch(parents, parents[object], top))
}

pub type Point = [F64; 3]

pub fn is_empty(box: Bounds) -> Bool { [0, 1, 2].any(axis => box.min[axis] > box.max[axis]) }

// Multiplies in 64 bits, which is so much finer than the library's 32 that it stands for exact.
pub fn times_point(matrix: Matrix, point: Point) -> [F64; 4] {
  var sums = [0.0; 4]
  for row in 0..4 {
    sums[row] = F64(matrix.items[12 + row])
    for k in 0..3 { sums[row] += F64(matrix.items[4 * k + row]) * point[k] }
  }

  sums
}

// Where `world` puts the eight corners of a box. An empty box has none.
pub fn corners(box: Bounds, world: Matrix) -> List<Point> {
  if is_empty(box) { return [] }
  List.filled_by(8, corner => {
    var local = [0.0; 3]
    for k in 0..3 {
      local[k] = F64(if (corner >> k) % 2 == 0 { box.min[k] } else { box.max[k] })
    }

    placed = times_point(world, local)
    [placed[0], placed[1], placed[2]]
  })
}

pub fn holds(box: Bounds, point: Point) -> Bool {
  [0, 1, 2].all(axis => F64(box.min[axis]) <= point[axis] <= F64(box.max[axis]))
}

pub fn branch_box(parents: [i32], boxes: [Bounds], top: Int) -> Bounds {
  var all = copy boxes[top]
  for object, box in boxes {
    if not is_in_branch(parents, object, top) { continue }
    for axis in 0..3 {
      all.min[axis] = min(all.min[axis], box.min[axis])
      all.max[axis] = max(all.max[axis], box.max[axis])
    }
  }

  all
}

// Whether there's a side of clip space that all of the points are outside. If so, nothing between
// them is in view.
pub fn is_beyond_a_side(camera: Camera, points: [Point]) -> Bool {
  clipped = points.map(point => times_point(camera.view_projection, point))
  [0, 1, 2].any(axis => {
    starts_at_zero = axis == 2 and camera.depth_range == :zero_to_one
    clipped.all(p => p[axis] > p[3])
      or clipped.all(p => p[axis] < if starts_at_zero { 0.0 } else { -p[3] })
  })
}

// Whether a game would draw the point. It works in 32 bits, and so its view has ragged edges.
pub fn is_drawn(camera: Camera, point: [F32; 3]) -> Bool {
  column = matrix_of((row, _) => point.get(row) else 1.0)
  clip = product(camera.view_projection, column).items
  nearest = if camera.depth_range == :zero_to_one { 0.0 } else { -clip[3] }
  clip[0].abs() <= clip[3] and clip[1].abs() <= clip[3] and nearest <= clip[2] <= clip[3]
}

pub fn distance(eye: [F32; 3], box: Bounds) -> F64 {
  var sum = 0.0
  for axis in 0..3 {
    nearest = eye[axis].clamp(box.min[axis], box.max[axis])
    sum += (F64(nearest) - F64(eye[axis])).powi(2)
  }

  sum.sqrt()
}

// The same, with each difference and the result rounded to 32 bits, so that ties are exact.
fn rounded_distance(eye: [F32; 3], box: Bounds) -> F32 {
  gaps = [0, 1, 2].map(axis => F64(eye[axis].clamp(box.min[axis], box.max[axis]) - eye[axis]))
  F32((gaps[0] * gaps[0] + gaps[1] * gaps[1] + gaps[2] * gaps[2]).sqrt())
}

// Has each of the objects once, by the distance to its world box from the nearer eye.
pub fn merged(objects: [i32], left: Camera, right: Camera, boxes: [Bounds]) -> List<i32> {
  Set.of(objects).keys().sorted_by(object => {
    box = boxes[object]
    (min(rounded_distance(left.eye, box), rounded_distance(right.eye, box)), object)
  })
}

pub fn is_hidden(parents: [i32], settings: [Settings], object: Int) -> Bool {
  object != -1 and (settings[object].is_hidden or is_hidden(parents, settings, parents[object]))
}

// Whether a camera with this filter draws an object that's in its view.
pub fn is_chosen(
  parents: [i32],
  settings: [Settings],
  worlds: [Matrix],
  filter: Filter,
  object: Int,
) -> Bool {
  (own, far) = (settings[object], scaled_distance(filter, worlds[object]))
  not is_hidden(parents, settings, object)
    and (own.layers & filter.layers) != 0
    and far >= F64(own.start)
    and (own.end == F32.infinity() or far < F64(own.end))
}

pub fn scaled_distance(filter: Filter, world: Matrix) -> F64 {
  position = world.items[12..15]
  if not position.all(x => x.is_finite()) { return 0.0 }
  var far = 0.0
  for axis, x in position { far = far.hypot(F64(x) - F64(filter.viewpoint[axis])) }
  far * F64(filter.factor)
}

// Whether two cameras with no filter draw an object that's in either view.
pub fn is_chosen_by_both(
  parents: [i32],
  settings: [Settings],
  worlds: [Matrix],
  eyes: [[F32; 3]; 2],
  object: Int,
) -> Bool {
  filters = eyes.map(viewpoint => Filter { layers: 0xffff_ffff, viewpoint, factor: 1.0 })
  nearer = filters.sorted_by(filter => scaled_distance(filter, worlds[object]))[0]
  is_chosen(parents, settings, worlds, nearer, object)
}
