// Makes the inputs that tests share.

import random { Rng }
import ./bounds { Bounds }
import ./camera { Camera }
import ./choosing { Filter, Settings }
import ./matrix { Matrix, identity }
import ./plain

pub fn shift(x: F32, y: F32, z: F32) -> Matrix {
  Matrix { items: [1.0, 0.0, 0.0, 0.0, 0.0, 1.0, 0.0, 0.0, 0.0, 0.0, 1.0, 0.0, x, y, z, 1.0] }
}

// Turns the x axis into the y axis.
pub const quarter_turn = Matrix {
  items: [0.0, 1.0, 0.0, 0.0, -1.0, 0.0, 0.0, 0.0, 0.0, 0.0, 1.0, 0.0, 0.0, 0.0, 0.0, 1.0],
}

pub fn around_zero(edit rng: Rng, radius: F64) -> F32 { F32((2.0 * rng.float() - 1.0) * radius) }

// A transform that may turn, stretch, shear and mirror, and that moves by up to `spread`.
pub fn any_transform(edit rng: Rng, spread: F64) -> Matrix {
  plain.matrix_of((row, column) => {
    if row < 3 {
      return around_zero(edit rng, if column == 3 { spread } else { 1.2 })
    }

    if column == 3 { 1.0 } else { 0.0 }
  })
}

// Parents with no cycle, which come before or after their children at random.
pub fn any_parents(edit rng: Rng, count: Size) -> List<i32> {
  var order = List.filled_by(count, i => i32(i)), parents = List.filled(count, i32(-1))
  rng.shuffle(edit order)
  for rank in 1..count {
    if rng.chance(0.8) { parents[order[rank]] = order[rng.below(rank)] }
  }

  parents
}

pub fn cube(radius: F32) -> Bounds { Bounds { min: [-radius; 3], max: [radius; 3] } }

pub const no_box = Bounds { min: [F32.infinity(); 3], max: [-F32.infinity(); 3] }

// A box that's now and then flat, a single point or empty.
pub fn any_box(edit rng: Rng) -> Bounds {
  var box = cube(0.0)
  for axis in 0..3 {
    box.min[axis] = around_zero(edit rng, 2.0)
    box.max[axis] = box.min[axis] + if rng.chance(0.2) { 0.0 } else { F32(rng.float() * 3.0 - 0.2) }
  }

  box
}

// A finite number of any size, from the subnormal to the largest.
pub fn any_magnitude(edit rng: Rng) -> F32 {
  if rng.chance(0.2) { return 0.0 }
  exponent = match rng.below(4) {
    0 => rng.between(-149, -120)
    1 => rng.between(-149, 127)
    2 => rng.between(120, 127)
    else => rng.between(-4, 4)
  }

  around_zero(edit rng, 1.99).ldexp(exponent)
}

pub fn extreme_transform(edit rng: Rng) -> Matrix {
  plain.matrix_of((row, column) => {
    if row < 3 { any_magnitude(edit rng) } else if column == 3 { 1.0 } else { 0.0 }
  })
}

pub fn extreme_box(edit rng: Rng) -> Bounds {
  var box = cube(0.0)
  for axis in 0..3 {
    (a, b) = (any_magnitude(edit rng), any_magnitude(edit rng))
    (box.min[axis], box.max[axis]) = (min(a, b), max(a, b))
  }

  box
}

pub type Lens = opengl | vulkan | reversed_and_endless | orthographic

// A camera at the origin that looks along -z, and sees from 1 to 100 units away unless it's
// endless. It takes in 45 degrees to each side, or 10 units if it's orthographic.
pub fn camera_with(lens: Lens) -> Camera {
  var items = [F32(0); 16]
  (items[0], items[5], items[11]) = (1.0, 1.0, -1.0)
  match lens {
    :opengl => (items[10], items[14]) = (-101.0 / 99.0, -200.0 / 99.0)
    :vulkan => (items[10], items[14]) = (-100.0 / 99.0, -100.0 / 99.0)
    :reversed_and_endless => items[14] = 1.0
    :orthographic => {
      (items[0], items[5], items[11], items[15]) = (0.1, 0.1, 0.0, 1.0)
      (items[10], items[14]) = (-1.0 / 99.0, -1.0 / 99.0)
    }
  }

  Camera {
    view_projection: Matrix { items },
    depth_range: if lens is :opengl { :minus_one_to_one } else { :zero_to_one },
    eye: [0.0; 3],
  }
}

// A camera with any lens, which is up to `spread` from the origin and faces any way.
pub fn any_camera(edit rng: Rng, spread: F64) -> Camera {
  base = camera_with(Lens.all[rng.below(Lens.all.size)])
  eye = [
    around_zero(edit rng, spread),
    around_zero(edit rng, spread),
    around_zero(edit rng, spread),
  ]
  view = plain.product(any_transform(edit rng, 0.0), shift(-eye[0], -eye[1], -eye[2]))
  Camera { ..base, view_projection: plain.product(base.view_projection, view), eye }
}

// An OpenGL camera that takes in 45 degrees to each side, and looks along -z until it's turned.
pub fn camera_at(eye: [F32; 3], turn: Matrix, near: F32, far: F32) -> Camera {
  var lens = camera_with(:opengl).view_projection
  (lens.items[10], lens.items[14]) = ((far + near) / (near - far), 2.0 * far * near / (near - far))
  view = plain.product(turn, shift(-eye[0], -eye[1], -eye[2]))
  Camera { view_projection: plain.product(lens, view), depth_range: :minus_one_to_one, eye }
}

// The camera of most fixed cases, and two eyes that are a unit to each side of it.
pub const ahead = camera_at([0.0; 3], identity, 0.1, 1000.0)
pub const left_eye = camera_at([-1.0, 0.0, 0.0], identity, 0.1, 1000.0)
pub const right_eye = camera_at([1.0, 0.0, 0.0], identity, 0.1, 1000.0)

fn any_layers(edit rng: Rng) -> u32 { u32(rng.below(4)) | (u32(rng.below(2)) << 31) }

pub fn any_settings(edit rng: Rng) -> Settings {
  start = if rng.chance(0.5) { 0.0 } else { F32(rng.below(20)) }
  end = if rng.chance(0.5) { F32.infinity() } else { start + F32(rng.below(40)) }
  Settings { is_hidden: rng.chance(0.15), layers: any_layers(edit rng), start, end }
}

pub fn any_filter(edit rng: Rng) -> Filter {
  viewpoint = [around_zero(edit rng, 9.0), around_zero(edit rng, 9.0), around_zero(edit rng, 9.0)]
  Filter { layers: any_layers(edit rng), viewpoint, factor: F32(0.2 + 2.0 * rng.float()) }
}
