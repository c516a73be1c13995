// Makes the inputs that tests share.

import random { Rng }
import ./matrix { Matrix }
import ./plain

pub fn shift(x: F32, y: F32, z: F32) -> Matrix {
  Matrix { items: [1.0, 0.0, 0.0, 0.0, 0.0, 1.0, 0.0, 0.0, 0.0, 0.0, 1.0, 0.0, x, y, z, 1.0] }
}

// Turns the x axis into the y axis.
pub const quarter_turn = Matrix {
  items: [0.0, 1.0, 0.0, 0.0, -1.0, 0.0, 0.0, 0.0, 0.0, 0.0, 1.0, 0.0, 0.0, 0.0, 0.0, 1.0],
}

pub fn around_zero(edit rng: Rng, radius: F64) -> F32 { F32((2.0 * rng.float() - 1.0) * radius) }

// A transform that may turn, stretch, shear and mirror, and that moves by up to `spread`.
pub fn any_transform(edit rng: Rng, spread: F64) -> Matrix {
  plain.matrix_of((row, column) => {
    if row < 3 {
      return around_zero(edit rng, if column == 3 { spread } else { 1.2 })
    }

    if column == 3 { 1.0 } else { 0.0 }
  })
}

// Parents with no cycle, which come before or after their children at random.
pub fn any_parents(edit rng: Rng, count: Size) -> List<i32> {
  var order = List.filled_by(count, i => i32(i)), parents = List.filled(count, i32(-1))
  rng.shuffle(edit order)
  for rank in 1..count {
    if rng.chance(0.8) { parents[order[rank]] = order[rng.below(rank)] }
  }

  parents
}
