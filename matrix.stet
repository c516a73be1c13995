// Matrices, and how an attached object follows its parent.

// A 4x4 matrix, one column after another, so that a translation is in items 12 to 14. That's how
// glm::mat4 and DirectX's XMFLOAT4X4 lie in memory.
pub data Matrix { items: [F32; 16] }

pub const identity = Matrix {
  items: [1.0, 0.0, 0.0, 0.0, 0.0, 1.0, 0.0, 0.0, 0.0, 0.0, 1.0, 0.0, 0.0, 0.0, 0.0, 1.0],
}

// Where the matrix puts the origin.
pub inline fn Matrix.position(self) -> [F32; 3] { [@items[12], @items[13], @items[14]] }

// Returns `parent * local`, taking the bottom row of `local` to be 0 0 0 1.
pub inline fn attach(parent: Matrix, local: Matrix) -> Matrix {
  var items = [F32(0); 16]
  for k in 0..16 {
    (column, row) = (k / 4, k % 4)
    turned = parent.items[row] * local.items[4 * column]
      + parent.items[4 + row] * local.items[4 * column + 1]
      + parent.items[8 + row] * local.items[4 * column + 2]
    items[k] = if column == 3 { turned + parent.items[12 + row] } else { turned }
  }

  Matrix { items }
}

// Claims about geometry work in 64 bits, which is so much finer than 32 that it stands for exact.
pub type Point = [F64; 3]

// The claims about rounding cover numbers up to this size.
pub const largest_ordinary: F32 = 1e12

pub spec fn Matrix.is_ordinary(self) -> Bool {
  every item in @items { item.abs() <= largest_ordinary }
}

// One coordinate of where the matrix puts a point.
pub spec fn Matrix.moves(self, point: Point, row: Int) -> F64 {
  require 0 <= row < 3

  F64(@items[12 + row])
    + F64(@items[row]) * point[0]
    + F64(@items[4 + row]) * point[1]
    + F64(@items[8 + row]) * point[2]
}

pub spec fn Matrix.times(self, point: Point) -> Point {
  [@moves(point, 0), @moves(point, 1), @moves(point, 2)]
}
