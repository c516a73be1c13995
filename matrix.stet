// Matrices, and how an attached object follows its parent.

// A 4x4 matrix, one column after another, so that a translation is in items 12 to 14. That's how
// glm::mat4 and DirectX's XMFLOAT4X4 lie in memory.
pub data Matrix { items: [F32; 16] }

pub const identity = Matrix {
  items: [1.0, 0.0, 0.0, 0.0, 0.0, 1.0, 0.0, 0.0, 0.0, 0.0, 1.0, 0.0, 0.0, 0.0, 0.0, 1.0],
}

// Returns `parent * local`, taking the bottom row of `local` to be 0 0 0 1.
pub inline fn attach(parent: Matrix, local: Matrix) -> Matrix {
  var items = [F32(0); 16]
  for k in 0..16 {
    (column, row) = (k / 4, k % 4)
    turned = parent.items[row] * local.items[4 * column]
      + parent.items[4 + row] * local.items[4 * column + 1]
      + parent.items[8 + row] * local.items[4 * column + 2]
    items[k] = if column == 3 { turned + parent.items[12 + row] } else { turned }
  }

  Matrix { items }
}
