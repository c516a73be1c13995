// Slow and obvious answers, written from the spec, for the tests to compare the library with. It
// shares only the types with the library.

import ./matrix { Matrix }

pub fn matrix_of(entry: fn(Int, Int) -> F32) -> Matrix {
  var items = [F32(0); 16]
  for i in 0..16 { items[i] = entry(i % 4, i / 4) }
  Matrix { items }
}

pub fn product(a: Matrix, b: Matrix) -> Matrix {
  matrix_of((row, column) => {
    var sum = F32(0)
    for k in 0..4 { sum += a.items[4 * k + row] * b.items[4 * column + k] }
    sum
  })
}

pub fn world(parents: [i32], locals: [Matrix], object: Int) -> Matrix {
  if parents[object] == -1 { return locals[object] }
  product(world(parents, locals, parents[object]), locals[object])
}

pub fn worlds(parents: [i32], locals: [Matrix]) -> List<Matrix> {
  List.filled_by(parents.size, object => world(parents, locals, object))
}

// Whether `object` is `top`, or is attached to it however indirectly.
pub fn is_in_branch(parents: [i32], object: Int, top: Int) -> Bool {
  object == top or (parents[object] != -1 and is_in_branch(parents, parents[object], top))
}
