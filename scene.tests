import random
import ./plain
import ./samples { any_parents, any_transform, quarter_turn, shift }

fn Scene.position(self, object: Int) -> [F32; 3] {
  items = @world_matrices()[object].items
  [items[12], items[13], items[14]]
}

test "a cup follows its cart as that moves and turns" {
  var scene = Scene.new()
  cart = plain.product(shift(10.0, 0.0, 0.0), quarter_turn)
  scene.update([1, -1], [shift(2.0, 0.0, 1.0), cart])
  expect scene.position(0) == [10.0, 2.0, 1.0]
}

test "a local transform's bottom row isn't read" {
  var scene = Scene.new(), local = shift(1.0, 2.0, 3.0)
  for column in 0..4 { local.items[4 * column + 3] = F32.nan() }
  scene.update([-1, 0], [local, local])
  expect scene.world_matrices() == [shift(1.0, 2.0, 3.0), shift(2.0, 4.0, 6.0)]
}

test "the matrices are the plain products" (seed: u64, count: u8) {
  var rng = random.new(seed), scene = Scene.new()
  parents = any_parents(edit rng, count)
  locals = List.filled_by(count, _ => any_transform(edit rng, 10.0))
  scene.update(parents, locals)
  expect scene.world_matrices() == plain.worlds(parents, locals)
}

test "a refused update changes nothing" {
  var scene = Scene.new()
  scene.update([-1, 0], [shift(1.0, 0.0, 0.0); 2])
  before = copy scene
  expect scene.update([-1, 1], [quarter_turn; 2]) fails :cycle(1)
  expect scene.update([-1, 2], [quarter_turn; 2]) fails :unknown_parent(1)
  expect scene.update([-1, 0], [quarter_turn]) fails :sizes_differ
  expect scene == before
}
