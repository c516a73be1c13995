import random
import ./game { Change, Game }

test "two updates agree after any changes" (seed: u64, count: u8, changes: List<Change>) {
  var rng = random.new(seed), game = Game.new(edit rng, count)
  (scene, last_locals) = (game.fresh_scene(), copy game.locals)
  for change in changes { game.apply(edit rng, change) }
  (by_branches, whole) = agrees_with_updating_everything(
    scene, last_locals, game.parents, game.locals, game.boxes, game.moved,
  )

  expect by_branches.world_matrices() == whole.world_matrices()
}
