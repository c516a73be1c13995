import random
import ./bounds { Bounds, Reach }
import ./camera { distance }
import ./game { Change, Game, listed }
import ./matrix { Matrix, identity }
import ./plain
import ./samples {
  Lens, any_box, any_camera, any_transform, around_zero, camera_at, camera_with, cube, no_box,
  shift,
}
import ./scene { Scene }

const out_to_100 = camera_with(:opengl)

fn at_depths(depths: [F32]) -> Scene { Game.at(depths.map(depth => (F32(0), -depth)), 1.0).scene }

test "objects in view are listed from nearest to farthest, and a tie goes to the lower number" {
  expect listed(at_depths([30.0, -10.0, 10.0, 30.0, 200.0, 20.0, 10.0]), [out_to_100])
    == [2, 6, 5, 0, 3]
  expect listed(at_depths([]), [out_to_100]) == []
}

test "a cup in view is listed though its cart is behind the camera, or has no box" {
  locals = [shift(0.0, 0.0, 10.0), shift(0.0, 0.0, -20.0)]
  game = Game.of([-1, 0], locals, [each(cube(1.0), no_box), cube(1.0)])
  expect listed(game.fresh_scene(), [out_to_100]) == [1]
}

test "a post just short of the far plane is listed, wherever the camera has walked to" {
  (near, far, away): (F32, F32, F32) = each((0.1, 1000.0, 999.9), (0.01, 1000.0, 990.0))
  for step in 0..100 {
    z = F32(step) * 100.0
    camera = camera_at([0.0, 0.0, z], identity, near, far)
    if plain.is_drawn(camera, [0.0, 0.0, z - away]) {
      expect listed(Game.at([(0.0, z - away)], 0.05).scene, [camera]) == [0]
    }
  }
}

test "an object that can't be placed is listed, and doesn't hide or reveal the rest of its branch" {
  locals = [
    shift(0.0, 0.0, 10.0),
    shift(0.0, 0.0, -20.0),
    shift(0.0, 0.0, 1.0),
    shift(0.0, 0.0, 1.0),
  ]
  boxes = [cube(1.0), cube(1.0), cube(each(F32.nan(), F32.infinity())), cube(1.0)]
  expect listed(Game.of([-1, 0, 0, 0], locals, boxes).fresh_scene(), [out_to_100]) == [2, 1]
}

test "an endless sea far below comes after a crate that's close by" {
  edge = each(1e6, F32.max_value(), F32.infinity())
  sea = Bounds { min: [-edge, 0.0, -edge], max: [edge, 0.0, edge] }
  game = Game.of([-1, -1], [shift(0.0, -50.0, 0.0), shift(0.0, 0.0, -5.0)], [sea, cube(1.0)])
  expect listed(game.fresh_scene(), [out_to_100]) == [1, 0]
}

test "a branch that's out of view is skipped without a look at its objects" {
  // The first branch takes up three blocks, and the other two take up one each.
  (behind, in_view) = (shift(0.0, 0.0, 9.0), shift(0.0, 0.0, -9.0))
  var boxes = Boxes.empty()
  boxes.grow_to(80)
  for slot in 0..80 {
    boxes.set(slot, Reach.of(cube(1.0), if slot / 16 == 3 { in_view } else { behind }))
  }

  groups = Groups.of(List.filled_by(80, slot => i32(max(48, (slot + 1).round_up(16)))), boxes)
  expect kept_blocks(Frustum.of(out_to_100).planes(), groups, proof_only(boxes)) == [2 * 3 + 1]
}

test "a refused call writes nothing" {
  scene = at_depths([10.0, -10.0, 5.0])
  var small = [i32(7)], enough = [i32(7); 2], broken = out_to_100
  expect scene.cull(out_to_100, edit small) fails :too_little_room(2)

  (bad, at) = (each(F32.nan(), F32.infinity(), -F32.infinity()), each(0..19))
  if at < 16 { broken.view_projection.items[at] = bad } else { broken.eye[at - 16] = bad }
  expect scene.cull(broken, edit enough) fails :camera_not_finite
  expect small == [7] and enough == [7, 7]
  expect scene.cull(out_to_100, edit enough) == 2 and enough == [2, 0]
}

test "after each frame, all that's in view is listed once, in order" (
  seed: u64,
  count: u8,
  frames: List<List<Change>>,
) {
  var rng = random.new(seed), game = Game.random(edit rng, count)
  _ = game.update()
  game.check_list(any_camera(edit rng, 10.0))
  for changes in frames {
    for change in changes { game.apply(edit rng, change) }
    _ = game.update()
    game.check_list(any_camera(edit rng, 10.0))
  }
}

test "a crowd that's partly in view gets the list that testing each object gives" (seed: u64) {
  var rng = random.new(seed), parents = List<i32>(), locals = List<Matrix>()
  while parents.size < 600 {
    top = parents.size
    parents.push(-1)
    locals.push(shift(around_zero(edit rng, 60.0), 0.0, around_zero(edit rng, 60.0) - 50.0))
    for _ in 0..[0, 0, 0, 0, 0, 2, 11, 40][rng.below(8)] {
      parents.push(i32(top))
      locals.push(any_transform(edit rng, 3.0))
    }
  }

  boxes = parents.map(_ => any_box(edit rng))
  scene = Game.of(parents, locals, boxes).fresh_scene()
  camera = camera_with(Lens.all[rng.below(4)])
  var expected = List<(F32, i32)>()
  for object, world in plain.worlds(parents, locals) {
    box = Reach.of(boxes[object], world)
    if not Frustum.of(camera).excludes(box) {
      expected.push((distance(camera.eye, box), i32(object)))
    }
  }

  expect listed(scene, [camera]) == expected.sorted().map(pair => pair.1)
}
