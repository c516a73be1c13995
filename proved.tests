import random
import ./game { Change, Game }
import ./matrix { identity }
import ./samples { Lens, camera_with, cube, left_eye, right_eye, shift }

test "two updates agree after any changes" (seed: u64, count: u8, changes: List<Change>) {
  var rng = random.new(seed), game = Game.random(edit rng, count)
  (scene, last_locals) = (game.fresh_scene(), copy game.locals)
  for change in changes { game.apply(edit rng, change) }
  (by_branches, whole) = agrees_with_updating_everything(
    scene, last_locals, game.parents, game.locals, game.boxes, game.moved,
  )

  expect by_branches.world_matrices() == whole.world_matrices()
}

test "a scene that's kept up to date lists the level of detail that a new one does" {
  var scene = new_scene_is_current(), visible = [i32(7); 2]
  nothing = Arrays { parents: [], locals: [], boxes: [], settings: [] }
  near = Arrays {
    parents: [-1, 0],
    locals: [shift(0.0, 0.0, -10.0), identity],
    boxes: [cube(1.0), cube(2.0)],
    settings: [
      Settings { ..default_settings, end: 50.0 },
      Settings { ..default_settings, start: 50.0 },
    ],
  }

  far = Arrays { ..near, locals: [shift(0.0, 0.0, -60.0), identity] }
  stays_up_to_date(edit scene, nothing, near, [0, 0], [u8(0), 0][..])
  stays_up_to_date(edit scene, near, far, [1, 0], none)

  camera = camera_with(each(Lens.all))
  cull = Cull { camera, filter: Filter.default(camera) }
  expect depends_only_on_the_arrays(scene, starts_up_to_date(far), far, cull) == ([1], [1])
  expect lists_one_level(scene, far.settings, [0, 1], [0.0, 0.0, -60.0], cull, edit visible) == 1
  expect visible == [1, 7]
}

test "the rules for two cameras hold of a post that only one of them sees" {
  var scene = Scene.new(), visible = [i32(7)]
  (boxes, settings) = ([cube(0.25)], [default_settings])
  _ = scene.update([-1], [shift(10.0, 0.0, -10.0)], boxes, [0])
  lists = Lists { both: [0], left: [], right: [0] }
  expect lists_what_each_eye_would(scene, left_eye, right_eye, Filter.default(left_eye)) == lists
  expect differs_only_by_ranges(scene, left_eye, right_eye) == lists

  filter: Filter? = each(none, Filter.default(left_eye))
  cull = Cull { camera: left_eye, second: right_eye, filter }
  expect lists_just_what_is_chosen(scene, boxes, settings, cull, edit visible) == 1
  expect visible == [0]
  expect swapping_changes_nothing(scene, left_eye, right_eye, filter) == ([0], [0])
  expect twice_gives_its_own_list(scene, right_eye, filter) == ([0], [0])
}

test "two cameras on either side of a switch list one level, as they do in a new scene" {
  var scene = new_scene_is_current(), fresh = new_scene_is_current()
  nothing = Arrays { parents: [], locals: [], boxes: [], settings: [] }
  tower = Arrays {
    parents: [-1, 0],
    locals: [shift(1.0, 0.0, -10.0), identity],
    boxes: [cube(1.0), cube(2.0)],
    settings: [
      Settings { ..default_settings, end: 10.1 },
      Settings { ..default_settings, start: 10.1 },
    ],
  }

  stays_up_to_date(edit scene, nothing, tower, [0, 0], [u8(0), 0][..])
  stays_up_to_date(edit scene, tower, tower, [1, 0], none)
  stays_up_to_date(edit fresh, nothing, tower, [0, 0], [u8(0), 0][..])

  (both, left) = (Cull { camera: left_eye, second: right_eye }, Cull { camera: left_eye })
  var visible = [i32(7); 2]
  expect lists_one_level(scene, tower.settings, [0, 1], [1.0, 0.0, -10.0], both, edit visible) == 1
  expect visible == [0, 7]
  expect never_lists_two_levels(scene, 0, 1, both) == [0]
  expect never_lists_two_levels(scene, 0, 1, left) == [1]
  expect ignores_bystanders(scene, tower, fresh, tower, 1, both) == (false, false)
  expect ignores_bystanders(scene, tower, fresh, tower, 1, left) == (true, true)
  expect depends_only_on_the_arrays(scene, fresh, tower, both) == ([0], [0])
}
