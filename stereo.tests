import random { Rng }
import ./bounds { Bounds }
import ./choosing { Settings }
import ./game { Game, cull_for, listed, world_boxes }
import ./matrix { Matrix, identity }
import ./plain
import ./samples {
  ahead, any_box, any_camera, any_filter, any_settings, any_transform, camera_at, cube, shift,
  left_eye, right_eye,
}
import ./scene { Scene, default_settings }

const eyes = [left_eye, right_eye]
const everything = Filter { layers: 0xffff_ffff, viewpoint: [0.0; 3], factor: 1.0 }

// Where no object has a range, these give the same lists.
const filters: List<Filter?> = [none, everything]

const lamp = 0
const post = 1
const sign = 2

fn street() -> Game {
  Game.at([(0.0, -20.0), (10.0, -10.0), (-10.0, -10.0), (12.0, -10.0), (0.0, 5.0)])
}

test "two cameras list what their own culls would between them" {
  scene = street().scene
  expect listed(scene, [left_eye]) == [2, 0] and listed(scene, [right_eye]) == [1, 0]
  expect listed(scene, eyes, each(filters)) == [1, 2, 0]
  expect listed(scene, [left_eye, left_eye], each(filters)) == [2, 0]
  expect listed(Scene.new(), eyes, each(filters)) == []
}

test "the order is by the nearer eye" {
  scene = Game.at([(0.0, -10.0), (1.0, -10.0), (-1.0, -10.0)]).scene
  expect listed(scene, [left_eye]) == [2, 0, 1] and listed(scene, [right_eye]) == [1, 0, 2]
  expect listed(scene, eyes, each(filters)) == [1, 2, 0]
}

test "the nearer eye counts even if only the other one sees the object" {
  behind = camera_at([0.0, 0.0, -21.0], identity, 0.1, 1000.0)
  expect listed(street().scene, [behind]) == []
  expect listed(street().scene, [left_eye, behind], each(filters)) == [0, 2]
}

test "what's between the eyes, where neither sees it, isn't listed" {
  var game = Game.at([(0.0, -0.4)])
  expect listed(game.scene, eyes, each(filters)) == []
  game.move(0, shift(0.0, 0.0, -2.0))
  _ = game.update()
  expect listed(game.scene, eyes, each(filters)) == [0]
}

test "the list needs room only for what's on it" {
  (scene, filter) = (street().scene, each(filters))
  var two = [i32(7); 2], three = [i32(7); 3], five = [i32(7); 5]
  expect cull_for(scene, eyes, filter, edit three) == 3 and three == [1, 2, 0]
  expect cull_for(scene, eyes, filter, edit two) fails :too_little_room(3)
  expect two == [7, 7]
  expect cull_for(scene, eyes, filter, edit five) == 3 and five == [1, 2, 0, 7, 7]
}

test "a bad camera, viewpoint or factor is refused before too little room is" {
  var a = left_eye, b = right_eye, filter = everything, room = List.filled(each(0, 5), i32(7))
  match each(0..6) {
    0 => a.view_projection.items[15] = F32.nan()
    1 => b.view_projection.items[0] = F32.nan()
    2 => a.eye[1] = F32.infinity()
    3 => b.eye[2] = -F32.infinity()
    4 => filter.viewpoint[0] = F32.nan()
    else => filter.factor = 0.0
  }

  expect cull_for(street().scene, [a, b], filter, edit room) fails :camera_not_finite
  if filter == everything {
    expect cull_for(street().scene, [a, b], none, edit room) fails :camera_not_finite
  }

  expect room.all(untouched => untouched == 7)
}

test "settings and a filter apply to both cameras" {
  var game = street()
  expect listed(game.scene, eyes, Filter { ..everything, layers: 0 }) == []

  game.hide(post)
  _ = game.update_with_settings()
  expect listed(game.scene, eyes, each(filters)) == [2, 0]

  game.show(post)
  game.put_on(sign, 0x2)
  _ = game.update_with_settings()
  expect listed(game.scene, eyes, Filter { ..everything, layers: 0x1 }) == [1, 0]

  game.limit(lamp, 0.0, 10.0)
  _ = game.update_with_settings()
  expect listed(game.scene, eyes) == [1, 2]
  near_the_lamp = Filter { ..everything, viewpoint: [0.0, 0.0, -15.0] }
  expect listed(game.scene, eyes, near_the_lamp) == [1, 2, 0]
}

// The left camera, looking along +z, and with depths from 0 to 1.
fn turned_left() -> Camera {
  var lens = ahead.view_projection, turn = identity
  (lens.items[10], lens.items[14]) = (-1000.0 / 999.9, -100.0 / 999.9)
  (turn.items[0], turn.items[10]) = (-1.0, -1.0)
  view = plain.product(turn, shift(1.0, 0.0, 0.0))
  Camera {
    view_projection: plain.product(lens, view),
    depth_range: :zero_to_one,
    eye: left_eye.eye,
  }
}

test "the cameras may look different ways, and have different depth ranges" {
  expect listed(street().scene, [turned_left()]) == [4]
  expect listed(street().scene, [turned_left(), right_eye], each(filters)) == [4, 1, 0]
}

const no_limit = F32.infinity()

// Both eyes see this. It's 10 from the right one, and about 10.2 from the left.
const ahead_of_the_right: [F32; 3] = [1.0, 0.0, -10.0]

test "with no viewpoint, an object's range is measured from the nearer eye" {
  expect listed(Game.tower(ahead_of_the_right, [0.0, 10.1]).scene, eyes) == [0]
  expect listed(Game.tower(ahead_of_the_right, [10.1, no_limit]).scene, eyes) == []

  // This is about 14.9 from the left eye, which doesn't see it, and 13.5 from the right.
  expect listed(Game.tower([10.0, 0.0, -10.0], [14.0, no_limit]).scene, eyes) == []
  expect listed(Game.tower([10.0, 0.0, -10.0], [0.0, 14.0]).scene, eyes) == [0]
}

test "where the cameras' own culls list two levels of detail, the nearer eye's is listed" {
  scene = Game.tower(ahead_of_the_right, [0.0, 5.0, 10.1, 50.0, no_limit]).scene
  expect listed(scene, [left_eye]) == [2] and listed(scene, [right_eye]) == [1]
  expect listed(scene, eyes) == [1]
}

test "where the cameras' own culls list no level of detail, the nearer eye's is listed" {
  // The fine level's box is off to the left, and the coarse one's is off to the right.
  boxes = [F32(-11), 9.0].map(x => Bounds { min: [x, 0.0, 0.0], max: [x, 0.0, 0.0] })
  var game = Game.tower(ahead_of_the_right, [0.0, 10.1, no_limit])
  _ = game.scene.update([-1, -1], [shift(1.0, 0.0, -10.0); 2], boxes, [1, 1])
  expect listed(game.scene, [left_eye]) == [] and listed(game.scene, [right_eye]) == []
  expect listed(game.scene, eyes) == [0]
}

test "levels of detail that only the farther eye sees are still picked by the nearer one" {
  scene = Game.tower([-1.0, 0.0, -10.0], [0.0, 10.1, no_limit]).scene
  expect listed(scene, [left_eye]) == [0] and listed(scene, [right_eye]) == [1]
  expect listed(scene, [turned_left(), right_eye]) == [0]
}

test "of levels of detail that aren't a whole set, just the nearer eye's is listed" {
  var game = Game.tower(ahead_of_the_right, [0.0, 10.1, 50.0, no_limit])
  match each(0..3) {
    0 => game.limit(2, 50.0, 400.0)
    1 => game.hide(2)
    else => game.put_on(2, 0)
  }

  _ = game.update_with_settings()
  expect listed(game.scene, eyes) == [0]
  expect listed(game.scene, eyes, everything) == [0]
}

// This is about 50.6 from the left eye, and 49.4 from the right.
const by_the_switch: [F32; 3] = [30.0, 0.0, -40.0]

test "a tree is drawn at just the level of detail that the nearer eye gives it" {
  switches: [F32; 3] = [0.0, 50.0, 400.0]
  place: [F32; 3] = each(by_the_switch, [-30.0, 0.0, -40.0])
  expect listed(Game.tower(place, switches, [cube(1.0); 2]).scene, eyes) == [0]

  // This is exactly 50 from the right eye.
  expect listed(Game.tower([31.0, 0.0, -40.0], switches, [cube(1.0); 2]).scene, eyes) == [1]
}

test "so it is if its last level is out of view" {
  boxes = [cube(6.0), cube(6.0), cube(4.0)]
  scene = Game.tower([40.0, 0.0, -30.0], [0.0, 50.0, 200.0, no_limit], boxes).scene
  expect listed(scene, eyes) == [0]
}

test "an object that's too close to the nearer eye is left off, whatever shares its position" {
  alone = Game.tower(by_the_switch, [50.0, 300.0], [cube(1.0)]).scene
  expect listed(alone, eyes) == []
  expect listed(alone, [left_eye, left_eye]) == [0] and listed(alone, eyes, everything) == [0]

  var among_levels = Game.at([(30.0, -40.0); 3], 1.0)
  among_levels.limit(0, 50.0, 300.0)
  among_levels.limit(1, 0.0, 50.0)
  among_levels.limit(2, 50.0, no_limit)
  _ = among_levels.update_with_settings()
  expect listed(among_levels.scene, eyes) == [1]
}

test "two cameras may need less room than one" {
  var game = Game.of([-1; 3], [shift(30.0, 0.0, -40.0); 3], [cube(1.0); 3])
  var one = [i32(7)], no_room = List<i32>()
  game.limit(0, 0.0, 50.0)
  game.limit(1, 50.0, 400.0)
  game.limit(2, 50.0, 300.0)
  _ = game.update_with_settings()
  expect game.scene.cull(left_eye, edit one) fails :too_little_room(2)
  expect cull_for(game.scene, eyes, none, edit one) == 1 and one == [0]
  expect cull_for(game.scene, eyes, none, edit no_room) fails :too_little_room(1)
}

test "ranges are measured from the nearer eye even if only the other one sees the object" {
  var turn = identity
  (turn.items[0], turn.items[10]) = (-1.0, -1.0)
  turned_right = camera_at(right_eye.eye, turn, 0.1, 1000.0)
  scene = Game.tower(by_the_switch, [0.0, 50.0, 400.0], [cube(1.0); 2]).scene
  expect listed(scene, [left_eye]) == [1] and listed(scene, [turned_right]) == []
  expect listed(scene, [left_eye, turned_right]) == [0]
}

test "after each frame, the list is what the two cameras see, weeded and merged by hand" (
  seed: u64,
  count: u8,
) {
  var rng = random.new(seed), game = Game.random(edit rng, count)
  for frame in 0..8 {
    game.apply_any(edit rng, [0, 1, 4, 100][rng.below(4)])
    if frame < 3 {
      _ = game.update()
    } else {
      game.settings = game.parents.map(_ => any_settings(edit rng))
      game.moved.fill(1)
      game.changed.fill(1)
      _ = game.update_with_settings()
    }

    scene = game.scene
    (a, b, filter) = (any_camera(edit rng, 10.0), any_camera(edit rng, 10.0), any_filter(edit rng))
    own = listed(scene, [a], filter) + listed(scene, [b], filter)
    expect listed(scene, [a, b], filter) == plain.merged(own, a, b, world_boxes(scene))
    expect listed(scene, [a, a], filter) == listed(scene, [a], filter)

    (unset, worlds) = (game.fresh_scene(), scene.world_matrices())
    chosen = (listed(unset, [a]) + listed(unset, [b])).filter(
      i => plain.is_chosen_by_both(game.parents, game.settings, worlds, [a.eye, b.eye], i)
    )
    expect listed(scene, [a, b]) == plain.merged(chosen, a, b, world_boxes(scene))
    expect listed(scene, [a, a]) == listed(scene, [a])
  }
}

test "among many towers, none has two levels listed, and each that's all in view has one" (
  seed: u64,
) {
  var rng = random.new(seed), locals = List<Matrix>(), settings = List<Settings>()
  for _ in 0..30 {
    (place, switch) = (any_transform(edit rng, 12.0), F32(rng.below(15)))
    switches = [0.0, switch, switch + F32(rng.below(8)), no_limit]

    // The fourth object is no level of the tower, unless its range happens to fit.
    for level in 0..3 {
      settings.push(Settings {
        ..default_settings(),
        start: switches[level],
        end: switches[level + 1],
      })
    }

    settings.push(any_settings(edit rng))
    locals.grow_by(4, place)
  }

  var game = Game.of(locals.map(_ => i32(-1)), locals, locals.map(_ => any_box(edit rng)))
  game.settings = settings
  _ = game.update_with_settings()
  (scene, unset) = (game.scene, game.fresh_scene())

  // The second camera may have the first one's view, and measure from somewhere else.
  (a, other) = (any_camera(edit rng, 5.0), any_camera(edit rng, 5.0))
  b = if rng.chance(0.5) { other } else { Camera { ..a, eye: other.eye } }
  (in_view, list) = (listed(unset, [a]) + listed(unset, [b]), listed(scene, [a, b]))
  for first in 0..locals.size by 4 {
    levels = [i32(first), i32(first + 1), i32(first + 2)]
    if levels.all(level => in_view.has(level)) {
      expect levels.count(level => list.has(level)) == 1
    } else {
      expect levels.count(level => list.has(level)) <= 1
    }
  }

  chosen =
    in_view.filter(i => plain.is_chosen_by_both(game.parents, settings, locals, [a.eye, b.eye], i))
  expect list == plain.merged(chosen, a, b, world_boxes(scene))
}
