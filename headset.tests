// Culls for two cameras.

import random { Rng }
import ./bounds { Bounds }
import ./camera { Camera }
import ./choosing { Filter, Settings }
import ./culling { NoList }
import ./game { Game, filtered, listed }
import ./matrix { Matrix, identity }
import ./plain
import ./samples {
  any_box, any_camera, any_filter, any_settings, any_transform, camera_at, cube, shift,
}
import ./scene { Scene, default_settings }

const left = camera_at([-1.0, 0.0, 0.0], identity, 0.1, 1000.0)
const right = camera_at([1.0, 0.0, 0.0], identity, 0.1, 1000.0)
const everything = Filter { layers: 0xffff_ffff, viewpoint: [0.0; 3], factor: 1.0 }

// Where no object has a range, these give the same lists.
const filters: List<Filter?> = [none, everything]

// Cubes with no parents, each at an x and a z.
data Props { places: List<(F32, F32)>, boxes: List<Bounds>, settings: List<Settings>, scene: Scene }

fn Props.at(places: [(F32, F32)], reach: F32 = 0.25) -> Props {
  var props = Props {
    places,
    boxes: places.map(_ => cube(reach)),
    settings: places.map(_ => default_settings()),
    scene: Scene.new(),
  }

  props.send()
  props
}

// The scene is only given settings once they aren't all the default.
fn Props.send(edit self) {
  (parents, flags) = (@places.map(_ => i32(-1)), @places.map(_ => u8(1)))
  locals = @places.map(((x, z)) => shift(x, 0.0, z))
  _ = if @settings.all(own => own == default_settings()) {
    @scene.update(parents, locals, @boxes, flags)
  } else {
    @scene.update_with_settings(parents, locals, @boxes, flags, @settings, flags)
  }
}

const lamp = 0
const post = 1
const sign = 2

fn street() -> Props {
  Props.at([(0.0, -20.0), (10.0, -10.0), (-10.0, -10.0), (12.0, -10.0), (0.0, 5.0)])
}

fn cull(scene: Scene, a: Camera, b: Camera, filter: Filter?, edit visible: [i32]) -> Int
    fails NoList {
  match filter {
    some(given) => scene.cull_stereo_with_filter(a, b, given, edit visible)
    none => scene.cull_stereo(a, b, edit visible)
  }
}

// Returns the list for two cameras, once it has checked that their order doesn't matter.
fn together(scene: Scene, a: Camera, b: Camera, filter: Filter? = none) -> List<i32> {
  var visible = List.filled(scene.world_matrices().size, i32(-1)), swapped = copy visible
  count = cull(scene, a, b, filter, edit visible)
  expect cull(scene, b, a, filter, edit swapped) == count and swapped == visible
  expect visible[count..].all(untouched => untouched == -1)
  visible.truncate(count)
  visible
}

test "two cameras list what their own culls would between them" {
  scene = street().scene
  expect listed(scene, left) == [2, 0] and listed(scene, right) == [1, 0]
  expect together(scene, left, right, each(filters)) == [1, 2, 0]
  expect together(scene, left, left, each(filters)) == [2, 0]
  expect together(Scene.new(), left, right, each(filters)) == []
}

test "the order is by the nearer eye" {
  scene = Props.at([(0.0, -10.0), (1.0, -10.0), (-1.0, -10.0)]).scene
  expect listed(scene, left) == [2, 0, 1] and listed(scene, right) == [1, 0, 2]
  expect together(scene, left, right, each(filters)) == [1, 2, 0]
}

test "the nearer eye counts even if only the other one sees the object" {
  behind = camera_at([0.0, 0.0, -21.0], identity, 0.1, 1000.0)
  expect listed(street().scene, behind) == []
  expect together(street().scene, left, behind, each(filters)) == [0, 2]
}

test "what's between the eyes, where neither sees it, isn't listed" {
  var props = Props.at([(0.0, -0.4)])
  expect together(props.scene, left, right, each(filters)) == []
  props.places[0] = (0.0, -2.0)
  props.send()
  expect together(props.scene, left, right, each(filters)) == [0]
}

test "the list needs room only for what's on it" {
  (scene, filter) = (street().scene, each(filters))
  var two = [i32(7); 2], three = [i32(7); 3], five = [i32(7); 5]
  expect cull(scene, left, right, filter, edit three) == 3 and three == [1, 2, 0]
  expect cull(scene, left, right, filter, edit two) fails :too_little_room(3)
  expect two == [7, 7]
  expect cull(scene, left, right, filter, edit five) == 3 and five == [1, 2, 0, 7, 7]
}

test "a bad camera, viewpoint or factor is refused before too little room is" {
  var a = left, b = right, filter = everything, room = List.filled(each(0, 5), i32(7))
  match each(0..6) {
    0 => a.view_projection.items[15] = F32.nan()
    1 => b.view_projection.items[0] = F32.nan()
    2 => a.eye[1] = F32.infinity()
    3 => b.eye[2] = -F32.infinity()
    4 => filter.viewpoint[0] = F32.nan()
    else => filter.factor = 0.0
  }

  expect cull(street().scene, a, b, filter, edit room) fails :camera_not_finite
  if filter == everything {
    expect cull(street().scene, a, b, none, edit room) fails :camera_not_finite
  }

  expect room.all(untouched => untouched == 7)
}

test "settings and a filter apply to both cameras" {
  var props = street()
  expect together(props.scene, left, right, Filter { ..everything, layers: 0 }) == []

  props.settings[post].is_hidden = true
  props.send()
  expect together(props.scene, left, right, each(filters)) == [2, 0]

  (props.settings[post].is_hidden, props.settings[sign].layers) = (false, 0x2)
  props.send()
  expect together(props.scene, left, right, Filter { ..everything, layers: 0x1 }) == [1, 0]

  props.settings[lamp].end = 10.0
  props.send()
  expect together(props.scene, left, right) == [1, 2]
  near_the_lamp = Filter { ..everything, viewpoint: [0.0, 0.0, -15.0] }
  expect together(props.scene, left, right, near_the_lamp) == [1, 2, 0]
}

// The left camera, looking along +z, and with depths from 0 to 1.
fn turned_left() -> Camera {
  var lens = camera_at([0.0; 3], identity, 0.1, 1000.0).view_projection, turn = identity
  (lens.items[10], lens.items[14]) = (-1000.0 / 999.9, -100.0 / 999.9)
  (turn.items[0], turn.items[10]) = (-1.0, -1.0)
  view = plain.product(turn, shift(1.0, 0.0, 0.0))
  Camera { view_projection: plain.product(lens, view), depth_range: :zero_to_one, eye: left.eye }
}

test "the cameras may look different ways, and have different depth ranges" {
  expect listed(street().scene, turned_left()) == [4]
  expect together(street().scene, turned_left(), right, each(filters)) == [4, 1, 0]
}

// Objects at one place, with these ranges.
fn stack(place: (F32, F32), ranges: [(F32, F32)], reach: F32 = 1.0) -> Props {
  var props = Props.at(ranges.map(_ => place), reach)
  props.settings = ranges.map(((start, end)) => Settings { ..default_settings(), start, end })
  props.send()
  props
}

// The same, with ranges that run from each switch to the next.
fn tower(place: (F32, F32), switches: [F32], reach: F32 = 0.25) -> Props {
  ranges = List.filled_by(switches.size - 1, level => (switches[level], switches[level + 1]))
  stack(place, ranges, reach)
}

const no_limit = F32.infinity()

// Both eyes see this. It's 10 from the right one, and about 10.2 from the left.
const ahead_of_the_right: (F32, F32) = (1.0, -10.0)

test "with no viewpoint, an object's range is measured from the nearer eye" {
  expect together(tower(ahead_of_the_right, [0.0, 10.1]).scene, left, right) == [0]
  expect together(tower(ahead_of_the_right, [10.1, no_limit]).scene, left, right) == []

  // This is about 14.9 from the left eye, which doesn't see it, and 13.5 from the right.
  expect together(tower((10.0, -10.0), [14.0, no_limit]).scene, left, right) == []
  expect together(tower((10.0, -10.0), [0.0, 14.0]).scene, left, right) == [0]
}

test "where the cameras' own culls list two levels of detail, the nearer eye's is listed" {
  scene = tower(ahead_of_the_right, [0.0, 5.0, 10.1, 50.0, no_limit]).scene
  expect listed(scene, left) == [2] and listed(scene, right) == [1]
  expect together(scene, left, right) == [1]
}

test "where the cameras' own culls list no level of detail, the nearer eye's is listed" {
  // The fine level's box is off to the left, and the coarse one's is off to the right.
  boxes = [F32(-11), 9.0].map(x => Bounds { min: [x, 0.0, 0.0], max: [x, 0.0, 0.0] })
  var props = tower(ahead_of_the_right, [0.0, 10.1, no_limit])
  _ = props.scene.update([-1, -1], [shift(1.0, 0.0, -10.0); 2], boxes, [1, 1])
  expect listed(props.scene, left) == [] and listed(props.scene, right) == []
  expect together(props.scene, left, right) == [0]
}

test "levels of detail that only the farther eye sees are still picked by the nearer one" {
  scene = tower((-1.0, -10.0), [0.0, 10.1, no_limit]).scene
  expect listed(scene, left) == [0] and listed(scene, right) == [1]
  expect together(scene, turned_left(), right) == [0]
}

test "of levels of detail that aren't a whole set, just the nearer eye's is listed" {
  var props = tower(ahead_of_the_right, [0.0, 10.1, 50.0, no_limit])
  match each(0..3) {
    0 => props.settings[2].end = 400.0
    1 => props.settings[2].is_hidden = true
    else => props.settings[2].layers = 0
  }

  props.send()
  expect together(props.scene, left, right) == [0]
  expect together(props.scene, left, right, everything) == [0]
}

// This is about 50.6 from the left eye, and 49.4 from the right.
const by_the_switch: (F32, F32) = (30.0, -40.0)

test "a tree is drawn at just the level of detail that the nearer eye gives it" {
  switches: [F32; 3] = [0.0, 50.0, 400.0]
  place: (F32, F32) = each(by_the_switch, (-30.0, -40.0))
  expect together(tower(place, switches, reach: 1.0).scene, left, right) == [0]

  // This is exactly 50 from the right eye.
  expect together(tower((31.0, -40.0), switches, reach: 1.0).scene, left, right) == [1]
}

test "so it is if its last level is out of view" {
  var props = tower((40.0, -30.0), [0.0, 50.0, 200.0, no_limit])
  props.boxes = [cube(6.0), cube(6.0), cube(4.0)]
  props.send()
  expect together(props.scene, left, right) == [0]
}

test "an object that's too close to the nearer eye is left off, whatever shares its position" {
  alone = stack(by_the_switch, [(50.0, 300.0)]).scene
  expect together(alone, left, right) == []
  expect together(alone, left, left) == [0] and together(alone, left, right, everything) == [0]

  among_levels = stack(by_the_switch, [(50.0, 300.0), (0.0, 50.0), (50.0, no_limit)]).scene
  expect together(among_levels, left, right) == [1]
}

test "ranges are measured from the nearer eye even if only the other one sees the object" {
  var turn = identity
  (turn.items[0], turn.items[10]) = (-1.0, -1.0)
  turned_right = camera_at(right.eye, turn, 0.1, 1000.0)
  scene = tower(by_the_switch, [0.0, 50.0, 400.0], reach: 1.0).scene
  expect listed(scene, left) == [1] and listed(scene, turned_right) == []
  expect together(scene, left, turned_right) == [0]
}

fn world_boxes(scene: Scene) -> List<Bounds> {
  count = scene.world_matrices().size
  List.filled_by(count, object => scene.world_box(object) else panic("it's an object"))
}

test "after each frame, the list is what the two cameras see, weeded and merged by hand" (
  seed: u64,
  count: u8,
) {
  var rng = random.new(seed), game = Game.random(edit rng, count)
  for frame in 0..8 {
    game.apply_any(edit rng, [0, 1, 4, 100][rng.below(4)])
    if frame < 3 {
      _ = game.update()
    } else {
      game.settings = game.parents.map(_ => any_settings(edit rng))
      game.moved.fill(1)
      game.changed.fill(1)
      _ = game.update_with_settings()
    }

    scene = game.scene
    (a, b, filter) = (any_camera(edit rng, 10.0), any_camera(edit rng, 10.0), any_filter(edit rng))
    own = filtered(scene, a, filter) + filtered(scene, b, filter)
    expect together(scene, a, b, filter) == plain.merged(own, a, b, world_boxes(scene))
    expect together(scene, a, a, filter) == filtered(scene, a, filter)

    (unset, worlds) = (game.fresh_scene(), scene.world_matrices())
    chosen = (listed(unset, a) + listed(unset, b)).filter(
      i => plain.is_chosen_by_both(game.parents, game.settings, worlds, [a.eye, b.eye], i)
    )
    expect together(scene, a, b) == plain.merged(chosen, a, b, world_boxes(scene))
    expect together(scene, a, a) == listed(scene, a)
  }
}

test "among many towers, none has two levels listed, and each that's all in view has one" (
  seed: u64,
) {
  var rng = random.new(seed), locals = List<Matrix>(), settings = List<Settings>()
  for _ in 0..30 {
    (place, switch) = (any_transform(edit rng, 12.0), F32(rng.below(15)))
    switches = [0.0, switch, switch + F32(rng.below(8)), no_limit]

    // The fourth object is no level of the tower, unless its range happens to fit.
    for level in 0..3 {
      settings.push(Settings {
        ..default_settings(),
        start: switches[level],
        end: switches[level + 1],
      })
    }

    settings.push(any_settings(edit rng))
    locals.grow_by(4, place)
  }

  (parents, flags) = (locals.map(_ => i32(-1)), locals.map(_ => u8(0)))
  boxes = locals.map(_ => any_box(edit rng))
  var unset = Scene.new(), scene = Scene.new()
  _ = unset.update(parents, locals, boxes, flags)
  _ = scene.update_with_settings(parents, locals, boxes, flags, settings, flags)

  // The second camera may have the first one's view, and measure from somewhere else.
  (a, other) = (any_camera(edit rng, 5.0), any_camera(edit rng, 5.0))
  b = if rng.chance(0.5) { other } else { Camera { ..a, eye: other.eye } }
  (in_view, list) = (listed(unset, a) + listed(unset, b), together(scene, a, b))
  for first in 0..locals.size by 4 {
    levels = [i32(first), i32(first + 1), i32(first + 2)]
    if levels.all(level => in_view.has(level)) {
      expect levels.count(level => list.has(level)) == 1
    } else {
      expect levels.count(level => list.has(level)) <= 1
    }
  }

  chosen =
    in_view.filter(i => plain.is_chosen_by_both(parents, settings, locals, [a.eye, b.eye], i))
  expect list == plain.merged(chosen, a, b, world_boxes(scene))
}
