// Culls for two cameras.

import random { Rng }
import ./bounds { Bounds }
import ./camera { Camera }
import ./choosing { Filter, Settings }
import ./culling { NoList }
import ./game { Change, Game, filtered, listed }
import ./matrix { Matrix, identity }
import ./plain
import ./samples { any_camera, any_filter, any_settings, camera_at, cube, shift }
import ./scene { Scene, default_settings }

const left = camera_at([-1.0, 0.0, 0.0], identity, 0.1, 1000.0)
const right = camera_at([1.0, 0.0, 0.0], identity, 0.1, 1000.0)
const everything = Filter { layers: 0xffff_ffff, viewpoint: [0.0; 3], factor: 1.0 }

// Small cubes with no parents, each at an x and a z.
data Props { places: List<(F32, F32)>, settings: List<Settings>, scene: Scene }

fn Props.at(places: [(F32, F32)]) -> Props {
  var props = Props { places, settings: places.map(_ => default_settings()), scene: Scene.new() }
  props.send()
  props
}

// The scene is only given settings once they aren't all the default.
fn Props.send(edit self) {
  (parents, flags) = (@places.map(_ => i32(-1)), @places.map(_ => u8(1)))
  locals = @places.map(((x, z)) => shift(x, 0.0, z))
  boxes = @places.map(_ => cube(0.25))
  _ = if @settings.all(own => own == default_settings()) {
    @scene.update(parents, locals, boxes, flags)
  } else {
    @scene.update_with_settings(parents, locals, boxes, flags, @settings, flags)
  }
}

const lamp = 0
const post = 1
const sign = 2

fn street() -> Props {
  Props.at([(0.0, -20.0), (10.0, -10.0), (-10.0, -10.0), (12.0, -10.0), (0.0, 5.0)])
}

fn cull(scene: Scene, a: Camera, b: Camera, filter: Filter, edit visible: [i32]) -> Int
    fails NoList {
  scene.cull_stereo_with_filter(a, b, filter, edit visible)
}

// Returns the list for two cameras, once it has checked that their order doesn't matter.
fn together(scene: Scene, a: Camera, b: Camera, filter: Filter = everything) -> List<i32> {
  var visible = List.filled(scene.world_matrices().size, i32(-1)), swapped = copy visible
  count = cull(scene, a, b, filter, edit visible)
  expect cull(scene, b, a, filter, edit swapped) == count and swapped == visible
  expect visible[count..].all(untouched => untouched == -1)
  visible.truncate(count)
  visible
}

test "two cameras list what their own culls would between them" {
  scene = street().scene
  expect listed(scene, left) == [2, 0] and listed(scene, right) == [1, 0]
  expect together(scene, left, right) == [1, 2, 0]
  expect together(scene, left, left) == [2, 0]
  expect together(Scene.new(), left, right) == []
}

test "the order is by the nearer eye" {
  scene = Props.at([(0.0, -10.0), (1.0, -10.0), (-1.0, -10.0)]).scene
  expect listed(scene, left) == [2, 0, 1] and listed(scene, right) == [1, 0, 2]
  expect together(scene, left, right) == [1, 2, 0]
}

test "the nearer eye counts even if only the other one sees the object" {
  behind = camera_at([0.0, 0.0, -21.0], identity, 0.1, 1000.0)
  expect listed(street().scene, behind) == []
  expect together(street().scene, left, behind) == [0, 2]
}

test "what's between the eyes, where neither sees it, isn't listed" {
  var props = Props.at([(0.0, -0.4)])
  expect together(props.scene, left, right) == []
  props.places[0] = (0.0, -2.0)
  props.send()
  expect together(props.scene, left, right) == [0]
}

test "the list needs room only for what's on it" {
  scene = street().scene
  var two = [i32(7); 2], three = [i32(7); 3], five = [i32(7); 5]
  expect cull(scene, left, right, everything, edit three) == 3 and three == [1, 2, 0]
  expect cull(scene, left, right, everything, edit two) fails :too_little_room(3)
  expect two == [7, 7]
  expect cull(scene, left, right, everything, edit five) == 3 and five == [1, 2, 0, 7, 7]
}

test "a bad camera, viewpoint or factor is refused before too little room is" {
  var a = left, b = right, filter = everything, room = List.filled(each(0, 5), i32(7))
  match each(0..6) {
    0 => a.view_projection.items[15] = F32.nan()
    1 => b.view_projection.items[0] = F32.nan()
    2 => a.eye[1] = F32.infinity()
    3 => b.eye[2] = -F32.infinity()
    4 => filter.viewpoint[0] = F32.nan()
    else => filter.factor = 0.0
  }

  expect cull(street().scene, a, b, filter, edit room) fails :camera_not_finite
  expect room.all(untouched => untouched == 7)
}

test "settings and a filter apply to both cameras" {
  var props = street()
  expect together(props.scene, left, right, Filter { ..everything, layers: 0 }) == []

  props.settings[post].is_hidden = true
  props.send()
  expect together(props.scene, left, right) == [2, 0]

  (props.settings[post].is_hidden, props.settings[sign].layers) = (false, 0x2)
  props.send()
  expect together(props.scene, left, right, Filter { ..everything, layers: 0x1 }) == [1, 0]

  props.settings[lamp].end = 10.0
  props.send()
  expect together(props.scene, left, right) == [1, 2]
  near_the_lamp = Filter { ..everything, viewpoint: [0.0, 0.0, -15.0] }
  expect together(props.scene, left, right, near_the_lamp) == [1, 2, 0]
}

// The left camera, looking along +z, and with depths from 0 to 1.
fn turned_left() -> Camera {
  var lens = camera_at([0.0; 3], identity, 0.1, 1000.0).view_projection, turn = identity
  (lens.items[10], lens.items[14]) = (-1000.0 / 999.9, -100.0 / 999.9)
  (turn.items[0], turn.items[10]) = (-1.0, -1.0)
  view = plain.product(turn, shift(1.0, 0.0, 0.0))
  Camera { view_projection: plain.product(lens, view), depth_range: :zero_to_one, eye: left.eye }
}

test "the cameras may look different ways, and have different depth ranges" {
  expect listed(street().scene, turned_left()) == [4]
  expect together(street().scene, turned_left(), right) == [4, 1, 0]
}

fn world_boxes(scene: Scene) -> List<Bounds> {
  count = scene.world_matrices().size
  List.filled_by(count, object => scene.world_box(object) else panic("it's an object"))
}

test "after each frame, the list is the two cameras' own, merged by hand" (seed: u64, count: u8) {
  var rng = random.new(seed), game = Game.new(edit rng, count), scene = Scene.new()
  for frame in 0..8 {
    for _ in 0..[0, 1, 4, 100][rng.below(4)] {
      game.apply(edit rng, Change.all[rng.below(Change.all.size)])
    }

    settings = game.parents.map(_ => any_settings(edit rng))
    flags = game.parents.map(_ => u8(1))
    _ = if frame < 3 {
      game.send(edit scene)
    } else {
      scene.update_with_settings(game.parents, game.locals, game.boxes, flags, settings, flags)
    }

    (a, b, filter) = (any_camera(edit rng, 10.0), any_camera(edit rng, 10.0), any_filter(edit rng))
    own = filtered(scene, a, filter) + filtered(scene, b, filter)
    expect together(scene, a, b, filter) == plain.merged(own, a, b, world_boxes(scene))
    expect together(scene, a, a, filter) == filtered(scene, a, filter)
  }
}
