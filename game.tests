// A stand-in for the game, which keeps the arrays, changes them and sends them to its scene.

import random { Rng }
import ./bounds { Bounds }
import ./camera { Camera }
import ./choosing { Filter, Settings, default_settings }
import ./culling { NoList }
import ./matrix { Matrix, identity }
import ./plain
import ./samples { ahead, any_box, any_parents, any_transform, around_zero, cube, no_box, shift }
import ./scene { Scene }

pub data Game {
  parents: List<i32> = [],
  locals: List<Matrix> = [],
  boxes: List<Bounds> = [],
  moved: List<u8> = [],
  settings: List<Settings> = [],
  changed: List<u8> = [],
  scene: Scene = Scene.new(),
}

pub type Change = move | teleport | resize | reattach | detach | add | remove_last | remove_any

const spread = 10.0

// These objects have the default settings and no flags, and haven't been sent to the scene yet.
pub fn Game.of(parents: [i32], locals: [Matrix], boxes: [Bounds]) -> Game {
  no_flags = parents.map(_ => u8(0))
  settings = parents.map(_ => default_settings)
  Game { parents, locals, boxes, moved: no_flags, settings, changed: no_flags }
}

pub fn Game.random(edit rng: Rng, count: Size) -> Game {
  parents = any_parents(edit rng, count)
  locals = List.filled_by(count, _ => any_transform(edit rng, spread))
  Game.of(parents, locals, List.filled_by(count, _ => any_box(edit rng)))
}

// Cubes with no parents, each at an x and a z, after an update without settings.
pub fn Game.at(places: [(F32, F32)], reach: F32 = 0.25) -> Game {
  var game = Game {}
  for (x, z) in places { game.add(-1, shift(x, 0.0, z), cube(reach)) }
  _ = game.update()
  game
}

// Cubes that reach 1, each with a z in its local transform. They haven't been sent yet.
pub fn Game.in_line(parents: [i32], zs: [F32]) -> Game {
  Game.of(parents, zs.map(z => shift(0.0, 0.0, z)), zs.map(_ => cube(1.0)))
}

// Levels of detail at one position, whose ranges run from each switch to the next, after an update
// with settings. Any level that `boxes` has no entry for is a small cube. A base is object 0, which
// has nothing to draw, and has the levels as its children.
pub fn Game.tower(
  position: [F32; 3],
  switches: [F32],
  boxes: [Bounds] = [],
  has_base: Bool = false,
) -> Game {
  var game = Game {}
  place = shift(position[0], position[1], position[2])
  if has_base { game.add(-1, place, no_box) }
  for level in 0..switches.size - 1 {
    box = boxes.get(level) else cube(0.25)
    if has_base { game.add(0, identity, box) } else { game.add(-1, place, box) }
    game.limit(game.parents.size - 1, switches[level], switches[level + 1])
  }

  _ = game.update()
  _ = game.update_with_settings()
  game
}

// Makes a change that leaves the parents valid, and sets only the flags that a game has to.
pub fn Game.apply(edit self, edit rng: Rng, change: Change) {
  count = @parents.size
  if count == 0 and change != :add { return }
  match change {
    :move => {
      object = rng.below(count)
      @locals[object] = any_transform(edit rng, spread)
      @moved[object] = u8(rng.between(1, 255))
    }
    :teleport => {
      object = rng.below(count)
      @locals[object] = any_transform(edit rng, 50.0 * spread)
      @moved[object] = 1
    }
    :resize => {
      object = rng.below(count)
      @boxes[object] = any_box(edit rng)
      @moved[object] = 1
    }
    :reattach => {
      (object, parent) = (rng.below(count), rng.below(count))
      if not plain.is_in_branch(@parents, parent, object) { @parents[object] = i32(parent) }
    }
    :detach => @parents[rng.below(count)] = -1
    :add => {
      @add(rng.between(-1, count - 1), any_transform(edit rng, spread), any_box(edit rng))

      // This may take the number of an object that was removed in the same frame.
      (@moved[count], @changed[count]) = (1, 1)
    }
    :remove_last => {
      @truncate(count - 1)
      for edit parent in @parents {
        if parent == count - 1 { parent = -1 }
      }
    }
    // The last object takes the number of the one that's removed.
    :remove_any => {
      object = rng.below(count)
      for edit parent in @parents {
        if parent == object { parent = -1 } else if parent == count - 1 { parent = i32(object) }
      }

      (@moved[count - 1], @changed[count - 1]) = (1, 1)
      @parents.swap_remove(object)
      @locals.swap_remove(object)
      @boxes.swap_remove(object)
      @moved.swap_remove(object)
      @settings.swap_remove(object)
      @changed.swap_remove(object)
    }
  }
}

pub fn Game.apply_any(edit self, edit rng: Rng, changes: Int) {
  for _ in 0..changes { @apply(edit rng, Change.all[rng.below(Change.all.size)]) }
}

// A new object needs no flags.
pub fn Game.add(edit self, parent: Int, local: Matrix, box: Bounds = cube(1.0)) {
  @parents.push(i32(parent))
  @locals.push(local)
  @boxes.push(box)
  @moved.push(0)
  @settings.push(default_settings)
  @changed.push(0)
}

// Adds cubes all over a square that's 4,000 wide.
pub fn Game.scatter(edit self, edit rng: Rng, count: Int, parent: Int = -1) {
  for _ in 0..count {
    @add(parent, shift(around_zero(edit rng, 2000.0), 0.0, around_zero(edit rng, 2000.0)))
  }
}

pub fn Game.truncate(edit self, count: Size) {
  @parents.truncate(count)
  @locals.truncate(count)
  @boxes.truncate(count)
  @moved.truncate(count)
  @settings.truncate(count)
  @changed.truncate(count)
}

pub fn Game.move(edit self, object: Int, local: Matrix) {
  (@locals[object], @moved[object]) = (local, 1)
}

pub fn Game.hide(edit self, object: Int, is_hidden: Bool = true) {
  (@settings[object].is_hidden, @changed[object]) = (is_hidden, 1)
}

pub fn Game.show(edit self, object: Int) { @hide(object, false) }

pub fn Game.put_on(edit self, object: Int, layers: u32) {
  (@settings[object].layers, @changed[object]) = (layers, 1)
}

pub fn Game.limit(edit self, object: Int, start: F32, end: F32) {
  (@settings[object].start, @settings[object].end, @changed[object]) = (start, end, 1)
}

// Updates the scene, clears the flags that it read, and returns how many matrices were recomputed.
pub fn Game.update(edit self) -> Int {
  recomputed = @scene.update(@parents, @locals, @boxes, @moved)
  @moved.fill(0)
  recomputed
}

pub fn Game.update_with_settings(edit self) -> Int {
  recomputed = @scene.update_with_settings(@parents, @locals, @boxes, @moved, @settings, @changed)
  @moved.fill(0)
  @changed.fill(0)
  recomputed
}

// A scene that was worked out from nothing, and was given no settings.
pub fn Game.fresh_scene(self) -> Scene {
  var scene = Scene.new()
  _ = scene.update(@parents, @locals, @boxes, List.filled(@parents.size, u8(1)))
  scene
}

pub fn world_boxes(scene: Scene) -> List<Bounds> {
  count = scene.world_matrices().size
  List.filled_by(count, object => scene.world_box(object) else panic("it's an object"))
}

// Makes whichever of the four culls takes this many cameras, and a filter or none.
pub fn cull_for(scene: Scene, cameras: [Camera], filter: Filter?, edit visible: [i32]) -> Int
    fails NoList {
  match (cameras, filter) {
    ([camera], none) => scene.cull(camera, edit visible)
    ([camera], some(given)) => scene.cull_with_filter(camera, given, edit visible)
    ([a, b], none) => scene.cull_stereo(a, b, edit visible)
    ([a, b], some(given)) => scene.cull_stereo_with_filter(a, b, given, edit visible)
    else => panic("a cull has one camera or two")
  }
}

// Returns that cull's list, once it has checked that the rest of the array was left alone, and that
// the order of two cameras doesn't matter.
pub fn listed(scene: Scene, cameras: [Camera], filter: Filter? = none) -> List<i32> {
  var visible = List.filled(scene.world_matrices().size, i32(-1))
  count = cull_for(scene, cameras, filter, edit visible)
  expect visible[count..].all(untouched => untouched == -1)
  if cameras.size == 2 {
    var swapped = List.filled(visible.size, i32(-1))
    expect cull_for(scene, cameras.reversed(), filter, edit swapped) == count and swapped == visible
  }

  visible.truncate(count)
  visible
}

// What the camera `ahead` lists.
pub fn Game.list(self) -> List<i32> { listed(@scene, [ahead]) }

// Checks the list against plain geometry.
pub fn Game.check_list(self, camera: Camera) {
  visible = listed(@scene, [camera])
  members = Set.of(visible)
  expect members.size == visible.size

  boxes = world_boxes(@scene)
  for i in 1..visible.size {
    (nearer, farther) = (boxes[visible[i - 1]], boxes[visible[i]])
    expect plain.distance(camera.eye, nearer) <= plain.distance(camera.eye, farther) * 1.000_001
  }

  for object, world in plain.worlds(@parents, @locals) {
    if not members.has(i32(object)) {
      expect plain.is_beyond_a_side(camera, plain.corners(@boxes[object], world))
      continue
    }

    // What's listed is near the view, so listing everything wouldn't pass.
    var wider = copy boxes[object]
    for edit x in wider.min { x -= 0.01 }
    for edit x in wider.max { x += 0.01 }
    expect not plain.is_beyond_a_side(camera, plain.corners(wider, shift(0.0, 0.0, 0.0)))
  }
}
