// A stand-in for the game, which keeps the arrays and changes them at random.

import random { Rng }
import ./bounds { Bounds }
import ./camera { Camera }
import ./choosing { Filter }
import ./matrix { Matrix }
import ./plain
import ./samples { any_box, any_parents, any_transform, around_zero, cube, shift }
import ./scene { Scene }

pub data Game { parents: List<i32>, locals: List<Matrix>, boxes: List<Bounds>, moved: List<u8> }

pub type Change = move | teleport | resize | reattach | detach | add | remove_last | remove_any

const spread = 10.0

pub fn Game.new(edit rng: Rng, count: Size) -> Game {
  Game {
    parents: any_parents(edit rng, count),
    locals: List.filled_by(count, _ => any_transform(edit rng, spread)),
    boxes: List.filled_by(count, _ => any_box(edit rng)),
    moved: List.filled(count, u8(0)),
  }
}

pub fn Game.empty() -> Game { Game { parents: [], locals: [], boxes: [], moved: [] } }

// Makes a change that leaves the parents valid, and sets only the flags that a game has to.
pub fn Game.apply(edit self, edit rng: Rng, change: Change) {
  count = @parents.size
  if count == 0 and change != :add { return }
  match change {
    :move => {
      object = rng.below(count)
      @locals[object] = any_transform(edit rng, spread)
      @moved[object] = u8(rng.between(1, 255))
    }
    :teleport => {
      object = rng.below(count)
      @locals[object] = any_transform(edit rng, 50.0 * spread)
      @moved[object] = 1
    }
    :resize => {
      object = rng.below(count)
      @boxes[object] = any_box(edit rng)
      @moved[object] = 1
    }
    :reattach => {
      (object, parent) = (rng.below(count), rng.below(count))
      if not plain.is_in_branch(@parents, parent, object) { @parents[object] = i32(parent) }
    }
    :detach => @parents[rng.below(count)] = -1
    :add => {
      @parents.push(i32(rng.between(-1, count - 1)))
      @locals.push(any_transform(edit rng, spread))
      @boxes.push(any_box(edit rng))
      @moved.push(1)  // This may take the number of an object that was removed in the same frame.
    }
    :remove_last => {
      @truncate(count - 1)
      for edit parent in @parents {
        if parent == count - 1 { parent = -1 }
      }
    }
    // The last object takes the number of the one that's removed.
    :remove_any => {
      object = rng.below(count)
      for edit parent in @parents {
        if parent == object { parent = -1 } else if parent == count - 1 { parent = i32(object) }
      }

      @moved[count - 1] = 1
      @parents.swap_remove(object)
      @locals.swap_remove(object)
      @boxes.swap_remove(object)
      @moved.swap_remove(object)
    }
  }
}

// Adds a cube, which needs no flag.
pub fn Game.add(edit self, parent: Int, local: Matrix) {
  @parents.push(i32(parent))
  @locals.push(local)
  @boxes.push(cube(1.0))
  @moved.push(0)
}

// Adds cubes all over a square that's 4,000 wide.
pub fn Game.scatter(edit self, edit rng: Rng, count: Int, parent: Int = -1) {
  for _ in 0..count {
    @add(parent, shift(around_zero(edit rng, 2000.0), 0.0, around_zero(edit rng, 2000.0)))
  }
}

pub fn Game.truncate(edit self, count: Size) {
  @parents.truncate(count)
  @locals.truncate(count)
  @boxes.truncate(count)
  @moved.truncate(count)
}

// Updates the scene, clears the flags, and returns how many matrices were recomputed.
pub fn Game.send(edit self, edit scene: Scene) -> Int {
  recomputed = scene.update(@parents, @locals, @boxes, @moved)
  @moved.fill(0)
  recomputed
}

// A scene that was worked out from nothing.
pub fn Game.fresh_scene(self) -> Scene {
  var scene = Scene.new()
  _ = scene.update(@parents, @locals, @boxes, List.filled(@parents.size, u8(1)))
  scene
}

pub fn listed(scene: Scene, camera: Camera) -> List<i32> {
  var visible = List.filled(scene.world_matrices().size, i32(-1))
  count = scene.cull(camera, edit visible)
  expect visible[count..].all(untouched => untouched == -1)
  visible.truncate(count)
  visible
}

pub fn filtered(scene: Scene, camera: Camera, filter: Filter) -> List<i32> {
  var visible = List.filled(scene.world_matrices().size, i32(-1))
  count = scene.cull_with_filter(camera, filter, edit visible)
  expect visible[count..].all(untouched => untouched == -1)
  visible.truncate(count)
  visible
}

// Checks the list against plain geometry.
pub fn Game.check_list(self, scene: Scene, camera: Camera) {
  visible = listed(scene, camera)
  members = Set.of(visible)
  expect members.size == visible.size

  boxes = List.filled_by(@parents.size, i => scene.world_box(i) else panic("it's an object"))
  for i in 1..visible.size {
    (nearer, farther) = (boxes[visible[i - 1]], boxes[visible[i]])
    expect plain.distance(camera.eye, nearer) <= plain.distance(camera.eye, farther) * 1.000_001
  }

  for object, world in plain.worlds(@parents, @locals) {
    if not members.has(i32(object)) {
      expect plain.is_beyond_a_side(camera, plain.corners(@boxes[object], world))
      continue
    }

    // What's listed is near the view, so listing everything wouldn't pass.
    var wider = copy boxes[object]
    for edit x in wider.min { x -= 0.01 }
    for edit x in wider.max { x += 0.01 }
    expect not plain.is_beyond_a_side(camera, plain.corners(wider, shift(0.0, 0.0, 0.0)))
  }
}
