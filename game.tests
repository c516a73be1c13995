// A stand-in for the game, which keeps the arrays and changes them at random.

import random { Rng }
import ./bounds { Bounds }
import ./matrix { Matrix }
import ./plain
import ./samples { any_box, any_parents, any_transform }
import ./scene { Scene }

pub data Game { parents: List<i32>, locals: List<Matrix>, boxes: List<Bounds>, moved: List<u8> }

pub type Change = move | teleport | resize | reattach | detach | add | remove_last | remove_any

const spread = 10.0

pub fn Game.new(edit rng: Rng, count: Size) -> Game {
  Game {
    parents: any_parents(edit rng, count),
    locals: List.filled_by(count, _ => any_transform(edit rng, spread)),
    boxes: List.filled_by(count, _ => any_box(edit rng)),
    moved: List.filled(count, u8(0)),
  }
}

// Makes a change that leaves the parents valid, and sets only the flags that a game has to.
pub fn Game.apply(edit self, edit rng: Rng, change: Change) {
  count = @parents.size
  if count == 0 and change != :add { return }
  match change {
    :move => {
      object = rng.below(count)
      @locals[object] = any_transform(edit rng, spread)
      @moved[object] = u8(rng.between(1, 255))
    }
    :teleport => {
      object = rng.below(count)
      @locals[object] = any_transform(edit rng, 50.0 * spread)
      @moved[object] = 1
    }
    :resize => {
      object = rng.below(count)
      @boxes[object] = any_box(edit rng)
      @moved[object] = 1
    }
    :reattach => {
      (object, parent) = (rng.below(count), rng.below(count))
      if not plain.is_in_branch(@parents, parent, object) { @parents[object] = i32(parent) }
    }
    :detach => @parents[rng.below(count)] = -1
    :add => {
      @parents.push(i32(rng.between(-1, count - 1)))
      @locals.push(any_transform(edit rng, spread))
      @boxes.push(any_box(edit rng))
      @moved.push(1)  // This may take the number of an object that was removed in the same frame.
    }
    :remove_last => {
      @parents.truncate(count - 1)
      @locals.truncate(count - 1)
      @boxes.truncate(count - 1)
      @moved.truncate(count - 1)
      for edit parent in @parents {
        if parent == count - 1 { parent = -1 }
      }
    }
    // The last object takes the number of the one that's removed.
    :remove_any => {
      object = rng.below(count)
      for edit parent in @parents {
        if parent == object { parent = -1 } else if parent == count - 1 { parent = i32(object) }
      }

      @moved[count - 1] = 1
      @parents.swap_remove(object)
      @locals.swap_remove(object)
      @boxes.swap_remove(object)
      @moved.swap_remove(object)
    }
  }
}

// Updates the scene, clears the flags, and returns how many matrices were recomputed.
pub fn Game.send(edit self, edit scene: Scene) -> Int {
  recomputed = scene.update(@parents, @locals, @boxes, @moved)
  @moved.fill(0)
  recomputed
}

// A scene that was worked out from nothing.
pub fn Game.fresh_scene(self) -> Scene {
  var scene = Scene.new()
  _ = scene.update(@parents, @locals, @boxes, List.filled(@parents.size, u8(1)))
  scene
}
