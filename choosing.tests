import ./game { Game, filtered, listed }
import ./matrix { identity }
import ./samples { camera_at, cube, shift }
import ./scene { Scene }

const ahead = camera_at([0.0; 3], identity, 0.1, 1000.0)

// A game that gives settings, with the scene that it sends its arrays to.
data Stage { game: Game, settings: List<Settings>, changed: List<u8>, scene: Scene }

fn Stage.of(take game: Game) -> Stage {
  count = game.parents.size
  var stage = Stage {
    game,
    settings: List.filled(count, default_settings),
    changed: List.filled(count, u8(0)),
    scene: Scene.new(),
  }

  _ = stage.game.send(edit stage.scene)
  stage
}

// Updates the scene, clears the flags, and returns how many matrices were recomputed.
fn Stage.send(edit self) -> Int {
  recomputed = @scene.update_with_settings(
    @game.parents, @game.locals, @game.boxes, @game.moved, @settings, @changed,
  )

  @game.moved.fill(0)
  @changed.fill(0)
  recomputed
}

fn Stage.put_on(edit self, object: Int, layers: u32) {
  (@settings[object].layers, @changed[object]) = (layers, 1)
}

fn Stage.list(self) -> List<i32> { listed(@scene, ahead) }

fn on_layers(layers: u32) -> Filter { Filter { layers } }

const cart = 0
const cup = 1
const spoon = 2
const tree = 3

fn yard() -> Stage {
  Stage.of(Game {
    parents: [-1, cart, cup, -1],
    locals: [-10.0, 2.0, 2.0, -20.0].map(z => shift(0.0, 0.0, F32(z))),
    boxes: List.filled(4, cube(1.0)),
    moved: [0, 0, 0, 0],
  })
}

test "a mask lists the objects that share a layer with it, whatever their parents are on" {
  var stage = yard()
  for object, layers in [u32(0x1), 0x2, 0x8000_0001, 0] { stage.put_on(object, layers) }
  expect stage.send() == 0
  expect filtered(stage.scene, ahead, on_layers(0x1)) == [2, 0]
  expect filtered(stage.scene, ahead, on_layers(0x2)) == [1]
  expect filtered(stage.scene, ahead, on_layers(0x8000_0000)) == [2]
  expect filtered(stage.scene, ahead, on_layers(0)) == []
  expect stage.list() == [2, 1, 0]

  var one = [i32(7)], two = [i32(7); 2]
  expect stage.scene.cull_with_filter(ahead, on_layers(0x1), edit two) == 2
  expect stage.scene.cull_with_filter(ahead, on_layers(0x1), edit one) fails :too_little_room(2)
  expect two == [2, 0] and one == [7]
}

test "objects that were never given settings are on every layer, which a mask of 0 doesn't share" {
  stage = yard()
  expect filtered(stage.scene, ahead, on_layers(u32(1) << each(0..32))) == [2, 1, 0, 3]
  expect filtered(stage.scene, ahead, on_layers(0)) == []
}

test "just the flagged and the new objects are read" (flags: List<u8>, zeros: u8, known: u8) {
  changed = List.filled(zeros, u8(0)) + flags + List.filled(zeros, u8(0))
  expect objects_to_read(changed, known)
    == List.filled_by(changed.size, i => Size(i)).filter(i => changed[i] != 0 or i >= known)
}

test "the settings and their flags have to be as long as the other arrays" {
  var stage = yard()
  before = copy stage.scene
  stage.put_on(cart, 0)
  size = each(0, 3, 5)
  if each(true, false) {
    resize(edit stage.settings, size, default_settings)
  } else {
    resize(edit stage.changed, size, 0)
  }

  expect stage.send() fails :sizes_differ
  expect stage.scene == before
}
