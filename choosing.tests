import random { Rng }
import ./game { Change, Game, filtered, listed }
import ./matrix { identity }
import ./plain
import ./samples { any_camera, camera_at, cube, shift }
import ./scene { Scene }

const ahead = camera_at([0.0; 3], identity, 0.1, 1000.0)

// A game that gives settings, with the scene that it sends its arrays to.
data Stage { game: Game, settings: List<Settings>, changed: List<u8>, scene: Scene }

fn Stage.of(take game: Game) -> Stage {
  count = game.parents.size
  var stage = Stage {
    game,
    settings: List.filled(count, default_settings),
    changed: List.filled(count, u8(0)),
    scene: Scene.new(),
  }

  _ = stage.game.send(edit stage.scene)
  stage
}

// Updates the scene, clears the flags, and returns how many matrices were recomputed.
fn Stage.send(edit self) -> Int {
  recomputed = @scene.update_with_settings(
    @game.parents, @game.locals, @game.boxes, @game.moved, @settings, @changed,
  )

  @game.moved.fill(0)
  @changed.fill(0)
  recomputed
}

fn Stage.hide(edit self, object: Int, is_hidden: Bool = true) {
  (@settings[object].is_hidden, @changed[object]) = (is_hidden, 1)
}

fn Stage.show(edit self, object: Int) { @hide(object, false) }

fn Stage.move(edit self, object: Int, z: F32) {
  (@game.locals[object], @game.moved[object]) = (shift(0.0, 0.0, z), 1)
}

fn Stage.put_on(edit self, object: Int, layers: u32) {
  (@settings[object].layers, @changed[object]) = (layers, 1)
}

fn Stage.list(self) -> List<i32> { listed(@scene, ahead) }

fn on_layers(layers: u32) -> Filter { Filter { layers } }

const cart = 0
const cup = 1
const spoon = 2
const tree = 3

fn yard() -> Stage {
  Stage.of(Game {
    parents: [-1, cart, cup, -1],
    locals: [-10.0, 2.0, 2.0, -20.0].map(z => shift(0.0, 0.0, F32(z))),
    boxes: List.filled(4, cube(1.0)),
    moved: [0, 0, 0, 0],
  })
}

test "hiding an object hides its branch, and showing it leaves hidden what's itself hidden" {
  var stage = yard()
  box = stage.scene.branch_box(cart)
  expect stage.list() == [2, 1, 0, 3]

  stage.hide(cup)
  expect stage.send() == 0 and stage.list() == [0, 3] and stage.scene.branch_box(cart) == box
  stage.hide(cart)
  expect stage.send() == 0 and stage.list() == [3] and stage.scene.branch_box(cart) == box
  stage.show(cart)
  expect stage.send() == 0 and stage.list() == [0, 3] and stage.scene.branch_box(cart) == box
  stage.show(cup)
  expect stage.send() == 0 and stage.list() == [2, 1, 0, 3] and stage.scene.branch_box(cart) == box
}

test "a hidden branch still moves, and reattaching one hides or reveals it with no flag" {
  var stage = yard()
  stage.hide(cart)
  stage.move(cart, -30.0)
  expect stage.send() == 3 and stage.list() == [3]
  expect stage.scene.world_matrices()[spoon] == shift(0.0, 0.0, -26.0)

  stage.game.parents[cup] = tree
  expect stage.send() == 2 and stage.list() == [2, 1, 3]
  stage.game.parents[tree] = cart
  expect stage.send() == 3 and stage.list() == []
  stage.show(cart)
  expect stage.send() == 0 and stage.list() == [0, 2, 1, 3]
}

test "a mask lists the objects that share a layer with it, whatever their parents are on" {
  var stage = yard()
  for object, layers in [u32(0x1), 0x2, 0x8000_0001, 0] { stage.put_on(object, layers) }
  expect stage.send() == 0
  expect filtered(stage.scene, ahead, on_layers(0x1)) == [2, 0]
  expect filtered(stage.scene, ahead, on_layers(0x2)) == [1]
  expect filtered(stage.scene, ahead, on_layers(0x8000_0000)) == [2]
  expect filtered(stage.scene, ahead, on_layers(0)) == []
  expect stage.list() == [2, 1, 0]

  var one = [i32(7)], two = [i32(7); 2]
  expect stage.scene.cull_with_filter(ahead, on_layers(0x1), edit two) == 2
  expect stage.scene.cull_with_filter(ahead, on_layers(0x1), edit one) fails :too_little_room(2)
  expect two == [2, 0] and one == [7]
}

test "objects that were never given settings are on every layer, which a mask of 0 doesn't share" {
  stage = yard()
  expect filtered(stage.scene, ahead, on_layers(u32(1) << each(0..32))) == [2, 1, 0, 3]
  expect filtered(stage.scene, ahead, on_layers(0)) == []
}

test "just the flagged and the new objects are read" (flags: List<u8>, zeros: u8, known: u8) {
  changed = List.filled(zeros, u8(0)) + flags + List.filled(zeros, u8(0))
  expect objects_to_read(changed, known)
    == List.filled_by(changed.size, i => Size(i)).filter(i => changed[i] != 0 or i >= known)
}

test "the settings and their flags have to be as long as the other arrays" {
  var stage = yard()
  before = copy stage.scene
  stage.put_on(cart, 0)
  size = each(0, 3, 5)
  if each(true, false) {
    resize(edit stage.settings, size, default_settings)
  } else {
    resize(edit stage.changed, size, 0)
  }

  expect stage.send() fails :sizes_differ
  expect stage.scene == before
}

fn any_layers(edit rng: Rng) -> u32 { u32(rng.below(4)) | (u32(rng.below(2)) << 31) }

fn any_settings(edit rng: Rng) -> Settings {
  Settings { is_hidden: rng.chance(0.15), layers: any_layers(edit rng) }
}

fn any_filter(edit rng: Rng) -> Filter { Filter { layers: any_layers(edit rng) } }

// Plays a frame, which may give no settings, or change some with no flag. `held` is what the scene
// should have. Returns how many matrices were recomputed.
fn Stage.play(edit self, edit rng: Rng, edit held: List<Settings>) -> Int {
  count = @game.parents.size
  if rng.chance(0.3) {
    held.truncate(count)
    held.grow_to(count, default_settings)
    return @game.send(edit @scene)
  }

  share = [0.0, 0.02, 0.5][rng.below(3)]
  @settings = List.filled_by(count, _ => any_settings(edit rng))
  @changed = List.filled_by(count, _ => if rng.chance(share) { u8(rng.between(1, 255)) } else { 0 })
  held = List.filled_by(count, object => {
    if @changed[object] != 0 or object >= held.size { @settings[object] } else { held[object] }
  })

  @send()
}

test "each list is that of a game with no settings, weeded by hand, and that of a new scene" (
  seed: u64,
  count: u8,
) {
  var rng = random.new(seed), stage = Stage.of(Game.new(edit rng, count))
  var held = copy stage.settings, unset = copy stage.scene
  for _ in 0..16 {
    // So many changes at once have everything laid out again, while a few only move branches.
    for _ in 0..[0, 1, 4, 100][rng.below(4)] {
      stage.game.apply(edit rng, Change.all[rng.below(Change.all.size)])
    }

    game = copy stage.game
    expect stage.play(edit rng, edit held)
      == unset.update(game.parents, game.locals, game.boxes, game.moved)
    expect stage.scene.world_matrices() == unset.world_matrices()
    for object in 0..held.size {
      expect stage.scene.world_box(object) == unset.world_box(object)
      expect stage.scene.branch_box(object) == unset.branch_box(object)
    }

    (camera, filter) = (any_camera(edit rng, 10.0), any_filter(edit rng))
    in_view = listed(unset, camera)
    expect filtered(stage.scene, camera, filter)
      == in_view.filter(object => plain.is_chosen(game.parents, held, filter, object))
    expect listed(stage.scene, camera) == in_view.filter(
      object => plain.is_chosen(game.parents, held, on_layers(0xffff_ffff), object)
    )

    var fresh = Scene.new()
    no_flags = List.filled(held.size, u8(0))
    _ = fresh.update_with_settings(game.parents, game.locals, game.boxes, no_flags, held, no_flags)
    expect filtered(fresh, camera, filter) == filtered(stage.scene, camera, filter)
  }
}
