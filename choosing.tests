import random { Rng }
import ./bounds { Bounds }
import ./game { Change, Game, filtered, listed }
import ./matrix { identity }
import ./plain
import ./samples {
  any_box, any_camera, any_filter, any_magnitude, any_settings, around_zero, camera_at, cube,
  no_box, shift,
}
import ./scene { Scene }

const ahead = camera_at([0.0; 3], identity, 0.1, 1000.0)

// A game that gives settings, with the scene that it sends its arrays to.
data Stage { game: Game, settings: List<Settings>, changed: List<u8>, scene: Scene }

fn Stage.of(take game: Game) -> Stage {
  count = game.parents.size
  var stage = Stage {
    game,
    settings: List.filled(count, default_settings),
    changed: List.filled(count, u8(0)),
    scene: Scene.new(),
  }

  _ = stage.game.send(edit stage.scene)
  stage
}

// Updates the scene, clears the flags, and returns how many matrices were recomputed.
fn Stage.send(edit self) -> Int {
  recomputed = @scene.update_with_settings(
    @game.parents, @game.locals, @game.boxes, @game.moved, @settings, @changed,
  )

  @game.moved.fill(0)
  @changed.fill(0)
  recomputed
}

fn Stage.hide(edit self, object: Int, is_hidden: Bool = true) {
  (@settings[object].is_hidden, @changed[object]) = (is_hidden, 1)
}

fn Stage.show(edit self, object: Int) { @hide(object, false) }

fn Stage.move(edit self, object: Int, z: F32) {
  (@game.locals[object], @game.moved[object]) = (shift(0.0, 0.0, z), 1)
}

fn Stage.put_on(edit self, object: Int, layers: u32) {
  (@settings[object].layers, @changed[object]) = (layers, 1)
}

fn Stage.limit(edit self, object: Int, start: F32, end: F32) {
  (@settings[object].start, @settings[object].end, @changed[object]) = (start, end, 1)
}

fn Stage.list(self) -> List<i32> { listed(@scene, ahead) }

fn on_layers(layers: u32) -> Filter { Filter { layers, viewpoint: [0.0; 3], factor: 1.0 } }

fn seen_from(viewpoint: [F32; 3], factor: F32) -> Filter {
  Filter { layers: 0xffff_ffff, viewpoint, factor }
}

const cart = 0
const cup = 1
const spoon = 2
const tree = 3

fn yard() -> Stage {
  Stage.of(Game {
    parents: [-1, cart, cup, -1],
    locals: [-10.0, 2.0, 2.0, -20.0].map(z => shift(0.0, 0.0, F32(z))),
    boxes: List.filled(4, cube(1.0)),
    moved: [0, 0, 0, 0],
  })
}

test "hiding an object hides its branch, and showing it leaves hidden what's itself hidden" {
  var stage = yard()
  box = stage.scene.branch_box(cart)
  expect stage.list() == [2, 1, 0, 3]

  stage.hide(cup)
  expect stage.send() == 0 and stage.list() == [0, 3] and stage.scene.branch_box(cart) == box
  stage.hide(cart)
  expect stage.send() == 0 and stage.list() == [3] and stage.scene.branch_box(cart) == box
  stage.show(cart)
  expect stage.send() == 0 and stage.list() == [0, 3] and stage.scene.branch_box(cart) == box
  stage.show(cup)
  expect stage.send() == 0 and stage.list() == [2, 1, 0, 3] and stage.scene.branch_box(cart) == box
}

test "a hidden branch still moves, and reattaching one hides or reveals it with no flag" {
  var stage = yard()
  stage.hide(cart)
  stage.move(cart, -30.0)
  expect stage.send() == 3 and stage.list() == [3]
  expect stage.scene.world_matrices()[spoon] == shift(0.0, 0.0, -26.0)

  stage.game.parents[cup] = tree
  expect stage.send() == 2 and stage.list() == [2, 1, 3]
  stage.game.parents[tree] = cart
  expect stage.send() == 3 and stage.list() == []
  stage.show(cart)
  expect stage.send() == 0 and stage.list() == [0, 2, 1, 3]
}

test "a mask lists the objects that share a layer with it, whatever their parents are on" {
  var stage = yard()
  for object, layers in [u32(0x1), 0x2, 0x8000_0001, 0] { stage.put_on(object, layers) }
  expect stage.send() == 0
  expect filtered(stage.scene, ahead, on_layers(0x1)) == [2, 0]
  expect filtered(stage.scene, ahead, on_layers(0x2)) == [1]
  expect filtered(stage.scene, ahead, on_layers(0x8000_0000)) == [2]
  expect filtered(stage.scene, ahead, on_layers(0)) == []
  expect stage.list() == [2, 1, 0]

  var one = [i32(7)], two = [i32(7); 2]
  expect stage.scene.cull_with_filter(ahead, on_layers(0x1), edit two) == 2
  expect stage.scene.cull_with_filter(ahead, on_layers(0x1), edit one) fails :too_little_room(2)
  expect two == [2, 0] and one == [7]
}

test "objects that were never given settings are on every layer, which a mask of 0 doesn't share" {
  stage = yard()
  expect filtered(stage.scene, ahead, on_layers(u32(1) << each(0..32))) == [2, 1, 0, 3]
  expect filtered(stage.scene, ahead, on_layers(0)) == []
}

test "just the flagged and the new objects are read" (flags: List<u8>, zeros: u8, known: u8) {
  changed = List.filled(zeros, u8(0)) + flags + List.filled(zeros, u8(0))
  expect objects_to_read(changed, known)
    == List.filled_by(changed.size, i => Size(i)).filter(i => changed[i] != 0 or i >= known)
}

test "arrays of different sizes are refused before any other fault" {
  var stage = yard()
  before = copy stage.scene
  stage.limit(cart, -1.0, 0.0)
  stage.game.parents[cart] = each(-1, cup)
  size = each(0, 3, 5)
  match each(0..5) {
    0 => resize(edit stage.settings, size, default_settings)
    1 => resize(edit stage.changed, size, 0)
    2 => resize(edit stage.game.locals, size, identity)
    3 => resize(edit stage.game.boxes, size, no_box)
    else => resize(edit stage.game.moved, size, 0)
  }

  expect stage.send() fails :sizes_differ
  expect stage.scene == before
}

// Object 0 has nothing to draw. It has a child at its own position for each box, whose ranges run
// from each switch to the next.
fn levels(position: [F32; 3], boxes: [Bounds], switches: [F32]) -> Stage {
  var stage = Stage.of(Game {
    parents: [i32(-1)] + boxes.map(_ => i32(0)),
    locals: [shift(position[0], position[1], position[2])] + boxes.map(_ => identity),
    boxes: [no_box] + boxes,
    moved: List.filled(boxes.size + 1, u8(0)),
  })

  for level in 1..=boxes.size { stage.limit(level, switches[level - 1], switches[level]) }
  _ = stage.send()
  stage
}

fn tower(away: F32, x: F32 = 0.0) -> Stage {
  levels([x, 0.0, -away], [cube(3.0), cube(2.0), cube(1.0)], [0.0, 50.0, 200.0, 400.0])
}

test "a range includes its start and excludes its end" {
  expect tower(49.0).list() == [1]
  expect tower(each(50.0, 199.0)).list() == [2]
  expect tower(each(200.0, 399.0)).list() == [3]
  expect tower(400.0).list() == []
}

test "a position that isn't finite is at distance 0" {
  expect tower(100.0, x: each(F32.nan(), F32.infinity(), -F32.infinity())).list() == [1]
}

test "ranges are measured from the viewpoint, times the factor, and the order from the eye" {
  var stage = tower(100.0)
  stage.game.parents.push(-1)
  stage.game.locals.push(shift(0.0, 0.0, -10.0))
  stage.game.boxes.push(cube(1.0))
  stage.game.moved.push(0)
  _ = stage.game.send(edit stage.scene)
  expect stage.list() == [4, 2]
  expect filtered(stage.scene, ahead, seen_from([0.0, 0.0, -90.0], 1.0)) == [4, 1]
  expect filtered(stage.scene, ahead, seen_from([0.0; 3], 0.25)) == [4, 1]
  expect filtered(stage.scene, ahead, seen_from([0.0; 3], 2.0)) == [4, 3]
  expect filtered(stage.scene, ahead, seen_from([0.0; 3], 4.0)) == [4]
}

test "a bad viewpoint or factor is refused as a bad camera is, whether or not there are settings" {
  var filter = seen_from([0.0; 3], 1.0), room = List.filled(each(0, 4), i32(7))
  bad = each(F32.nan(), F32.infinity(), -F32.infinity())
  match each(0..5) {
    0 => filter.viewpoint[each(0..3)] = bad
    1 => filter.factor = bad
    2 => filter.factor = 0.0
    3 => filter.factor = -0.0
    else => filter.factor = -1.0
  }

  scene = each(tower(100.0), yard()).scene
  expect scene.cull_with_filter(ahead, filter, edit room) fails :camera_not_finite
  expect room.all(untouched => untouched == 7)
}

test "a switch is within a millionth of the distance, however large or small the numbers are" (
  seed: u64,
) {
  var rng = random.new(seed)
  for _ in 0..50 {
    numbers = List.filled_by(7, _ => any_magnitude(edit rng))
    (position, factor) = ([numbers[0], numbers[1], numbers[2]], numbers[6].abs())
    if factor == 0.0 { continue }
    filter = seen_from([numbers[3], numbers[4], numbers[5]], factor)
    far = plain.scaled_distance(filter, shift(position[0], position[1], position[2]))
    near = F32(far * (1.0 + F64(around_zero(edit rng, 3e-6))))
    switch = if near.is_finite() { near } else { F32.max_value() }

    // An endless box is in every view.
    stage = levels(position, [cube(F32.infinity()); 2], [0.0, switch, F32.infinity()])
    list = filtered(stage.scene, ahead, filter)
    expect list == [1] or list == [2]
    if far < F64(switch) * 0.999_999 { expect list == [1] }
    if far >= F64(switch) * 1.000_001 { expect list == [2] }
  }
}

test "of the levels of detail at one position, exactly one is listed, whatever their boxes" (
  seed: u64,
) {
  var rng = random.new(seed)
  position = [around_zero(edit rng, 20.0), around_zero(edit rng, 20.0), -50.0]
  filter = Filter { ..any_filter(edit rng), layers: 1 }
  far = F32(plain.scaled_distance(filter, shift(position[0], position[1], position[2])))

  // The switches are within a rounding or two of the distance, and some ranges are empty.
  close = List.filled_by(5, _ => F32.from_bits(u32(Int(far.bits()) + rng.between(-2, 2))))
  boxes = List.filled_by(6, _ => Bounds { ..any_box(edit rng), max: [F32(2 + rng.below(30)); 3] })
  stage = levels(position, boxes, [F32(0)] + close.sorted_by(x => x) + [F32.infinity()])
  expect filtered(stage.scene, ahead, filter).size == 1
}

test "a bad range is refused after bad parents, naming the lowest object, and changes nothing" {
  var stage = yard()
  before = copy stage.scene
  stage.hide(cart)
  stage.move(cup, 5.0)
  stage.limit(spoon, -1.0, 5.0)
  stage.limit(tree, 10.0, 5.0)
  expect stage.send() fails :bad_range(2)
  expect stage.list() == [2, 1, 0, 3] and stage.scene == before

  stage.game.parents[cart] = cup
  expect stage.send() fails :cycle(0 | 1)
  stage.game.parents[tree] = 4
  expect stage.send() fails :unknown_parent(3)
  expect stage.scene == before
}

test "a range needs a finite start of at least 0, and an end at or above it" {
  (nan, endless) = (F32.nan(), F32.infinity())
  var stage = yard()
  bad: (F32, F32) =
    each((nan, 5.0), (0.0, nan), (endless, endless), (-endless, 5.0), (-1e-45, 5.0), (10.0, 5.0))
  stage.limit(tree, bad.0, bad.1)
  expect stage.send() fails :bad_range(3)

  stage.limit(tree, 20.0, 20.0)
  expect stage.send() == 0 and stage.list() == [2, 1, 0]
  stage.limit(tree, -0.0, endless)
  expect stage.send() == 0 and stage.list() == [2, 1, 0, 3]
}

test "a new object's range is read with no flag" {
  var stage = yard()
  stage.scene = Scene.new()
  stage.settings[spoon].start = -1.0
  expect stage.send() fails :bad_range(2)
}

test "settings are read only if they're flagged, and are kept until their object is dropped" {
  var stage = yard()
  _ = stage.send()
  stage.settings[tree].is_hidden = true
  stage.settings[cup].start = F32.nan()
  expect stage.send() == 0 and stage.list() == [2, 1, 0, 3]
  stage.changed[tree] = 1
  expect stage.send() == 0 and stage.list() == [2, 1, 0]
  expect stage.game.send(edit stage.scene) == 0 and stage.list() == [2, 1, 0]

  game = copy stage.game
  _ = stage.scene.update(game.parents[..3], game.locals[..3], game.boxes[..3], game.moved[..3])
  expect stage.game.send(edit stage.scene) == 1 and stage.list() == [2, 1, 0, 3]
}

// Adds a cube straight ahead, with no flags.
fn Stage.add(edit self, z: F32) {
  @game.add(-1, shift(0.0, 0.0, z))
  @settings.push(default_settings)
  @changed.push(0)
}

fn Stage.send_no_settings(edit self) { _ = @game.send(edit @scene) }

// Object 0 has been in an update with settings, and object 1 only in two without.
fn stage_with_a_newcomer() -> Stage {
  var stage = Stage.of(Game.empty())
  stage.add(-20.0)
  _ = stage.send()
  stage.add(-10.0)
  for _ in 0..2 { stage.send_no_settings() }
  expect stage.list() == [1, 0]
  stage
}

test "a new object's settings are read with no flag, though updates without settings saw it first" {
  var stage = stage_with_a_newcomer()
  stage.settings[1].is_hidden = true
  expect stage.send() == 0 and stage.list() == [0]
  stage.settings[1].is_hidden = false
  expect stage.send() == 0 and stage.list() == [0]

  // An index that's dropped and added again starts over.
  game = copy stage.game
  _ = stage.scene.update(game.parents[..1], game.locals[..1], game.boxes[..1], game.moved[..1])
  stage.send_no_settings()
  expect stage.list() == [1, 0]
  stage.settings[1].is_hidden = true
  expect stage.send() == 0 and stage.list() == [0]
}

test "a bad range that's read late is refused, and the next update reads the object again" {
  var stage = stage_with_a_newcomer()
  (stage.settings[1].start, stage.settings[1].end) = (-1.0, 5.0)
  expect stage.send() fails :bad_range(1)
  expect stage.list() == [1, 0]
  stage.settings[1].start = 0.0
  expect stage.send() == 0 and stage.list() == [0]
}

test "a scene's first update with settings reads every object's" {
  var stage = Stage.of(Game.empty())
  for z in [F32(-20), -10.0] { stage.add(z) }
  stage.send_no_settings()
  stage.settings[0].is_hidden = true
  expect stage.send() == 0 and stage.list() == [1]
}

// Plays a frame, which may give no settings, or change some with no flag. `taken` has the settings
// that the scene should have read for each object, if any. Returns how many matrices were
// recomputed.
fn Stage.play(edit self, edit rng: Rng, edit taken: List<Settings?>) -> Int {
  count = @game.parents.size
  taken.truncate(count)
  taken.grow_to(count, none)
  if rng.chance(0.3) { return @game.send(edit @scene) }

  share = [0.0, 0.02, 0.5][rng.below(3)]
  @settings = List.filled_by(count, _ => any_settings(edit rng))
  @changed = List.filled_by(count, _ => if rng.chance(share) { u8(rng.between(1, 255)) } else { 0 })
  for object, edit own in taken {
    if @changed[object] != 0 or own is none { own = @settings[object] }
  }

  @send()
}

test "each list is that of a game with no settings, weeded by hand, and that of a new scene" (
  seed: u64,
  count: u8,
) {
  var rng = random.new(seed), stage = Stage.of(Game.new(edit rng, count))
  var taken = List<Settings?>(), unset = copy stage.scene
  for _ in 0..16 {
    // So many changes at once have everything laid out again, while a few only move branches.
    for _ in 0..[0, 1, 4, 100][rng.below(4)] {
      stage.game.apply(edit rng, Change.all[rng.below(Change.all.size)])
    }

    game = copy stage.game
    expect stage.play(edit rng, edit taken)
      == unset.update(game.parents, game.locals, game.boxes, game.moved)
    held = taken.map(own => own else default_settings)
    expect stage.scene.world_matrices() == unset.world_matrices()
    for object in 0..held.size {
      expect stage.scene.world_box(object) == unset.world_box(object)
      expect stage.scene.branch_box(object) == unset.branch_box(object)
    }

    (camera, filter) = (any_camera(edit rng, 10.0), any_filter(edit rng))
    in_view = listed(unset, camera)
    worlds = unset.world_matrices()
    expect filtered(stage.scene, camera, filter)
      == in_view.filter(object => plain.is_chosen(game.parents, held, worlds, filter, object))

    usual = Filter { layers: 0xffff_ffff, viewpoint: camera.eye, factor: 1.0 }
    expect listed(stage.scene, camera)
      == in_view.filter(object => plain.is_chosen(game.parents, held, worlds, usual, object))

    var fresh = Scene.new()
    no_flags = List.filled(held.size, u8(0))
    _ = fresh.update_with_settings(game.parents, game.locals, game.boxes, no_flags, held, no_flags)
    expect filtered(fresh, camera, filter) == filtered(stage.scene, camera, filter)
  }
}
