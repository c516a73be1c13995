import random { Rng }
import ./bounds { Bounds }
import ./game { Game, listed }
import ./matrix { identity }
import ./plain
import ./samples {
  ahead, any_box, any_camera, any_filter, any_magnitude, any_settings, around_zero, cube, no_box,
  shift,
}
import ./scene { Scene }

fn on_layers(layers: u32) -> Filter { Filter { layers, viewpoint: [0.0; 3], factor: 1.0 } }

fn seen_from(viewpoint: [F32; 3], factor: F32) -> Filter {
  Filter { layers: 0xffff_ffff, viewpoint, factor }
}

const cart = 0
const cup = 1
const spoon = 2
const tree = 3

fn yard() -> Game {
  var game = Game.in_line([-1, cart, cup, -1], [-10.0, 2.0, 2.0, -20.0])
  _ = game.update()
  game
}

test "hiding an object hides its branch, and showing it leaves hidden what's itself hidden" {
  var game = yard()
  box = game.scene.branch_box(cart)
  expect game.list() == [2, 1, 0, 3]

  game.hide(cup)
  expect game.update_with_settings() == 0
    and game.list() == [0, 3]
    and game.scene.branch_box(cart) == box
  game.hide(cart)
  expect game.update_with_settings() == 0
    and game.list() == [3]
    and game.scene.branch_box(cart) == box
  game.show(cart)
  expect game.update_with_settings() == 0
    and game.list() == [0, 3]
    and game.scene.branch_box(cart) == box
  game.show(cup)
  expect game.update_with_settings() == 0
    and game.list() == [2, 1, 0, 3]
    and game.scene.branch_box(cart) == box
}

test "a hidden branch still moves, and reattaching one hides or reveals it with no flag" {
  var game = yard()
  game.hide(cart)
  game.move(cart, shift(0.0, 0.0, -30.0))
  expect game.update_with_settings() == 3 and game.list() == [3]
  expect game.scene.world_matrices()[spoon] == shift(0.0, 0.0, -26.0)

  game.parents[cup] = tree
  expect game.update_with_settings() == 2 and game.list() == [2, 1, 3]
  game.parents[tree] = cart
  expect game.update_with_settings() == 3 and game.list() == []
  game.show(cart)
  expect game.update_with_settings() == 0 and game.list() == [0, 2, 1, 3]
}

test "a mask lists the objects that share a layer with it, whatever their parents are on" {
  var game = yard()
  for object, layers in [u32(0x1), 0x2, 0x8000_0001, 0] { game.put_on(object, layers) }
  expect game.update_with_settings() == 0
  expect listed(game.scene, [ahead], on_layers(0x1)) == [2, 0]
  expect listed(game.scene, [ahead], on_layers(0x2)) == [1]
  expect listed(game.scene, [ahead], on_layers(0x8000_0000)) == [2]
  expect listed(game.scene, [ahead], on_layers(0)) == []
  expect game.list() == [2, 1, 0]

  var one = [i32(7)], two = [i32(7); 2]
  expect game.scene.cull_with_filter(ahead, on_layers(0x1), edit two) == 2
  expect game.scene.cull_with_filter(ahead, on_layers(0x1), edit one) fails :too_little_room(2)
  expect two == [2, 0] and one == [7]
}

test "objects that were never given settings are on every layer, which a mask of 0 doesn't share" {
  game = yard()
  expect listed(game.scene, [ahead], on_layers(u32(1) << each(0..32))) == [2, 1, 0, 3]
  expect listed(game.scene, [ahead], on_layers(0)) == []
}

test "just the flagged and the new objects are read" (flags: List<u8>, zeros: u8, read_before: u8) {
  changed = List.filled(zeros, u8(0)) + flags + List.filled(zeros, u8(0))
  expect objects_to_read(changed, read_before)
    == List.filled_by(changed.size, i => Size(i)).filter(i => changed[i] != 0 or i >= read_before)
}

test "arrays of different sizes are refused before any other fault" {
  var game = yard()
  before = copy game.scene
  game.limit(cart, -1.0, 0.0)
  game.parents[cart] = each(-1, cup)
  size = each(0, 3, 5)
  match each(0..5) {
    0 => lists.resize(edit game.settings, size, default_settings)
    1 => lists.resize(edit game.changed, size, 0)
    2 => lists.resize(edit game.locals, size, identity)
    3 => lists.resize(edit game.boxes, size, no_box)
    else => lists.resize(edit game.moved, size, 0)
  }

  expect game.update_with_settings() fails :sizes_differ
  expect game.scene == before
}

// Its three levels of detail are objects 1 to 3.
fn castle(away: F32, x: F32 = 0.0) -> Game {
  boxes = [cube(3.0), cube(2.0), cube(1.0)]
  Game.tower([x, 0.0, -away], [0.0, 50.0, 200.0, 400.0], boxes, has_base: true)
}

test "a range includes its start and excludes its end" {
  expect castle(49.0).list() == [1]
  expect castle(each(50.0, 199.0)).list() == [2]
  expect castle(each(200.0, 399.0)).list() == [3]
  expect castle(400.0).list() == []
}

test "a position that isn't finite is at distance 0" {
  expect castle(100.0, x: each(F32.nan(), F32.infinity(), -F32.infinity())).list() == [1]
}

test "an object that's parked at infinity is listed, until it's hidden" {
  var game = Game.in_line([-1, -1], [-10.0, F32.infinity()])
  game.limit(1, 0.0, 50.0)
  _ = game.update_with_settings()
  expect game.list() == [1, 0]
  game.hide(1)
  expect game.update_with_settings() == 0 and game.list() == [0]
}

test "ranges are measured from the viewpoint, times the factor, and the order from the eye" {
  var game = castle(100.0)
  game.add(-1, shift(0.0, 0.0, -10.0))
  _ = game.update()
  expect game.list() == [4, 2]
  expect listed(game.scene, [ahead], seen_from([0.0, 0.0, -90.0], 1.0)) == [4, 1]
  expect listed(game.scene, [ahead], seen_from([0.0; 3], 0.25)) == [4, 1]
  expect listed(game.scene, [ahead], seen_from([0.0; 3], 2.0)) == [4, 3]
  expect listed(game.scene, [ahead], seen_from([0.0; 3], 4.0)) == [4]
}

test "a bad viewpoint or factor is refused as a bad camera is, whether or not there are settings" {
  var filter = seen_from([0.0; 3], 1.0), room = List.filled(each(0, 4), i32(7))
  bad = each(F32.nan(), F32.infinity(), -F32.infinity())
  match each(0..5) {
    0 => filter.viewpoint[each(0..3)] = bad
    1 => filter.factor = bad
    2 => filter.factor = 0.0
    3 => filter.factor = -0.0
    else => filter.factor = -1.0
  }

  scene = each(castle(100.0), yard()).scene
  expect scene.cull_with_filter(ahead, filter, edit room) fails :camera_not_finite
  expect room.all(untouched => untouched == 7)
}

test "a switch is within a millionth of the distance, however large or small the numbers are" (
  seed: u64,
) {
  var rng = random.new(seed)
  for _ in 0..50 {
    numbers = List.filled_by(7, _ => any_magnitude(edit rng))
    (position, factor) = ([numbers[0], numbers[1], numbers[2]], numbers[6].abs())
    if factor == 0.0 { continue }
    filter = seen_from([numbers[3], numbers[4], numbers[5]], factor)
    far = plain.scaled_distance(filter, shift(position[0], position[1], position[2]))
    near = F32(far * (1.0 + F64(around_zero(edit rng, 3e-6))))
    switch = if near.is_finite() { near } else { F32.max_value() }

    // An endless box is in every view.
    boxes = [cube(F32.infinity()); 2]
    game = Game.tower(position, [0.0, switch, F32.infinity()], boxes, has_base: true)
    list = listed(game.scene, [ahead], filter)
    expect list == [1] or list == [2]
    if far < F64(switch) * 0.999_999 { expect list == [1] }
    if far >= F64(switch) * 1.000_001 { expect list == [2] }
  }
}

test "of the levels of detail at one position, exactly one is listed, whatever their boxes" (
  seed: u64,
) {
  var rng = random.new(seed)
  position = [around_zero(edit rng, 20.0), around_zero(edit rng, 20.0), -50.0]
  filter = Filter { ..any_filter(edit rng), layers: 1 }
  far = F32(plain.scaled_distance(filter, shift(position[0], position[1], position[2])))

  // The switches are within a rounding or two of the distance, and some ranges are empty.
  close = List.filled_by(5, _ => F32.from_bits(u32(Int(far.bits()) + rng.between(-2, 2))))
  boxes = List.filled_by(6, _ => Bounds { ..any_box(edit rng), max: [F32(2 + rng.below(30)); 3] })
  switches = [F32(0)] + close.sorted_by(x => x) + [F32.infinity()]
  game = Game.tower(position, switches, boxes, has_base: true)
  expect listed(game.scene, [ahead], filter).size == 1
}

test "a bad range is refused after bad parents, naming the lowest object, and changes nothing" {
  var game = yard()
  before = copy game.scene
  game.hide(cart)
  game.move(cup, shift(0.0, 0.0, 5.0))
  game.limit(spoon, -1.0, 5.0)
  game.limit(tree, 10.0, 5.0)
  expect game.update_with_settings() fails :bad_range(2)
  expect game.list() == [2, 1, 0, 3] and game.scene == before

  game.parents[cart] = cup
  expect game.update_with_settings() fails :cycle(0 | 1)
  game.parents[tree] = 4
  expect game.update_with_settings() fails :unknown_parent(3)
  expect game.scene == before
}

test "a range needs a finite start of at least 0, and an end at or above it" {
  (nan, endless) = (F32.nan(), F32.infinity())
  var game = yard()
  bad: (F32, F32) =
    each((nan, 5.0), (0.0, nan), (endless, endless), (-endless, 5.0), (-1e-45, 5.0), (10.0, 5.0))
  game.limit(tree, bad.0, bad.1)
  expect game.update_with_settings() fails :bad_range(3)

  game.limit(tree, 20.0, 20.0)
  expect game.update_with_settings() == 0 and game.list() == [2, 1, 0]
  game.limit(tree, -0.0, endless)
  expect game.update_with_settings() == 0 and game.list() == [2, 1, 0, 3]
}

test "a new object's range is read with no flag" {
  var game = yard()
  game.scene = Scene.new()
  game.settings[spoon].start = -1.0
  expect game.update_with_settings() fails :bad_range(2)
}

test "settings are read only if they're flagged, and are kept until their object is dropped" {
  var game = yard()
  _ = game.update_with_settings()
  game.settings[tree].is_hidden = true
  game.settings[cup].start = F32.nan()
  expect game.update_with_settings() == 0 and game.list() == [2, 1, 0, 3]
  game.changed[tree] = 1
  expect game.update_with_settings() == 0 and game.list() == [2, 1, 0]
  expect game.update() == 0 and game.list() == [2, 1, 0]

  _ = game.scene.update(game.parents[..3], game.locals[..3], game.boxes[..3], game.moved[..3])
  expect game.update() == 1 and game.list() == [2, 1, 0, 3]
}

// Object 0 has been in an update with settings, and object 1 only in two without.
fn game_with_a_newcomer() -> Game {
  var game = Game {}
  game.add(-1, shift(0.0, 0.0, -20.0))
  _ = game.update_with_settings()
  game.add(-1, shift(0.0, 0.0, -10.0))
  for _ in 0..2 { _ = game.update() }
  expect game.list() == [1, 0]
  game
}

test "a new object's settings are read with no flag, though updates without settings saw it first" {
  var game = game_with_a_newcomer()
  game.settings[1].is_hidden = true
  expect game.update_with_settings() == 0 and game.list() == [0]
  game.settings[1].is_hidden = false
  expect game.update_with_settings() == 0 and game.list() == [0]

  // An index that's dropped and added again starts over.
  _ = game.scene.update(game.parents[..1], game.locals[..1], game.boxes[..1], game.moved[..1])
  _ = game.update()
  expect game.list() == [1, 0]
  game.settings[1].is_hidden = true
  expect game.update_with_settings() == 0 and game.list() == [0]
}

test "a bad range that's read late is refused, and the next update reads the object again" {
  var game = game_with_a_newcomer()
  (game.settings[1].start, game.settings[1].end) = (-1.0, 5.0)
  expect game.update_with_settings() fails :bad_range(1)
  expect game.list() == [1, 0]
  game.settings[1].start = 0.0
  expect game.update_with_settings() == 0 and game.list() == [0]
}

test "a scene's first update with settings reads every object's" {
  var game = Game {}
  for z in [F32(-20), -10.0] { game.add(-1, shift(0.0, 0.0, z)) }
  _ = game.update()
  game.settings[0].is_hidden = true
  expect game.update_with_settings() == 0 and game.list() == [1]
}

test "a refused update drops no object, so each keeps its settings" {
  var game = Game.in_line([-1, -1], [-20.0, -10.0])
  game.hide(1)
  _ = game.update_with_settings()
  expect game.scene.update([0], game.locals[..1], game.boxes[..1], [0]) fails :cycle(0)

  game.settings[1].is_hidden = false
  expect game.update_with_settings() == 0 and game.list() == [0]
  game.changed[1] = 1
  expect game.update_with_settings() == 0 and game.list() == [1, 0]
}

// Plays a frame, which may give no settings, or change some with no flag. `taken` has the settings
// that the scene should have read for each object, if any. Returns how many matrices were
// recomputed.
fn Game.play(edit self, edit rng: Rng, edit taken: List<Settings?>) -> Int {
  count = @parents.size
  taken.truncate(count)
  taken.grow_to(count, none)
  if rng.chance(0.3) { return @update() }

  share = [0.0, 0.02, 0.5][rng.below(3)]
  @settings = List.filled_by(count, _ => any_settings(edit rng))
  @changed = List.filled_by(count, _ => if rng.chance(share) { u8(rng.between(1, 255)) } else { 0 })
  for object, edit own in taken {
    if @changed[object] != 0 or own is none { own = @settings[object] }
  }

  @update_with_settings()
}

test "each list is that of a game with no settings, weeded by hand, and that of a new scene" (
  seed: u64,
  count: u8,
) {
  var rng = random.new(seed), game = Game.random(edit rng, count)
  _ = game.update()
  var taken = List<Settings?>(), unset = copy game.scene
  for _ in 0..16 {
    // So many changes at once have everything laid out again, while a few only move branches.
    game.apply_any(edit rng, [0, 1, 4, 100][rng.below(4)])
    recomputed = unset.update(game.parents, game.locals, game.boxes, game.moved)
    expect game.play(edit rng, edit taken) == recomputed
    held = taken.map(own => own else default_settings)
    expect game.scene.world_matrices() == unset.world_matrices()
    for object in 0..held.size {
      expect game.scene.world_box(object) == unset.world_box(object)
      expect game.scene.branch_box(object) == unset.branch_box(object)
    }

    (camera, filter) = (any_camera(edit rng, 10.0), any_filter(edit rng))
    in_view = listed(unset, [camera])
    worlds = unset.world_matrices()
    expect listed(game.scene, [camera], filter)
      == in_view.filter(object => plain.is_chosen(game.parents, held, worlds, filter, object))

    usual = Filter { layers: 0xffff_ffff, viewpoint: camera.eye, factor: 1.0 }
    expect listed(game.scene, [camera])
      == in_view.filter(object => plain.is_chosen(game.parents, held, worlds, usual, object))

    var fresh = Scene.new()
    no_flags = List.filled(held.size, u8(0))
    _ = fresh.update_with_settings(game.parents, game.locals, game.boxes, no_flags, held, no_flags)
    expect listed(fresh, [camera], filter) == listed(game.scene, [camera], filter)
  }
}
