import random
import ./bounds { Bounds }
import ./game { Change, Game, listed, world_boxes }
import ./plain
import ./samples { ahead, any_camera, camera_at, cube, no_box, quarter_turn, shift }

fn Scene.position(self, object: Int) -> [F32; 3] {
  items = @world_matrices()[object].items
  [items[12], items[13], items[14]]
}

test "a cup follows its cart as that moves and turns" {
  var scene = Scene.new()
  cup = shift(2.0, 0.0, 1.0)
  expect scene.update([1, -1], [cup, shift(5.0, 0.0, 0.0)], [no_box; 2], [0, 0]) == 2
  expect scene.position(0) == [7.0, 0.0, 1.0]

  cart = plain.product(shift(10.0, 0.0, 0.0), quarter_turn)
  expect scene.update([1, -1], [cup, cart], [no_box; 2], [0, 1]) == 2
  expect scene.position(0) == [10.0, 2.0, 1.0]
}

test "a branch with no flag is left alone" {
  var scene = Scene.new()
  _ = scene.update([-1, 0, 0], [shift(1.0, 0.0, 0.0); 3], [no_box; 3], [0; 3])
  expect scene.update([-1, 0, 0], [shift(5.0, 0.0, 0.0); 3], [no_box; 3], [0, 0, 1]) == 1
  expect scene.world_matrices().map(world => world.items[12]) == [1.0, 2.0, 6.0]
}

test "a move with no flag shows once something else has the object recomputed" {
  var game = Game.in_line([-1, 0, -1], [-10.0, -20.0, -20.0])
  _ = game.update_with_settings()
  expect game.list() == [0, 2, 1]

  game.locals[1] = shift(0.0, 0.0, 5.0)
  expect game.update() == 0 and game.list() == [0, 2, 1]
  game.moved[0] = 1
  expect game.update() == 2 and game.scene.position(1)[2] == -5.0 and game.list() == [1, 0, 2]
}

test "a parent and its child can change places in one update" {
  var game = Game.in_line([-1, 0, -1], [-10.0, -5.0, -30.0])
  game.hide(0)
  _ = game.update_with_settings()
  expect game.list() == [2]

  game.parents = [1, -1, -1]
  expect game.update() == 2 and game.list() == [1, 2]
  expect game.scene.world_matrices().map(world => world.items[14]) == [-15.0, -5.0, -30.0]
}

test "an emptied scene starts over" {
  var game = Game.in_line([-1, -1], [-20.0, -10.0]), no_room = List<i32>()
  for object in 0..2 { game.hide(object) }
  _ = game.update_with_settings()
  expect game.scene.update([], [], [], []) == 0 and game.scene.world_matrices().is_empty()
  expect game.scene.world_box(0) is none and game.scene.branch_box(0) is none
  expect game.scene.cull(ahead, edit no_room) == 0

  expect game.update() == 2 and game.list() == [1, 0]
  game.settings[0].is_hidden = false
  expect game.update_with_settings() == 0 and game.list() == [0]
}

test "a local transform's bottom row isn't read" {
  var scene = Scene.new(), local = shift(1.0, 2.0, 3.0)
  for column in 0..4 { local.items[4 * column + 3] = F32.nan() }
  _ = scene.update([-1, 0], [local, local], [no_box; 2], [0, 0])
  expect scene.world_matrices() == [shift(1.0, 2.0, 3.0), shift(2.0, 4.0, 6.0)]
}

fn bits_of(matrices: [Matrix]) -> List<u32> {
  matrices.flat_map(matrix => matrix.items.map(item => item.bits()))
}

// How many objects are in a branch whose top is flagged, new or reattached.
fn count_affected(game: Game, old_parents: [i32]) -> Int {
  objects = List.filled_by(game.parents.size, object => object)
  tops = objects.filter(top => game.moved[top] != 0 or old_parents.get(top) != game.parents[top])
  objects.count(object => tops.any(top => plain.is_in_branch(game.parents, object, top)))
}

test "each frame recomputes just the moved branches, to the same bits as updating everything" (
  seed: u64,
  count: u8,
  frames: List<List<Change>>,
) {
  var rng = random.new(seed), game = Game.random(edit rng, count)
  expect game.update() == count
  for changes in frames {
    old_parents = copy game.parents
    for change in changes { game.apply(edit rng, change) }
    affected = count_affected(game, old_parents)
    expect game.update() == affected
    expect game.scene.world_matrices() == plain.worlds(game.parents, game.locals)
    expect bits_of(game.scene.world_matrices()) == bits_of(game.fresh_scene().world_matrices())
  }
}

test "a refused update changes nothing" {
  var scene = Scene.new()
  _ = scene.update([-1, 0], [shift(1.0, 0.0, 0.0); 2], [no_box; 2], [1, 1])
  before = copy scene
  expect scene.update([-1, 1], [quarter_turn; 2], [no_box; 2], [1, 1]) fails :cycle(1)
  expect scene.update([-1, 2], [quarter_turn; 2], [no_box; 2], [1, 1]) fails :unknown_parent(1)
  expect scene.update([-1, 0], [quarter_turn], [no_box; 2], [1, 1]) fails :sizes_differ
  expect scene.update([-1, 0], [quarter_turn; 2], [no_box; 2], [1, 1, 1]) fails :sizes_differ
  expect scene.update([-1, 0], [quarter_turn; 2], [], [1, 1]) fails :sizes_differ
  expect scene == before
}

fn x_range(box: Bounds?) -> (F32, F32)? { box.map(b => (b.min[0].round(), b.max[0].round())) }

test "a cart's branch box grows and shrinks as its cup moves" {
  var scene = Scene.new()
  (parents, boxes, cart) = ([i32(-1), 0], [cube(2.0), cube(1.0)], shift(10.0, 0.0, 0.0))
  _ = scene.update(parents, [cart, shift(5.0, 0.0, 0.0)], boxes, [0, 0])
  expect x_range(scene.world_box(0)) == (8.0, 12.0) and x_range(scene.world_box(1)) == (14.0, 16.0)
  expect x_range(scene.branch_box(0)) == (8.0, 16.0)

  _ = scene.update(parents, [cart, shift(0.0, 0.0, 0.0)], boxes, [0, 1])
  expect x_range(scene.branch_box(0)) == (8.0, 12.0)
}

test "a number that isn't an object has no box" {
  var scene = Scene.new()
  _ = scene.update([-1], [quarter_turn], [no_box], [0])
  expect scene.world_box(0) == no_box and scene.branch_box(0) == no_box
  object = each(-1, 1)
  expect scene.world_box(object) is none and scene.branch_box(object) is none
}

test "a box that's empty on one axis is empty on all three in the world" {
  var game = Game.in_line([-1, 0], [-10.0, -10.0])
  game.boxes[0] = Bounds { min: [-1.0, 1.0, -1.0], max: [1.0, -1.0, 1.0] }
  _ = game.update_with_settings()
  expect game.list() == [1]
  expect game.scene.world_box(0) == no_box and game.scene.branch_box(0) == game.scene.world_box(1)
}

test "after each frame, a branch's box is the smallest that holds its objects' boxes" (
  seed: u64,
  count: u8,
  frames: List<List<Change>>,
) {
  var rng = random.new(seed), game = Game.random(edit rng, count % 64)
  _ = game.update()
  for changes in frames {
    for change in changes { game.apply(edit rng, change) }
    _ = game.update()
    fresh = game.fresh_scene()
    boxes = world_boxes(fresh)
    for object, box in boxes {
      corners = plain.corners(game.boxes[object], game.scene.world_matrices()[object])
      expect corners.all(corner => plain.holds(box, corner))
      expect game.scene.world_box(object) == box
      expect game.scene.branch_box(object) == plain.branch_box(game.parents, boxes, object)
    }
  }
}

test "bad parents are refused for the same reason as in a new scene, whatever came before" (
  seed: u64,
  count: u8,
  frames: List<List<Change>>,
) {
  var rng = random.new(seed), game = Game.random(edit rng, count % 32 + 2)
  for changes in frames {
    _ = game.update()
    for change in changes { game.apply(edit rng, change) }

    // Dropping the last object may leave its children behind.
    size = max(game.parents.size - rng.below(2), 0)
    var parents = copy game.parents[..size]
    for _ in 0..min(size, rng.below(3)) { parents[rng.below(size)] = i32(rng.between(-2, size)) }

    var tried = copy game.scene, fresh = Scene.new()
    refusal = tried.refusal(parents, game)
    expect refusal == fresh.refusal(parents, game)
    expect refusal is none or tried == game.scene
  }
}

fn Scene.refusal(edit self, parents: [i32], game: Game) -> BadScene? {
  size = parents.size
  _ = @update(parents, game.locals[..size], game.boxes[..size], game.moved[..size]) catch problem {
    return problem
  }

  none
}

test "a long game, whose layout is tidied again and again, keeps a new scene's answers" (
  seed: u64,
) {
  var rng = random.new(seed), game = Game.random(edit rng, 60 + rng.below(200))
  var tidyings = 0
  for frame in 0..80 {
    game.apply_any(edit rng, 6)
    _ = game.update()
    tidyings += Int(game.scene.wear == 0)

    camera = any_camera(edit rng, 10.0)
    expect listed(game.scene, [camera]) == listed(game.fresh_scene(), [camera])
    if game.scene.wear == 0 or frame % 16 == 0 { game.check_list(camera) }
  }

  expect tidyings > 1
  fresh = game.fresh_scene()
  expect bits_of(game.scene.world_matrices()) == bits_of(fresh.world_matrices())
  boxes = world_boxes(fresh)
  for object, box in boxes {
    expect game.scene.world_box(object) == box
    expect game.scene.branch_box(object) == plain.branch_box(game.parents, boxes, object)
  }
}

test "a prop that's carried far away doesn't stretch the box of its old neighbors" {
  (count, prop) = (256, 100)
  (parents, boxes) = (List.filled(count, i32(-1)), List.filled(count, cube(0.1)))
  var scene = Scene.new(), moved = List.filled(count, u8(0))
  var locals = List.filled_by(count, i => shift(F32(i * 37 % count), 0.0, 0.0))
  _ = scene.update(parents, locals, boxes, moved)

  (locals[prop], moved[prop]) = (shift(5000.0, 0.0, 0.0), 1)
  expect scene.update(parents, locals, boxes, moved) == 1
  expect x_range(scene.world_box(prop)) == (5000.0, 5000.0)
  for group in 0..scene.groups.count() {
    box = scene.groups.boxes.get(group).bounds()
    expect box.max[0] - box.min[0] < 33.0
  }
}

// This sees about one in 180 of the objects that a game scatters.
const short_sighted = camera_at([0.0; 3], identity, 0.1, 300.0)

// How many of the first `count` objects a cull can't skip by their groups' boxes.
fn Scene.unskipped(self, count: Int) -> Int {
  var total = 0
  for group in 0..@groups.count() {
    if Frustum.of(short_sighted).excludes(@groups.boxes.get(group)) { continue }
    run = @groups.run(group)
    total += @layout.objects[run.start..run.end].count(object => 0 <= object < count)
  }

  total
}

test "still props are skipped while short-lived objects come and go" {
  // These are a tenth of the numbers in a large game.
  (props, short_lived) = (5000, each(400, 100))
  var rng = random.new(1), game = Game {}
  game.scatter(edit rng, props)
  _ = game.update()
  for frame in 0..100 {
    if frame % 2 == 0 { game.scatter(edit rng, short_lived) } else { game.truncate(props) }
    _ = game.update()
    expect game.scene.unskipped(props) < props / 10
  }
}

test "props that never change are skipped, whatever the other objects do" (seed: u64) {
  var rng = random.new(seed), game = Game {}
  ground = rng.between(-1, 0)
  game.add(-1, identity)
  game.scatter(edit rng, 2000, ground)
  props = game.parents.size
  _ = game.update()
  var unskipped = List<Int>()
  for _ in 0..24 {
    (others, many) = (game.parents.size - props, [1, 20, 100, 400][rng.below(4)])
    match rng.below(4) {
      0 => game.scatter(edit rng, many, ground)
      1 => game.truncate(props + rng.below(2) * rng.below(others + 1))
      2 => {
        game.scatter(edit rng, 1, ground)
        for _ in 0..many { game.add(props + others, identity) }
      }
      // The ground is at the origin, so these stay where they are as they change parents.
      else => {
        for edit parent in game.parents[props..][..min(many, others)] {
          if parent < 1 { parent = -1 - parent }
        }
      }
    }

    _ = game.update()
    unskipped.push(game.scene.unskipped(props))
  }

  expect unskipped.sum() / unskipped.size < props / 4
  expect unskipped.all(count => count < props / 2)
}

test "the box of a branch that takes up several regions follows each of its objects" {
  count = 2000
  var scene = Scene.new(), moved = List.filled(count, u8(0))
  locals = List.filled(count, shift(1.0, 0.0, 0.0))
  var boxes = List.filled(count, cube(0.25))
  chain = List.filled_by(count, i => i32(i - 1))
  _ = scene.update(chain, locals, boxes, moved)
  expect x_range(scene.branch_box(100)) == (101.0, 2000.0)

  object = each(100, 130, 511, 512, 1100, 1600, 1999)
  (boxes[object], moved[object]) = (cube(5000.0), 1)
  _ = scene.update(chain, locals, boxes, moved)
  expect x_range(scene.branch_box(100)) == (F32(object - 4999), F32(object + 5001))
}

// How many runs are merged to give every branch's box. A new scene has one for each object.
fn Scene.runs_in_all_branches(self) -> Int {
  @layout.slots.sum(slot => {
    var runs = List<Run>()
    @layout.add_runs(slot, edit runs)
    runs.size
  })
}

test "branch boxes stay quick once many objects are attached to the end of a chain" {
  (links, updates) = (each(1000, 100), each(1, 30))
  var rng = random.new(1), game = Game {}
  for link in 0..links { game.add(link - 1, shift(0.0, 0.01, 0.0)) }
  game.scatter(edit rng, 5000)
  _ = game.update()
  for _ in 0..updates {
    for _ in 0..300 / updates { game.add(links - 1, identity) }
    _ = game.update()
  }

  expect game.scene.runs_in_all_branches() <= 2 * game.parents.size
}

test "branch boxes take about a new scene's work, however the objects came to be attached" (
  seed: u64,
) {
  var rng = random.new(seed), game = Game {}
  links = rng.between(1, 200)
  game.scatter(edit rng, 300)
  for link in 0..links {
    game.add(if link == 0 { -1 } else { 299 + link }, identity)
  }

  _ = game.update()
  for _ in 0..20 {
    way = rng.below(5)
    for _ in 0..[1, 1, 5, 40][rng.below(4)] {
      (last, link) = (game.parents.size - 1, 300 + rng.below(links))
      match way {
        0 => game.add(link, identity)
        1 => game.add(last, identity)
        2 => {
          prop = rng.below(300)
          if not plain.is_in_branch(game.parents, link, prop) { game.parents[prop] = i32(link) }
        }
        // What's teleported may be moved to other slots, though it keeps its parent.
        3 => game.apply(edit rng, :teleport)
        else => game.apply(edit rng, :reattach)
      }
    }

    _ = game.update()
    expect game.scene.runs_in_all_branches() <= 2 * game.parents.size
  }

  fresh = game.fresh_scene()
  for object in 0..game.parents.size {
    expect game.scene.branch_box(object) == fresh.branch_box(object)
  }
}
