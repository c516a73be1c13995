import random
import ./blocks { Boxes }
import ./bounds { Bounds }
import ./plain
import ./samples {
  Lens, any_box, any_camera, any_magnitude, any_transform, around_zero, camera_at, camera_with,
  cube, extreme_box, extreme_transform, no_box, shift,
}

fn is_kept(lens: Lens, x: F32, y: F32, z: F32) -> Bool {
  not Frustum.of(camera_with(lens)).excludes(Reach.of(cube(0.25), shift(x, y, z)))
}

test "each side keeps a box that touches it, and excludes one that's just beyond" {
  lens = each(Lens.all)
  sign: F32 = each(1.0, -1.0)
  edge: F32 = if lens is :orthographic { 10.25 } else { 20.5 }
  expect is_kept(lens, sign * edge, 0.0, -20.0) and is_kept(lens, 0.0, sign * edge, -20.0)
  expect not is_kept(lens, sign * (edge + 0.01), 0.0, -20.0)
  expect not is_kept(lens, 0.0, sign * (edge + 0.01), -20.0)
  expect is_kept(lens, 0.0, 0.0, -0.75) and not is_kept(lens, 0.0, 0.0, -0.74)
  expect is_kept(lens, 0.0, 0.0, -100.24)
  expect is_kept(lens, 0.0, 0.0, each(-100.26, -1e30)) == (lens is :reversed_and_endless)
}

test "a box is kept if it surrounds the view or can't be placed, but not if it's empty" {
  frustum = Frustum.of(camera_with(each(Lens.all)))
  expect not frustum.excludes(Reach.of(cube(1000.0), shift(0.0, 0.0, 0.0)))
  expect not frustum.excludes(Reach.of(cube(1.0), shift(F32.nan(), 0.0, 500.0)))
  expect frustum.excludes(Reach.of(no_box, shift(0.0, 0.0, -5.0)))
}

// Slides a box along x, and closes in on the very place where it begins to be excluded.
test "rounding never excludes a box that only grazes the view" (seed: u64) {
  var rng = random.new(seed)
  for spread in [1.0, 1e3, 1e6] {
    camera = any_camera(edit rng, spread)
    (frustum, box) = (Frustum.of(camera), any_box(edit rng))
    var world = plain.product(
      shift(camera.eye[0], camera.eye[1], camera.eye[2]),
      any_transform(edit rng, 2.0),
    )
    var kept = camera.eye[0], excluded = kept + if rng.chance(0.5) { 500.0 } else { -500.0 }
    for _ in 0..40 {
      world.items[12] = (kept + excluded) * 0.5
      if frustum.excludes(Reach.of(box, world)) {
        expect plain.is_beyond_a_side(camera, plain.corners(box, world))
        excluded = world.items[12]
      } else {
        kept = world.items[12]
      }
    }
  }
}

test "nor does overflow or underflow" (seed: u64) {
  var rng = random.new(seed)
  for _ in 0..100 {
    view_projection = plain.matrix_of((_, _) => any_magnitude(edit rng))
    camera = Camera { ..any_camera(edit rng, 0.0), view_projection }
    box = extreme_box(edit rng)
    world = if rng.chance(0.5) { extreme_transform(edit rng) } else { shift(0.0, 0.0, 0.0) }
    if Frustum.of(camera).excludes(Reach.of(box, world)) {
      expect plain.is_beyond_a_side(camera, plain.corners(box, world))
    }
  }
}

// Slides a point away from the eye, closes in on the very place where it stops being drawn, and
// tries the ragged edge around that.
test "no point that a game would draw is excluded, however deep the view is" (seed: u64) {
  var rng = random.new(seed)
  for spread in [0.0, 1e2, 1e4, 1e6] {
    eye = any_camera(edit rng, spread).eye
    (near, far) = (F32(0.1.pow(3.0 * rng.float())), F32(10.0.pow(2.0 + 3.0 * rng.float())))
    camera = camera_at(eye, any_transform(edit rng, 0.0), near, far)
    frustum = Frustum.of(camera)
    for _ in 0..10 {
      way = eye.map(_ => around_zero(edit rng, 1.0))
      var drawn = F32(10), undrawn = if rng.chance(0.8) { 100.0 * far } else { 0.0 }
      for round in 0..60 {
        away = if round < 30 {
          (drawn + undrawn) * 0.5
        } else {
          drawn * (1.0 + around_zero(edit rng, 0.7.powi(round - 30)))
        }

        point = [eye[0] + way[0] * away, eye[1] + way[1] * away, eye[2] + way[2] * away]
        if plain.is_drawn(camera, point) {
          expect not frustum.excludes(Reach.of(cube(0.0), shift(point[0], point[1], point[2])))
          drawn = away
        } else {
          undrawn = away
        }
      }
    }
  }
}

test "a box in view is kept when one of its coordinates alone could overflow a plane's test" {
  // This camera sees where x + y + z is from 0 to 3e38.
  view_projection = plain.matrix_of((row, column) => {
    if row == 2 and column < 3 { 1.0 } else if row == 3 and column == 3 { 3e38 } else { 0.0 }
  })

  frustum = Frustum.of(Camera { view_projection, depth_range: :zero_to_one, eye: [0.0; 3] })
  size: F32 = each(1e38, 2e38, 3e38)
  expect not frustum.excludes(Reach.of(cube(1.0), shift(-size, 0.6 * size, 0.6 * size)))
  expect frustum.excludes(Reach.of(cube(1.0), shift(-size, 0.4 * size, 0.4 * size)))
}

test "a distance is to the box's nearest point" {
  box = Reach.of(Bounds { min: [3.0, -9.0, -1.0], max: [5.0, -4.0, 1.0] }, shift(0.0, 0.0, 0.0))
  expect distance([0.0, 0.0, 0.0], box).is_near(5.0, 1e-4)
  expect distance([4.0, -5.0, 0.0], box) == 0.0
  expect distance([4.0, -5.0, 1e30], box) == 1e30
}

test "a block's boxes get the very answers that each gets alone" (seed: u64) {
  var rng = random.new(seed), boxes = Boxes.empty()
  boxes.grow_to(block_size)
  for _ in 0..20 {
    var camera = any_camera(edit rng, 5.0)
    if rng.chance(0.5) {
      camera.view_projection = plain.matrix_of((_, _) => any_magnitude(edit rng))
      camera.eye[rng.below(3)] = any_magnitude(edit rng)
    }

    alone = List.filled_by(block_size, _ => match rng.below(3) {
      0 => Reach.of(any_box(edit rng), any_transform(edit rng, 10.0))
      1 => Reach.of(extreme_box(edit rng), extreme_transform(edit rng))
      else => Reach.of(extreme_box(edit rng), shift(0.0, 0.0, 0.0))
    })

    for k, box in alone { boxes.set(k, box) }
    frustum = Frustum.of(camera)
    (kept, far) = (frustum.planes().keeps(boxes.blocks[0]), distances(camera.eye, boxes.blocks[0]))
    for k, box in alone {
      expect boxes.get(k).bounds() == box.bounds()
      expect ((kept >> k) % 2 == 0) == frustum.excludes(box)
      expect box.is_empty() or far[k].bits() == distance(camera.eye, box).bits()
    }
  }
}

// Slides a box along x, and closes in on the very place where it stops being enclosed.
test "no box is excluded if one that holds it is enclosed" (seed: u64) {
  var rng = random.new(seed), boxes = Boxes.empty()
  boxes.grow_to(block_size)
  frustum = Frustum.of(camera_with(Lens.all[rng.below(Lens.all.size)]))
  (y, z) = (around_zero(edit rng, 2.0), around_zero(edit rng, 5.0) - 20.0)
  var inside = F32(0), outside: F32 = if rng.chance(0.5) { 50.0 } else { -50.0 }
  for _ in 0..30 {
    x = (inside + outside) * 0.5
    outer = Reach.of(cube(1.0), shift(x, y, z))
    boxes.set(0, outer)
    if frustum.planes().encloses(boxes.blocks[0]) % 2 == 0 {
      outside = x
      continue
    }

    inside = x
    for corner in plain.corners(outer.bounds(), shift(0.0, 0.0, 0.0)) {
      (a, b, c) = (F32(corner[0]), F32(corner[1]), F32(corner[2]))
      expect not frustum.excludes(Reach.of_sides([-a, -b, -c, a, b, c]))
    }
  }

  expect inside.abs() > 5.0
}
