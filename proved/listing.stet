// The rules for which objects a cull lists, and which it leaves off.

part of proved

// The camera sees this point of the object's own box, once that's in the world. It's only said of
// ordinary numbers.
spec fn shows(camera: Camera, box: Bounds, world: Matrix, point: Point) -> Bool {
  camera.is_ordinary()
    and box.is_ordinary()
    and world.is_ordinary()
    and box.has(point)
    and camera.sees(world.times(point))
}

// In a game that gives no settings, an object whose box is partly in view is never left off the
// list. The scene is left with the new boxes, so that holds for every frame from a new scene on.
pub fn lists_all_that_is_in_view(
  edit scene: Scene,
  last_boxes: [Bounds],
  parents: [i32],
  locals: [Matrix],
  boxes: [Bounds],
  moved: [u8],
  camera: Camera,
  edit visible: [i32],
) -> Size fails BadScene | NoList {
  proved require scene.has_boxes(last_boxes) and scene.has_only_defaults()
  proved require moved.size == boxes.size and every object, box in boxes {
    moved[object] != 0 or object >= last_boxes.size or identical(box, last_boxes[object])
  }

  claim if succeeds {
    scene.has_boxes(boxes) and scene.has_only_defaults() and result <= visible.size
  }

  claim if succeeds {
    every object, world in scene.world_matrices() {
      every point: Point {
        if shows(camera, boxes[object], world, point) { visible[..result].has(object) }
      }
    }
  }

  // One that has nothing to draw is never on it.
  claim if succeeds {
    every object, box in boxes {
      if (any axis in 0..3 { box.min[axis] > box.max[axis] }) { not visible[..result].has(object) }
    }
  }

  _ = scene.update(parents, locals, boxes, moved)
  count = scene.cull(camera, edit visible)
  proof scene.defaults_allow_all(camera)
  prove every object, world in scene.world_matrices() {
    every point: Point {
      if shows(camera, boxes[object], world, point) { visible[..count].has(object) }
    }
  } by {
    bounds.world_box_has_room(boxes[object], world, point)
    camera.passes_what_it_sees(bounds.world_sides(boxes[object], world), world.times(point))
  }

  proof Frustum.of(camera).passes_no_empty_box(bounds.no_sides)
  count
}

// That says something of a real camera. This one looks along -z with OpenGL's projection, and sees
// the corner of a cube that's mostly off to its right.
pub proof fn a_camera_shows_a_cube() {
  claim shows(
    Camera {
      view_projection: Matrix {
        items: [
          1.0, 0.0, 0.0, 0.0, 0.0, 1.0, 0.0, 0.0, 0.0, 0.0, -1.25, -1.0, 0.0, 0.0, -2.25, 0.0,
        ],
      },
      depth_range: :minus_one_to_one,
      eye: [0.0; 3],
    },
    Bounds { min: [-1.0; 3], max: [1.0; 3] },
    Matrix {
      items: [1.0, 0.0, 0.0, 0.0, 0.0, 1.0, 0.0, 0.0, 0.0, 0.0, 1.0, 0.0, 6.5, 0.0, -5.0, 1.0],
    },
    [-1.0; 3],
  )
}

// With any settings, an object whose box is partly in view is left off only if it's hidden, on none
// of the filter's layers, or outside its range. Any of those always keeps it off.
pub fn lists_just_what_is_chosen(
  scene: Scene,
  boxes: [Bounds],
  settings: [Settings],
  camera: Camera,
  filter: Filter,
  edit visible: [i32],
) -> Size fails NoList {
  proved require scene.has_boxes(boxes) and scene.has_settings(settings)
  claim if succeeds { result <= visible.size }
  claim if succeeds {
    every object, world in scene.world_matrices() {
      every point: Point {
        if is_kept_off(scene.parents(), settings, filter, object, world) {
          not visible[..result].has(object)
        } else if shows(camera, boxes[object], world, point) {
          visible[..result].has(object)
        }
      }
    }
  }

  count = scene.cull_with_filter(camera, filter, edit visible)
  proof {
    allows_the_rest(scene, settings, filter)
    passes_what_it_shows(scene, boxes, camera)
  }

  count
}

spec fn is_hidden(parents: [i32], settings: [Settings], object: Int) -> Bool {
  ancestry(parents, object, parents.size)
    .any(other => (settings.get(other) else default_settings).is_hidden)
}

spec fn is_kept_off(
  parents: [i32],
  settings: [Settings],
  filter: Filter,
  object: Int,
  world: Matrix,
) -> Bool {
  own = settings.get(object) else default_settings
  is_hidden(parents, settings, object)
    or (own.layers & filter.layers) == 0
    or not own.reaches(filter.distance_to(world.position()))
}

// An object whose box is partly in either view is listed just if its settings allow it. With no
// filter, its range is measured from the eye that's nearer to its position.
pub fn lists_what_either_eye_sees(
  scene: Scene,
  boxes: [Bounds],
  settings: [Settings],
  left: Camera,
  right: Camera,
  filter: Filter?,
) -> List<i32> fails NoList {
  spec filters = [filter else Filter.default(left), filter else Filter.default(right)]
  proved require scene.has_boxes(boxes) and scene.has_settings(settings)
  claim if succeeds {
    every object, world in scene.world_matrices() {
      from_left = filters[0].distance_to(world.position())
      from_right = filters[1].distance_to(world.position())
      nearer = if from_left <= from_right { filters[0] } else { filters[1] }
      every point: Point {
        if is_kept_off(scene.parents(), settings, nearer, object, world) {
          not result.has(object)
        } else if shows(left, boxes[object], world, point)
            or shows(right, boxes[object], world, point) {
          result.has(object)
        }
      }
    }
  }

  proof {
    allows_the_rest(scene, settings, filters[0])
    allows_the_rest(scene, settings, filters[1])
    passes_what_it_shows(scene, boxes, left)
    passes_what_it_shows(scene, boxes, right)
  }

  Cull { camera: left, second: right, filter }.list(scene)
}
