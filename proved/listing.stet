// The rules for which objects a cull lists, and which it leaves off.

part of proved

// An object whose box is partly in view is left off only if it's hidden, on none of the filter's
// layers, or outside its range. Any of those always keeps it off.
pub fn lists_just_what_is_chosen(
  scene: Scene,
  boxes: [Bounds],
  settings: [Settings],
  cull: Cull,
  edit visible: [i32],
) -> Size fails NoList {
  proved require scene.has_boxes(boxes) and scene.has_settings(settings)
  claim if succeeds { result <= visible.size }
  claim if succeeds {
    every object, world in scene.world_matrices() {
      every point: Point {
        if is_kept_off(scene.parents(), settings, cull.filter_at(world.position()), object, world) {
          not visible[..result].has(object)
        } else if cull.shows(boxes[object], world, point) {
          visible[..result].has(object)
        }
      }
    }
  }

  // In a game that gives no settings and no filter, it's never left off.
  claim if succeeds and scene.has_only_defaults() and cull.filter is none {
    every object, world in scene.world_matrices() {
      every point: Point {
        if cull.shows(boxes[object], world, point) { visible[..result].has(object) }
      }
    }
  }

  count = cull.write(scene, edit visible)
  proof {
    allows_the_chosen(scene, settings, cull)
    passes_what_it_shows(scene, boxes, cull.camera)
    passes_what_it_shows(scene, boxes, cull.other())
    if scene.has_only_defaults() {
      scene.defaults_allow_all(cull.camera)
      scene.defaults_allow_all(cull.other())
    }
  }

  count
}

// An object that has nothing to draw is never listed.
pub fn never_lists_an_empty_box(
  scene: Scene,
  boxes: [Bounds],
  cull: Cull,
  edit visible: [i32],
) -> Size fails NoList {
  proved require scene.has_boxes(boxes)
  claim if succeeds { result <= visible.size }
  claim if succeeds {
    every object, box in boxes {
      if (any axis in 0..3 { box.min[axis] > box.max[axis] }) { not visible[..result].has(object) }
    }
  }

  count = cull.write(scene, edit visible)
  proof {
    Frustum.of(cull.camera).passes_no_empty_box(bounds.no_sides)
    Frustum.of(cull.other()).passes_no_empty_box(bounds.no_sides)
  }

  count
}

// The filter that an object at this position is judged by. If none is given, that's the default of
// the nearer eye.
spec fn Cull.filter_at(self, position: [F32; 3]) -> Filter {
  (first, second) = (@filter_for(@camera), @filter_for(@other()))
  if first.distance_to(position) <= second.distance_to(position) { first } else { second }
}

spec fn is_hidden(parents: [i32], settings: [Settings], object: Int) -> Bool {
  ancestry(parents, object, parents.size)
    .any(other => (settings.get(other) else default_settings).is_hidden)
}

spec fn is_kept_off(
  parents: [i32],
  settings: [Settings],
  filter: Filter,
  object: Int,
  world: Matrix,
) -> Bool {
  own = settings.get(object) else default_settings
  is_hidden(parents, settings, object)
    or (own.layers & filter.layers) == 0
    or not own.reaches(filter.distance_to(world.position()))
}

spec fn Cull.shows(self, box: Bounds, world: Matrix, point: Point) -> Bool {
  shows(@camera, box, world, point) or shows(@other(), box, world, point)
}

// The camera sees this point of the object's own box, once that's in the world. It's only said of
// ordinary numbers.
spec fn shows(camera: Camera, box: Bounds, world: Matrix, point: Point) -> Bool {
  camera.is_ordinary()
    and box.is_ordinary()
    and world.is_ordinary()
    and box.has(point)
    and camera.sees(world.times(point))
}

// That says something of a real camera. This one looks along -z with OpenGL's projection, and sees
// the corner of a cube that's mostly off to its right.
pub proof fn a_camera_shows_a_cube() {
  claim shows(
    Camera {
      view_projection: Matrix {
        items: [
          1.0, 0.0, 0.0, 0.0, 0.0, 1.0, 0.0, 0.0, 0.0, 0.0, -1.25, -1.0, 0.0, 0.0, -2.25, 0.0,
        ],
      },
      depth_range: :minus_one_to_one,
      eye: [0.0; 3],
    },
    Bounds { min: [-1.0; 3], max: [1.0; 3] },
    Matrix {
      items: [1.0, 0.0, 0.0, 0.0, 0.0, 1.0, 0.0, 0.0, 0.0, 0.0, 1.0, 0.0, 6.5, 0.0, -5.0, 1.0],
    },
    [-1.0; 3],
  )
}
