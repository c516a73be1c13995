// The rules that take more than one call to state. The library that a game links has none of this.

import ./bounds { Bounds }
import ./camera { Camera, Frustum }
import ./culling { NoList }
import ./hierarchy { BadScene }
import ./matrix { Matrix, Point }
import ./scene { Scene, same_if_current }

pub fn new_scene_is_current() -> Scene {
  claim result.is_current([])
    and result.has_boxes([])
    and result.has_settings([])
    and result.has_only_defaults()

  Scene.new()
}

// Updating only the moved branches gives the same matrices, bit for bit, as updating everything. It
// also leaves the scene current, so that holds for every frame from a new scene on.
pub fn agrees_with_updating_everything(
  scene: Scene,
  last_locals: [Matrix],
  parents: [i32],
  locals: [Matrix],
  boxes: [Bounds],
  moved: [u8],
) -> (Scene, Scene) fails BadScene {
  proved require scene.is_current(last_locals)
  proved require moved.size == locals.size and every object, local in locals {
    moved[object] != 0 or object >= last_locals.size or identical(local, last_locals[object])
  }

  claim if succeeds {
    identical(result.0.world_matrices(), result.1.world_matrices()) and result.0.is_current(locals)
  }

  var by_branches = copy scene, whole = Scene.new()
  _ = by_branches.update(parents, locals, boxes, moved)
  _ = whole.update(parents, locals, boxes, List.filled(moved.size, u8(1)))
  proof same_if_current(by_branches, whole, locals)
  (by_branches, whole)
}

// The camera sees this point of the object's own box, once that's in the world. It's only said of
// ordinary numbers.
spec fn shows(camera: Camera, box: Bounds, world: Matrix, point: Point) -> Bool {
  camera.is_ordinary()
    and box.is_ordinary()
    and world.is_ordinary()
    and box.has(point)
    and camera.sees(world.times(point))
}

// In a game that gives no settings, an object whose box is partly in view is never left off the
// list. The scene is left with the new boxes, so that holds for every frame from a new scene on.
pub fn lists_all_that_is_in_view(
  edit scene: Scene,
  last_boxes: [Bounds],
  parents: [i32],
  locals: [Matrix],
  boxes: [Bounds],
  moved: [u8],
  camera: Camera,
  edit visible: [i32],
) -> Size fails BadScene | NoList {
  proved require scene.has_boxes(last_boxes) and scene.has_only_defaults()
  proved require moved.size == boxes.size and every object, box in boxes {
    moved[object] != 0 or object >= last_boxes.size or identical(box, last_boxes[object])
  }

  claim if succeeds {
    scene.has_boxes(boxes) and scene.has_only_defaults() and result <= visible.size
  }

  claim if succeeds {
    every object, world in scene.world_matrices() {
      every point: Point {
        if shows(camera, boxes[object], world, point) { visible[..result].has(object) }
      }
    }
  }

  // One that has nothing to draw is never on it.
  claim if succeeds {
    every object, box in boxes {
      if (any axis in 0..3 { box.min[axis] > box.max[axis] }) { not visible[..result].has(object) }
    }
  }

  _ = scene.update(parents, locals, boxes, moved)
  count = scene.cull(camera, edit visible)
  proof scene.defaults_allow_all(camera)
  prove every object, world in scene.world_matrices() {
    every point: Point {
      if shows(camera, boxes[object], world, point) { visible[..count].has(object) }
    }
  } by {
    bounds.world_box_has_room(boxes[object], world, point)
    camera.passes_what_it_sees(bounds.world_sides(boxes[object], world), world.times(point))
  }

  proof Frustum.of(camera).passes_no_empty_box(bounds.no_sides)
  count
}

// That says something of a real camera. This one looks along -z with OpenGL's projection, and sees
// the corner of a cube that's mostly off to its right.
pub proof fn a_camera_shows_a_cube() {
  claim shows(
    Camera {
      view_projection: Matrix {
        items: [
          1.0, 0.0, 0.0, 0.0, 0.0, 1.0, 0.0, 0.0, 0.0, 0.0, -1.25, -1.0, 0.0, 0.0, -2.25, 0.0,
        ],
      },
      depth_range: :minus_one_to_one,
      eye: [0.0; 3],
    },
    Bounds { min: [-1.0; 3], max: [1.0; 3] },
    Matrix {
      items: [1.0, 0.0, 0.0, 0.0, 0.0, 1.0, 0.0, 0.0, 0.0, 0.0, 1.0, 0.0, 6.5, 0.0, -5.0, 1.0],
    },
    [-1.0; 3],
  )
}
