// A cart with a cup on it rolls past a camera. Each frame prints what the game would draw.
#include <cstdio>
#include <vector>

#include "scene.h"
#include "transforms.h"

enum { cup, cart, tree, well, object_count };
const char *const names[] = {"cup", "cart", "tree", "well"};

int main() {
  // The game owns these. A child may come before its parent, as the cup does.
  std::vector<int32_t> parents = {cart, scene_no_parent, scene_no_parent, scene_no_parent};
  std::vector<scene_Matrix> locals = {shift(1, 1.25f, 0), shift(0, 0, 0), shift(3, 0, -30), shift(0, 0, 8)};
  std::vector<scene_Bounds> boxes = {cube(0.25f), cube(1), cube(3), cube(1)};
  std::vector<uint8_t> moved(object_count);
  std::vector<int32_t> visible(object_count);

  scene_Scene scene;
  scene_Scene_new(&scene);
  scene_Camera camera = camera_at(0, 0, 0, 0, 100);

  int status = 0;
  for (int frame = 0; frame < 5; frame++) {
    locals[cart] = shift(-16 + 7 * frame, 0, -10);
    moved[cart] = 1;

    scene_IntOrBadScene updated =
        scene_Scene_update(&scene, {parents.data(), parents.size()}, {locals.data(), locals.size()},
                           {boxes.data(), boxes.size()}, {moved.data(), moved.size()});
    if (updated.kind != scene_IntOrBadScene_ok) {
      std::fprintf(stderr, "The scene was refused, for reason %d.\n", updated.failed.kind);
      status = 1;
      break;
    }
    moved.assign(object_count, 0);  // Only once the update has succeeded.

    scene_IntOrNoList listed = scene_Scene_cull(&scene, &camera, {visible.data(), visible.size()});
    if (listed.kind != scene_IntOrNoList_ok) {
      std::fprintf(stderr, "No list was written, for reason %d.\n", listed.failed.kind);
      status = 1;
      break;
    }

    scene_MatrixSlice worlds = scene_Scene_world_matrices(&scene);
    std::printf("frame %d: recomputed %d, draw", frame, int(updated.ok));
    for (int64_t i = 0; i < listed.ok; i++)
      std::printf(" %s(x=%g)", names[visible[i]], worlds.data[visible[i]].items.data[12]);
    std::printf("\n");
  }

  scene_drop_Scene(&scene);
  return status;
}
