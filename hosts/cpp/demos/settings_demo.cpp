// A knight rides away from the player, and puts his sword away. Each frame prints what the player's
// camera and the sun's would draw.
#include <cstdio>
#include <cstdlib>
#include <vector>

#include "scene.h"
#include "transforms.h"

enum { knight, fine_knight, coarse_knight, sword, gem, grass, object_count };
const char *const names[] = {"knight", "fine_knight", "coarse_knight", "sword", "gem", "grass"};
enum : uint32_t { seen = 1, casts_shadow = 2 };

static void draw(const char *view, const scene_Scene &scene, const scene_Camera &camera, const scene_Filter &filter) {
  int32_t visible[object_count];
  scene_IntOrNoList listed = scene_Scene_cull_with_filter(&scene, &camera, &filter, {visible, object_count});
  if (listed.kind != scene_IntOrNoList_ok) {
    std::fprintf(stderr, "No list was written, for reason %d.\n", listed.failed.kind);
    std::exit(1);
  }

  std::printf("  %s:", view);
  for (int64_t i = 0; i < listed.ok; i++) std::printf(" %s", names[visible[i]]);
  std::printf("\n");
}

int main() {
  // The knight has nothing to draw himself. His two models are children at his own position.
  std::vector<int32_t> parents = {scene_no_parent, knight, knight, knight, sword, scene_no_parent};
  std::vector<scene_Matrix> locals = {shift(0, 0, 0), shift(0, 0, 0), shift(0, 0, 0),
                                      shift(2, 0, 0), shift(0, 1, 0), shift(0, -1, -5)};
  std::vector<scene_Bounds> boxes = {cube(-1), cube(1), cube(1), cube(0.5f), cube(0.1f), cube(1)};
  std::vector<uint8_t> moved(object_count), changed(object_count);

  // Start from the default, since settings that are all zeros are never drawn. New ones need no flags.
  std::vector<scene_Settings> settings(object_count, scene_default_settings());
  settings[fine_knight].end = settings[coarse_knight].start = 50;
  settings[grass].layers = seen;

  scene_Scene scene;
  scene_Scene_new(&scene);
  scene_Camera player = camera_at(0, 0, 0, 0, 1000), sun = camera_at(0, 50, 100, 0, 1000);

  for (int frame = 0; frame < 3; frame++) {
    float away = 20 + 20 * frame;
    locals[knight] = shift(0, 0, -away);
    moved[knight] = 1;
    if (frame == 1) {
      settings[sword].is_hidden = true;  // This hides the gem on it too.
      changed[sword] = 1;
    }

    scene_IntOrBadScene updated = scene_Scene_update_with_settings(
        &scene, {parents.data(), parents.size()}, {locals.data(), locals.size()}, {boxes.data(), boxes.size()},
        {moved.data(), moved.size()}, {settings.data(), settings.size()}, {changed.data(), changed.size()});
    if (updated.kind != scene_IntOrBadScene_ok) {
      std::fprintf(stderr, "The scene was refused, for reason %d.\n", updated.failed.kind);
      return 1;
    }
    moved.assign(object_count, 0);  // Only once the update has succeeded.
    changed.assign(object_count, 0);

    // The sun measures from the player too, so that a shadow is cast by the model that's drawn.
    std::printf("frame %d: the knight is %g away\n", frame, away);
    draw("player", scene, player, {.layers = seen, .viewpoint = player.eye, .factor = 1});
    draw("sun", scene, sun, {.layers = casts_shadow, .viewpoint = player.eye, .factor = 1});
  }

  draw("telescope", scene, player, {.layers = seen, .viewpoint = player.eye, .factor = 0.25f});
  scene_drop_Scene(&scene);
}
