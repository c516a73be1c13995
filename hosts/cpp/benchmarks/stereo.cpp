// Times a cull for two cameras, against culling twice and merging by hand. The arguments are how many
// frames and objects there are.
#include <cstdio>

#include "../support/arguments.h"
#include "../support/chooser.h"
#include "../support/headset.h"
#include "../support/timer.h"

// With no layers, the culls are given no filter.
static void time_scene(const char *name, const Scene &scene, float apart, uint32_t layers, int frames) {
  Merger merger(scene);
  std::vector<int32_t> visible(2 * merger.boxes.size());
  scene_MutableI32Slice room = {visible.data(), visible.size()};
  Timer twice, merging, together;
  int64_t listed = 0;

  for (int frame = 0; frame < frames; frame++) {
    Headset headset(frame, apart);
    scene_Filter given = {.layers = layers, .viewpoint = headset.left.eye, .factor = 1};
    const scene_Filter *filter = layers ? &given : nullptr;

    // This goes first, so that it isn't the one that finds the other's data in the cache.
    together.time([&] { listed += accepted(scene.cull(headset.eyes(), filter, room)); });
    int64_t size = 0;
    twice.time([&] {
      size = accepted(scene.cull(headset.left, filter, room));
      size += accepted(scene.cull(headset.right, filter, {room.data + size, room.size - size}));
    });
    merging.time([&] { merger.merge(headset, room.data, size); });
  }

  std::printf("%-14s %8.3f %8s %8d %8.1f %8.1f %8.1f\n", name, apart, layers ? "yes" : "no", int(listed / frames),
              twice.median(), merging.median(), together.median());
}

int main(int argument_count, char **arguments) {
  auto [frames, count] = parse_arguments(argument_count, arguments, 1000);
  World world(count, false, false, 1);
  Chooser chooser(world, 200);
  Forest forest(count, 1);
  chooser.play(0);
  accepted(world.update()), accepted(chooser.update());

  std::printf("%-14s %8s %8s %8s %8s %8s %8s\n", "microseconds", "apart", "filter", "listed", "2 culls", "+ merge",
              "together");
  for (float apart : {0.064f, 2.f, 100.f})
    for (uint32_t layers : {0, 1}) {
      time_scene("no settings", world.scene, apart, layers, frames);
      time_scene("short ranges", chooser.scene, apart, layers, frames);
      time_scene("forest", forest.scene, apart, layers, frames);
    }
}
