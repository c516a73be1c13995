// Times a game whose short-lived objects are added in one frame and dropped in the next. The arguments
// are how many frames and still props there are.
#include <cstdio>

#include "../support/arguments.h"
#include "../support/field.h"
#include "../support/timer.h"

static void time_churn(int frames, int props, int short_lived) {
  Field field(props);
  std::vector<int32_t> visible(props + short_lived);
  scene_Camera camera = camera_at(0, 0, 0, 0, 300);
  Timer updating, culling;
  for (int frame = 0; frame < frames; frame++) {
    if (frame == frames / 5) updating = culling = {};
    if (frame % 2 == 0) field.scatter(short_lived);
    else field.resize(props);
    updating.time([&] { accepted(field.update()); });
    culling.time([&] { scene_Scene_cull(&field.scene, &camera, {visible.data(), visible.size()}); });
  }
  std::printf("%12d %8.1f %8.1f\n", short_lived, updating.mean(), culling.mean());
}

int main(int argument_count, char **arguments) {
  auto [frames, props] = parse_arguments(argument_count, arguments, 1500, "props");
  std::printf("%12s %8s %8s  (microseconds)\n", "short-lived", "update", "cull");
  for (int percent : {0, 2, 8}) time_churn(frames, props, props / 100 * percent);
}
