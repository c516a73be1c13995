// Times the open world with settings, against culling it with none and then weeding by hand. The
// arguments are how many frames and objects there are.
#include <cstdio>

#include "../support/arguments.h"
#include "../support/chooser.h"
#include "../support/timer.h"

static void time_game(const char *name, float reach, bool is_shuffled, int frames, int count) {
  Timer updating, updating_with, culling, weeding, choosing, moving, hiding;
  int64_t in_view = 0, listed = 0;

  // The two ways get a game each, so that neither finds the other's data in the cache.
  for (bool is_by_hand : {true, false}) {
    World world(count, false, is_shuffled, 1);
    Chooser chooser(world, reach);
    std::vector<int32_t> visible(2 * count + frames);
    scene_MutableI32Slice room = {visible.data(), visible.size()};
    for (int frame = 0; frame < frames; frame++) {
      chooser.play(5);
      std::vector<uint8_t> concealed = chooser.concealed();  // The game gets these for nothing.
      (is_by_hand ? updating : updating_with).time([&] { accepted(is_by_hand ? world.update() : chooser.update()); });

      scene_Camera camera = world.cameras()[0];
      scene_Filter filter = {.layers = Chooser::seen, .viewpoint = camera.eye, .factor = 1};
      if (is_by_hand) {
        int64_t size = 0;
        culling.time([&] { size = scene_Scene_cull(&world.scene, &camera, room).ok; });
        weeding.time([&] { chooser.weed<float>(concealed, filter, visible.data(), size); });
        in_view += size;
      } else {
        choosing.time([&] { listed += scene_Scene_cull_with_filter(&chooser.scene, &camera, &filter, room).ok; });
      }
      world.clear_flags();
      if (frame + 1 < frames) world.play();
    }
    if (is_by_hand) continue;

    // Nothing changes in these updates but one vehicle, which has 12 parts.
    chooser.play(0);
    for (int round = 0; round < frames; round++) {
      int vehicle = world.any(World::vehicle);
      world.moved[vehicle] = 1;
      moving.time([&] { chooser.update(); });
      world.moved[vehicle] = 0;

      vehicle = world.any(World::vehicle);
      chooser.settings[vehicle].is_hidden ^= true, chooser.changed[vehicle] = 1;
      hiding.time([&] { chooser.update(); });
      chooser.changed[vehicle] = 0;
    }
  }

  std::printf("%-20s %8d %8d %8.1f %8.1f %8.1f %8.1f %8.1f %8.1f %8.1f\n", name, int(in_view / frames),
              int(listed / frames), culling.median(), weeding.median(), choosing.median(), updating.median(),
              updating_with.median(), moving.median(), hiding.median());
}

int main(int argument_count, char **arguments) {
  auto [frames, count] = parse_arguments(argument_count, arguments, 1000);
  std::printf("%-20s %8s %8s %8s %8s %8s %8s %8s %8s %8s\n", "microseconds", "in view", "listed", "cull", "+ weed",
              "filtered", "update", "with", "move one", "hide one");
  time_game("short ranges", 200, false, frames, count);
  time_game("short, shuffled", 200, true, frames, count);
  time_game("long ranges", 5000, false, frames, count);
  time_game("long, shuffled", 5000, true, frames, count);
  time_game("no ranges", INFINITY, false, frames, count);
  time_game("none, shuffled", INFINITY, true, frames, count);
}
