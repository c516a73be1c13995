// Times whole frames of the game in world.h. The arguments are how many frames and objects there
// are. Two builds that give the same answers print the same checksums.
#include <malloc.h>

#include <cstdio>
#include <cstring>

#include "../support/arguments.h"
#include "../support/timer.h"
#include "../support/world.h"

struct Checksum {
  uint64_t sum = 0;
  void add(uint64_t number) { sum = (sum ^ number) * 0x100000001b3; }

  template <class Floats> void add_floats(const Floats &floats) {
    uint32_t words[sizeof floats / 4];
    std::memcpy(words, &floats, sizeof floats);
    for (uint32_t word : words) add(word);
  }

  void add_scene(const World &world) {
    for (int object = 0; object < world.size(); object++) {
      add_floats(scene_Scene_world_matrices(&world.scene).data[object]);
      add_floats(scene_Scene_world_box(&world.scene, object).value);
      add_floats(scene_Scene_branch_box(&world.scene, object).value);
    }
  }
};

static size_t bytes_in_use() { return mallinfo2().uordblks + mallinfo2().hblkhd; }

static void time_game(const char *name, bool has_one_root, bool is_shuffled, int frames, int count) {
  World world(count, has_one_root, is_shuffled, 1);
  std::vector<int32_t> visible(2 * count + frames);
  scene_MutableI32Slice room = {visible.data(), visible.size()};
  Checksum checksum;
  int64_t recomputed = 0, listed[5] = {};
  Timer first, updating, culling;
  first.time([&] { world.update(); });

  for (int frame = 0; frame < frames; frame++) {
    world.clear_flags();
    world.play();
    int64_t matrices = 0;
    updating.time([&] { matrices = accepted(world.update()); });
    recomputed += matrices;
    checksum.add(matrices);

    std::array<scene_Camera, 5> cameras = world.cameras();
    for (int view = 0; view < 5; view++) {
      int64_t size = 0;
      culling.time([&] { size = accepted(scene_Scene_cull(&world.scene, &cameras[view], room)); });
      listed[view] += size;
      for (int64_t i = 0; i < size; i++) checksum.add(visible[i]);
    }
    if (frame % 500 == 499) checksum.add_scene(world);
  }

  size_t with_scene = bytes_in_use();
  world.scene.reset();
  std::printf("%-18s %7.1f %7.1f %7.1f %7.0f %7.0f %6zu  %016llx  %d;", name,
              (updating.total() + culling.total()) / frames, updating.mean(), culling.total() / frames, first.total(),
              updating.most(), (with_scene - bytes_in_use()) / 1000, (unsigned long long)checksum.sum,
              int(recomputed / frames));
  for (int64_t total : listed) std::printf(" %d", int(total / frames));
  std::puts("");
}

int main(int argument_count, char **arguments) {
  auto [frames, count] = parse_arguments(argument_count, arguments, 3000);
  std::printf("%-18s %7s %7s %7s %7s %7s %6s  %-16s  %s\n", "microseconds", "frame", "update", "culls", "first",
              "slowest", "KB", "checksum", "recomputed; listed");
  time_game("in order", false, false, frames, count);
  time_game("one root", true, false, frames, count);
  time_game("shuffled", false, true, frames, count);
  time_game("one root, shuffled", true, true, frames, count);
}
