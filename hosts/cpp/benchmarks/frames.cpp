// Times whole frames of the game in world.h. The arguments are how many frames and objects there
// are. Two builds that give the same answers print the same checksums.
#include <malloc.h>

#include <chrono>
#include <cstdio>
#include <cstdlib>
#include <cstring>

#include "../support/world.h"

template <class Call> static double microseconds(Call call) {
  auto start = std::chrono::steady_clock::now();
  call();
  return std::chrono::duration<double, std::micro>(std::chrono::steady_clock::now() - start).count();
}

struct Checksum {
  uint64_t sum = 0;
  void add(uint64_t number) { sum = (sum ^ number) * 0x100000001b3; }

  template <class Floats> void add_floats(const Floats &floats) {
    uint32_t words[sizeof floats / 4];
    std::memcpy(words, &floats, sizeof floats);
    for (uint32_t word : words) add(word);
  }

  void add_scene(const World &world) {
    for (int object = 0; object < world.size(); object++) {
      add_floats(scene_Scene_world_matrices(&world.scene).data[object]);
      add_floats(scene_Scene_world_box(&world.scene, object).value);
      add_floats(scene_Scene_branch_box(&world.scene, object).value);
    }
  }
};

static size_t bytes_in_use() { return mallinfo2().uordblks + mallinfo2().hblkhd; }

static void time_game(const char *name, bool has_one_root, bool is_shuffled, int frames, int count) {
  World world(count, has_one_root, is_shuffled, 1);
  std::vector<int32_t> visible(2 * count + frames);
  Checksum checksum;
  int64_t recomputed = 0, listed[5] = {};
  double updating = 0, slowest = 0, culling = 0;
  double first = microseconds([&] { world.update(); });

  for (int frame = 0; frame < frames; frame++) {
    world.clear_flags();
    world.play();
    scene_IntOrBadScene updated;
    double time = microseconds([&] { updated = world.update(); });
    if (updated.kind != scene_IntOrBadScene_ok) std::abort();
    updating += time, slowest = std::max(slowest, time), recomputed += updated.ok;
    checksum.add(updated.ok);

    std::array<scene_Camera, 5> cameras = world.cameras();
    for (int view = 0; view < 5; view++) {
      scene_IntOrNoList list;
      culling += microseconds([&] { list = scene_Scene_cull(&world.scene, &cameras[view], {visible.data(), visible.size()}); });
      if (list.kind != scene_IntOrNoList_ok) std::abort();
      listed[view] += list.ok;
      for (int64_t i = 0; i < list.ok; i++) checksum.add(visible[i]);
    }
    if (frame % 500 == 499) checksum.add_scene(world);
  }

  size_t with_scene = bytes_in_use();
  world.scene.reset();
  std::printf("%-18s %7.1f %7.1f %7.1f %7.0f %7.0f %6zu  %016llx  %d;", name, (updating + culling) / frames,
              updating / frames, culling / frames, first, slowest, (with_scene - bytes_in_use()) / 1000,
              (unsigned long long)checksum.sum, int(recomputed / frames));
  for (int64_t total : listed) std::printf(" %d", int(total / frames));
  std::puts("");
}

int main(int argument_count, char **arguments) {
  int frames = argument_count > 1 ? std::atoi(arguments[1]) : 3000;
  int count = argument_count > 2 ? std::atoi(arguments[2]) : 50'000;
  if (frames < 1 || count < 1000) {
    std::fputs("Give at least 1 frame, and at least 1000 objects.\n", stderr);
    return 2;
  }

  std::printf("%-18s %7s %7s %7s %7s %7s %6s  %-16s  %s\n", "microseconds", "frame", "update", "culls", "first",
              "slowest", "KB", "checksum", "recomputed; listed");
  time_game("in order", false, false, frames, count);
  time_game("one root", true, false, frames, count);
  time_game("shuffled", false, true, frames, count);
  time_game("one root, shuffled", true, true, frames, count);
}
