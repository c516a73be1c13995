// Times the library's calls. The argument is how many objects there are, or 10,000 if there's none.
#include <cstdio>
#include <cstdlib>

#include "../support/timer.h"
#include "../support/town.h"

// Returns the median time of `call`, in microseconds. `prepare` isn't timed.
template <class Prepare, class Call> static double median(int rounds, Prepare prepare, Call call) {
  Timer timer;
  for (int round = 0; round < rounds; round++) {
    prepare();
    timer.time(call);
  }
  return timer.median();
}

static void time_shape(const char *name, Shape shape, int count) {
  Town town(shape, count, 1);
  int rounds = std::clamp(5'000'000 / count, 3, 500);
  auto update = [&] { accepted(town.update_and_clear()); };
  update();

  std::vector<int32_t> visible(count);
  scene_Camera camera;
  int64_t listed = 0;
  double cull = median(
      rounds, [&] { camera = camera_at(0, 2, 0, town.around(3), Town::radius); },
      [&] { listed += scene_Scene_cull(&town.scene, &camera, {visible.data(), visible.size()}).ok; });

  double still = median(rounds, [] {}, update);
  double few = median(rounds, [&] { for (int i = 0; i < count / 100; i++) town.move(town.below(count)); }, update);
  double all = median(rounds, [&] { town.moved.assign(count, 1); }, update);
  double reattached = median(rounds, [&] { town.reattach_one(); }, update);
  std::printf("%-9s %10.1f %10.1f %10.1f %10.1f %10.1f %10d\n", name, still, few, all, reattached, cull,
              int(listed / rounds));
}

int main(int argument_count, char **arguments) {
  int count = argument_count > 1 ? std::atoi(arguments[1]) : 10'000;
  if (count < 2) {
    std::fputs("Give a number of objects that's at least 2.\n", stderr);
    return 2;
  }

  std::printf("%d objects, in microseconds\n", count);
  std::printf("%-9s %10s %10s %10s %10s %10s %10s\n", "", "none moved", "1% moved", "all moved", "new parent",
              "cull", "(listed)");
  time_shape("clusters", Shape::clusters, count);
  time_shape("flat", Shape::flat, count);
  time_shape("fan", Shape::fan, count);
  time_shape("chain", Shape::chain, count);
}
