// Checks the built library, with its vector code, against plain C++ on large scenes.
#include <array>
#include <cstdio>
#include <cstdlib>
#include <cstring>
#include <thread>
#ifdef __SSE__
#include <xmmintrin.h>
#endif

#include "../support/chooser.h"
#include "../support/field.h"
#include "../support/headset.h"
#include "../support/timer.h"
#include "../support/town.h"
#include "../support/world.h"

#define EXPECT(condition)                                      \
  do {                                                         \
    if (!(condition)) {                                        \
      std::printf("line %d: failed: %s\n", __LINE__, #condition); \
      std::exit(1);                                            \
    }                                                          \
  } while (0)

static std::vector<int32_t> list_of(const Scene &scene, Cameras cameras, const scene_Filter *filter = nullptr) {
  std::vector<int32_t> visible(scene.size());
  scene_IntOrNoList listed = scene.cull(cameras, filter, {visible.data(), visible.size()});
  EXPECT(listed.kind == scene_IntOrNoList_ok);
  visible.resize(listed.ok);
  return visible;
}

static std::vector<scene_Matrix> worlds_of(const Game &game) {
  scene_MatrixSlice worlds = scene_Scene_world_matrices(&game.scene);
  return {worlds.data, worlds.data + worlds.size};
}

static void transform(const scene_Matrix &matrix, const double (&from)[4], double (&to)[4]) {
  for (int row = 0; row < 4; row++) {
    to[row] = 0;
    for (int k = 0; k < 4; k++) to[row] += matrix.items.data[4 * k + row] * from[k];
  }
}

static bool is_empty(const scene_Bounds &box) { return box.min.data[0] > box.max.data[0]; }

// By how much each coordinate in clip space may be off.
using Doubts = std::array<double, 4>;

// That's five roundings of its terms, for a point of this world box and a game that works in 32 bits.
static Doubts doubts_about(const scene_Camera &camera, const scene_Bounds &box) {
  float farthest = 0;
  for (int k = 0; k < 3; k++) farthest = std::max({farthest, -box.min.data[k], box.max.data[k]});
  Doubts doubts = {};
  for (int i = 0; i < 16; i++)
    doubts[i % 4] += 5 * 0x1p-24 * std::abs(camera.view_projection.items.data[i]) * (i < 12 ? farthest : 1);
  return doubts;
}

// Whether there's a side of clip space that all eight corners are outside.
static bool is_beyond_a_side(const scene_Camera &camera, const scene_Bounds &box, const scene_Matrix &world,
                             const Doubts &doubts = {}) {
  if (is_empty(box)) return true;
  bool starts_at_zero = camera.depth_range == scene_DepthRange_zero_to_one;
  int sides = 0b111111;
  for (int corner = 0; corner < 8; corner++) {
    double local[4] = {0, 0, 0, 1}, placed[4], clip[4];
    for (int k = 0; k < 3; k++) local[k] = (corner >> k & 1 ? box.max : box.min).data[k];
    transform(world, local, placed);
    transform(camera.view_projection, placed, clip);
    int outside = 0;
    double w = clip[3] + doubts[3];
    for (int k = 0; k < 3; k++) {
      outside |= (clip[k] + doubts[k] < (k == 2 && starts_at_zero ? 0 : -w)) << 2 * k;
      outside |= (clip[k] - doubts[k] > w) << (2 * k + 1);
    }
    sides &= outside;
  }
  return sides != 0;
}

static void check_matrices(const Town &town) {
  std::vector<scene_Matrix> worlds = worlds_of(town), plain(town.size());
  EXPECT(worlds.size() == plain.size());
  for (int object : town.order) {
    int parent = town.parents[object];
    plain[object] = parent == scene_no_parent ? town.locals[object] : plain[parent] * town.locals[object];
    for (int i = 0; i < 16; i++) EXPECT(worlds[object].items.data[i] == plain[object].items.data[i]);
  }
}

// Returns how many objects were listed.
static size_t check_list(const Game &game, const scene_Camera &camera) {
  std::vector<int32_t> visible = list_of(game.scene, camera);
  std::vector<bool> is_listed(game.size());
  double last = 0;
  std::pair<float, int> last_key = {0, -1};
  for (int object : visible) {
    EXPECT(!is_listed.at(object));
    is_listed[object] = true;

    scene_Bounds box = scene_Scene_world_box(&game.scene, object).value;
    double squares = 0, rounded_squares = 0;
    for (int k = 0; k < 3; k++) {
      double eye = camera.eye.data[k];
      squares += std::pow(std::clamp<double>(eye, box.min.data[k], box.max.data[k]) - eye, 2);
      double gap = std::clamp(camera.eye.data[k], box.min.data[k], box.max.data[k]) - camera.eye.data[k];
      rounded_squares += gap * gap;
      box.min.data[k] -= 0.01f;
      box.max.data[k] += 0.01f;
    }
    EXPECT(last <= std::sqrt(squares) * 1.000001);
    last = std::sqrt(squares);

    // With the library's own roundings the order is exact, down to the ties.
    std::pair<float, int> key = {float(std::sqrt(rounded_squares)), object};
    EXPECT(last_key < key);
    last_key = key;
    EXPECT(!is_beyond_a_side(camera, box, shift(0, 0, 0), doubts_about(camera, box)));
  }

  std::vector<scene_Matrix> worlds = worlds_of(game);
  for (int object = 0; object < game.size(); object++)
    EXPECT(is_listed[object] || is_beyond_a_side(camera, game.boxes[object], worlds[object]));
  return visible.size();
}

static void frames_agree_with_plain_code(Shape shape, int count, int frames) {
  Town town(shape, count, 1);
  size_t listed = 0;
  for (int frame = 0; frame < frames; frame++) {
    for (int moves = town.below(count / 20); moves > 0; moves--) town.move(town.below(count));
    if (frame % 4 == 3) town.reattach_one();
    EXPECT(town.update_and_clear().kind == scene_IntOrBadScene_ok);
    check_matrices(town);

    const float *near = scene_Scene_world_matrices(&town.scene).data[town.below(count)].items.data + 12;
    listed += check_list(town, camera_at(near[0], near[1], near[2], town.around(3), 400));
  }
  EXPECT(listed > 0 && listed < size_t(count) * frames);

  std::vector<scene_Matrix> by_branches = worlds_of(town);
  town.moved.assign(count, 1);
  EXPECT(town.update_and_clear().ok == count);
  EXPECT(std::memcmp(by_branches.data(), worlds_of(town).data(), count * sizeof(scene_Matrix)) == 0);
}

static scene_Matrix plain_world(const World &world, int object) {
  int parent = world.parents[object];
  return parent == scene_no_parent ? world.locals[object] : plain_world(world, parent) * world.locals[object];
}

static void check_world(const World &world) {
  std::vector<scene_Matrix> worlds = worlds_of(world);
  std::vector<scene_Bounds> branches(world.size(), cube(-INFINITY));
  for (int object = 0; object < world.size(); object++) {
    scene_Matrix plain = plain_world(world, object);
    for (int i = 0; i < 16; i++) EXPECT(worlds[object].items.data[i] == plain.items.data[i]);

    scene_Bounds box = scene_Scene_world_box(&world.scene, object).value;
    for (int above = object; above != scene_no_parent; above = world.parents[above])
      for (int k = 0; k < 3; k++) {
        branches[above].min.data[k] = std::min(branches[above].min.data[k], box.min.data[k]);
        branches[above].max.data[k] = std::max(branches[above].max.data[k], box.max.data[k]);
      }
  }

  for (int object = 0; object < world.size(); object++) {
    scene_Bounds box = scene_Scene_branch_box(&world.scene, object).value;
    EXPECT(std::memcmp(&box, &branches[object], sizeof box) == 0);
  }
  for (const scene_Camera &camera : world.cameras()) check_list(world, camera);
}

// This runs long enough for the layout to be mended hundreds of times, and tidied several times.
static void an_open_world_agrees_with_plain_code(bool has_one_root, bool is_shuffled) {
  World world(50'000, has_one_root, is_shuffled, 5);
  for (int frame = 0; frame <= 2000; frame++) {
    EXPECT(world.update().kind == scene_IntOrBadScene_ok);
    if (frame % 250 == 0) check_world(world);
    world.clear_flags();
    world.play();
  }
}

// The shadow cameras pick the player's levels of detail. All five cull at the same time.
static void settings_agree_with_weeding_by_hand(int count, int frames, bool has_one_root, bool is_shuffled) {
  World world(count, has_one_root, is_shuffled, 7);
  Chooser chooser(world, 200);
  for (int frame = 0; frame <= frames; frame++) {
    chooser.play(20);
    scene_IntOrBadScene updated = chooser.update();
    EXPECT(updated.kind == scene_IntOrBadScene_ok && updated.ok == world.update().ok);
    if (frame % 50 == 0) {
      std::vector<uint8_t> concealed = chooser.concealed();
      std::array<scene_Camera, 5> cameras = world.cameras();
      std::vector<std::jthread> threads;
      for (int view = 0; view < 5; view++)
        threads.emplace_back([&, view] {
          scene_Filter filter = {.layers = view == 0 ? Chooser::seen : Chooser::casts_shadow,
                                 .viewpoint = cameras[0].eye,
                                 .factor = frame % 100 == 0 ? 1 : 0.3f};
          std::vector<int32_t> by_hand = list_of(world.scene, cameras[view]);
          size_t in_view = by_hand.size();
          by_hand.resize(chooser.weed<long double>(concealed, filter, by_hand.data(), in_view));
          EXPECT(list_of(chooser.scene, cameras[view], &filter) == by_hand);
          EXPECT(view > 0 || (0 < by_hand.size() && by_hand.size() < in_view));
        });
    }
    world.clear_flags();
    world.play();
  }
}

static std::vector<int32_t> merged_by_hand(const Scene &scene, const Headset &headset, const scene_Filter *filter) {
  std::vector<int32_t> both(2 * scene.size());
  int64_t size = 0;
  for (const scene_Camera &camera : {headset.left, headset.right})
    size += accepted(scene.cull(camera, filter, {both.data() + size, both.size() - size}));
  both.resize(Merger(scene).merge(headset, both.data(), size));
  return both;
}

// What two cameras with no filter should list: for each object, what a filter at its nearer eye gives.
static std::vector<int32_t> by_the_nearer_eye(const Scene &scene, const Headset &headset) {
  const scene_Matrix *worlds = scene_Scene_world_matrices(&scene).data;
  auto distance = [&](const scene_Camera &camera, int object) {
    double squares = 0;
    for (int k = 0; k < 3; k++) squares += std::pow(double(worlds[object].items.data[12 + k]) - camera.eye.data[k], 2);
    return std::sqrt(squares);
  };

  std::vector<int32_t> list;
  for (bool is_left : {true, false}) {
    scene_Filter filter = {.layers = ~0u, .viewpoint = (is_left ? headset.left : headset.right).eye, .factor = 1};
    for (int object : merged_by_hand(scene, headset, &filter))
      if (is_left == (distance(headset.left, object) <= distance(headset.right, object))) list.push_back(object);
  }
  list.resize(Merger(scene).merge(headset, list.data(), list.size()));
  return list;
}

// The right eye is beside the left, is far from it, or is the sun. All cull at the same time.
static void two_cameras_agree_with_merging_by_hand(int count, int frames, bool is_shuffled) {
  World world(count, false, is_shuffled, 9);
  Chooser chooser(world, 200);
  for (int frame = 0; frame <= frames; frame++) {
    chooser.play(20);
    EXPECT(chooser.update().kind == scene_IntOrBadScene_ok && world.update().kind == scene_IntOrBadScene_ok);
    if (frame % 50 == 0) {
      Headset headsets[] = {{frame, 0.064f}, {frame, 300}, {frame, 0}};
      headsets[2].right = world.cameras()[3];
      std::vector<std::jthread> threads;
      for (const Headset &headset : headsets)
        for (const Scene *scene : {&world.scene, &chooser.scene})
          threads.emplace_back([&headset, scene] {
            scene_Filter filter = {.layers = Chooser::casts_shadow, .viewpoint = headset.left.eye, .factor = 0.7f};
            std::vector<int32_t> list = list_of(*scene, headset.eyes(), &filter);
            EXPECT(!list.empty() && list == merged_by_hand(*scene, headset, &filter));
            EXPECT(list_of(*scene, headset.eyes()) == by_the_nearer_eye(*scene, headset));
          });
    }
    world.clear_flags();
    world.play();
  }
}

// Merging the cameras' own lists by hand gives some trees two levels of detail.
static void two_cameras_list_one_level_of_each_tree(int count, int frames) {
  Forest forest(count, 10);
  auto doubled = [&](const std::vector<int32_t> &list) {
    std::vector<int> levels(count / 3);
    return std::count_if(list.begin(), list.end(), [&](int object) { return ++levels[object / 3] == 2; });
  };

  int doubled_by_hand = 0;
  for (int frame = 0; frame < frames; frame++) {
    Headset headset(frame, frame % 2 == 0 ? 2 : 0.064f);
    std::vector<int32_t> list = list_of(forest.scene, headset.eyes());
    EXPECT(doubled(list) == 0 && list == by_the_nearer_eye(forest.scene, headset));
    doubled_by_hand += doubled(merged_by_hand(forest.scene, headset, nullptr));
  }
  EXPECT(doubled_by_hand > 0);
}

static void hiding_reaches_the_end_of_a_long_chain() {
  Town town(Shape::chain, 1'000'000, 8);
  town.boxes.assign(town.size(), cube(INFINITY));  // Such a box is in every view.
  std::vector<scene_Settings> settings(town.size(), scene_default_settings());
  std::vector<uint8_t> changed(town.size(), 1);
  auto update = [&] { return town.scene.update(town, settings, changed); };
  scene_Camera camera = camera_at(0, 0, 0, 0, 100);

  for (int rank = 10; rank < town.size(); rank += 1000) settings[town.order[rank]].is_hidden = true;
  EXPECT(update().ok == town.size() && list_of(town.scene, camera).size() == 10);

  settings.assign(town.size(), scene_default_settings());
  settings[777].end = NAN;
  scene_IntOrBadScene refused = update();
  EXPECT(refused.kind == scene_IntOrBadScene_failed && refused.failed.kind == scene_BadScene_bad_range);
  EXPECT(refused.failed.bad_range == 777 && list_of(town.scene, camera).size() == 10);

  settings[777].end = INFINITY;
  EXPECT(update().ok == 0 && list_of(town.scene, camera).size() == 1'000'000);
}

// What a new scene with the same objects lists.
static std::vector<int32_t> fresh_list(const Arrays &arrays, const scene_Camera &camera) {
  Scene fresh;
  accepted(fresh.update(arrays));
  return list_of(fresh, camera);
}

static void short_lived_objects_change_no_list(int short_lived) {
  Field field(50'000);
  scene_Camera camera = camera_at(0, 0, 0, 0, 300);
  std::vector<int32_t> still = fresh_list(field, camera);
  for (int frame = 0; frame < 300; frame++) {
    if (frame % 2 == 0) field.scatter(short_lived);
    else field.resize(50'000);
    accepted(field.update());
    EXPECT(list_of(field.scene, camera) == (frame % 2 == 0 ? fresh_list(field, camera) : still));
  }
}

static void ask_for_branch_boxes(const Scene &scene, std::vector<scene_Bounds> &boxes) {
  for (size_t object = 0; object < boxes.size(); object++) boxes[object] = scene_Scene_branch_box(&scene, object).value;
}

// Attaches 3,000 objects to the last link of a chain, or to any links, over some updates.
static void a_loaded_chain_has_quick_branch_boxes(int links, bool is_at_random, int updates) {
  const int props = 50'000;
  Field field(props);
  for (int link = 0; link < links; link++)
    field.add(link == 0 ? scene_no_parent : props + link - 1, shift(0, 0.01f, 0), cube(1));
  for (int update = 0; update < 200; update++) accepted(field.update());
  for (int update = 0; update < updates; update++) {
    for (int i = 0; i < 3000 / updates; i++)
      field.add(props + (is_at_random ? field.random() % links : links - 1), shift(i % 7, 0, update % 5), cube(1));
    accepted(field.update());
  }

  Scene fresh;
  accepted(fresh.update(field));

  // The two take turns, so that a busy machine slows both alike.
  std::vector<scene_Bounds> boxes(field.size()), fresh_boxes(field.size());
  Timer loaded, anew;
  for (int round = 0; round < 9; round++) {
    loaded.time([&] { ask_for_branch_boxes(field.scene, boxes); });
    anew.time([&] { ask_for_branch_boxes(fresh, fresh_boxes); });
  }
  EXPECT(std::memcmp(boxes.data(), fresh_boxes.data(), boxes.size() * sizeof(scene_Bounds)) == 0);
  EXPECT(loaded.least() <= 10 * anew.least());
}

static void a_cycle_is_reported_and_the_game_can_go_on() {
  Town town(Shape::chain, 100'000, 2);
  EXPECT(town.update_and_clear().ok == town.size());
  std::vector<scene_Matrix> before = worlds_of(town);

  int last = town.order.back(), middle = town.order[500], old_parent = town.parents[middle];
  town.move(town.order[0]);
  town.parents[middle] = town.order[501];
  scene_IntOrBadScene refused = town.update_and_clear();
  EXPECT(refused.kind == scene_IntOrBadScene_failed && refused.failed.kind == scene_BadScene_cycle);
  EXPECT(refused.failed.cycle == middle || refused.failed.cycle == town.order[501]);
  EXPECT(std::memcmp(before.data(), worlds_of(town).data(), before.size() * sizeof(scene_Matrix)) == 0);

  town.parents[middle] = old_parent;
  EXPECT(town.update_and_clear().ok == town.size());
  town.move(last);
  EXPECT(town.update_and_clear().ok == 1);
  check_matrices(town);
}

static void empty_vectors_are_an_empty_scene() {
  Town town(Shape::flat, 0, 3);
  scene_IntOrBadScene updated = town.update_and_clear();
  EXPECT(updated.kind == scene_IntOrBadScene_ok && updated.ok == 0);
  EXPECT(list_of(town.scene, camera_at(0, 0, 0, 0, 100)).empty());
}

// At distance 0 a sort key is a subnormal float, and games often have the processor take those as 0.
static void a_game_may_flush_subnormals() {
#ifdef __SSE__
  Town town(Shape::flat, 200, 6);
  town.boxes.assign(town.size(), cube(5000));
  EXPECT(town.update_and_clear().ok == town.size());
  unsigned mode = _mm_getcsr();
  _mm_setcsr(mode | 0x8040);
  std::vector<int32_t> visible = list_of(town.scene, camera_at(0, 0, 0, 0, 100));
  _mm_setcsr(mode);
  for (int object = 0; object < town.size(); object++) EXPECT(visible.at(object) == object);
#endif
}

static void several_threads_can_cull_at_once() {
  Town town(Shape::clusters, 20'000, 4);
  EXPECT(town.update_and_clear().ok == town.size());
  std::vector<std::jthread> threads;
  for (int heading = 0; heading < 4; heading++) {
    scene_Camera camera = camera_at(0, 2, 0, heading, 400);
    threads.emplace_back([&town, camera, alone = list_of(town.scene, camera)] {
      for (int round = 0; round < 300; round++) EXPECT(list_of(town.scene, camera) == alone);
    });
  }
}

int main() {
  for (Shape shape : {Shape::clusters, Shape::flat, Shape::fan, Shape::chain}) {
    frames_agree_with_plain_code(shape, 10'000, 40);
    frames_agree_with_plain_code(shape, 1'000'000, 2);
  }
  for (bool has_one_root : {false, true})
    for (bool is_shuffled : {false, true}) an_open_world_agrees_with_plain_code(has_one_root, is_shuffled);
  settings_agree_with_weeding_by_hand(50'000, 1000, false, false);
  settings_agree_with_weeding_by_hand(50'000, 1000, true, true);
  settings_agree_with_weeding_by_hand(1'000'000, 0, true, true);
  two_cameras_agree_with_merging_by_hand(50'000, 500, false);
  two_cameras_agree_with_merging_by_hand(1'000'000, 0, true);
  two_cameras_list_one_level_of_each_tree(50'000, 200);
  two_cameras_list_one_level_of_each_tree(1'000'000, 2);
  hiding_reaches_the_end_of_a_long_chain();
  for (int short_lived : {4000, 1000}) short_lived_objects_change_no_list(short_lived);
  for (int links : {10'000, 100})
    for (bool is_at_random : {false, true})
      for (int updates : {1, 300}) a_loaded_chain_has_quick_branch_boxes(links, is_at_random, updates);
  a_cycle_is_reported_and_the_game_can_go_on();
  empty_vectors_are_an_empty_scene();
  a_game_may_flush_subnormals();
  several_threads_can_cull_at_once();
  std::puts("The C++ tests passed.");
}
