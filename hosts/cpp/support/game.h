// What every game in the tests and benchmarks has: its arrays, and the scene that they're sent to.
#pragma once

#include <algorithm>
#include <cstdlib>
#include <random>
#include <vector>

#include "../demos/transforms.h"
#include "scene.h"

struct Arrays {
  std::vector<int32_t> parents;
  std::vector<scene_Matrix> locals;
  std::vector<scene_Bounds> boxes;
  std::vector<uint8_t> moved;

  int size() const { return int(parents.size()); }

  // A new object needs no flag. Returns its number.
  int add(int parent, const scene_Matrix &local, const scene_Bounds &box) {
    parents.push_back(parent), locals.push_back(local), boxes.push_back(box), moved.push_back(0);
    return size() - 1;
  }

  void resize(int count) { parents.resize(count), locals.resize(count), boxes.resize(count), moved.resize(count); }
  void clear_flags() { std::fill(moved.begin(), moved.end(), 0); }
};

// The one camera of a cull, or its two.
struct Cameras {
  const scene_Camera *first, *second = nullptr;

  Cameras(const scene_Camera &camera) : first(&camera) {}
  Cameras(const scene_Camera &left, const scene_Camera &right) : first(&left), second(&right) {}
};

// A scene that frees itself. It can be passed to any of the library's calls.
struct Scene : scene_Scene {
  Scene() { scene_Scene_new(this); }
  Scene(const Scene &) = delete;
  Scene &operator=(const Scene &) = delete;
  ~Scene() { scene_drop_Scene(this); }

  void reset() { scene_drop_Scene(this), scene_Scene_new(this); }
  int size() const { return int(scene_Scene_world_matrices(this).size); }

  scene_IntOrBadScene update(const Arrays &arrays) {
    const auto &[parents, locals, boxes, moved] = arrays;
    return scene_Scene_update(this, {parents.data(), parents.size()}, {locals.data(), locals.size()},
                              {boxes.data(), boxes.size()}, {moved.data(), moved.size()});
  }

  scene_IntOrBadScene update(const Arrays &arrays, const std::vector<scene_Settings> &settings,
                             const std::vector<uint8_t> &changed) {
    const auto &[parents, locals, boxes, moved] = arrays;
    return scene_Scene_update_with_settings(this, {parents.data(), parents.size()}, {locals.data(), locals.size()},
                                            {boxes.data(), boxes.size()}, {moved.data(), moved.size()},
                                            {settings.data(), settings.size()}, {changed.data(), changed.size()});
  }

  // Makes whichever of the four culls fits. The filter may be null.
  scene_IntOrNoList cull(Cameras cameras, const scene_Filter *filter, scene_MutableI32Slice room) const {
    auto [first, second] = cameras;
    if (!second)
      return filter ? scene_Scene_cull_with_filter(this, first, filter, room) : scene_Scene_cull(this, first, room);
    return filter ? scene_Scene_cull_stereo_with_filter(this, first, second, filter, room)
                  : scene_Scene_cull_stereo(this, first, second, room);
  }
};

// These return a call's count, and end the program if it was refused.
inline int64_t accepted(const scene_IntOrBadScene &updated) {
  if (updated.kind != scene_IntOrBadScene_ok) std::abort();
  return updated.ok;
}

inline int64_t accepted(const scene_IntOrNoList &listed) {
  if (listed.kind != scene_IntOrNoList_ok) std::abort();
  return listed.ok;
}

struct Game : Arrays {
  std::mt19937 random;
  Scene scene;

  explicit Game(unsigned seed) : random(seed) {}

  int below(int limit) { return int(random() % unsigned(limit)); }
  float around(float spread) { return std::uniform_real_distribution<float>(-1, 1)(random) * spread; }

  scene_IntOrBadScene update() { return scene.update(*this); }

  scene_IntOrBadScene update_and_clear() {
    scene_IntOrBadScene updated = update();
    if (updated.kind == scene_IntOrBadScene_ok) clear_flags();
    return updated;
  }
};
