// Still props that are scattered over a wide square, for a game that adds and drops many objects at once.
#pragma once

#include <cstdlib>
#include <random>
#include <vector>

#include "scene.h"
#include "../demos/transforms.h"

struct Field {
  std::mt19937 random{1};
  std::vector<int32_t> parents;
  std::vector<scene_Matrix> locals;
  std::vector<scene_Bounds> boxes;
  std::vector<uint8_t> moved;
  scene_Scene scene;

  explicit Field(int props) {
    scene_Scene_new(&scene);
    scatter(props);
  }
  // The same objects, in a new scene that has had its first update.
  Field(const Field &other) : parents(other.parents), locals(other.locals), boxes(other.boxes), moved(other.moved) {
    scene_Scene_new(&scene);
    update();
  }
  Field &operator=(const Field &) = delete;
  ~Field() { scene_drop_Scene(&scene); }

  int size() const { return int(parents.size()); }

  void add(int parent, const scene_Matrix &local) {
    parents.push_back(parent), locals.push_back(local), boxes.push_back(cube(1)), moved.push_back(0);
  }

  void scatter(int count) {
    std::uniform_real_distribution<float> anywhere(-2000, 2000);
    for (; count > 0; count--) {
      float x = anywhere(random), z = anywhere(random);
      add(scene_no_parent, shift(x, 0, z));
    }
  }

  void truncate(int count) { parents.resize(count), locals.resize(count), boxes.resize(count), moved.resize(count); }

  void update() {
    size_t count = size();
    scene_IntOrBadScene updated = scene_Scene_update(&scene, {parents.data(), count}, {locals.data(), count},
                                                     {boxes.data(), count}, {moved.data(), count});
    if (updated.kind != scene_IntOrBadScene_ok) std::abort();
  }
};
