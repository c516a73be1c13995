// A headset's two cameras, a forest to look at, and the merging that a game would otherwise do by hand.
#pragma once

#include <bit>

#include "world.h"

struct Headset {
  scene_Camera left, right;

  // Puts the eyes this far apart, on each side of the player in the open world.
  Headset(int frame, float apart) {
    float angle = frame * 0.002f, x = 300 * std::cos(angle), z = 300 * std::sin(angle), heading = frame * 0.01f;
    float across = apart / 2 * std::cos(heading), along = -apart / 2 * std::sin(heading);
    left = camera_at(x - across, 2, z - along, heading, 750);
    right = camera_at(x + across, 2, z + along, heading, 750);
  }

  Cameras eyes() const { return {left, right}; }
};

// Trees on the same ground as the open world. Each is three levels of detail, numbered in a row.
struct Forest : Game {
  static constexpr float switches[] = {0, 60, 250, INFINITY};

  Forest(int count, unsigned seed) : Game(seed) {
    std::uniform_real_distribution<float> anywhere(-World::radius, World::radius);
    std::vector<scene_Settings> settings;
    for (int tree = 0; tree < count / 3; tree++) {
      float x = anywhere(random), z = anywhere(random);
      for (int level = 0; level < 3; level++) {
        add(scene_no_parent, shift(x, 0, z), cube(4 - level));
        settings.push_back({.is_hidden = false, .layers = 1, .start = switches[level], .end = switches[level + 1]});
      }
    }
    accepted(scene.update(*this, settings, std::vector<uint8_t>(size())));
  }
};

// Keeps its own copy of the world boxes, as a game would.
struct Merger {
  std::vector<scene_Bounds> boxes;
  std::vector<uint8_t> is_taken;
  std::vector<uint64_t> keys;

  explicit Merger(const Scene &scene) : is_taken(scene.size()) {
    for (size_t object = 0; object < is_taken.size(); object++)
      boxes.push_back(scene_Scene_world_box(&scene, object).value);
  }

  // This rounds as the library does, so that ties are exact.
  static float distance(const scene_Camera &camera, const scene_Bounds &box) {
    double squares = 0;
    for (int k = 0; k < 3; k++) {
      double gap = std::clamp(camera.eye.data[k], box.min.data[k], box.max.data[k]) - camera.eye.data[k];
      squares += gap * gap;
    }
    return float(std::sqrt(squares));
  }

  // Keeps each of the objects once, sorts them by the nearer eye, and returns how many there are.
  int64_t merge(const Headset &headset, int32_t *list, int64_t size) {
    keys.clear();
    for (int64_t i = 0; i < size; i++) {
      int32_t object = list[i];
      if (is_taken[object]) continue;
      is_taken[object] = 1;
      float far = std::min(distance(headset.left, boxes[object]), distance(headset.right, boxes[object]));
      keys.push_back(uint64_t(std::bit_cast<uint32_t>(far)) << 32 | object);
    }

    std::sort(keys.begin(), keys.end());
    for (size_t i = 0; i < keys.size(); i++) list[i] = int32_t(keys[i]), is_taken[list[i]] = 0;
    return keys.size();
  }
};
