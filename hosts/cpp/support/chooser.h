// Settings for the open world in world.h, and the weeding that a game would otherwise do by hand.
#pragma once

#include "world.h"

struct Chooser {
  enum Layer : uint32_t { seen = 1, casts_shadow = 2 };

  World &world;
  float reach;  // About how far off a prop is still drawn.
  Scene scene;
  std::vector<scene_Settings> settings;
  std::vector<uint8_t> changed;

  // The world's own scene never gets settings, and this one does.
  Chooser(World &world, float reach) : world(world), reach(reach) {}

  scene_Settings any_settings(int object) {
    if (object == world.ground) return scene_default_settings();
    bool is_coarse = reach < 1000 && world.below(8) == 0;
    float end = reach * (1 + world.around(0.5f));
    return {.is_hidden = world.below(100) == 0,
            .layers = world.below(4) == 0 ? seen : seen | casts_shadow,
            .start = is_coarse ? end / 2 : 0,
            .end = is_coarse ? 2 * end : end};
  }

  // Gives new objects their settings, and changes a few others'.
  void play(int changes) {
    while (int(settings.size()) < world.size()) settings.push_back(any_settings(int(settings.size())));
    settings.resize(world.size());
    changed.assign(world.size(), 0);
    for (; changes > 0; changes--) {
      int object = world.below(world.size());
      settings[object] = any_settings(object), changed[object] = 1;
    }
  }

  scene_IntOrBadScene update() { return scene.update(world, settings, changed); }

  // For each object, whether it or anything that it's attached to is hidden.
  std::vector<uint8_t> concealed() const {
    std::vector<uint8_t> flags(world.size());
    for (int object = 0; object < world.size(); object++)
      for (int above = object; above != scene_no_parent; above = world.parents[above])
        flags[object] |= settings[above].is_hidden;
    return flags;
  }

  // Keeps the listed objects that the filter allows, and returns how many there are.
  template <class Float>
  int64_t weed(const std::vector<uint8_t> &concealed, const scene_Filter &filter, int32_t *list, int64_t size) const {
    const scene_Matrix *worlds = scene_Scene_world_matrices(&world.scene).data;
    int64_t kept = 0;
    for (int64_t i = 0; i < size; i++) {
      int object = list[i];
      const scene_Settings &own = settings[object];
      if (concealed[object] || !(own.layers & filter.layers)) continue;
      if (own.start > 0 || own.end < INFINITY) {
        Float squares = 0;
        for (int k = 0; k < 3; k++) {
          Float way = Float(worlds[object].items.data[12 + k]) - filter.viewpoint.data[k];
          squares += way * way;
        }
        Float far = std::sqrt(squares) * filter.factor;
        if (far < own.start || far >= own.end) continue;
      }
      list[kept++] = object;
    }
    return kept;
  }
};
