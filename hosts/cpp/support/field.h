// Still props that are scattered over a wide square, for a game that adds and drops many objects at once.
#pragma once

#include "game.h"

struct Field : Game {
  explicit Field(int props) : Game(1) { scatter(props); }

  void scatter(int count) {
    std::uniform_real_distribution<float> anywhere(-2000, 2000);
    for (; count > 0; count--) {
      float x = anywhere(random), z = anywhere(random);
      add(scene_no_parent, shift(x, 0, z), cube(1));
    }
  }
};
