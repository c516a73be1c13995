// Large random scenes, for the tests and the benchmark.
#pragma once

#include <numeric>

#include "game.h"

enum class Shape {
  clusters,  // Groups of about 20 objects, scattered over the ground.
  flat,      // Nothing is attached.
  fan,       // Everything is attached to one root.
  chain,     // Each object is attached to the one before.
};

struct Town : Game {
  static constexpr float radius = 500;

  std::vector<int32_t> order;  // Parents come first here, but are numbered at random.

  Town(Shape shape, int count, unsigned seed) : Game(seed), order(count) {
    resize(count);
    std::iota(order.begin(), order.end(), 0);
    std::shuffle(order.begin(), order.end(), random);
    int root = 0;
    for (int rank = 0; rank < count; rank++) {
      bool is_root = rank == 0 || shape == Shape::flat || (shape == Shape::clusters && below(20) == 0);
      if (is_root) root = rank;
      int above = shape == Shape::chain ? rank - 1 : shape == Shape::fan || is_root ? root : root + below(rank - root);
      float spread = is_root ? (shape == Shape::fan ? 0 : radius) : shape == Shape::fan ? radius : 2;
      int object = order[rank];
      parents[object] = is_root ? scene_no_parent : order[above];
      locals[object] = shift(around(spread), around(0.5f), around(spread)) * turn_about_y(around(3));
      boxes[object] = cube(1 + around(0.8f));
    }
  }

  void move(int object) {
    locals[object] = locals[object] * shift(around(1), 0, around(1)) * turn_about_y(around(1));
    moved[object] = 1;
  }

  // Attaches an object to one that's earlier in `order`, which can't make a cycle.
  void reattach_one() {
    int rank = 1 + below(size() - 1);
    parents[order[rank]] = order[below(rank)];
  }
};
