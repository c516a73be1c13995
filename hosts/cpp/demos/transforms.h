// The little matrix arithmetic that these callers need. A real game has its own, such as glm.
#pragma once

#include <cmath>

#include "scene.h"

inline scene_Matrix shift(float x, float y, float z) {
  return {{{1, 0, 0, 0, 0, 1, 0, 0, 0, 0, 1, 0, x, y, z, 1}}};
}

inline scene_Matrix turn_about_y(float radians) {
  float c = std::cos(radians), s = std::sin(radians);
  return {{{c, 0, -s, 0, 0, 1, 0, 0, s, 0, c, 0, 0, 0, 0, 1}}};
}

inline scene_Matrix operator*(const scene_Matrix &a, const scene_Matrix &b) {
  scene_Matrix product = {};
  for (int column = 0; column < 4; column++)
    for (int k = 0; k < 4; k++)
      for (int row = 0; row < 4; row++)
        product.items.data[4 * column + row] += a.items.data[4 * k + row] * b.items.data[4 * column + k];
  return product;
}

inline scene_Bounds cube(float radius) {
  return {{{-radius, -radius, -radius}}, {{radius, radius, radius}}};
}

// An OpenGL camera that takes in 45 degrees to each side. With a heading of 0 it looks along -z.
inline scene_Camera camera_at(float x, float y, float z, float heading, float farthest) {
  float nearest = 0.1f, depth = nearest - farthest;
  scene_Matrix lens = {{{1, 0, 0, 0, 0, 1, 0, 0, 0, 0, (farthest + nearest) / depth, -1,
                         0, 0, 2 * farthest * nearest / depth, 0}}};
  return {.view_projection = lens * turn_about_y(-heading) * shift(-x, -y, -z),
          .depth_range = scene_DepthRange_minus_one_to_one,
          .eye = {{x, y, z}}};
}
