// An open world 2 km across, with the game that runs it: props, buildings, vehicles and characters.
#pragma once

#include <array>
#include <numeric>

#include "game.h"

struct World : Game {
  static constexpr float radius = 1000;
  static constexpr scene_Bounds no_box = {{{1, 1, 1}}, {{-1, -1, -1}}};
  enum Role : uint8_t { fixed, prop, vehicle, character, bone };

  std::vector<Role> roles;
  std::vector<int32_t> movers;
  int32_t ground = scene_no_parent;  // What the loose objects hang from.
  int frame = 0;

  World(int count, bool has_one_root, bool is_shuffled, unsigned seed) : Game(seed) {
    if (has_one_root) ground = add(scene_no_parent, shift(0, 0, 0), no_box, fixed);
    for (int i = 0; i < count * 7 / 1000; i++) add_building();
    for (int i = 0; i < count * 9 / 2000; i++) add_vehicle();
    for (int i = 0; i < count / 625; i++) add_character();
    while (size() < count) add_prop();
    if (is_shuffled) shuffle();
    find_movers();
  }

  scene_Matrix within(float across, float up) {
    float x = around(across), y = up + around(up), z = around(across);
    return shift(x, y, z) * turn_about_y(around(3));
  }

  int add(int parent, const scene_Matrix &local, const scene_Bounds &box, Role role) {
    int object = Arrays::add(parent, local, box);
    moved[object] = 1;  // It may take the number of a prop that was removed in the same frame.
    roles.push_back(role);
    return object;
  }

  void add_prop() {
    scene_Bounds box = cube(1 + around(0.8f));
    add(ground, within(radius, 1), box, prop);
  }

  void add_building() {
    int top = add(ground, within(radius, 0), cube(8), fixed);
    for (int part = 1; part < 50; part++) {
      int parent = top + below(std::min(part, 6));
      add(parent, within(6, 2), cube(1.5f), fixed);
    }
  }

  void add_vehicle() {
    int top = add(ground, within(radius, 0), cube(2), vehicle);
    for (int part = 1; part < 12; part++) {
      int parent = top + below(std::min(part, 3));
      add(parent, within(1, 0.3f), cube(0.4f), fixed);
    }
  }

  // Limbs of up to six bones hang from a spine of four. One bone in six has a box.
  void add_character() {
    int top = add(ground, within(radius, 0), cube(1), character);
    for (int part = 1; part < 60; part++) {
      int parent = part >= 4 && (part - 4) % 6 == 0 ? top + below(4) : top + part - 1;
      scene_Bounds box = below(6) == 0 ? cube(0.2f) : no_box;
      add(parent, within(0.1f, 0.05f), box, bone);
    }
  }

  void shuffle() {
    std::vector<int32_t> numbers(size());
    std::iota(numbers.begin(), numbers.end(), 0);
    std::shuffle(numbers.begin(), numbers.end(), random);
    auto renumber = [&](auto &items) {
      auto before = items;
      for (int object = 0; object < size(); object++) items[numbers[object]] = before[object];
    };
    for (int32_t &parent : parents)
      if (parent != scene_no_parent) parent = numbers[parent];
    if (ground != scene_no_parent) ground = numbers[ground];
    renumber(parents), renumber(locals), renumber(boxes), renumber(roles);
  }

  void find_movers() {
    movers.clear();
    for (int object = 0; object < size(); object++)
      if (roles[object] >= vehicle) movers.push_back(object);
  }

  int any(Role role) {
    for (;;)
      if (int object = below(size()); roles[object] == role) return object;
  }

  // The last object takes the prop's number. Nothing is ever attached to a prop.
  void remove_prop() {
    int hole = any(prop), last = size() - 1;
    parents[hole] = parents[last], locals[hole] = locals[last], boxes[hole] = boxes[last];
    roles[hole] = roles[last], moved[hole] = 1;
    resize(last), roles.pop_back();
    if (ground == last) ground = hole;
    if (roles[hole] != prop) std::replace(parents.begin(), parents.end(), last, hole);
    if (roles[hole] >= vehicle) find_movers();
  }

  // A prop is picked up or dropped, or a character gets into or out of a vehicle.
  void reattach(int object, Role carrier) {
    bool is_loose = parents[object] == ground;
    parents[object] = is_loose ? any(carrier) : ground;
    locals[object] = within(is_loose ? 0.5f : radius, 0);
    moved[object] = 1;
  }

  void play() {
    static const scene_Matrix drive = shift(0, 0, -0.3f) * turn_about_y(0.002f);
    static const scene_Matrix walk = shift(0, 0, -0.03f) * turn_about_y(0.004f);
    frame++;
    for (int object : movers) {
      if (roles[object] == bone) locals[object].items.data[13] += frame % 32 < 16 ? 0.002f : -0.002f;
      else locals[object] = locals[object] * (roles[object] == vehicle ? drive : walk);
      moved[object] = 1;
    }

    if (frame % 4 != 0) return;
    for (int changes = 2 + below(5); changes > 0; changes--) {
      int kind = below(24);
      if (kind < 8) add_prop();
      else if (kind < 16) remove_prop();
      else if (kind < 23) reattach(any(prop), kind == 16 ? bone : fixed);
      else reattach(any(character), vehicle);
    }
  }

  // The player's camera, and then four views from the sun, of squares around the player.
  std::array<scene_Camera, 5> cameras() const {
    float angle = frame * 0.002f, x = 300 * std::cos(angle), z = 300 * std::sin(angle);
    std::array<scene_Camera, 5> views = {camera_at(x, 2, z, frame * 0.01f, 750)};
    const float halves[] = {22, 70, 170, 385}, up = 0.8f, across = 0.6f;
    const scene_Matrix tilt = {{{1, 0, 0, 0, 0, across, up, 0, 0, -up, across, 0, 0, 0, 0, 1}}};
    for (int i = 0; i < 4; i++) {
      scene_Matrix lens = {{{1 / halves[i], 0, 0, 0, 0, 1 / halves[i], 0, 0, 0, 0, -1 / 1500.f, 0, 0, 0, 0, 1}}};
      float eye[] = {x, 600 * up, z + 600 * across};
      views[i + 1] = {.view_projection = lens * tilt * shift(-eye[0], -eye[1], -eye[2]),
                      .depth_range = scene_DepthRange_zero_to_one,
                      .eye = {{eye[0], eye[1], eye[2]}}};
    }
    return views;
  }
};
