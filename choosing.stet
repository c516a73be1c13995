// Keeps each object's settings, and tells which of the objects in its view a camera draws.

part proofs/choosing

must not panic

import masks
import ./blocks { Run, block_size, covers }
import ./camera { Camera }
import ./cards { Card, CardBlock, Cards }
import ./hierarchy { ancestry, no_parent }
import ./layout { Layout, hole }
import ./matrix { Matrix }
import ./placing
import ./lists

// What decides which cameras draw an object.
pub data Settings {
  // This also hides everything that's attached to it.
  is_hidden: Bool,
  // A bit for each layer that it's on. Its children don't inherit these, or its range.
  layers: u32,
  // The range of distances at which it's drawn. The start is included, and has to be finite and at
  // least 0. The end is excluded, can't be below the start, and is infinite if there's no limit.
  start: F32,
  end: F32,
}

pub inline fn Settings.has_valid_range(self) -> Bool {
  0.0 <= @start < F32.infinity() and @start <= @end
}

// The distance is within the range.
pub spec fn Settings.reaches(self, far: F64) -> Bool {
  F64(@start) <= far and (far < F64(@end) or @end == F32.infinity())
}

const every_layer = u32.max_value()

// The settings of an object that was never given any: shown, on every layer, at any distance.
pub const default_settings = Settings {
  is_hidden: false,
  layers: every_layer,
  start: 0.0,
  end: F32.infinity(),
}

// What a camera draws, of the objects in its view.
pub data Filter {
  // An object has to be on one of these.
  layers: u32,
  // An object's range has to hold the distance from here to its world position, times the factor.
  viewpoint: [F32; 3],
  factor: F32,
}

// The filter of a cull that's given none.
pub fn Filter.default(camera: Camera) -> Filter {
  Filter { layers: every_layer, viewpoint: camera.eye, factor: 1.0 }
}

pub fn Filter.is_valid(self) -> Bool {
  @viewpoint.all(x => x.is_finite()) and 0.0 < @factor < F32.infinity()
}

// The distance that the range of an object at this position has to hold.
pub spec fn Filter.distance_to(self, position: [F32; 3]) -> F64 {
  if is_finite(position) { @scaled_length(position) } else { 0.0 }
}

spec fn is_finite(position: [F32; 3]) -> Bool {
  position[0].is_finite() and position[1].is_finite() and position[2].is_finite()
}

spec fn Filter.scaled_length(self, position: [F32; 3]) -> F64 {
  squares = squared_gap(position[0], @viewpoint[0])
    + squared_gap(position[1], @viewpoint[1])
    + squared_gap(position[2], @viewpoint[2])
  squares.sqrt() * F64(@factor)
}

spec fn squared_gap(a: F32, b: F32) -> F64 { (F64(a) - F64(b)) * (F64(a) - F64(b)) }

// Works that out. Nothing overflows in 64 bits, so `far` is finite just if the position is.
inline fn Filter.distance(self, position: [F32; 3]) -> F64 {
  claim if @is_valid() {
    result == @distance_to(position) and 0.0 <= result < F64.infinity()
  }

  proof @length_is_finite_with(position)
  x = F64(position[0]) - F64(@viewpoint[0])
  y = F64(position[1]) - F64(@viewpoint[1])
  z = F64(position[2]) - F64(@viewpoint[2])
  far = (x * x + y * y + z * z).sqrt() * F64(@factor)
  if far < F64.infinity() { far } else { 0.0 }
}

// Returns a bit for each card of the block, which is set if the filter lets it through.
pub inline fn Filter.keeps(self, block: CardBlock) -> u16 {
  claim every k in 0..block_size { has_bit(result, k) == @takes(block.at(k)) }

  var far = [0.0; block_size]
  for k in 0..block_size { far[k] = @distance(block.at(k).position) }

  masks.bitmask_x16(k => (block.layers[k] & @layers) != 0)
    & masks.bitmask_x16(k => F64(block.starts[k]) <= far[k])
    & masks.bitmask_x16(k => far[k] < F64(block.ends[k]))
}

// The filter that finds the position to be nearer.
pub spec fn nearer(a: Filter, b: Filter, position: [F32; 3]) -> Filter {
  if a.distance_to(position) <= b.distance_to(position) { a } else { b }
}

// Does what `keeps` does, by whichever filter's viewpoint is nearer to each card.
pub inline fn nearer_keeps(a: Filter, b: Filter, block: CardBlock) -> u16 {
  proved require a.is_valid() and b.is_valid()
  claim every k in 0..block_size {
    has_bit(result, k) == nearer(a, b, block.at(k).position).takes(block.at(k))
  }

  by_a =
    masks.bitmask_x16(k => a.distance(block.at(k).position) <= b.distance(block.at(k).position))
  (a.keeps(block) & by_a) | (b.keeps(block) & ~by_a)
}

// These are all empty until the game gives settings, and so cost nothing until then.
pub type Choices {
  settings: List<Settings> = [],  // by object
  // By object, whether it's hidden, or is attached to one that is, however indirectly.
  concealed: List<Bool> = [],
  // By slot. They repeat what's kept by object, in the order that a cull reads it.
  pub readonly cards: Cards = Cards.empty(),
  // How many objects have had their settings read, which are always the first. The rest have the
  // default, and need no flags.
  pub readonly settings_read: Size = 0,
}
  claim @concealed.size == @settings.size

pub fn Choices.empty() -> Choices {
  claim not result.are_given() and result.settings_read == 0

  Choices {}
}

pub inline fn Choices.are_given(self) -> Bool { not @settings.is_empty() }

pub spec fn Choices.of(self, object: Int) -> Settings {
  @settings.get(object) else default_settings
}

// The object is hidden, or is attached to one that is, however indirectly.
pub spec fn Choices.hide(self, parents: [i32], object: Int) -> Bool {
  opaque

  ancestry(parents, object, parents.size).any(other => @of(other).is_hidden)
}

// For each object, whether a camera with this filter draws it when it's in view.
pub spec fn Choices.allowed(self, parents: [i32], worlds: [Matrix], filter: Filter) -> [Bool] {
  range_list(0, worlds.size).map(object => {
    not @hide(parents, object)
      and (@of(object).layers & filter.layers) != 0
      and @of(object).reaches(filter.distance_to(worlds[object].position()))
  })
}

// Catches up with the objects in the run, which may be new, or have other parents or slots. The new
// ones get the default settings.
pub fn Choices.follow(edit self, layout: Layout, worlds: [Matrix], run: Run) {
  proved require worlds.size == layout.parents.size and cover_whole_branches(layout, [run])
  proved require if @are_given() { @fit_up_to(layout, worlds, [run], 0) }
  claim @fit(layout, worlds) and @keep(old self, worlds.size)

  @settings_read = min(@settings_read, worlds.size)
  if @are_given() { @refresh(layout, worlds, [run]) }
}

// Catches up with the objects in the runs, which have moved.
pub fn Choices.reposition(
  edit self,
  layout: Layout,
  worlds: [Matrix],
  runs: [Run],
  _before: ProofOnly<List<Matrix>>,
) {
  proved require @fit(layout, _before)
    and worlds.size == _before.size
    and placing.are_apart(runs, layout.ends.size)
  proved require every object, slot in layout.slots {
    covers(runs, slot) or identical(worlds[object], _before[object])
  }

  claim @fit(layout, worlds) and @keep(old self, worlds.size)

  if not @are_given() { return }
  for i, run in runs {
    invariant @are_moved_up_to(layout, _before, worlds, if i == 0 { 0 } else { runs[i - 1].end })

    for slot in run.start..run.end {
      invariant @are_moved_up_to(layout, _before, worlds, slot)

      object = layout.objects[slot]
      if object != hole { @cards.set_position(slot, worlds[object].position()) }
    }
  }
}

// Works out again which of the objects in the runs are concealed, and writes their cards.
fn Choices.refresh(edit self, layout: Layout, worlds: [Matrix], runs: [Run]) {
  proved require worlds.size == layout.parents.size and cover_whole_branches(layout, runs)
  proved require @fit_up_to(layout, worlds, runs, 0) and @settings_read <= worlds.size
  claim @fit(layout, worlds) and @have_room(layout) and @keep(old self, worlds.size)

  lists.resize(edit @settings, worlds.size, default_settings)
  lists.resize(edit @concealed, worlds.size, false)
  @cards.resize(layout.objects.size)
  for i, run in runs {
    invariant @fit_up_to(layout, worlds, runs, if i == 0 { 0 } else { runs[i - 1].end })

    for slot in run.start..run.end {
      invariant @fit_up_to(layout, worlds, runs, slot)

      object = layout.objects[slot]
      if object == hole { continue }
      (own, parent) = (@settings[object], layout.parents[object])
      @concealed[object] = own.is_hidden or (parent != no_parent and @concealed[parent])
      @cards.set(slot, card_of(own, @concealed[object], worlds[object]))
    }
  }
}

inline fn card_of(settings: Settings, is_concealed: Bool, world: Matrix) -> Card {
  Card {
    layers: if is_concealed { 0 } else { settings.layers },
    start: settings.start,
    end: settings.end,
    position: world.position(),
  }
}

// The object is flagged, or its settings haven't been read yet.
pub spec fn is_read(changed: [u8], settings_read: Int, object: Int) -> Bool {
  0 <= object < changed.size and (changed[object] != 0 or object >= settings_read)
}

// Each range that's read is valid, among the objects before `end`.
pub spec fn has_valid_ranges(
  settings: [Settings],
  changed: [u8],
  settings_read: Int,
  end: Int,
) -> Bool {
  every object, own in settings {
    if object < end and is_read(changed, settings_read, object) { own.has_valid_range() }
  }
}

// Returns the objects whose settings are read. Most flags are usually 0, so they're tested 64 at a
// time.
pub simd fn objects_to_read(changed: [u8], settings_read: Size) -> List<Size> {
  claim are_read(result, changed, settings_read, changed.size)

  flags = changed.first_items(settings_read)
  var objects = List<Size>(), first: Size = 0
  while first + 64 <= flags.size {
    if masks.bitmask_x64(k => flags[first + k] != 0) != 0 {
      for object in first..first + 64 {
        if flags[object] != 0 { objects.push(object) }
      }
    }

    first += 64
  }

  for object in first..changed.size {
    if object >= settings_read or changed[object] != 0 { objects.push(object) }
  }

  objects
}

// Takes on the settings of these objects, which include all whose settings haven't been read yet.
pub fn Choices.set(
  edit self,
  layout: Layout,
  worlds: [Matrix],
  objects: [Size],
  settings: [Settings],
) {
  proved require @fit(layout, worlds)
    and settings.size == worlds.size
    and every object in objects { object < settings.size }
  claim @fit(layout, worlds) and @settings_read == worlds.size
  claim every object, given in settings {
    identical(@of(object), if objects.has(object) { given } else { (old self).of(object) })
  }

  @settings_read = worlds.size
  if objects.is_empty() { return }
  if not @are_given() { @refresh(layout, worlds, [layout.whole()]) }

  // Only hiding or showing an object has any effect on the rest of its branch.
  var marks = List.filled(layout.slot_count(), false)
  for i, object in objects {
    invariant every other, slot in layout.slots {
      @has_card(worlds, other, slot) and (marks[slot] or @inherits(layout.parents, other))
    }

    invariant every other, given in settings {
      identical(@of(other), if objects[..i].has(other) { given } else { (old self).of(other) })
    }

    (own, slot) = (settings[object], layout.slots[object])
    if own.is_hidden != @settings[object].is_hidden { marks[slot] = true }
    @settings[object] = own
    @cards.set(slot, card_of(own, @concealed[object], worlds[object]))
  }

  @refresh(layout, worlds, placing.marked_runs(layout, marks))
}
