// Keeps each object's settings, and tells which of the objects in its view a camera draws.

must not panic

import masks
import ./blocks { Run, resize }
import ./camera { Camera }
import ./hierarchy { no_parent }
import ./layout { Layout, hole }
import ./matrix { Matrix }
import ./placing
import ./sorting { object_of }

// What decides which cameras draw an object.
pub data Settings {
  // This also hides everything that's attached to it.
  is_hidden: Bool,
  // A bit for each layer that it's on. Its children don't inherit these, or its range.
  layers: u32,
  // The range of distances at which it's drawn. The start is included, and has to be finite and at
  // least 0. The end is excluded, can't be below the start, and is infinite if there's no limit.
  start: F32,
  end: F32,
}

pub inline fn Settings.has_valid_range(self) -> Bool {
  0.0 <= @start < F32.infinity() and @start <= @end
}

const every_layer = u32.max_value()

// The settings of an object that was never given any: shown, on every layer, at any distance.
pub const default_settings = Settings {
  is_hidden: false,
  layers: every_layer,
  start: 0.0,
  end: F32.infinity(),
}

// What a camera draws, of the objects in its view.
pub data Filter {
  // An object has to be on one of these.
  layers: u32,
  // An object's range has to hold the distance from here to its world position, times the factor.
  viewpoint: [F32; 3],
  factor: F32,
}

// The filter of a cull that's given none.
pub fn Filter.default(camera: Camera) -> Filter {
  Filter { layers: every_layer, viewpoint: camera.eye, factor: 1.0 }
}

pub fn Filter.is_valid(self) -> Bool {
  @viewpoint.all(x => x.is_finite()) and 0.0 < @factor < F32.infinity()
}

// The distance that an object's range has to hold. Nothing overflows or underflows in 64 bits, so
// `far` is finite just if the position is.
inline fn Filter.distance(self, world: Matrix) -> F64 {
  x = F64(world.items[12]) - F64(@viewpoint[0])
  y = F64(world.items[13]) - F64(@viewpoint[1])
  z = F64(world.items[14]) - F64(@viewpoint[2])
  far = (x * x + y * y + z * z).sqrt() * F64(@factor)
  if far < F64.infinity() { far } else { 0.0 }
}

// By object. Both lists are empty until the game gives settings, and so cost nothing until then.
pub type Choices {
  settings: List<Settings> = [],
  // An object is *concealed* if it's hidden, or is attached to one that is, however indirectly.
  concealed: List<Bool> = [],
}
  claim @concealed.size == @settings.size

pub fn Choices.empty() -> Choices { Choices {} }

pub spec fn Choices.of(self, object: Int) -> Settings {
  @settings.get(object) else default_settings
}

spec fn Choices.conceals(self, object: Int) -> Bool { @concealed.get(object) else false }

// They're the choices for objects with these parents.
pub spec fn Choices.fit(self, parents: [i32]) -> Bool {
  (@settings.is_empty() or @settings.size == parents.size) and every object, parent in parents {
    @conceals(object) == (@of(object).is_hidden or @conceals(parent))
  }
}

// Follows a change of parents, after which the objects that are new or in reattached branches are
// in this run. The new ones get the default settings.
pub fn Choices.follow(edit self, layout: Layout, run: Run) {
  proved require run.end <= layout.ends.size

  if @settings.is_empty() { return }
  @resize(layout.parents.size)
  @inherit(layout, run)
}

fn Choices.resize(edit self, count: Size) {
  resize(edit @settings, count, default_settings)
  resize(edit @concealed, count, false)
}

// Works out again which of the objects in the run are concealed. Parents come first in it.
fn Choices.inherit(edit self, layout: Layout, run: Run) {
  proved require @settings.size == layout.parents.size and run.end <= layout.ends.size

  for slot in run.start..run.end {
    object = layout.objects[slot]
    if object == hole { continue }
    parent = layout.parents[object]
    @concealed[object] = @settings[object].is_hidden or (parent != no_parent and @concealed[parent])
  }
}

// Returns the objects that are flagged, or that are past the `known` ones, in order. Most flags are
// usually 0, so they're read 64 at a time.
pub simd fn objects_to_read(changed: [u8], known: Size) -> List<Size> {
  flags = changed.first_items(known)
  var objects = List<Size>(), first: Size = 0
  while first + 64 <= flags.size {
    if masks.bitmask_x64(k => flags[first + k] != 0) != 0 {
      for object in first..first + 64 {
        if flags[object] != 0 { objects.push(object) }
      }
    }

    first += 64
  }

  for object in first..changed.size {
    if object >= known or changed[object] != 0 { objects.push(object) }
  }

  objects
}

// Takes on the settings of these objects.
pub fn Choices.set(edit self, layout: Layout, objects: [Size], settings: [Settings]) {
  proved require settings.size == layout.parents.size
    and every object in objects { object < settings.size }

  if objects.is_empty() { return }
  @resize(settings.size)
  var marks = List.filled(layout.slot_count(), false)
  for object in objects {
    if settings[object].is_hidden != @settings[object].is_hidden {
      marks[layout.slots[object]] = true
    }

    @settings[object] = settings[object]
  }

  for run in placing.marked_runs(layout, marks) { @inherit(layout, run) }
}

// A camera with this filter draws the object, if it's in view.
pub spec fn Choices.allow(self, filter: Filter, object: Int, world: Matrix) -> Bool {
  own = @of(object)
  not @conceals(object)
    and (own.layers & filter.layers) != 0
    and F64(own.start) <= filter.distance(world) < F64(own.end)
}

// The same, for each object.
pub spec fn Choices.allowed(self, filter: Filter, worlds: [Matrix]) -> [Bool] {
  range_list(0, worlds.size).map(object => @allow(filter, object, worlds[object]))
}

// Drops the sort keys of the objects that the filter keeps off.
pub fn Choices.weed(self, filter: Filter, worlds: [Matrix], edit keys: List<u64>) {
  proved require @settings.is_empty() or @settings.size == worlds.size
  proved require every key in keys { 0 <= object_of(key) < worlds.size }

  if @settings.is_empty() {
    if filter.layers == 0 { keys.clear() }
    return
  }

  keys.retain(key => {
    object = object_of(key)
    own = @settings[object]
    not @concealed[object]
      and (own.layers & filter.layers) != 0
      and F64(own.start) <= filter.distance(worlds[object]) < F64(own.end)
  })
}
