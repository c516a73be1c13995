// Keeps each object's settings, and tells which of the objects in its view a camera draws.

must not panic
must terminate

import masks
import ./blocks { resize }
import ./layout { Layout }
import ./sorting { object_of }

// What decides which cameras draw an object.
pub data Settings {
  // A bit for each layer that it's on. Its children don't inherit these.
  layers: u32,
}

const every_layer = u32.max_value()

// The settings of an object that was never given any: on every layer.
export const default_settings = Settings { layers: every_layer }

// What a camera draws, of the objects in its view.
pub data Filter {
  // An object has to be on one of these.
  layers: u32,
}

// The filter of a cull that's given none.
pub fn Filter.default() -> Filter { Filter { layers: every_layer } }

// Each object's settings. It's empty until the game gives some, so that it costs nothing until
// then.
pub type Choices { settings: List<Settings> = [] }

pub fn Choices.empty() -> Choices { Choices {} }

pub spec fn Choices.of(self, object: Int) -> Settings {
  @settings.get(object) else default_settings
}

// They're the choices for this layout's objects.
pub spec fn Choices.fit(self, layout: Layout) -> Bool {
  @settings.is_empty() or @settings.size == layout.parents.size
}

// Gives new objects the default settings, and forgets those that are gone.
pub fn Choices.follow(edit self, layout: Layout) {
  if not @settings.is_empty() {
    resize(edit @settings, layout.parents.size, default_settings)
  }
}

// Returns the objects that are flagged, or that are past the `known` ones, in order. Most flags are
// usually 0, so they're read 64 at a time.
pub simd fn objects_to_read(changed: [u8], known: Size) -> List<Size> {
  flags = changed.first_items(known)
  var objects = List<Size>(), first: Size = 0
  while first + 64 <= flags.size {
    if masks.bitmask_x64(k => flags[first + k] != 0) != 0 {
      for object in first..first + 64 {
        if flags[object] != 0 { objects.push(object) }
      }
    }

    first += 64
  }

  for object in first..changed.size {
    if object >= known or changed[object] != 0 { objects.push(object) }
  }

  objects
}

// Takes on the settings of these objects.
pub fn Choices.set(edit self, layout: Layout, objects: [Size], settings: [Settings]) {
  proved require settings.size == layout.parents.size
    and every object in objects { object < settings.size }

  if objects.is_empty() { return }
  resize(edit @settings, settings.size, default_settings)
  for object in objects { @settings[object] = settings[object] }
}

// A camera with this filter draws the object, if it's in view.
pub spec fn Choices.allow(self, filter: Filter, object: Int) -> Bool {
  (@of(object).layers & filter.layers) != 0
}

// Drops the sort keys of the objects that the filter keeps off.
pub fn Choices.weed(self, filter: Filter, edit keys: List<u64>) {
  proved require @settings.is_empty() or every key in keys { 0 <= object_of(key) < @settings.size }

  if @settings.is_empty() {
    if filter.layers == 0 { keys.clear() }
    return
  }

  keys.retain(key => (@settings[object_of(key)].layers & filter.layers) != 0)
}
