// Why the parents and the local transforms leave only one answer for each world matrix.

part of scene

pub proof fn same_if_current(a: Scene, b: Scene, locals: [Matrix]) {
  require a.hierarchy.parents == b.hierarchy.parents, a.is_current(locals), b.is_current(locals)
  claim identical(a.worlds, b.worlds)

  prove every object in 0..a.worlds.size { identical(a.worlds[object], b.worlds[object]) } by {
    same_matrix(a, b, locals, object)
  }
}

proof fn same_matrix(a: Scene, b: Scene, locals: [Matrix], object: Int) {
  require a.hierarchy.parents == b.hierarchy.parents, a.is_current(locals), b.is_current(locals)
  require 0 <= object < a.worlds.size
  claim identical(a.worlds[object], b.worlds[object])
  decreases a.hierarchy.slots[object]

  parent = a.hierarchy.parents[object]
  if parent != hierarchy.no_parent { same_matrix(a, b, locals, parent) }
}
