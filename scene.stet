// Places a game's objects, which are attached to one another, and lists those that a camera might
// see.

import ./hierarchy { BadScene, Hierarchy, no_parent }
import ./matrix { Matrix, attach, identity }

// What the library remembers from one frame to the next.
pub type Scene { hierarchy: Hierarchy, worlds: List<Matrix> }

// Makes a scene with no objects.
export fn Scene.new() -> Scene { Scene { hierarchy: Hierarchy.empty(), worlds: [] } }

// Brings the scene up to date with the game's arrays, which have an entry for each object. A
// refused call changes nothing.
export fn Scene.update(edit self, parents: [i32], locals: [Matrix]) fails BadScene {
  if locals.size != parents.size { fail :sizes_differ }
  if parents != @hierarchy.parents {
    @hierarchy = Hierarchy.of(parents)
    @worlds = List.filled(parents.size, identity)
  }

  for node in @hierarchy.nodes {
    parent = parents[node.object]
    above = if parent == no_parent { identity } else { @worlds[parent] }
    @worlds[node.object] = attach(above, locals[node.object])
  }
}

// Lends each object's world matrix, until the scene is next updated or freed.
export fn Scene.world_matrices(self) -> [Matrix] { @worlds }
