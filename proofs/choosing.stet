// Why the cards stay true to the settings, and why testing them follows the rules.

part of choosing

spec fn Choices.conceals(self, object: Int) -> Bool { @concealed.get(object) else false }

// The object is concealed just if it's hidden or its parent is concealed.
spec fn Choices.inherits(self, parents: [i32], object: Int) -> Bool {
  0 <= object < min(parents.size, @settings.size)
    and @conceals(object) == (@of(object).is_hidden or @conceals(parents[object]))
}

spec fn Choices.has_card(self, worlds: [Matrix], object: Int, slot: Int) -> Bool {
  0 <= object < worlds.size
    and 0 <= slot < @cards.size()
    and identical(@cards.at(slot), card_of(@of(object), @conceals(object), worlds[object]))
}

spec fn Choices.have_room(self, layout: Layout) -> Bool {
  @settings.size == layout.parents.size and @cards.size() == layout.objects.size
}

// They're the choices for objects with these parents, slots and matrices.
pub spec fn Choices.fit(self, layout: Layout, worlds: [Matrix]) -> Bool {
  worlds.size == layout.parents.size
    and @settings_read <= worlds.size
    and if @are_given() {
      @have_room(layout) and every object, slot in layout.slots {
        @inherits(layout.parents, object) and @has_card(worlds, object, slot)
      }
    }
}

// They're right for each object that's before `end`, or that the runs don't cover.
spec fn Choices.fit_up_to(self, layout: Layout, worlds: [Matrix], runs: [Run], end: Int) -> Bool {
  every object, slot in layout.slots {
    (slot >= end and covers(runs, slot))
      or (@inherits(layout.parents, object) and @has_card(worlds, object, slot))
  }
}

// The runs are in order, don't overlap, and cover the children of whatever they cover.
spec fn cover_whole_branches(layout: Layout, runs: [Run]) -> Bool {
  (every i, run in runs {
    run.start <= run.end <= layout.ends.size and every j in 0..i { runs[j].end <= run.start }
  }) and every slot in layout.slots { covers(runs, slot) or not covers(runs, layout.above(slot)) }
}

// The first `count` objects have the settings that they had earlier, or the default if they're new.
// No more of them have had their settings read than had then.
pub spec fn Choices.keep(self, earlier: Choices, count: Int) -> Bool {
  @settings_read == min(earlier.settings_read, count)
    and every object in 0..count { identical(@of(object), earlier.of(object)) }
}

// Each card is right for the matrix in `after` if its slot is before `end`, or else in `before`.
spec fn Choices.are_moved_up_to(
  self,
  layout: Layout,
  before: [Matrix],
  after: [Matrix],
  end: Int,
) -> Bool {
  @have_room(layout) and every object, slot in layout.slots {
    if slot < end { @has_card(after, object, slot) } else { @has_card(before, object, slot) }
  }
}

pub spec fn Filter.takes(self, card: Card) -> Bool {
  (card.layers & @layers) != 0 and F64(card.start) <= @distance(card.position) < F64(card.end)
}

// A cull that tests the cards, or just the mask if there are none, finds the allowed objects.
pub spec fn Choices.pick(self, filter: Filter, layout: Layout, allowed: [Bool]) -> Bool {
  allowed.size == layout.slots.size
    and if @are_given() {
      @cards.size() == layout.objects.size
        and every object, slot in layout.slots { allowed[object] == filter.takes(@cards.at(slot)) }
    } else {
      every is_allowed in allowed { is_allowed == (filter.layers != 0) }
    }
}

proof fn Choices.conceal_what_is_hidden(
  self,
  layout: Layout,
  worlds: [Matrix],
  object: Int,
  steps: Int,
) {
  require @fit(layout, worlds),
    0 <= object < worlds.size,
    hierarchy.reaches_root(layout.parents, object, steps)
  claim @conceals(object)
    == ancestry(layout.parents, object, steps).any(other => @of(other).is_hidden)
  decreases steps

  parent = layout.parents[object]
  if parent != no_parent { @conceal_what_is_hidden(layout, worlds, parent, steps - 1) }
}

proof fn Filter.takes_by_the_rules(self, own: Settings, is_concealed: Bool, world: Matrix) {
  require @is_valid()
  claim @takes(card_of(own, is_concealed, world))
    == (not is_concealed
      and (own.layers & @layers) != 0
      and own.reaches(@distance_to(world.position())))
}

pub proof fn Choices.pick_by_the_rules(self, filter: Filter, layout: Layout, worlds: [Matrix]) {
  require @fit(layout, worlds)
  claim if filter.is_valid() {
    @pick(filter, layout, @allowed(layout.parents, worlds, filter))
  }

  layout.has_no_cycle()
  prove every object in 0..worlds.size { @conceals(object) == @hide(layout.parents, object) } by {
    @conceal_what_is_hidden(layout, worlds, object, worlds.size)
  }

  if filter.is_valid() and @are_given() {
    prove every object, slot in layout.slots {
      @allowed(layout.parents, worlds, filter)[object] == filter.takes(@cards.at(slot))
    } by {
      filter.takes_by_the_rules(@of(object), @conceals(object), worlds[object])
    }
  }
}

// These are the objects before `end` whose settings are read, in order.
spec fn are_read(objects: [Size], changed: [u8], settings_read: Int, end: Int) -> Bool {
  (every i, object in objects {
    object < end
      and is_read(changed, settings_read, object)
      and every j in 0..i { objects[j] < object }
  })
    and every object in 0..end {
      if is_read(changed, settings_read, object) { objects.has(object) }
    }
}

proof fn gap_is_finite_with(x: F32, from: F32) {
  require from.is_finite()
  claim if x.is_finite() {
    0.0 <= squared_gap(x, from) <= 1e80
  } else {
    is_endless(squared_gap(x, from))
  }

  gap = F64(x) - F64(from)
  if x.is_finite() {
    prove -1e39 <= gap <= 1e39
    if gap >= 0.0 {
      prove 0.0 <= gap * gap <= gap * 1e39 <= 1e39 * 1e39
    } else {
      prove 0.0 <= gap * gap <= gap * -1e39 <= -1e39 * -1e39
    }
  } else {
    prove not gap.is_finite()
  }
}

spec fn is_endless(x: F64) -> Bool { not x < F64.infinity() }

proof fn Filter.length_is_finite_with(self, position: [F32; 3]) {
  spec far = @scaled_length(position)
  claim if @is_valid() {
    if is_finite(position) { 0.0 <= far < F64.infinity() } else { is_endless(far) }
  }

  if @is_valid() {
    gap_is_finite_with(position[0], @viewpoint[0])
    gap_is_finite_with(position[1], @viewpoint[1])
    gap_is_finite_with(position[2], @viewpoint[2])
    root_is_finite_with(
      squared_gap(position[0], @viewpoint[0]),
      squared_gap(position[1], @viewpoint[1]),
      squared_gap(position[2], @viewpoint[2]),
      @factor,
    )
  }
}

proof fn root_is_finite_with(a: F64, b: F64, c: F64, factor: F32) {
  spec far = (a + b + c).sqrt() * F64(factor)

  require 0.0 < factor < F32.infinity()
  require every x in [a, b, c] { 0.0 <= x <= 1e80 or is_endless(x) }

  claim if is_endless(a) or is_endless(b) or is_endless(c) {
    is_endless(far)
  } else {
    0.0 <= far < F64.infinity()
  }

  prove 0.0 < F64(factor) <= 1e39
  if is_endless(a) or is_endless(b) or is_endless(c) {
    prove is_endless(a + b + c)
    prove is_endless((a + b + c).sqrt())
  } else {
    prove 0.0 <= a + b <= 1e80 + b <= 1e80 + 1e80
    prove 0.0 <= a + b + c <= 1e80 + 1e80 + c <= 1e80 + 1e80 + 1e80
    root = (a + b + c).sqrt()
    prove 0.0 <= root <= (1e80 + 1e80 + 1e80).sqrt() <= 1e41
    prove 0.0 <= root * F64(factor) <= 1e41 * F64(factor) <= 1e41 * 1e39
  }
}

pub proof fn Filter.distance_is_finite(self, position: [F32; 3]) {
  require @is_valid()
  claim 0.0 <= @distance_to(position) < F64.infinity()

  @length_is_finite_with(position)
}

// Positions that differ only in the signs of their zeros are just as far.
pub proof fn Filter.is_alike_at(self, a: [F32; 3], b: [F32; 3]) {
  require @is_valid(), every axis in 0..3 { a[axis] == b[axis] or identical(a[axis], b[axis]) }
  claim identical(@distance_to(a), @distance_to(b))

  gaps_are_alike(a[0], b[0], @viewpoint[0])
  gaps_are_alike(a[1], b[1], @viewpoint[1])
  gaps_are_alike(a[2], b[2], @viewpoint[2])
}

proof fn gaps_are_alike(x: F32, y: F32, from: F32) {
  require x == y or identical(x, y), from.is_finite()
  claim x.is_finite() == y.is_finite() and identical(squared_gap(x, from), squared_gap(y, from))

  if not identical(x, y) {
    (a, b) = (F64(x) - F64(from), F64(y) - F64(from))
    prove identical(a * a, b * b)
  }
}
