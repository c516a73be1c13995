// Why the tallies are those of all the chains, and what a clash takes.

part of levels

spec fn Tally.has(self, count: Int) -> Bool {
  if count == 0 { @has_none } else if count == 1 { @has_one } else { count == 2 and @has_more }
}

spec fn Chains.have(self, end: End, count: Int) -> Bool {
  opaque

  any entry in @tallies { entry.0 == end and entry.1.has(count) }
}

spec fn Chains.reach(self, spot: Spot, far: u32, count: Int) -> Bool {
  if far == 0 { count == 0 } else { @have(end_at(spot, far), count) }
}

pub spec fn Chains.have_clash(self, spot: Spot) -> Bool {
  opaque

  @reach(spot, endless, 0) or @reach(spot, endless, 2)
}

// The level is the last of a chain with this count.
spec fn is_last(levels: [Level], level: Level, count: Int) -> Bool {
  opaque

  level.start < level.end and any before in 0..3 {
    count == min(before + Int(level.is_listed), 2)
      and has_chain(levels, level.spot, level.start, before)
  }
}

spec fn Level.stop(self) -> End { end_at(@spot, @end) }

// These are the chains whose last levels are among the first `done`.
spec fn Chains.are_from(self, levels: [Level], done: Int) -> Bool {
  0 <= done <= levels.size
    and (every entry in @tallies { done > 0 and entry.0 <= levels[done - 1].stop() })
    and every end: End {
      every count in 0..3 {
        @have(end, count) == any j in 0..done {
          levels[j].stop() == end and is_last(levels, levels[j], count)
        }
      }
    }
}

proof fn Chains.take_a_level(self, before: Chains, levels: [Level], i: Int) {
  require 0 <= i < levels.size, before.are_from(levels, i)
  require every entry in @tallies { entry.0 <= levels[i].stop() }
  require every end: End {
    every count in 0..3 {
      @have(end, count)
        == (before.have(end, count)
          or (end == levels[i].stop() and is_last(levels, levels[i], count)))
    }
  }

  claim @are_from(levels, i + 1)
}

proof fn Chains.are_whole_at(self, levels: [Level], done: Int, spot: Spot, far: u32) {
  require @are_from(levels, done)
  require every j in done..levels.size { end_at(spot, far) < levels[j].stop() }
  claim every count in 0..3 {
    @reach(spot, far, count) == has_chain(levels, spot, far, count)
  }
}

// Each level of `few` that could be in a chain at the spot is in `all`.
pub spec fn are_among(few: [Level], all: [Level], spot: Spot) -> Bool {
  every level in few {
    if level.spot == spot and level.start < level.end { all.has(level) }
  }
}

proof fn chains_carry_over(few: [Level], all: [Level], spot: Spot, far: u32, count: Int) {
  require are_among(few, all, spot)
  claim if has_chain(few, spot, far, count) { has_chain(all, spot, far, count) }
  decreases far

  prove every level in few {
    every before in 0..3 {
      if level.start < far and has_chain(few, spot, level.start, before) {
        has_chain(all, spot, level.start, before)
      }
    }
  } by {
    if level.start < far { chains_carry_over(few, all, spot, level.start, before) }
  }
}

pub proof fn clash_carries_over(few: [Level], all: [Level], spot: Spot) {
  require are_among(few, all, spot)
  claim if clash(few, spot) { clash(all, spot) }

  // A clash has none listed, or more than one.
  chains_carry_over(few, all, spot, endless, 0)
  chains_carry_over(few, all, spot, endless, 2)
}

// The distance is short of the one with these bits.
pub spec fn is_short_of(distance: F64, far: u32) -> Bool {
  opaque

  distance < F64(F32.from_bits(far))
}

proof fn bits_keep_order(distance: F64, near: u32, far: u32) {
  require near <= far <= endless, is_short_of(distance, near)
  claim is_short_of(distance, far)

  widening_keeps_order(F32.from_bits(near), F32.from_bits(far))
}

pub proof fn widening_keeps_order(a: F32, b: F32) {
  require a <= b
  claim F64(a) <= F64(b)

  if a.is_finite() and b.is_finite() {
    prove -1e39 <= F64(a) <= F64(b) <= 1e39
  } else {
    prove F64(a) == -F64.infinity() or F64(b) == F64.infinity()
  }
}

pub proof fn bits_tell_the_distance(distance: F64, far: F32) {
  require bits_of(far) <= endless
  claim far >= 0.0 and is_short_of(distance, bits_of(far)) == (distance < F64(far))

  prove F32.from_bits(bits_of(far)) == far
}

pub spec fn Level.holds(self, distance: F64) -> Bool {
  not is_short_of(distance, @start) and is_short_of(distance, @end)
}

pub spec fn Level.fits(self, spot: Spot) -> Bool { @spot == spot and @start < @end <= endless }

// A level at the spot is listed if it holds both distances, and isn't if it holds neither.
pub spec fn are_listed_by(levels: [Level], spot: Spot, a: F64, b: F64) -> Bool {
  every level in levels {
    if level.fits(spot) and level.holds(a) == level.holds(b) { level.is_listed == level.holds(a) }
  }
}

// A level at the spot holds the first distance, and not the second.
pub spec fn has_only(levels: [Level], spot: Spot, a: F64, b: F64) -> Bool {
  any level in levels { level.fits(spot) and level.holds(a) and not level.holds(b) }
}

// What a chain to `far` tells, by which of the distances it has gone past.
spec fn is_told(levels: [Level], spot: Spot, a: F64, b: F64, far: u32, count: Int) -> Bool {
  (only_a, only_b) = (has_only(levels, spot, a, b), has_only(levels, spot, b, a))
  if is_short_of(a, far) {
    if is_short_of(b, far) { count == 1 or (only_a and only_b) } else { only_a }
  } else {
    if is_short_of(b, far) { only_b } else { count == 0 }
  }
}

proof fn chain_tells(levels: [Level], spot: Spot, a: F64, b: F64, far: u32, count: Int) {
  require are_listed_by(levels, spot, a, b), a >= 0.0, b >= 0.0, far <= endless
  claim if has_chain(levels, spot, far, count) { is_told(levels, spot, a, b, far, count) }
  decreases far

  prove every level in levels {
    every before in 0..3 {
      if level.fits(spot) and level.end == far and has_chain(levels, spot, level.start, before) {
        is_told(levels, spot, a, b, far, min(before + Int(level.is_listed), 2))
      }
    }
  } by {
    if level.start < far {
      chain_tells(levels, spot, a, b, level.start, before)

      // A chain that has gone past either distance stays past it.
      if is_short_of(a, level.start) { bits_keep_order(a, level.start, far) }
      if is_short_of(b, level.start) { bits_keep_order(b, level.start, far) }
    }
  }
}

pub proof fn clash_takes_two(levels: [Level], spot: Spot, a: F64, b: F64) {
  require are_listed_by(levels, spot, a, b), 0.0 <= a < F64.infinity(), 0.0 <= b < F64.infinity()
  claim if clash(levels, spot) {
    has_only(levels, spot, a, b) and has_only(levels, spot, b, a)
  }

  chain_tells(levels, spot, a, b, endless, 0)
  chain_tells(levels, spot, a, b, endless, 2)
}

pub proof fn bits_follow_distances(near: F32, far: F32) {
  require 0.0 <= near <= far
  claim bits_of(near) <= bits_of(far) and (bits_of(near) == bits_of(far)) == (near == far)
}
