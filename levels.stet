// Finds the positions at which a list has two levels of detail of one thing, or none.
//
// Two cameras that each measure ranges from their own eye can make such a list, where a switch
// between levels falls between the two distances.

part proofs/levels

must not panic

// A position, as bits.
pub type Spot = [u32; 3]

pub inline fn spot_of(position: [F32; 3]) -> Spot {
  [bits_of(position[0]), bits_of(position[1]), bits_of(position[2])]
}

// The sum turns -0 into 0.
pub inline fn bits_of(x: F32) -> u32 { (x + 0.0).bits() }

// An object that only its range can keep off the list. The ends of that are bits too, which have
// the same order as the distances.
pub data Level { spot: Spot, start: u32, end: u32, is_listed: Bool }

// Its range is empty, so it's in no chain.
pub const no_level = Level { spot: [0; 3], start: 0, end: 0, is_listed: false }

pub const endless: u32 = 0x7f80_0000  // Infinity.

pub inline fn Level.of(position: [F32; 3], start: F32, end: F32, is_listed: Bool) -> Level {
  Level { spot: spot_of(position), start: bits_of(start), end: bits_of(end), is_listed }
}

// A *chain* is some levels at one spot that meet end to end, from 0 on. There's one that ends at
// `far`, and has `count` levels that are listed. A count of 2 stands for any that's higher too.
pub spec fn has_chain(levels: [Level], spot: Spot, far: u32, count: Int) -> Bool {
  decreases far

  if far == 0 { return count == 0 }
  any level in levels {
    level.spot == spot and level.start < far and level.end == far and any before in 0..3 {
      count == min(before + Int(level.is_listed), 2)
        and has_chain(levels, spot, level.start, before)
    }
  }
}

// Some levels at the spot meet end to end from 0 to infinity, and not exactly one of those is
// listed.
pub spec fn clash(levels: [Level], spot: Spot) -> Bool {
  opaque

  has_chain(levels, spot, endless, 0) or has_chain(levels, spot, endless, 2)
}

// Where a chain ends.
type End = (u64, u64)

inline fn end_at(spot: Spot, far: u32) -> End {
  (u64(spot[0]) * (1 << 32) + u64(spot[1]), u64(spot[2]) * (1 << 32) + u64(far))
}

// Whether any of some chains has no level that's listed, just one, or more.
data Tally { has_none: Bool = false, has_one: Bool = false, has_more: Bool = false }

// The tally once a level is added to each chain.
inline fn Tally.after(self, level: Level) -> Tally {
  claim every count in 0..3 {
    result.has(count) == any before in 0..3 {
      @has(before) and count == min(before + Int(level.is_listed), 2)
    }
  }

  if level.is_listed {
    Tally { has_one: @has_none, has_more: @has_one or @has_more }
  } else {
    self
  }
}

inline fn Tally.with(self, other: Tally) -> Tally {
  Tally {
    has_none: @has_none or other.has_none,
    has_one: @has_one or other.has_one,
    has_more: @has_more or other.has_more,
  }
}

// The tally of the chains with each end, in order. A Map would have the library ask the system for
// a random seed.
pub type Chains { tallies: List<(End, Tally)> = [] }
  claim every i, entry in @tallies {
    every j in 0..i { @tallies[j].0 < entry.0 }
  }

pub fn Chains.of(take levels: List<Level>) -> Chains {
  claim every spot: Spot { result.have_clash(spot) == clash(old levels, spot) }

  // A level then comes after all those that end where it starts.
  levels.sort_by(level => end_at(level.spot, level.end))
  var chains = Chains {}
  for i, level in levels {
    invariant chains.are_from(levels, i)

    if level.start >= level.end { continue }
    proof chains.are_whole_at(levels, i, level.spot, level.start)
    spec before = chains
    chains.add(end_at(level.spot, level.end), chains.tally(level.spot, level.start).after(level))
    proof chains.take_a_level(before, levels, i)
  }

  prove every spot: Spot { chains.have_clash(spot) == clash(old levels, spot) } by {
    chains.are_whole_at(levels, levels.size, spot, endless)
    clash_carries_over(levels, old levels, spot)
    clash_carries_over(old levels, levels, spot)
  }

  chains
}

fn Chains.add(edit self, end: End, tally: Tally) {
  proved require every entry in @tallies { entry.0 <= end }
  claim every entry in @tallies { entry.0 <= end }
  claim every other: End {
    every count in 0..3 {
      @have(other, count) == ((old self).have(other, count) or (other == end and tally.has(count)))
    }
  }

  if edit @tallies.last() is some(last) and last.0 == end {
    last.1 = last.1.with(tally)
  } else {
    @tallies.push((end, tally))
  }
}

fn Chains.tally(self, spot: Spot, far: u32) -> Tally {
  claim every count in 0..3 { result.has(count) == @reach(spot, far, count) }

  if far == 0 { return Tally { has_none: true } }
  end = end_at(spot, far)
  at = @tallies.partition_point(entry => entry.0 < end)
  if at < @tallies.size and @tallies[at].0 == end { @tallies[at].1 } else { Tally {} }
}

pub fn Chains.clash_at(self, spot: Spot) -> Bool {
  claim result == @have_clash(spot)

  tally = @tally(spot, endless)
  tally.has_none or tally.has_more
}
