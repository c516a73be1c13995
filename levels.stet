// Finds the positions at which a list has two levels of detail of one thing, or none.
//
// Two cameras that each measure ranges from their own eye can make such a list, where a switch
// between levels falls between the two distances.

must not panic

// A position, as bits.
pub type Spot = [u32; 3]

pub inline fn spot_of(position: [F32; 3]) -> Spot {
  [bits_of(position[0]), bits_of(position[1]), bits_of(position[2])]
}

// The sum turns -0 into 0.
pub inline fn bits_of(x: F32) -> u32 { (x + 0.0).bits() }

// An object that only its range can keep off the list. The ends of that are bits too, which have
// the same order as the distances.
pub data Level { spot: Spot, start: u32, end: u32, is_listed: Bool }

const endless: u32 = 0x7f80_0000  // Infinity.

pub inline fn Level.of(position: [F32; 3], start: F32, end: F32, is_listed: Bool) -> Level {
  Level { spot: spot_of(position), start: bits_of(start), end: bits_of(end), is_listed }
}

// A *chain* is some levels at one spot that meet end to end, from 0 on. This is where one ends.
type End = (u64, u64)

inline fn end_at(spot: Spot, far: u32) -> End {
  (u64(spot[0]) * (1 << 32) + u64(spot[1]), u64(spot[2]) * (1 << 32) + u64(far))
}

// Whether any of some chains has no level that's listed, just one, or more.
data Tally { has_none: Bool = false, has_one: Bool = false, has_more: Bool = false }

// The tally once a level is added to each chain.
inline fn Tally.after(self, level: Level) -> Tally {
  if level.is_listed {
    Tally { has_one: @has_none, has_more: @has_one or @has_more }
  } else {
    self
  }
}

inline fn Tally.with(self, other: Tally) -> Tally {
  Tally {
    has_none: @has_none or other.has_none,
    has_one: @has_one or other.has_one,
    has_more: @has_more or other.has_more,
  }
}

// The tally of the chains with each end, in order. A Map would have the library ask the system for
// a random seed.
pub type Chains { tallies: List<(End, Tally)> = [] }

pub fn Chains.of(take levels: List<Level>) -> Chains {
  // A level then comes after all those that end where it starts.
  levels.sort_by(level => end_at(level.spot, level.end))
  var chains = Chains {}
  for level in levels {
    if level.start >= level.end { continue }
    chains.add(end_at(level.spot, level.end), chains.tally(level.spot, level.start).after(level))
  }

  chains
}

fn Chains.add(edit self, end: End, tally: Tally) {
  if edit @tallies.last() is some(last) and last.0 == end {
    last.1 = last.1.with(tally)
  } else {
    @tallies.push((end, tally))
  }
}

fn Chains.tally(self, spot: Spot, far: u32) -> Tally {
  if far == 0 { return Tally { has_none: true } }
  end = end_at(spot, far)
  at = @tallies.partition_point(entry => entry.0 < end)
  if at < @tallies.size and @tallies[at].0 == end { @tallies[at].1 } else { Tally {} }
}

// True if some levels at the spot meet end to end from 0 to infinity, and not exactly one of those
// is listed.
pub fn Chains.clash_at(self, spot: Spot) -> Bool {
  tally = @tally(spot, endless)
  tally.has_none or tally.has_more
}
