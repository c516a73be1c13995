// Finds the positions at which a list has two levels of detail of one thing, or none.
//
// Two cameras that each measure ranges from their own eye can make such a list, where a switch
// between levels falls between the two distances.

must not panic

// A position, as bits. They're the same for 0 and -0.
pub type Spot = [u32; 3]

pub inline fn spot_of(position: [F32; 3]) -> Spot {
  [bits_of(position[0]), bits_of(position[1]), bits_of(position[2])]
}

inline fn bits_of(x: F32) -> u32 {
  if x == 0.0 { 0 } else { x.bits() }
}

// An object that only its range can keep off the list. The ends of that are bits too, which have
// the same order as the distances.
pub data Level { spot: Spot, start: u32, end: u32, is_listed: Bool }

const endless: u32 = 0x7f80_0000  // Infinity.

pub inline fn Level.of(position: [F32; 3], start: F32, end: F32, is_listed: Bool) -> Level {
  Level { spot: spot_of(position), start: bits_of(start), end: bits_of(end), is_listed }
}

// Some levels at the spot meet end to end from 0 to `end`. The tally is how many of them are
// listed, or 2 if that's more.
data Chain { spot: Spot, end: u32, tally: Int }

// Returns the spots at which some of the levels meet end to end from 0 to infinity, and not exactly
// one of those is listed.
pub fn clashes(take levels: List<Level>) -> Set<Spot> {
  // A level comes after all those that end where it starts.
  levels.sort_by(level => level.start)
  var chains = Set<Chain>(), spots = Set<Spot>()
  for level in levels {
    if level.start >= level.end { continue }
    for tally in 0..3 {
      before = Chain { spot: level.spot, end: level.start, tally }
      if not (if level.start == 0 { tally == 0 } else { chains.has(before) }) { continue }
      after = Chain { ..before, end: level.end, tally: min(tally + Int(level.is_listed), 2) }
      chains.add(after)
      if after.end == endless and after.tally != 1 { spots.add(level.spot) }
    }
  }

  spots
}
