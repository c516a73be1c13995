const here: [F32; 3] = [1.0, 0.0, 3.0]
const there: [F32; 3] = [1.0, 0.0, 4.0]
const no_limit = F32.infinity()

fn clash_here(ranges: [(F32, F32, Bool)]) -> Bool {
  levels = ranges.map(((start, end, is_listed)) => Level.of(here, start, end, is_listed))
  Chains.of(levels).clash_at(spot_of(here))
}

test "levels from 0 to infinity clash unless exactly one is listed" {
  (fine, coarse) = (each(false, true), each(false, true))
  expect clash_here([(90.0, no_limit, false), (50.0, 90.0, coarse), (0.0, 50.0, fine)])
    == (fine == coarse)
}

test "levels that start late, end early, overlap or leave a gap don't clash" {
  expect not clash_here([(1.0, 50.0, true), (50.0, no_limit, true)])
  expect not clash_here([(0.0, 50.0, true), (50.0, 400.0, true)])
  expect not clash_here([(0.0, 50.0, true), (each(49.0, 51.0), no_limit, true)])
  expect not clash_here([])
}

test "levels at different positions don't clash, but 0 is the same as -0" {
  fine = Level.of(here, -0.0, 50.0, true)
  apart = Chains.of([fine, Level.of(there, 50.0, no_limit, true)])
  expect not apart.clash_at(spot_of(each(here, there)))
  together = Chains.of([fine, Level.of([1.0, -0.0, 3.0], 50.0, no_limit, true)])
  expect together.clash_at(spot_of(here))
}

// Tries every way of going on from `from` to infinity, with this many listed so far.
fn can_clash(levels: [Level], spot: Spot, from: u32, listed: Int) -> Bool {
  if from == no_limit.bits() { return listed != 1 }
  levels.any(level => {
    level.spot == spot
      and level.start == from
      and level.end > from
      and can_clash(levels, spot, level.end, listed + Int(level.is_listed))
  })
}

const switches: [F32; 4] = [0.0, 1e-40, 50.0, no_limit]

type Switch = Int where 0 <= it < 4

test "the clashes are those that trying every chain finds" (
  ranges: List<(Bool, Switch, Switch, Bool)>,
) {
  levels = ranges.map(((is_here, a, b, is_listed)) => {
    position = if is_here { here } else { there }
    Level.of(position, switches[min(a, b)], switches[max(a, b)], is_listed)
  })

  chains = Chains.of(levels)
  for spot in [spot_of(here), spot_of(there)] {
    expect chains.clash_at(spot) == can_clash(levels, spot, 0, 0)
  }
}
