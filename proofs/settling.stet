// Why `rounds` rounds of swapping neighbors sort keys that are no further than that out of order.
//
// Call a key *small* if it's under some limit. A swap moves small keys just as it would if the keys
// were only zeros and ones, so it's enough to count the small keys before each position. How far
// that count can lag behind a sorted list's falls by one in each round.

part of sorting

// No key is greater than one that's `rounds` or more places after it.
spec fn is_nearly_sorted(keys: [u64]) -> Bool {
  every j, key in keys {
    every i in 0..j - rounds + 1 { keys[i] <= key }
  }
}

// The keys as they come out of a round, each one place later than it went in.
spec fn streamed(keys: [u64], round: Int, at: Int) -> u64 {
  if at < 0 { return 0 }
  if round <= 0 {
    return if at < keys.size { min(keys[at], past_last_key) } else { past_last_key }
  }

  if at % 2 == 0 {
    min(streamed(keys, round - 1, at - 1), streamed(keys, round - 1, at))
  } else {
    max(streamed(keys, round - 1, at - 2), streamed(keys, round - 1, at - 1))
  }
}

proof fn stays_in_range(keys: [u64], round: Int, at: Int) {
  claim streamed(keys, round, at) <= past_last_key
  decreases round

  if round > 0 and at >= 0 {
    stays_in_range(keys, round - 1, at)
    stays_in_range(keys, round - 1, at - 1)
    stays_in_range(keys, round - 1, at - 2)
  }
}

// How many small keys come out of a round before `end`. Those before the start count against it.
spec fn small_before(keys: [u64], limit: Int, round: Int, end: Int) -> Int {
  if end <= 0 { return end }
  small_before(keys, limit, round, end - 1) + Int(streamed(keys, round, end - 1) < limit)
}

proof fn swaps_move_small_keys_forward(keys: [u64], limit: Int, round: Int, pair: Int) {
  spec at = 2 * pair

  require limit > 0, round >= 0, pair >= 0

  claim small_before(keys, limit, round + 1, at) == small_before(keys, limit, round, at - 1) + 1
  claim small_before(keys, limit, round + 1, at + 1) == min(
    small_before(keys, limit, round, at - 1) + 2,
    small_before(keys, limit, round, at + 1) + 1,
  )

  if pair > 0 { swaps_move_small_keys_forward(keys, limit, round, pair - 1) }
}

proof fn counts_the_small_keys(keys: [u64], limit: Int, end: Int) {
  require 0 < limit <= past_last_key, end >= 0
  claim small_before(keys, limit, 0, end) == keys[..min(end, keys.size)].count(key => key < limit)

  if end > 0 { counts_the_small_keys(keys, limit, end - 1) }
}

// A sorted list would have `min(end, total)` small keys before `end`, if it had `total` in all.
spec fn lags_little(small: Int, end: Int, total: Int, lag: Int) -> Bool {
  small <= min(end, total) and (small == min(end, total) or 2 * small >= end + total - lag)
}

proof fn first_lags_little(keys: [u64], limit: Int, end: Int) {
  require is_nearly_sorted(keys), 0 <= end <= keys.size
  claim lags_little(
    keys[..end].count(key => key < limit),
    end,
    keys.count(key => key < limit),
    rounds,
  )

  if keys[..end].find_where(key => key >= limit) is some(first) {
    prove keys[..first].count(key => key < limit) == first
    last = max(end, min(first + rounds, keys.size))
    prove every key in keys[last..] { key >= limit }
  }
}

proof fn lag_falls(keys: [u64], limit: Int, round: Int, end: Int) {
  require is_nearly_sorted(keys), 0 < limit <= past_last_key, round >= 0
  claim lags_little(
    small_before(keys, limit, round, end),
    end,
    keys.count(key => key < limit) + round,
    rounds - round + Int(end % 2 == 0),
  )
  decreases round

  if end > 0 {
    if round == 0 {
      counts_the_small_keys(keys, limit, end)
      first_lags_little(keys, limit, min(end, keys.size))
    } else {
      swaps_move_small_keys_forward(keys, limit, round - 1, end / 2)
      lag_falls(keys, limit, round - 1, end / 2 * 2 - 1)
      lag_falls(keys, limit, round - 1, end / 2 * 2 + 1)
    }
  }
}

proof fn small_keys_come_first(keys: [u64], limit: Int, at: Int) {
  require is_nearly_sorted(keys), 0 < limit <= past_last_key, at >= 0
  claim (streamed(keys, rounds, at) < limit) == (at < keys.count(key => key < limit) + rounds)

  lag_falls(keys, limit, rounds, at)
  lag_falls(keys, limit, rounds, at + 1)
}

// These are every other key, from `at` on, that comes out of the round.
spec fn are_streamed(row: [F64; 8], keys: [u64], round: Int, at: Int) -> Bool {
  every k in 0..8 {
    identical(row[k], F64.from_bits(streamed(keys, round, at + 2 * k)))
  }
}
