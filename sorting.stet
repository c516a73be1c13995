// Puts objects in the order of their distances.
//
// They're dealt into buckets by distance, about two to a bucket. A few rounds of swapping
// neighbors, which vectors do 16 at a time, then sort all of the buckets at once.

part proofs/sorting, proofs/settling

must not panic

import masks
import sorted/numbers

// This many rounds sort any bucket of this size. A larger one is sorted by itself first.
const rounds = 12

// Each round passes its keys on one place late, so with these in front they come out 16 late.
const padding = 16 - rounds

// Keys have the same order as the positive floats with their bits, which vectors compare faster.
const past_last_key: u64 = 0x7ff0_0000_0000_0000  // Infinity.

// A key orders objects by distance, and then by number. The distance can't be negative or a NaN.
pub inline fn key_of(far_bits: u32, object: u32) -> u64 {
  claim result == Int(far_bits) * (1 << 32) + Int(object)

  (u64(far_bits) << 32) | u64(object)
}

pub spec fn is_key(key: u64) -> Bool { key >> 32 <= 0x7f80_0000 }

inline fn distance_of(key: u64) -> F32 { F32.from_bits(u32(key >> 32)) }

pub inline fn object_of(key: u64) -> i32 { i32.wrap(key) }

// Writes the keys' objects in the order of the keys, of which no two may be equal.
pub fn write_in_order(keys: [u64], edit list: [i32]) {
  require list.size == keys.size
  proved require keys.size < 1 << 31
    and keys.all_distinct(key => key)
    and every key in keys { is_key(key) }
  claim every at, key in numbers.sorted_copy(keys) { list[at] == object_of(key) }

  if keys.size <= few { return write_few(keys, edit list) }
  var next = List.filled(min(keys.size / 2 + 1, 1 << 16).round_up(16), u32(0))
  buckets = choose_buckets(keys, next.size)
  count_keys(buckets, edit next)
  crowded = counts_to_starts(edit next, proof_only(buckets))

  var dealt = List.filled(keys.size.round_up(16) + 16, u64(0))
  dealt[padding + keys.size..].fill(past_last_key)
  proof none_is_dealt(dealt, keys.size)
  deal(keys, buckets, edit next, edit dealt)
  sort_crowded(crowded, edit dealt, proof_only(keys), proof_only(buckets), proof_only(next.size))
  proof dealt_keys_are_nearly_sorted(keys, buckets, next.size, dealt, crowded)
  settle(dealt, edit list)
  prove every at, key in numbers.sorted_copy(keys) { list[at] == object_of(key) } by {
    settles_in_order(keys, dealt, at)
  }
}

inline fn sort_crowded(
  crowded: [(Size, Size)],
  edit dealt: [u64],
  _keys: ProofOnly<List<u64>>,
  _buckets: ProofOnly<List<u16>>,
  _count: ProofOnly<Int>,
) {
  proved require are_buckets(_keys, _buckets, _count)
    and is_dealt(_keys, _buckets, _count, dealt)
    and are_crowded(crowded, _buckets, _count)
  claim is_dealt(_keys, _buckets, _count, dealt)
    and every span in crowded { is_sorted_in(dealt, span) }

  proof buckets_are_in_turn(_buckets, _count)
  for i, span in crowded {
    invariant is_dealt(_keys, _buckets, _count, dealt)
      and every j in 0..i { is_sorted_in(dealt, crowded[j]) }

    prove span.0 <= span.1 <= dealt.size
    spec before = dealt
    numbers.sort_u64s(edit dealt[span.0..span.1])
    prove is_sorted_in(dealt, span)
    prove every own in 0.._count {
      if is_span(span, _buckets, own) { is_dealt(_keys, _buckets, _count, dealt) }
    } by {
      sorting_a_bucket_keeps_it(_keys, _buckets, _count, before, dealt, span, own)
    }
  }
}

// For a list this short, it's quicker to count the keys that come before each.
const few = 32

simd fn write_few(keys: [u64], edit list: [i32]) {
  proved require list.size == keys.size and keys.all_distinct(key => key)
  claim every at, key in numbers.sorted_copy(keys) { list[at] == object_of(key) }

  proof {
    sorting_keeps_the_keys(keys)
    ranks_are_positions(keys)
  }

  for i, key in keys {
    invariant every at, other in numbers.sorted_copy(keys) {
      if keys[..i].has(other) { list[at] == object_of(other) }
    }

    rank = keys.count(other => other < key)
    prove numbers.sorted_copy(keys).has(key)
    list[rank] = object_of(key)
  }
}

// Cuts the range of the distances into `count` equal parts, and returns the part for each key.
simd fn choose_buckets(keys: [u64], count: Size) -> List<u16> {
  require 0 < count <= 1 << 16
  proved require every key in keys { is_key(key) }
  claim are_buckets(keys, result, count)

  var lowest = u32.max_value(), highest: u32 = 0
  for key in keys {
    (lowest, highest) = (min(lowest, u32(key >> 32)), max(highest, u32(key >> 32)))
  }

  nearest = F32.from_bits(lowest)
  last = F32(count - 1)
  scale = (last / (F32.from_bits(highest) - nearest)).abs()
  prove every near in keys {
    every far in keys {
      if near <= far {
        bucket_of(near, nearest, scale, last) <= bucket_of(far, nearest, scale, last)
      }
    }
  } by {
    bucket_is_monotone(near, far, lowest, scale, last)
  }

  prove every key in keys { bucket_of(key, nearest, scale, last) < count } by {
    bucket_is_in_range(key, nearest, scale, count - 1)
  }

  keys.map(key => bucket_of(key, nearest, scale, last))
}

inline fn bucket_of(key: u64, nearest: F32, scale: F32, last: F32) -> u16 {
  // A range that's zero or infinite gives NaNs. They go last, as does all that's farther.
  place = (distance_of(key) - nearest) * scale
  u16((if place < last { place } else { last }).to_int_clamped(0, 65_535))
}

simd fn count_keys(buckets: [u16], edit counts: [u32]) {
  proved require buckets.size < 1 << 31
    and (every bucket in buckets { bucket < counts.size })
    and every count in counts { count == 0 }
  claim every bucket, count in counts { count == size_of(buckets, bucket) }

  var at: Size = 0
  while at + 4 <= buckets.size {
    count_one(buckets, at, edit counts)
    count_one(buckets, at + 1, edit counts)
    count_one(buckets, at + 2, edit counts)
    count_one(buckets, at + 3, edit counts)
    at += 4
  }

  for i in at..buckets.size { count_one(buckets, i, edit counts) }
}

inline fn count_one(buckets: [u16], at: Size, edit counts: [u32]) {
  proved require at < buckets.size < 1 << 31
    and buckets[at] < counts.size
    and are_counted(counts, buckets, at)
  claim are_counted(counts, buckets, at + 1)

  counts[buckets[at]] += 1
}

// Replaces each bucket's count with where it starts, and returns the buckets that are too large.
simd fn counts_to_starts(edit counts: [u32], _buckets: ProofOnly<List<u16>>) -> List<(Size, Size)> {
  proved require counts.size % 16 == 0
    and _buckets.size < 1 << 31
    and every bucket, count in counts { count == size_of(_buckets, bucket) }
  claim every bucket, start in counts { start == start_of(_buckets, bucket) }
  claim are_crowded(result, _buckets, counts.size)

  var crowded = List<(Size, Size)>(), total = [u32(padding); 16], at: Size = 0
  while at + 16 <= counts.size {
    invariant at % 16 == 0
      and at <= counts.size
      and every k in 0..16 { total[k] == start_of(_buckets, at) }
    invariant every bucket, count in counts {
      count == if bucket < at { start_of(_buckets, bucket) } else { size_of(_buckets, bucket) }
    }

    var own = [u32(0); 16]
    for k in 0..16 { own[k] = counts[at + k] }
    prove every k in 0..16 {
      own[k] == start_of(_buckets, at + k + 1) - start_of(_buckets, at + k)
    }

    sums = running_sums(own, proof_only(_buckets), at)
    for k in 0..16 { counts[at + k] = total[k] + sums[k] - own[k] }
    for k in 0..16 { total[k] += sums[15] }

    mask = masks.bitmask_x16(k => own[k] > rounds)
    add_crowded(mask, counts, at, total[0], proof_only(_buckets), edit crowded)
    at += 16
  }

  crowded
}

// Adds up the sizes of the 16 buckets from `first` on, through each of them.
inline fn running_sums(own: [u32; 16], buckets: ProofOnly<List<u16>>, first: Size) -> [u32; 16] {
  proved require buckets.size < 1 << 31 and are_windows(own, buckets, first, 1)
  claim every k in 0..16 {
    result[k] == start_of(buckets, first + k + 1) - start_of(buckets, first)
  }

  twos = add_earlier(own, 1, buckets, first)
  fours = add_earlier(twos, 2, buckets, first)
  eights = add_earlier(fours, 4, buckets, first)
  add_earlier(eights, 8, buckets, first)
}

// Adds the spans of the mask's buckets, of the 16 from `first` on. The last of those stops at
// `end`.
inline fn add_crowded(
  lanes: u16,
  starts: [u32],
  first: Size,
  end: u32,
  _buckets: ProofOnly<List<u16>>,
  edit crowded: List<(Size, Size)>,
) {
  proved require first + 16 <= starts.size
    and end == start_of(_buckets, first + 16)
    and every bucket in first..first + 16 { starts[bucket] == start_of(_buckets, bucket) }
  proved require are_crowded(crowded, _buckets, first)
    and every k in 0..16 { has_bit(lanes, k) == (size_of(_buckets, first + k) > rounds) }
  claim are_crowded(crowded, _buckets, first + 16)

  var mask = u64(lanes)
  spec var from = 0
  while mask != 0 {
    invariant 0 <= from <= 16
      and every k in 0..64 { has_bit(mask, k) == (k >= from and has_bit(lanes, k)) }
    invariant are_crowded(crowded, _buckets, first + from)
    decreases mask

    bucket = first + masks.first_set_bit(mask)
    prove every other in first + from..bucket { size_of(_buckets, other) <= rounds }

    mask = masks.clear_first_set_bit(mask)
    crowded.push((starts[bucket], if bucket == first + 15 { end } else { starts[bucket + 1] }))
    spec from = bucket - first + 1
  }
}

inline fn add_earlier(
  row: [u32; 16],
  by: Size,
  _buckets: ProofOnly<List<u16>>,
  _first: Size,
) -> [u32; 16] {
  proved require _buckets.size < 1 << 31 and are_windows(row, _buckets, _first, by)
  claim are_windows(result, _buckets, _first, 2 * by)

  var sums = [u32(0); 16]
  for k in 0..16 {
    sums[k] = row[k] + if k >= by { row[k - by] } else { 0 }
  }

  sums
}

simd fn deal(keys: [u64], buckets: [u16], edit next: [u32], edit dealt: [u64]) {
  require buckets.size == keys.size
  proved require keys.size < 1 << 31
    and are_buckets(keys, buckets, next.size)
    and is_partly_dealt(keys, buckets, next, dealt, 0)
  claim is_dealt(keys, buckets, next.size, dealt)

  var at: Size = 0
  while at + 12 <= keys.size {
    // A long list doesn't fit in the nearest cache, and a store that misses it holds up the rest.
    for k in 0..4 { dealt.prefetch(next[buckets[at + 8 + k]]) }
    deal_one(keys, buckets, at, edit next, edit dealt)
    deal_one(keys, buckets, at + 1, edit next, edit dealt)
    deal_one(keys, buckets, at + 2, edit next, edit dealt)
    deal_one(keys, buckets, at + 3, edit next, edit dealt)
    at += 4
  }

  for i in at..keys.size { deal_one(keys, buckets, i, edit next, edit dealt) }

  proof buckets_are_in_turn(buckets, next.size)
}

inline fn deal_one(keys: [u64], buckets: [u16], at: Size, edit next: [u32], edit dealt: [u64]) {
  proved require at < keys.size < 1 << 31
    and are_buckets(keys, buckets, next.size)
    and is_partly_dealt(keys, buckets, next, dealt, at)
  claim is_partly_dealt(keys, buckets, next, dealt, at + 1)

  (key, bucket) = (keys[at], buckets[at])
  place = next[bucket]
  dealt[place] = key
  next[bucket] = place + 1
  proof one_more_is_dealt(keys, buckets, old next, old dealt, at, next, dealt)
}

// An odd-even transposition sort. The keys stream through all of its rounds in one pass, as eight
// pairs at a time, and each round holds one key back to pair with the next that it's given.
simd fn settle(keys: [u64], edit list: [i32]) {
  require keys.size == list.size.round_up(16) + 16
  proved require every key in keys { key <= past_last_key }
  claim every at, object in list { object == object_of(streamed(keys, rounds, at + 16)) }

  var held = [[0.0; 8]; rounds], at: Size = 0
  while at + 16 <= keys.size {
    objects = settle_row(keys, at, edit held)
    if at > list.size {
      rest = copy objects
      list[at - 16..].copy_from(rest[..list.size - (at - 16)])
    } else if at >= 16 {
      for k in 0..16 { list[at - 16 + k] = objects[k] }
    }

    at += 16
  }
}

// Passes the 16 keys from `at` on through all the rounds, and returns the objects that come out.
inline fn settle_row(keys: [u64], at: Size, edit held: [[F64; 8]; rounds]) -> [i32; 16] {
  proved require at % 16 == 0
    and at + 16 <= keys.size
    and every key in keys { key <= past_last_key }
  proved require every round in 0..rounds {
    identical(held[round][7], F64.from_bits(streamed(keys, round, at - 1)))
  }

  claim every round in 0..rounds {
    identical(held[round][7], F64.from_bits(streamed(keys, round, at + 15)))
  }

  claim every k in 0..16 { result[k] == object_of(streamed(keys, rounds, at + k)) }

  var lows = [0.0; 8], highs = [0.0; 8]
  for k in 0..8 { lows[k] = F64.from_bits(keys[at + 2 * k]) }
  for k in 0..8 { highs[k] = F64.from_bits(keys[at + 2 * k + 1]) }
  for round in 0..rounds {
    invariant are_streamed(lows, keys, round, at) and are_streamed(highs, keys, round, at + 1)

    var before = [0.0; 8]
    for k in 0..8 {
      before[k] = if k == 0 { held[round][7] } else { highs[k - 1] }
    }

    held[round] = highs
    (lows, highs) = in_order(before, lows)
  }

  prove every k in 0..16 {
    (if k % 2 == 0 { lows[k / 2] } else { highs[k / 2] }).bits() == streamed(keys, rounds, at + k)
  } by {
    stays_in_range(keys, rounds, at + k)
  }

  var pairs = [u64(0); 16], objects = [i32(0); 16]
  for k in 0..16 {
    pairs[k] = (if k % 2 == 0 { lows[k / 2] } else { highs[k / 2] }).bits()
  }

  for k in 0..16 { objects[k] = object_of(pairs[k]) }
  objects
}

// Returns the lower of each pair, and the higher.
inline fn in_order(a: [F64; 8], b: [F64; 8]) -> ([F64; 8], [F64; 8]) {
  claim every k in 0..8 {
    identical(result.0[k], if a[k] < b[k] { a[k] } else { b[k] })
  }

  claim every k in 0..8 {
    identical(result.1[k], if a[k] > b[k] { a[k] } else { b[k] })
  }

  var lows = [0.0; 8], highs = [0.0; 8]
  for k in 0..8 {
    highs[k] = if a[k] > b[k] { a[k] } else { b[k] }
  }

  for k in 0..8 {
    lows[k] = if a[k] < b[k] { a[k] } else { b[k] }
  }

  (lows, highs)
}
