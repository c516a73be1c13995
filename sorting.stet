// Puts objects in the order of their distances.
//
// They're dealt into buckets by distance, about two to a bucket. A few rounds of swapping
// neighbors, which vectors do 16 at a time, then sort all of the buckets at once.

import masks
import sorted/numbers

// This many rounds sort any bucket of this size. A larger one is sorted by itself first.
const rounds = 12

// Each round passes its keys on one place late, so with these in front they come out 16 late.
const padding = 16 - rounds

// Keys have the same order as the positive floats with their bits, which vectors compare faster.
const past_last_key = F64.infinity().bits()

// A key orders objects by distance, and then by number. The distance can't be negative or a NaN.
pub inline fn key_of(far_bits: u32, object: u32) -> u64 { (u64(far_bits) << 32) | u64(object) }

inline fn distance_of(key: u64) -> F32 { F32.from_bits(u32(key >> 32)) }

inline fn object_of(key: u64) -> i32 { i32.wrap(key) }

// Writes the keys' objects in the order of the keys, of which no two may be equal.
pub fn write_in_order(keys: [u64], edit list: [i32]) {
  require list.size == keys.size

  if keys.size <= few { return write_few(keys, edit list) }
  var next = List.filled(min(keys.size / 2 + 1, 1 << 16).round_up(16), u32(0))
  buckets = choose_buckets(keys, next.size)
  count_keys(buckets, edit next)
  crowded = counts_to_starts(edit next)

  var dealt = List.filled(keys.size.round_up(16) + 16, u64(0))
  dealt[padding + keys.size..].fill(past_last_key)
  deal(keys, buckets, edit next, edit dealt)
  for (start, end) in crowded { numbers.sort_u64s(edit dealt[start..end]) }
  settle(dealt, edit list)
}

// For a list this short, it's quicker to count the keys that come before each.
const few = 32

simd fn write_few(keys: [u64], edit list: [i32]) {
  for key in keys { list[keys.count(other => other < key)] = object_of(key) }
}

// Cuts the range of the distances into `count` equal parts, and returns the part for each key.
simd fn choose_buckets(keys: [u64], count: Size) -> List<u16> {
  require 0 < count <= 1 << 16

  var lowest = u32.max_value(), highest: u32 = 0
  for key in keys {
    (lowest, highest) = (min(lowest, u32(key >> 32)), max(highest, u32(key >> 32)))
  }

  nearest = F32.from_bits(lowest)
  last = F32(count - 1)
  scale = last / (F32.from_bits(highest) - nearest)
  keys.map(key => {
    // A range that's zero or infinite gives NaNs. They go last, as does all that's farther.
    place = (distance_of(key) - nearest) * scale
    u16((if place < last { place } else { last }).to_int_clamped(0, 65_535))
  })
}

simd fn count_keys(buckets: [u16], edit counts: [u32]) {
  var at: Size = 0
  while at + 4 <= buckets.size {
    counts[buckets[at]] += 1
    counts[buckets[at + 1]] += 1
    counts[buckets[at + 2]] += 1
    counts[buckets[at + 3]] += 1
    at += 4
  }

  for bucket in buckets[at..] { counts[bucket] += 1 }
}

// Replaces each bucket's count with where it starts, and returns the buckets that are too large.
simd fn counts_to_starts(edit counts: [u32]) -> List<(Size, Size)> {
  var crowded = List<(Size, Size)>(), total = [u32(padding); 16], at: Size = 0
  while at + 16 <= counts.size {
    var own = [u32(0); 16]
    for k in 0..16 { own[k] = counts[at + k] }
    sums = add_earlier(add_earlier(add_earlier(add_earlier(own, 1), 2), 4), 8)
    for k in 0..16 { counts[at + k] = total[k] + sums[k] - own[k] }
    for k in 0..16 { total[k] += sums[15] }

    var mask = u64(masks.bitmask_x16(k => own[k] > rounds))
    while mask != 0 {
      bucket = at + masks.first_set_bit(mask)
      mask = masks.clear_first_set_bit(mask)
      crowded.push((counts[bucket], if bucket == at + 15 { total[0] } else { counts[bucket + 1] }))
    }

    at += 16
  }

  crowded
}

inline fn add_earlier(row: [u32; 16], by: Size) -> [u32; 16] {
  var sums = [u32(0); 16]
  for k in 0..16 {
    sums[k] = row[k] + if k >= by { row[k - by] } else { 0 }
  }

  sums
}

simd fn deal(keys: [u64], buckets: [u16], edit next: [u32], edit dealt: [u64]) {
  require buckets.size == keys.size

  var at: Size = 0
  while at + 12 <= keys.size {
    // A long list doesn't fit in the nearest cache, and a store that misses it holds up the rest.
    for k in 0..4 { dealt.prefetch(next[buckets[at + 8 + k]]) }
    deal_one(keys[at], buckets[at], edit next, edit dealt)
    deal_one(keys[at + 1], buckets[at + 1], edit next, edit dealt)
    deal_one(keys[at + 2], buckets[at + 2], edit next, edit dealt)
    deal_one(keys[at + 3], buckets[at + 3], edit next, edit dealt)
    at += 4
  }

  for i in at..keys.size { deal_one(keys[i], buckets[i], edit next, edit dealt) }
}

inline fn deal_one(key: u64, bucket: u16, edit next: [u32], edit dealt: [u64]) {
  place = next[bucket]
  dealt[place] = key
  next[bucket] = place + 1
}

// An odd-even transposition sort. The keys stream through all of its rounds in one pass, as eight
// pairs at a time, and each round holds one key back to pair with the next that it's given.
simd fn settle(keys: [u64], edit list: [i32]) {
  require keys.size == list.size.round_up(16) + 16

  var held = [[0.0; 8]; rounds], at: Size = 0
  while at + 16 <= keys.size {
    var lows = [0.0; 8], highs = [0.0; 8]
    for k in 0..8 { lows[k] = F64.from_bits(keys[at + 2 * k]) }
    for k in 0..8 { highs[k] = F64.from_bits(keys[at + 2 * k + 1]) }
    for round in 0..rounds {
      var before = [0.0; 8]
      for k in 0..8 {
        before[k] = if k == 0 { held[round][7] } else { highs[k - 1] }
      }

      held[round] = highs
      for k in 0..8 {
        highs[k] = if before[k] > lows[k] { before[k] } else { lows[k] }
      }

      for k in 0..8 {
        lows[k] = if before[k] < lows[k] { before[k] } else { lows[k] }
      }
    }

    var pairs = [u64(0); 16], objects = [i32(0); 16]
    for k in 0..16 {
      pairs[k] = (if k % 2 == 0 { lows[k / 2] } else { highs[k / 2] }).bits()
    }

    for k in 0..16 { objects[k] = object_of(pairs[k]) }
    if at > list.size {
      rest = copy objects
      list[at - 16..].copy_from(rest[..list.size - (at - 16)])
    } else if at >= 16 {
      for k in 0..16 { list[at - 16 + k] = objects[k] }
    }

    at += 16
  }
}
