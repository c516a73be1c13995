// Why dealing the keys into buckets loses none, and leaves them nearly sorted.

part of sorting

// A key's rank in a sorted list is told by counting.
proof fn counts_tell_the_order(keys: [u64], at: Int, limit: Int) {
  require 0 <= at < keys.size
  claim (numbers.sorted_copy(keys)[at] < limit) == (at < keys.count(key => key < limit))

  sorted = numbers.sorted_copy(keys)
  prove is_permutation(sorted, keys)
  prove sorted.count(key => key < limit) == keys.count(key => key < limit)
  prove sorted.count(key => key < limit)
    == sorted[..at].count(key => key < limit) + sorted[at..].count(key => key < limit)
  if sorted[at] < limit {
    prove every key in sorted[..at] { key < limit }
    prove sorted[..at].count(key => key < limit) == at
  } else {
    prove every key in sorted[at..] { key >= limit }
  }
}

pub proof fn sorting_keeps_the_keys(keys: [u64]) {
  spec sorted = numbers.sorted_copy(keys)

  require keys.all_distinct(key => key)

  claim sorted.size == keys.size
  claim (every key in keys { sorted.has(key) }) and every key in sorted { keys.has(key) }
  claim every i, key in sorted {
    every j in 0..i { sorted[j] < key }
  }

  permutation_distinct(sorted, keys, key => key)
}

proof fn ranks_are_positions(keys: [u64]) {
  require keys.all_distinct(key => key)
  claim every at, key in numbers.sorted_copy(keys) { keys.count(other => other < key) == at }

  sorting_keeps_the_keys(keys)
  prove every at, key in numbers.sorted_copy(keys) { keys.count(other => other < key) == at } by {
    counts_tell_the_order(keys, at, key)
    if at > 0 { counts_tell_the_order(keys, at - 1, key) }
  }
}

// Each key has one of `count` buckets, and a greater key never has an earlier one.
spec fn are_buckets(keys: [u64], buckets: [u16], count: Int) -> Bool {
  buckets.size == keys.size and every i, bucket in buckets {
    bucket < count and every j, other in buckets {
      if bucket < other { keys[i] < keys[j] }
    }
  }
}

proof fn bucket_is_monotone(near: u64, far: u64, lowest: u32, scale: F32, last: F32) {
  require lowest <= near >> 32, near <= far, is_key(far), not scale < 0.0, last >= 0.0
  claim bucket_of(near, F32.from_bits(lowest), scale, last)
    <= bucket_of(far, F32.from_bits(lowest), scale, last)

  (nearest, x, y) = (F32.from_bits(lowest), distance_of(near), distance_of(far))
  place_is_monotone(x, y, nearest, scale)
  clamp_is_monotone((x - nearest) * scale, (y - nearest) * scale, last)
}

proof fn bucket_is_in_range(key: u64, nearest: F32, scale: F32, last: Int) {
  require 0 <= last < 1 << 16
  claim bucket_of(key, nearest, scale, F32(last)) <= last

  place = (distance_of(key) - nearest) * scale
  clamp_is_in_range(if place < F32(last) { place } else { F32(last) }, last)
}

proof fn clamp_is_in_range(place: F32, last: Int) {
  require 0 <= last < 1 << 16, place <= F32(last)
  claim place.to_int_clamped(0, 65_535) <= last
}

proof fn place_is_monotone(x: F32, y: F32, nearest: F32, scale: F32) {
  require 0.0 <= nearest <= x <= y, not scale < 0.0
  claim (x - nearest) * scale <= (y - nearest) * scale or not (y - nearest) * scale < F32.infinity()

  if y - nearest < F32.infinity() { prove 0.0 <= x - nearest <= y - nearest }
}

proof fn clamp_is_monotone(x: F32, y: F32, last: F32) {
  require x <= y or not y < F32.infinity(), last >= 0.0
  claim (if x < last { x } else { last }).to_int_clamped(0, 65_535)
    <= (if y < last { y } else { last }).to_int_clamped(0, 65_535)
}

// Where the bucket's keys begin, once they're dealt.
spec fn start_of(buckets: [u16], bucket: Int) -> Int {
  opaque

  claim padding <= result <= padding + buckets.size

  padding + buckets.count(other => other < bucket)
}

spec fn size_of(buckets: [u16], bucket: Int) -> Int { buckets.count(other => other == bucket) }

proof fn next_bucket_follows(buckets: [u16], bucket: Int) {
  claim start_of(buckets, bucket + 1) == start_of(buckets, bucket) + size_of(buckets, bucket)

  if buckets.size > 0 { next_bucket_follows(buckets[..buckets.size - 1], bucket) }
}

proof fn buckets_are_in_turn(buckets: [u16], count: Int) {
  require every bucket in buckets { bucket < count }
  claim start_of(buckets, 0) == padding and start_of(buckets, count) == padding + buckets.size
  claim every bucket in 0..count {
    start_of(buckets, bucket + 1) == start_of(buckets, bucket) + size_of(buckets, bucket)
  }

  claim every later in 0..count + 1 {
    every bucket in 0..later { start_of(buckets, bucket + 1) <= start_of(buckets, later) }
  }
}

proof fn some_bucket_has(buckets: [u16], count: Int, at: Int) {
  require count >= 0, start_of(buckets, 0) <= at < start_of(buckets, count)
  claim any bucket in 0..count { is_in(buckets, bucket, at) }
  decreases count

  if at < start_of(buckets, count - 1) and count > 0 { some_bucket_has(buckets, count - 1, at) }
}

spec fn is_in(buckets: [u16], bucket: Int, at: Int) -> Bool {
  start_of(buckets, bucket) <= at < start_of(buckets, bucket + 1)
}

spec fn are_counted(counts: [u32], buckets: [u16], end: Int) -> Bool {
  0 <= end <= buckets.size
    and every bucket, count in counts { count == size_of(buckets[..end], bucket) }
}

// The spans are those of the buckets before `end` that are too large.
spec fn are_crowded(spans: [(Size, Size)], buckets: [u16], end: Int) -> Bool {
  (every span in spans {
    any bucket in 0..end { is_span(span, buckets, bucket) }
  })
    and every bucket in 0..end {
      if size_of(buckets, bucket) > rounds {
        any span in spans { is_span(span, buckets, bucket) }
      }
    }
}

spec fn is_span(span: (Size, Size), buckets: [u16], bucket: Int) -> Bool {
  span.0 == start_of(buckets, bucket) and span.1 == start_of(buckets, bucket + 1)
}

// Each lane has the total size of its bucket and those just before it, of which there are at most
// `size` in all, and none before `first`.
spec fn are_windows(row: [u32; 16], buckets: [u16], first: Int, size: Int) -> Bool {
  size > 0 and every k in 0..16 {
    row[k] == start_of(buckets, first + k + 1) - start_of(buckets, first + max(k + 1 - size, 0))
  }
}

spec fn belongs(keys: [u64], buckets: [u16], key: u64, bucket: Int) -> Bool {
  opaque

  any i, other in keys { other == key and buckets.get(i) == bucket }
}

spec fn is_padded(dealt: [u64], size: Int) -> Bool {
  0 <= size
    and padding + size <= dealt.size
    and (every at in 0..padding { dealt[at] == 0 })
    and every at in padding + size..dealt.size { dealt[at] == past_last_key }
}

// Apart from zeros and the padding, they have the same keys.
spec fn has_keys(dealt: [u64], keys: [u64], size: Int) -> Bool {
  every limit in 1..past_last_key + 1 {
    dealt.count(key => key < limit) == padding + size - keys.size + keys.count(key => key < limit)
  }
}

// The keys before `done` are in their buckets, and the rest of each bucket has zeros.
spec fn is_partly_dealt(keys: [u64], buckets: [u16], next: [u32], dealt: [u64], done: Int) -> Bool {
  0 <= done <= keys.size
    and buckets.size == keys.size
    and is_padded(dealt, keys.size)
    and has_keys(dealt, keys[..done], keys.size)
    and every bucket, place in next {
      place == start_of(buckets, bucket) + size_of(buckets[..done], bucket)
        and every at in start_of(buckets, bucket)..start_of(buckets, bucket + 1) {
          if at < place { belongs(keys, buckets, dealt[at], bucket) } else { dealt[at] == 0 }
        }
    }
}

spec fn is_dealt(keys: [u64], buckets: [u16], count: Int, dealt: [u64]) -> Bool {
  buckets.size == keys.size
    and is_padded(dealt, keys.size)
    and has_keys(dealt, keys, keys.size)
    and every bucket in 0..count {
      every at in start_of(buckets, bucket)..start_of(buckets, bucket + 1) {
        belongs(keys, buckets, dealt[at], bucket)
      }
    }
}

proof fn none_is_dealt(dealt: [u64], size: Int) {
  require is_padded(dealt, size), every at in 0..padding + size { dealt[at] == 0 }
  claim has_keys(dealt, [], size)
}

proof fn bucket_has_room(keys: [u64], buckets: [u16], next: [u32], dealt: [u64], done: Int) {
  require are_buckets(keys, buckets, next.size),
    is_partly_dealt(keys, buckets, next, dealt, done),
    done < keys.size
  claim is_in(buckets, buckets[done], next[buckets[done]]) and dealt[next[buckets[done]]] == 0

  next_bucket_follows(buckets, buckets[done])
}

proof fn one_more_is_dealt(
  keys: [u64],
  buckets: [u16],
  next: [u32],
  dealt: [u64],
  done: Int,
  new_next: [u32],
  new_dealt: [u64],
) {
  require are_buckets(keys, buckets, next.size),
    is_partly_dealt(keys, buckets, next, dealt, done),
    done < keys.size
  require next[buckets[done]] < dealt.size,
    new_dealt == dealt.with_item_at(next[buckets[done]], keys[done])
  require new_next.size == next.size,
    every bucket, place in new_next { place == next[bucket] + Int(bucket == buckets[done]) }
  claim is_partly_dealt(keys, buckets, new_next, new_dealt, done + 1)

  bucket_has_room(keys, buckets, next, dealt, done)
}

spec fn is_sorted_in(dealt: [u64], span: (Size, Size)) -> Bool {
  span.1 <= dealt.size and every j in span.0..span.1 {
    every i in span.0..j { dealt[i] <= dealt[j] }
  }
}

proof fn sorting_a_bucket_keeps_it(
  keys: [u64],
  buckets: [u16],
  count: Int,
  before: [u64],
  dealt: [u64],
  span: (Size, Size),
  own: Int,
) {
  require are_buckets(keys, buckets, count),
    is_dealt(keys, buckets, count, before),
    0 <= own < count,
    is_span(span, buckets, own)
  require dealt.size == before.size,
    span.0 <= span.1,
    is_permutation(dealt[span.0..span.1], before[span.0..span.1])
  require every at, key in dealt { span.0 <= at < span.1 or key == before[at] }
  claim is_dealt(keys, buckets, count, dealt)

  prove dealt == before[..span.0] + dealt[span.0..span.1] + before[span.1..]
}

proof fn dealt_keys_are_nearly_sorted(
  keys: [u64],
  buckets: [u16],
  count: Int,
  dealt: [u64],
  crowded: [(Size, Size)],
) {
  require count >= 0,
    are_buckets(keys, buckets, count),
    is_dealt(keys, buckets, count, dealt),
    every key in keys { is_key(key) }
  require are_crowded(crowded, buckets, count), every span in crowded { is_sorted_in(dealt, span) }
  claim is_nearly_sorted(dealt) and every key in dealt { key <= past_last_key }

  buckets_are_in_turn(buckets, count)
  prove every at in padding..padding + keys.size { dealt[at] <= past_last_key } by {
    some_bucket_has(buckets, count, at)
  }

  prove every j in padding..padding + keys.size {
    every i in padding..j - rounds + 1 { dealt[i] <= dealt[j] }
  } by {
    some_bucket_has(buckets, count, i)
    some_bucket_has(buckets, count, j)
    prove every a in 0..count {
      every b in 0..count {
        if is_in(buckets, a, i) and is_in(buckets, b, j) { dealt[i] <= dealt[j] }
      }
    } by {
      prove belongs(keys, buckets, dealt[i], a) and belongs(keys, buckets, dealt[j], b) and a <= b
    }
  }
}

proof fn settles_in_order(keys: [u64], dealt: [u64], at: Int) {
  require is_nearly_sorted(dealt),
    has_keys(dealt, keys, keys.size),
    0 <= at < keys.size,
    every key in keys { is_key(key) }
  claim streamed(dealt, rounds, at + 16) == numbers.sorted_copy(keys)[at]

  own = numbers.sorted_copy(keys)[at]
  prove own < past_last_key
  counts_tell_the_order(keys, at, own + 1)
  small_keys_come_first(dealt, own + 1, at + 16)
  if own > 0 {
    counts_tell_the_order(keys, at, own)
    small_keys_come_first(dealt, own, at + 16)
  }
}
