// Resizes lists, with little room to spare.

must not panic

// A list that doubled its room whenever an object was added would waste half of the scene's memory.
pub fn resize<T: Copy + Owned>(edit items: List<T>, size: Size, filler: T) {
  claim items.size == size
  claim every i, item in items {
    identical(item, if i < old items.size { (old items)[i] } else { filler })
  }

  items.truncate(size)
  if size > items.size { items.reserve_exact(with_room(size) - items.size) }
  items.grow_to(size, filler)
}

// Rounds up by a 64th at most, to a number that stays the same while `size` grows a little.
fn with_room(size: Size) -> Int { size.round_up(1 << max(u64(size).bit_width() - 7, 0)) }
