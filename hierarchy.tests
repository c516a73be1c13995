// Whether following parents up from `object` ever reaches `ancestor`, in one step or more.
fn is_below(parents: [i32], object: Int, ancestor: Int) -> Bool {
  var at = object
  for _ in 0..parents.size {
    at = parents[at]
    if at == ancestor { return true }
    if at == -1 { return false }
  }

  false
}

fn check_against_plain_search(parents: [i32]) {
  count = parents.size
  hierarchy = Hierarchy.of(parents) catch problem {
    expect problem is :cycle(object) and is_below(parents, object, object)
    return
  }

  expect hierarchy.nodes.size == count
  for object in 0..count {
    expect not is_below(parents, object, object)
    slot = hierarchy.slots[object]
    node = hierarchy.nodes[slot]
    expect node.object == object
    expect node.parent_slot
      == if parents[object] == -1 { -1 } else { hierarchy.slots[parents[object]] }
    for other in 0..count {
      expect (slot < hierarchy.slots[other] < node.end) == is_below(parents, other, object)
    }
  }
}

test "a cup that's numbered before its cart comes after it" {
  hierarchy = Hierarchy.of([2, -1, 3, -1, 3])
  expect hierarchy.nodes.map(node => node.object) == [1, 3, 2, 0, 4]
  expect hierarchy.nodes.map(node => node.end) == [1, 5, 4, 4, 5]
}

test "siblings keep their earlier order, and new ones come after them" {
  // Object 3 has been attached to 0, and objects 4 and 5 are new.
  (objects, slots) = ([i32(3), -1, 2, 0, 1], [i32(3), 4, 2, 0])
  grown = Hierarchy.like([-1, 0, -1, 0, -1, 0], objects, slots)
  expect grown.nodes.map(node => node.object) == [2, 0, 3, 1, 5, 4]
  expect Hierarchy.like([-1, 0, -1], objects, slots).nodes.map(node => node.object) == [2, 0, 1]
}

test "every way to attach up to five objects is ordered, or has the cycle that's reported" {
  for count in 0..=5 {
    choices = count + 1
    for code in 0..choices.pow(count) {
      check_against_plain_search(
        List.filled_by(count, i => i32(code / choices.pow(i) % choices - 1))
      )
    }
  }
}

test "so is a larger scene" (picks: List<u8>) {
  check_against_plain_search(picks.map(pick => i32(pick % (picks.size + 1) - 1)))
}

test "a parent that isn't an object is refused" {
  expect Hierarchy.of([-1, each(2, -2, i32.max_value(), i32.min_value())]) fails :unknown_parent(1)
}

test "an object that only hangs from a cycle isn't the one that's blamed" {
  expect Hierarchy.of([1, 2, 2, -1]) fails :cycle(2)
}

test "a chain of 100,000 objects needs no deep stack" {
  count = 100_000
  hierarchy = Hierarchy.of(List.filled_by(count, i => if i + 1 < count { i32(i + 1) } else { -1 }))
  expect hierarchy.nodes[0].object == count - 1 and hierarchy.slots[0] == count - 1
}
