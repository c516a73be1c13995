fn layout_of(parents: [i32]) -> Layout { Layout.of(Hierarchy.of(parents)) }

fn Layout.mend(edit self, parents: [i32]) -> Move? {
  @move_to_end(parents, try @reattached(parents))
}

test "a cup that's put on another cart moves to the end with its spoon, and nothing else moves" {
  var layout = layout_of([-1, 0, 1, -1])
  expect layout.mend([-1, 3, 1, -1])?.sources == [1, 2]
  expect layout.objects[..layout.slot_count()] == [0, hole, hole, 3, 1, 2]

  var runs = List<Run>()
  layout.add_runs(3, edit runs)
  expect runs == [Run { start: 3, end: 4 }, Run { start: 4, end: 6 }]
}

test "a changed parent is found wherever it is" {
  var parents = List.filled(200, i32(-1))
  layout = layout_of(parents)
  object = each(0..200)
  parents[object] = 7
  expect layout.reattached(parents) == [i32(object)]
  expect layout.reattached(parents[..object]) == []
}

test "a fifth of the objects can come and go without laying the rest out again" {
  var layout = layout_of(List.filled(1000, i32(-1)))
  expect layout.mend(List.filled(1200, i32(-1)))?.added == Run { start: 1000, end: 1200 }
  expect layout.mend(List.filled(1000, i32(-1)))?.sources == []
  expect layout.mend(List.filled(2000, i32(-1))) is none
}

test "one cup can be passed along a chain, but too many on its end have it laid out again" {
  var parents = List.filled_by(400, i => if 0 < i < 100 { i32(i - 1) } else { -1 })
  var layout = layout_of(parents)
  for link in 0..100 {
    parents[200] = i32(link)
    expect layout.mend(parents) is not none
  }

  parents[201] = 99
  expect layout.mend(parents) is not none
  parents[202] = 99
  expect layout.mend(parents) is none
}

test "holes don't pile up" {
  var layout = layout_of([-1, -1]), moves = 0
  while layout.mend([-1, i32(moves % 2) * -1]) is not none {
    moves += 1
    expect moves < 100
  }
}
