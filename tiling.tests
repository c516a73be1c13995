import random
import ./bounds { Reach }
import ./samples { around_zero, cube, shift }

test "tiles come out compact, on a line, on any plane or in space, in spite of far-off boxes" {
  (x, y, z) = each((1.0, 0.0, 0.0), (1.0, 0.0, 1.0), (1.0, 1.0, 0.0), (1.0, 1.0, 1.0))
  (count, tile_size) = (4096, 16)
  var rng = random.new(1), boxes = Boxes.empty()
  boxes.grow_to(count)
  for slot in 0..count {
    var place = shift(around_zero(edit rng, x), around_zero(edit rng, y), around_zero(edit rng, z))
    if slot < 2 {
      place.items[13] = if slot == 0 { -1e9 } else { F32.nan() }
    }

    boxes.set(slot, Reach.of(cube(0.0), place))
  }

  var slots = List.filled_by(count, slot => i32(slot))
  arrange(edit slots, boxes, tile_size)
  expect slots.sorted() == List.filled_by(count, slot => i32(slot))

  ideal = 2.0 / F64(count / tile_size).pow(1.0 / (x + y + z))
  too_wide = slots.chunks(tile_size).list().count(tile => [3, 4, 5].any(side => {
    places = tile.map(slot => F64(boxes.side(slot, side))).sorted()
    not places[tile_size - 1] - places[0] < 3.0 * ideal
  }))

  expect too_wide < count / tile_size / 20
}
