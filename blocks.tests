import random
import ./bounds { Bounds }
import ./matrix { identity }
import ./samples { any_box, any_transform, extreme_box, extreme_transform }

fn bits_of(box: Bounds) -> List<u32> { (box.min.list() + box.max.list()).map(x => x.bits()) }

test "a block's world boxes have the very bits that each gets alone" (seed: u64, lanes: u16) {
  var rng = random.new(seed), worlds = [identity; 16], alone = List<Reach>()
  var lows = [[F32(0); 16]; 3], highs = [[F32(0); 16]; 3]
  for k in 0..16 {
    var box = if rng.chance(0.5) { any_box(edit rng) } else { extreme_box(edit rng) }
    worlds[k] = if rng.chance(0.5) {
      any_transform(edit rng, 9.0)
    } else {
      extreme_transform(edit rng)
    }

    bad = [F32.nan(), F32.infinity(), -F32.infinity()][rng.below(3)]
    match rng.below(8) {
      0 => box.min[rng.below(3)] = bad
      1 => box.max[rng.below(3)] = bad
      2 => worlds[k].items[rng.below(16)] = bad
      else => {}
    }

    for axis in 0..3 {
      (lows[axis][k], highs[axis][k]) = (box.min[axis], box.max[axis])
    }

    alone.push(if (lanes >> k) % 2 == 1 { Reach.of(box, worlds[k]) } else { bounds.nowhere })
  }

  var boxes = Boxes.empty()
  boxes.grow_to(16)
  boxes.set_lanes(0, lanes, Block.of(lows, highs, worlds))
  for k, box in alone {
    expect bits_of(boxes.get(k).bounds()) == bits_of(box.bounds())
  }
}
