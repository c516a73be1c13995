import random { Rng }
import ./samples { any_magnitude }

type Spread = even | clumped | few_values | all_equal | any_size | some_infinite | subnormal

fn any_distance(edit rng: Rng, spread: Spread) -> F32 {
  match spread {
    :even => F32(1000.0 * rng.float())
    :clumped => F32(F64(rng.below(40)) + 0.001 * rng.float())
    :few_values => F32(rng.below(30))
    :all_equal => 0.0
    :any_size => any_magnitude(edit rng).abs()
    :some_infinite => if rng.chance(0.1) { F32.infinity() } else { F32(rng.float()) }
    :subnormal => F32.from_bits(u32(rng.below(50)))
  }
}

fn check_against_plain_sort(pairs: [(F32, i32)]) {
  var list = List.filled(pairs.size, i32(-1))
  write_in_order(pairs.map(((far, object)) => key_of(far.bits(), u32(object))), edit list)
  expect list == pairs.sorted_by(pair => pair).map(pair => pair.1)
}

test "any distances come out as a plain sort has them" (seed: u64, spread: Spread, size: u8) {
  var rng = random.new(seed)
  for count in [Int(size) % 40, 3 * Int(size)] {
    var objects = List.filled_by(count, i => i32(if i == 1 { i32.max_value() } else { i }))
    rng.shuffle(edit objects)
    check_against_plain_sort(objects.map(object => (any_distance(edit rng, spread), object)))
  }
}

test "a bucket that's in reverse is sorted, whatever its size and wherever it starts" {
  (before, size) = (each(few..few + 34), each(rounds - 1..=rounds + 2))
  var pairs = List.filled_by(before, i => (F32(i), i32(i)))
  for i in 0..size { pairs.push((500.0, i32(1000 - i))) }
  if each(true, false) { pairs.push((1000.0, 2000)) }
  check_against_plain_sort(pairs)
}
