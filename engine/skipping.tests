import random

test "distances are sorted, whether they're tied, crowded or far apart" (seed: u32) {
  var rng = random.new(seed)
  (power, floor) = ([0, 1, 5, 200][rng.below(4)], [0.0, 0.0, 1000.0][rng.below(3)])
  distances = List.filled_by(rng.below(300), _ => floor + (F64(rng.below(200)) / 99.0).powi(power))

  var rising = List.filled(distances.size, 0.0)
  sort_into(edit rising, distances)
  expect rising == distances.sorted()
}

test "a hundred thousand distances in one bucket are sorted in time, whatever their order" {
  var distances = List.filled_by(100_000, i => 1000.0 + F64(i) / 1e5)
  var rng = random.new(1)
  match each(0..3) {
    0 => rng.shuffle(edit distances)
    1 => distances.reverse()
    else => {}
  }

  var rising = List.filled(distances.size, 0.0)
  sort_into(edit rising, distances)
  expect rising == distances.sorted()
}
