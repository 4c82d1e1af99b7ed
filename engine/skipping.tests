import random

test "distances are sorted, whether they're tied, crowded or far apart" (seed: u32) {
  var rng = random.new(seed)
  (power, floor) = ([0, 1, 5, 200][rng.below(4)], [0.0, 0.0, 1000.0][rng.below(3)])
  distances = List.filled_by(rng.below(300), _ => floor + (F64(rng.below(200)) / 99.0).powi(power))

  var rising = List.filled(distances.size, 0.0)
  sort_into(edit rising, distances)
  expect rising == distances.sorted()
}
