import random

test "distances are sorted, whether they're tied, crowded or far apart" (seed: u32) {
  var rng = random.new(seed)
  (power, floor) = ([0, 1, 5, 200][rng.below(4)], [0.0, 0.0, 1000.0][rng.below(3)])
  distances = List.filled_by(rng.below(300), _ => floor + (F64(rng.below(200)) / 99.0).powi(power))

  var rising = List.filled(distances.size, 0.0)
  sort_into(edit rising, distances)
  expect rising == distances.sorted()
}

test "a hundred thousand distances in one bucket are sorted in time, whatever their order" {
  var distances = List.filled_by(100_000, i => 1000.0 + F64(i) / 1e5)
  var rng = random.new(1)
  match each(0..3) {
    0 => rng.shuffle(edit distances)
    1 => distances.reverse()
    else => {}
  }

  var rising = List.filled(distances.size, 0.0)
  sort_into(edit rising, distances)
  expect rising == distances.sorted()
}

// The insertion sort that comes next takes a step for each pair that's out of order.
test "a rough sort leaves few pairs out of order, whatever the size and the pattern" {
  period = each(2, 3, 4, 6, 13, 1000)
  var rng = random.new(period)
  pattern = List.filled_by(period, _ => rng.float())
  for size in crowd + 1..=700 {
    var rising = List.filled_by(size, i => pattern[i % period])
    sort_roughly(edit rising, 0, size)
    expect pairs_out_of_order(rising) <= 20 * size
  }
}

fn pairs_out_of_order(distances: [F64]) -> Int {
  var earlier = List<F64>(), pairs = 0
  for distance in distances {
    place = earlier.partition_point(other => other <= distance)
    pairs += earlier.size - place
    earlier.insert(place, distance)
  }

  pairs
}
