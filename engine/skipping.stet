// Chooses the faint shapes that a blend can leave out.

import sorted

// Working memory, with a place in each list for each shape. A shape's distance is the farthest that
// it moves any vertex at its weight.
pub type Skipper { distances: List<F64>, rising: List<F64> }

pub fn Skipper.new(shape_count: Size) -> Skipper {
  Skipper { distances: List.filled(shape_count, 0.0), rising: List.filled(shape_count, 0.0) }
}

// Zeroes the weights of the faintest shapes, as long as their distances add up to no more than
// `allowance`. Returns how many that was. `reaches` has each shape's distance at full weight, and
// `extent` is how far the neutral mesh's farthest vertex is from the origin.
pub fn Skipper.skip(
  edit self,
  edit weights: [F32],
  reaches: [F64],
  extent: F64,
  allowance: F64,
) -> Size {
  require weights.size == reaches.size

  claim every i, weight in weights { weight == 0.0 or identical(weight, (old weights)[i]) }

  // Which weights are zero is hard to predict, so this doesn't branch on it.
  var count: Size = 0, farthest = extent
  for shape, weight in weights {
    distance = F64(weight) * reaches[shape]
    @distances[count] = distance
    count += Int(weight != 0.0)
    farthest += distance
  }

  budget = allowance - rounding_margin(count, farthest)
  if budget <= 0.0 { return 0 }

  edit rising = @rising[..count]
  sort_into(edit rising, @distances[..count])
  skipped = count_within(rising, budget)
  last = rising[..skipped].last() else return 0
  zero_up_to(
    edit weights,
    reaches,
    last,
    ties: rising[..skipped].count(distance => distance == last),
  )
  skipped
}

// Zeroes the weights of the shapes whose distance is under `last`, and of the first few in use
// whose distance is just that.
simd fn zero_up_to(edit weights: [F32], reaches: [F64], last: F64, ties: Size) {
  require weights.size == reaches.size

  var ties_left = ties
  for shape, edit weight in weights {
    if ties_left == 0 { break }
    if F64(weight) * reaches[shape] == last and weight != 0.0 {
      weight = 0.0
      ties_left -= 1
    }
  }

  for shape, edit weight in weights {
    weight = if F64(weight) * reaches[shape] < last { 0.0 } else { weight }
  }
}

const bucket_count = 512

// Sorts distances by their leading bits, into 32 buckets for each halving below the largest. That
// leaves few out of order, so it takes a fraction of a comparison sort's time.
simd fn sort_into(edit rising: [F64], distances: [F64]) {
  var largest: u64 = 0, starts = [0; bucket_count + 1]
  for distance in distances { largest = max(largest, distance.bits()) }
  for distance in distances { starts[bucket_of(distance, largest)] += 1 }

  var end = 0
  for edit start in starts {
    end += start
    start = end
  }

  for distance in distances {
    edit start = starts[bucket_of(distance, largest)]
    start -= 1
    rising[start] = distance
  }

  for i in 1..rising.size {
    if rising[i - 1] <= rising[i] { continue }
    bucket = bucket_of(rising[i], largest)
    sorted.sort_unstable(edit rising[starts[bucket]..starts[bucket + 1]], (a, b) => a < b)
  }
}

// The bits of floats that aren't negative are in the same order as the floats.
inline fn bucket_of(distance: F64, largest: u64) -> Int {
  max(bucket_count - 1 - Int((largest - distance.bits()) >> 47), 0)
}

// Two blends round differently when one of them leaves shapes out, and that has to come out of the
// allowance too. In each blend, every addition is off by less than epsilon times the farthest that
// a vertex can get from the origin, and so are all of the products together. The smallest normal
// number covers products that underflow.
fn rounding_margin(shape_count: Size, farthest: F64) -> F64 {
  one_rounding = F64(F32.epsilon()) * (farthest + F64(F32.smallest_normal()))
  2.0 * F64(shape_count + 1) * one_rounding
}

// How many of the first distances fit in the budget together.
fn count_within(distances: [F64], budget: F64) -> Size {
  require budget >= 0.0

  claim result <= distances.size and total_distance(distances[..result]) <= budget
  claim result == distances.size or not total_distance(distances[..result + 1]) <= budget

  var total = 0.0
  for i, distance in distances {
    invariant identical(total, total_distance(distances[..i])) and total <= budget

    total += distance
    if not total <= budget { return i }
  }

  distances.size
}

spec fn total_distance(distances: [F64]) -> F64 {
  last = distances.last() else return 0.0
  total_distance(distances[..distances.size - 1]) + last
}
