// Chooses the faint shapes that a blend can leave out.

import ./floats { is_distance }

part proofs/skipping

// Working memory, with a place in each list for each shape. A shape's distance is the farthest that
// it moves any vertex at its weight.
pub type Skipper { pub readonly distances: List<F64>, rising: List<F64> }
  claim @rising.size == @distances.size

pub fn Skipper.new(shape_count: Size) -> Skipper {
  claim result.distances.size == shape_count

  Skipper { distances: List.filled(shape_count, 0.0), rising: List.filled(shape_count, 0.0) }
}

// Zeroes the weights of the faintest shapes, as long as their distances add up to no more than
// `allowance`. Returns how many that was. `reaches` has each shape's distance at full weight, and
// `extent` is how far the neutral mesh's farthest vertex is from the origin.
pub fn Skipper.skip(
  edit self,
  edit weights: [F32],
  reaches: [F64],
  extent: F64,
  allowance: F64,
) -> Size {
  require weights.size == reaches.size
  proved require @distances.size == weights.size, are_valid(weights, reaches), not extent < 0.0

  claim never panics
  claim never allocates
  claim @distances.size == old @distances.size
  claim every i, weight in weights { weight == 0.0 or identical(weight, (old weights)[i]) }
  claim identical(weights, after_skipping(old weights, reaches, extent, allowance))
  claim result == left_out(old weights, weights, reaches, reaches.size).size
  claim if allowance > 0.0 {
    fit_within(left_out(old weights, weights, reaches, reaches.size), allowance)
  } else {
    identical(weights, old weights)
  }

  claim leaves_room(old weights, weights, reaches, extent, allowance)

  spec before = weights

  // Which weights are zero is hard to predict, so this doesn't branch on it.
  var count: Size = 0, farthest = extent
  for shape, weight in weights {
    invariant count <= shape and identical(@distances[..count], in_use(weights, reaches, shape))
    invariant @distances[..count].all(is_distance) and not farthest < 0.0
    invariant identical(farthest, farthest_reach(weights, reaches, extent, shape))

    distance = F64(weight) * reaches[shape]
    @distances[count] = distance
    count += Int(weight != 0.0)
    farthest += distance
  }

  prove every n in 0..=weights.size { left_out(weights, weights, reaches, n).size == 0 }
  prove is_order_within([], [], allowance) or not allowance > 0.0
  budget = allowance - rounding_margin(count, farthest)
  if not budget > 0.0 { return 0 }
  prove budget <= allowance

  edit rising = @rising[..count]
  sort_into(edit rising, @distances[..count])
  prove identical(rising, in_use(weights, reaches, weights.size).sorted())
  skipped = count_within(rising, budget)
  last = rising[..skipped].last() else return 0
  ties = rising[..skipped].count(distance => distance == last)
  prove every n in 0..=skipped {
    rising[..n].count(distance => distance == last) == rising[..n].count_of(last)
  }

  zero_up_to(edit weights, reaches, last, ties)

  // The shapes that were left out are the ones that were counted.
  spec dropped = left_out(before, weights, reaches, reaches.size)
  prove every x: F64 { rising[..skipped].count_of(x) == dropped.count_of(x) } by {
    count_left_out(before, reaches, last, ties, reaches.size, x)
    count_first(rising, skipped, x)
    permutation_count_of(rising, @distances[..count], x)
  }

  prove is_order_within(rising[..skipped], dropped, allowance)
  prove is_order_within(rising[..skipped], dropped, budget)
  skipped
}

// Zeroes the weights of the shapes whose distance is under `last`, and of the first few in use
// whose distance is just that.
simd fn zero_up_to(edit weights: [F32], reaches: [F64], last: F64, ties: Size) {
  require weights.size == reaches.size
  proved require are_valid(weights, reaches), is_distance(last)

  claim identical(weights, zeroed_up_to(old weights, reaches, last, ties))

  spec before = weights
  var ties_left = ties
  for shape, edit weight in weights {
    invariant ties_left == ties - in_use(before, reaches, shape).count_of(last)
    invariant every i in 0..weights.size {
      identical(
        weights[i],
        if i < shape and is_tie(before, reaches, last, ties, i) { 0.0 } else { before[i] },
      )
    }

    if ties_left == 0 {
      prove every i in shape..weights.size { in_use(before, reaches, i).count_of(last) >= ties }
      break
    }

    if F64(weight) * reaches[shape] == last and weight != 0.0 {
      weight = 0.0
      ties_left -= 1
    }
  }

  spec untied = weights
  for shape, edit weight in weights {
    invariant every i in 0..weights.size {
      identical(
        weights[i],
        if i < shape and F64(untied[i]) * reaches[i] < last { 0.0 } else { untied[i] },
      )
    }

    weight = if F64(weight) * reaches[shape] < last { 0.0 } else { weight }
  }
}

const bucket_count = 512

// A bucket with more than this would make an insertion sort slow.
const crowd = 16

// Sorts distances by their leading bits, into 32 buckets for each halving below the largest. That
// leaves few out of order, so it takes a fraction of a comparison sort's time.
simd fn sort_into(edit rising: [F64], distances: [F64]) {
  proved require rising.size == distances.size, distances.all(is_distance)

  claim never panics
  claim is_permutation(rising, distances) and rising.all(is_distance)
  claim every i in 1..rising.size { rising[i - 1] <= rising[i] }

  var largest: u64 = 0, starts = [0; bucket_count + 1]
  for distance in distances { largest = max(largest, distance.bits()) }

  find_ends(edit starts, distances, largest)
  deal(edit rising, edit starts, distances, largest)
  for bucket in 0..bucket_count {
    (start, end) = (starts[bucket], starts[bucket + 1])
    if end - start > crowd { sort_roughly(edit rising, start, end) }
  }

  settle(edit rising)
}

// Works out where each bucket will end in the sorted list.
inline fn find_ends(edit ends: [Int; bucket_count + 1], distances: [F64], largest: u64) {
  spec buckets = buckets_of(distances, largest)
  proved require ends.all(end => end == 0), distances.all(distance => distance.bits() <= largest)

  claim never panics
  claim every b in 0..ends.size { ends[b] == first_place(buckets, b + 1) }

  for i, distance in distances {
    invariant every b in 0..ends.size { ends[b] == buckets[..i].count_of(b) }

    ends[bucket_of(distance, largest)] += 1
  }

  var total = 0
  for i, edit end in ends {
    invariant total == first_place(buckets, i)
    invariant every b in 0..ends.size {
      ends[b] == if b < i { first_place(buckets, b + 1) } else { buckets.count_of(b) }
    }

    total += end
    end = total
  }
}

// Fills each bucket from its end, which leaves `places` at the buckets' starts.
inline fn deal(
  edit rising: [F64],
  edit places: [Int; bucket_count + 1],
  distances: [F64],
  largest: u64,
) {
  spec buckets = buckets_of(distances, largest)
  proved require rising.size == distances.size
  proved require distances.all(distance => is_distance(distance) and distance.bits() <= largest)
  proved require every b in 0..places.size { places[b] == first_place(buckets, b + 1) }

  claim never panics
  claim is_permutation(rising, distances)
  claim every b in 0..bucket_count { 0 <= places[b] <= places[b + 1] <= rising.size }

  // This is `rising`, with -1 wherever nothing has been written yet.
  spec var dealt = rising.map(_ => -1.0)
  proof count_buckets(buckets)
  for i, distance in distances {
    invariant every b in 0..places.size {
      places[b] == first_place(buckets, b + 1) - buckets[..i].count_of(b)
    }

    invariant dealt.size == rising.size and every j in 0..rising.size {
      identical(dealt[j], if j < places[bucket_at(buckets, j)] { -1.0 } else { rising[j] })
    }

    invariant every x: F64 {
      identical(x, -1.0) or dealt.count_of(x) == distances[..i].count_of(x)
    }

    proof is_left_to_deal(buckets, i)
    edit place = places[bucket_of(distance, largest)]
    place -= 1
    prove 0 <= place < rising.size and bucket_at(buckets, place) == buckets[i]
    rising[place] = distance
    spec dealt = dealt.with_item_at(place, distance)
  }

  prove every b in 0..places.size { places[b] == first_place(buckets, b) }
  prove identical(dealt, rising)
  proof has_no_gaps(rising, distances)
}

// All but the last pass of a Shell sort. `sorted.sort_unstable` would do, but the prover can't show
// that it keeps a list of floats, or that it sorts them.
fn sort_roughly(edit rising: [F64], start: Size, end: Size) {
  require start <= end <= rising.size

  claim never panics
  claim is_permutation(rising, old rising)

  // The gaps are from 4, 13, 40 and so on. Neighbors have no common factor, so no order of the
  // items can hide from them all.
  var gap = 4
  while 3 * gap + 1 < end - start { gap = 3 * gap + 1 }

  while gap > 1 {
    for i in start + gap..end {
      var at = i
      while at - gap >= start and rising[at] < rising[at - gap] {
        rising.swap(at - gap, at)
        at -= gap
      }
    }

    gap /= 3
  }
}

// An insertion sort, which is quick when each item is near its place.
inline fn settle(edit rising: [F64]) {
  proved require rising.all(is_distance)

  claim never panics
  claim is_permutation(rising, old rising) and rising.all(is_distance)
  claim every i in 1..rising.size { rising[i - 1] <= rising[i] }

  for i in 1..rising.size {
    // This pass alone proves the order, so nothing rests on how well the earlier ones did.
    invariant every j in 1..min(i, rising.size) { rising[j - 1] <= rising[j] }

    var at = i
    while at > 0 and rising[at] < rising[at - 1] {
      // The items so far are in order, apart from the one that's being moved.
      invariant every j in 1..=i { j == at or rising[j - 1] <= rising[j] }
      invariant if 0 < at < i { rising[at - 1] <= rising[at + 1] }

      rising.swap(at - 1, at)
      at -= 1
    }
  }
}

// The bits of floats that aren't negative are in the same order as the floats.
inline fn bucket_of(distance: F64, largest: u64) -> Int {
  proved require distance.bits() <= largest

  claim result == bucket_for(distance, largest)

  max(bucket_count - 1 - Int((largest - distance.bits()) >> 47), 0)
}

// Two blends round differently when one of them leaves shapes out, and that has to come out of the
// allowance too. In each blend, every addition is off by less than epsilon times the farthest that
// a vertex can get from the origin, and so are all of the products together. The smallest normal
// number covers products that underflow.
pub fn rounding_margin(shape_count: Size, farthest: F64) -> F64 {
  claim farthest < 0.0 or not result < 0.0

  one_rounding = F64(F32.epsilon()) * (farthest + F64(F32.smallest_normal()))
  2.0 * F64(shape_count + 1) * one_rounding
}

// How many of the first distances fit in the budget together.
fn count_within(distances: [F64], budget: F64) -> Size {
  require budget >= 0.0

  claim result <= distances.size and total_distance(distances[..result]) <= budget
  claim result == distances.size or not total_distance(distances[..result + 1]) <= budget

  var total = 0.0
  for i, distance in distances {
    invariant identical(total, total_distance(distances[..i])) and total <= budget

    total += distance
    if not total <= budget { return i }
  }

  distances.size
}

pub spec fn total_distance(distances: [F64]) -> F64 {
  last = distances.last() else return 0.0
  total_distance(distances[..distances.size - 1]) + last
}

pub spec fn are_valid(weights: [F32], reaches: [F64]) -> Bool {
  weights.all(weight => 0.0 <= weight <= 1.0) and reaches.all(is_distance)
}

// The distances of those of the first `n` shapes that have a weight before, and none after.
pub spec fn left_out(before: [F32], after: [F32], reaches: [F64], n: Int) -> [F64] {
  require 0 <= n <= before.size, n <= after.size, n <= reaches.size

  if n == 0 { return [] }
  (earlier, shape) = (left_out(before, after, reaches, n - 1), n - 1)
  if before[shape] == 0.0 or after[shape] != 0.0 { return earlier }
  earlier + [F64(before[shape]) * reaches[shape]]
}

// A sum of floats depends a little on its order, so this asks for one order that fits.
pub spec fn fit_within(distances: [F64], allowance: F64) -> Bool {
  any order: List<F64> { is_order_within(order, distances, allowance) }
}

pub spec fn is_order_within(order: [F64], distances: [F64], allowance: F64) -> Bool {
  is_permutation(order, distances) and total_distance(order) <= allowance
}

// Whether the shapes that were left out, if any were, leave room in the allowance for rounding.
pub spec fn leaves_room(
  before: [F32],
  after: [F32],
  reaches: [F64],
  extent: F64,
  allowance: F64,
) -> Bool {
  require before.size == after.size, after.size == reaches.size <= 1 << 48

  identical(after, before)
    or fit_within(
      left_out(before, after, reaches, reaches.size),
      budget_for(before, reaches, extent, allowance),
    )
}

pub spec fn budget_for(weights: [F32], reaches: [F64], extent: F64, allowance: F64) -> F64 {
  require weights.size == reaches.size <= 1 << 48

  count = in_use(weights, reaches, weights.size).size
  allowance - rounding_margin(count, farthest_reach(weights, reaches, extent, weights.size))
}

// The weights that `skip` leaves. It's a function of these alone, so scratch space can't matter.
pub spec fn after_skipping(weights: [F32], reaches: [F64], extent: F64, allowance: F64) -> [F32] {
  require weights.size == reaches.size <= 1 << 48

  budget = budget_for(weights, reaches, extent, allowance)
  if not budget > 0.0 { return weights }

  rising = in_use(weights, reaches, weights.size).sorted()
  skipped = rising[..count_within(rising, budget)]
  last = skipped.last() else return weights
  zeroed_up_to(weights, reaches, last, skipped.count_of(last))
}
