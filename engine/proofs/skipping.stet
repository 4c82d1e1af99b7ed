part of skipping

spec fn bucket_for(distance: F64, largest: u64) -> Int {
  claim 0 <= result < bucket_count

  max(bucket_count - 1 - max(Int(largest) - Int(distance.bits()), 0) / (1 << 47), 0)
}

spec fn buckets_of(distances: [F64], largest: u64) -> [Int] {
  distances.map(distance => bucket_for(distance, largest))
}

// Where a bucket begins in the sorted list, given the bucket of each distance.
spec fn first_place(buckets: [Int], b: Int) -> Int { buckets.count(other => other < b) }

// The bucket that a place in the sorted list belongs to.
spec fn bucket_at(buckets: [Int], place: Int) -> Int { search_from(buckets, place, 0) }

spec fn search_from(buckets: [Int], place: Int, from: Int) -> Int {
  decreases bucket_count - from
  claim from <= result <= max(from, bucket_count - 1)
  claim result == from or first_place(buckets, result) <= place
  claim result >= bucket_count - 1 or place < first_place(buckets, result + 1)

  if from >= bucket_count - 1 or place < first_place(buckets, from + 1) { return from }
  search_from(buckets, place, from + 1)
}

proof fn count_buckets(buckets: [Int]) {
  require every b in buckets { 0 <= b < bucket_count }

  claim first_place(buckets, 0) == 0 and first_place(buckets, bucket_count) == buckets.size
  claim every b in 0..bucket_count + 1 {
    first_place(buckets, b + 1) == first_place(buckets, b) + buckets.count_of(b)
  }

  claim every a in 0..bucket_count + 2 {
    every b in a..bucket_count + 2 { first_place(buckets, a) <= first_place(buckets, b) }
  }
}

proof fn is_left_to_deal(buckets: [Int], i: Int) {
  require 0 <= i < buckets.size

  claim buckets[..i].count_of(buckets[i]) < buckets.count_of(buckets[i])
}

// A list that has all of the distances has no room left for a -1.
proof fn has_no_gaps(dealt: [F64], distances: [F64]) {
  require dealt.size == distances.size, distances.all(is_distance)
  require every x: F64 {
    identical(x, -1.0) or dealt.count_of(x) == distances.count_of(x)
  }

  claim is_permutation(dealt, distances)

  kept = dealt.filter(x => not identical(x, -1.0))
  permutation_size(kept, distances)
}

pub spec fn farthest_reach(weights: [F32], reaches: [F64], extent: F64, n: Int) -> F64 {
  require 0 <= n <= weights.size, n <= reaches.size

  if n == 0 { return extent }
  farthest_reach(weights, reaches, extent, n - 1) + F64(weights[n - 1]) * reaches[n - 1]
}

// The distances of those of the first `n` shapes that are in use.
pub spec fn in_use(weights: [F32], reaches: [F64], n: Int) -> [F64] {
  require 0 <= n <= weights.size, n <= reaches.size

  claim result.size <= n

  if n == 0 { return [] }
  earlier = in_use(weights, reaches, n - 1)
  if weights[n - 1] != 0.0 { earlier + [F64(weights[n - 1]) * reaches[n - 1]] } else { earlier }
}

// Whether `zero_up_to` zeroes a shape's weight for being one of the ties.
spec fn is_tie(weights: [F32], reaches: [F64], last: F64, ties: Int, shape: Int) -> Bool {
  require 0 <= shape < weights.size, shape < reaches.size

  weights[shape] != 0.0
    and F64(weights[shape]) * reaches[shape] == last
    and in_use(weights, reaches, shape).count_of(last) < ties
}

spec fn zeroed_up_to(weights: [F32], reaches: [F64], last: F64, ties: Int) -> [F32] {
  require weights.size == reaches.size

  range_list(0, weights.size).map(i => {
    is_faint = is_tie(weights, reaches, last, ties, i) or F64(weights[i]) * reaches[i] < last
    if is_faint { 0.0 } else { weights[i] }
  })
}

proof fn count_left_out(before: [F32], reaches: [F64], last: F64, ties: Int, n: Int, x: F64) {
  require 0 <= n <= before.size == reaches.size
  require are_valid(before, reaches), is_distance(last), ties >= 0

  spec after = zeroed_up_to(before, reaches, last, ties)
  claim left_out(before, after, reaches, n).count_of(x)
    == if identical(x, last) {
      min(ties, in_use(before, reaches, n).count_of(x))
    } else if x < last {
      in_use(before, reaches, n).count_of(x)
    } else {
      0
    }

  if n > 0 { count_left_out(before, reaches, last, ties, n - 1, x) }
}

// The start of a sorted list has all that's smaller than its last item, and nothing larger.
proof fn count_first(rising: [F64], n: Int, x: F64) {
  require 0 < n <= rising.size, rising.all(is_distance)
  require every i in 1..rising.size { rising[i - 1] <= rising[i] }

  claim if x < rising[n - 1] { rising[..n].count_of(x) == rising.count_of(x) }
  claim if not x < rising[n - 1] and not identical(x, rising[n - 1]) {
    rising[..n].count_of(x) == 0
  }

  claim rising[..n].count_of(x) <= rising.count_of(x)
}
