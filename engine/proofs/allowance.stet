// Proves that the skipped shapes move no vertex by more than the allowance, rounding included. None
// of it is compiled.
//
// It follows one vertex through two blends, a shape at a time. Along any direction, the gap between
// them grows by two roundings for each shape in use, and by the distance of each that's skipped.

import vectors { Vec3 }
import ./rounding { along, fits, is_at_most_unit, is_modest, is_scale }
import ../skipping { budget_for, farthest_reach, in_use, left_out, total_distance }

// With more shapes, rounding could carry a vertex well past the scale that its errors are bounded
// by.
pub const most_shapes = 500_000

// What two blends do to one vertex. One has the `full` weights, and the other only those `kept`.
pub spec data Path {
  start: Vec3<F32>,
  offsets: List<Vec3<F32>>,
  full: List<F32>,
  kept: List<F32>,
  reaches: List<F64>,
  extent: F64,
}

pub spec fn Path.is_valid(self) -> Bool {
  @full.size == @kept.size == @reaches.size == @offsets.size
    and @full.size <= most_shapes
    and 0.0 <= @extent <= 2e9
    and fits(@start.to_f64(), 1e9)
    and @start.to_f64().length() <= @extent
    and every i, weight in @full {
      is_term(@offsets[i], weight, @reaches[i]) and (@kept[i] == 0.0 or identical(@kept[i], weight))
    }
}

pub spec fn is_term(offset: Vec3<F32>, weight: F32, reach: F64) -> Bool {
  0.0 <= weight <= 1.0
    and 0.0 <= reach <= 2e10
    and fits(offset.to_f64(), 1e10)
    and offset.to_f64().length() <= reach
}

// Where the vertex is after the first `n` shapes.
pub spec fn Path.after(self, weights: [F32], n: Int) -> Vec3<F32> {
  if not (0 < n <= weights.size and n <= @offsets.size) { return @start }
  earlier = @after(weights, n - 1)
  if weights[n - 1] == 0.0 { earlier } else { earlier + @offsets[n - 1].scale(weights[n - 1]) }
}

spec fn Path.farthest(self, n: Int) -> F64 {
  require 0 <= n <= @full.size, n <= @reaches.size

  farthest_reach(@full, @reaches, @extent, n)
}

spec fn Path.has_scale(self, scale: F64) -> Bool {
  @is_valid() and is_scale(scale) and @farthest(@full.size) <= scale
}

proof fn farthest_is_bounded(path: Path, n: Int) {
  require path.is_valid(), 0 <= n <= path.full.size
  decreases n

  claim 0.0 <= path.farthest(n) <= 2e9 + F64(n) * 2.1e10 and path.farthest(n) <= 1e17

  if n == 0 { return }
  farthest_is_bounded(path, n - 1)
  reach_adds_up(path.farthest(n - 1), path.full[n - 1], path.reaches[n - 1], n - 1)
}

proof fn reach_adds_up(so_far: F64, weight: F32, reach: F64, n: Int) {
  spec distance = F64(weight) * reach

  require 0 <= n < most_shapes, 0.0 <= so_far <= 2e9 + F64(n) * 2.1e10
  require 0.0 <= weight <= 1.0, 0.0 <= reach <= 2e10

  claim 0.0 <= distance <= so_far + distance and so_far <= so_far + distance
  claim so_far + distance <= 2e9 + F64(n + 1) * 2.1e10 and so_far + distance <= 1e17
}

proof fn farthest_is_in_scale(path: Path, n: Int, scale: F64) {
  require path.has_scale(scale), 0 <= n <= path.full.size
  decreases path.full.size - n

  claim 0.0 <= path.farthest(n) <= scale
  claim n == path.full.size or 0.0 <= F64(path.full[n]) * path.reaches[n] <= scale

  farthest_is_bounded(path, n)
  if n == path.full.size { return }
  farthest_is_in_scale(path, n + 1, scale)
  reach_adds_up(path.farthest(n), path.full[n], path.reaches[n], n)
}

// How far a coordinate can get in `n` shapes, if it would get to `farthest` without rounding.
spec fn limit(farthest: F64, n: Int, scale: F64) -> F64 {
  require 0 <= n <= most_shapes

  farthest + F64(n + 1) * 1.4e-7 * scale
}

proof fn limit_grows(farthest: F64, distance: F64, n: Int, scale: F64) {
  spec (before, after) = (limit(farthest, n, scale), limit(farthest + distance, n + 1, scale))

  require is_scale(scale), 0 <= n < most_shapes
  require 0.0 <= farthest <= scale, 0.0 <= distance <= scale, farthest + distance <= scale

  claim before + (distance + 6.8e-8 * scale) <= 1.1 * scale
  claim before + (distance + 6.8e-8 * scale) + 6.7e-8 * scale <= after
  claim before <= after
}

proof fn limit_is_near_scale(farthest: F64, n: Int, scale: F64) {
  require is_scale(scale), 0 <= n <= most_shapes, 0.0 <= farthest <= scale

  claim limit(farthest, n, scale) <= 1.1 * scale <= 4.0 * scale
  claim 1.00000000001 * max(farthest, 1e-25) <= limit(farthest, n, scale)
}

// This takes any reach, where `product_is_close` needs one that isn't nearly zero.
proof fn term_is_close(d: Vec3<F64>, offset: Vec3<F32>, weight: F32, reach: F64, scale: F64) {
  spec (term, distance) = (offset.scale(weight).to_f64(), F64(weight) * reach)

  require is_scale(scale), is_at_most_unit(d), is_term(offset, weight, reach), distance <= scale

  claim fits(term, distance + 6.8e-8 * scale)
  claim along(d, term) <= distance + 1.17e-7 * scale and is_modest(along(d, term), scale)

  floor_adds_little(weight, reach, scale)
  rounding.product_is_close(d, offset, weight, max(reach, 1e-25), scale)
  rounding.along_is_bounded(d, term, scale)
}

proof fn floor_adds_little(weight: F32, reach: F64, scale: F64) {
  spec (distance, floored) = (F64(weight) * reach, F64(weight) * max(reach, 1e-25))

  require is_scale(scale), 0.0 <= weight <= 1.0, 0.0 <= reach <= 2e10, distance <= scale

  claim floored <= 1.01 * scale and distance + 6.8e-8 * scale <= 4.0 * scale
  claim floored + 6.7e-8 * scale <= distance + 6.8e-8 * scale
  claim floored + 1.16e-7 * scale <= distance + 1.17e-7 * scale
}

// Each shape adds its term to a vertex, apart from one rounding, and never takes it out of scale.
proof fn follows_its_terms(path: Path, weights: [F32], d: Vec3<F64>, n: Int, scale: F64) {
  spec vertex = path.after(weights, n).to_f64()

  require path.has_scale(scale), is_at_most_unit(d), 0 <= n <= path.full.size
  require identical(weights, path.full) or identical(weights, path.kept)
  decreases n

  claim fits(vertex, limit(path.farthest(n), n, scale))
  claim fits(vertex, 1.1 * scale) and is_modest(along(d, vertex), scale)
  claim if n > 0 and weights[n - 1] != 0.0 {
    earlier = along(d, path.after(weights, n - 1).to_f64())
    term = along(d, path.offsets[n - 1].scale(path.full[n - 1]).to_f64())
    is_one_rounding_from(along(d, vertex), earlier + term, scale)
  }

  farthest_is_in_scale(path, n, scale)
  limit_is_near_scale(path.farthest(n), n, scale)
  if n == 0 {
    rounding.length_covers(vertex, max(path.extent, 1e-25))
  } else {
    (offset, weight, reach) = (path.offsets[n - 1], path.full[n - 1], path.reaches[n - 1])
    follows_its_terms(path, weights, d, n - 1, scale)
    farthest_is_in_scale(path, n - 1, scale)
    limit_grows(path.farthest(n - 1), F64(weight) * reach, n - 1, scale)
    term_is_close(d, offset, weight, reach, scale)
    rounding.sum_is_close(
      d,
      path.after(weights, n - 1),
      offset.scale(weight),
      limit(path.farthest(n - 1), n - 1, scale),
      F64(weight) * reach + 6.8e-8 * scale,
      scale,
    )
  }

  prove fits(vertex, limit(path.farthest(n), n, scale))
  rounding.along_is_bounded(d, vertex, scale)
}

spec fn is_one_rounding_from(rounded: F64, exact: F64, scale: F64) -> Bool {
  (rounded - exact).abs() <= 1.15e-7 * scale
}

// The skipped distances were added up in another order than the rig's. Order doesn't matter to
// whole numbers, so they're counted in ticks, which are ten-billionths of the scale.
spec fn ticks(share: F64) -> Int {
  opaque

  claim 0 <= result <= 11_000_000_000
  claim if 0.0 <= share <= 1.01 { (F64(result) * 1e-10 - share).abs() <= 2e-10 }

  if 0.0 <= share <= 1.01 { Int(share * 1e10) } else { 0 }
}

spec fn total_ticks(distances: [F64], scale: F64) -> Int {
  claim 0 <= result <= 11_000_000_000 * distances.size

  distances.sum(distance => ticks(distance / scale))
}

// Whether one number is at most some ticks above another.
spec fn is_ahead_by(a: F64, b: F64, count: Int, scale: F64) -> Bool {
  0 <= count <= 1 << 53 and (a - b) / scale <= F64(count) * 1e-10
}

// This is two roundings, and a little more.
const ticks_per_shape = 2350

proof fn gap_is_bounded(path: Path, d: Vec3<F64>, n: Int, scale: F64) {
  spec skipped = left_out(path.full, path.kept, path.reaches, n)
  spec used = in_use(path.full, path.reaches, n)

  require path.has_scale(scale), is_at_most_unit(d), 0 <= n <= path.full.size
  decreases n

  claim skipped.size <= used.size and skipped.all(distance => 0.0 <= distance <= scale)
  claim is_ahead_by(
    along(d, path.after(path.full, n).to_f64()),
    along(d, path.after(path.kept, n).to_f64()),
    total_ticks(skipped, scale) + ticks_per_shape * used.size,
    scale,
  )

  follows_its_terms(path, path.full, d, n, scale)
  follows_its_terms(path, path.kept, d, n, scale)
  (a, b) =
    (along(d, path.after(path.full, n).to_f64()), along(d, path.after(path.kept, n).to_f64()))
  if n == 0 {
    starts_level(a, scale)
    return
  }

  gap_is_bounded(path, d, n - 1, scale)
  if path.full[n - 1] == 0.0 { return }

  (offset, weight, reach) = (path.offsets[n - 1], path.full[n - 1], path.reaches[n - 1])
  follows_its_terms(path, path.full, d, n - 1, scale)
  follows_its_terms(path, path.kept, d, n - 1, scale)
  farthest_is_in_scale(path, n - 1, scale)
  term_is_close(d, offset, weight, reach, scale)
  term = along(d, offset.scale(weight).to_f64())
  old_a = along(d, path.after(path.full, n - 1).to_f64())
  old_b = along(d, path.after(path.kept, n - 1).to_f64())
  count = total_ticks(left_out(path.full, path.kept, path.reaches, n - 1), scale)
    + ticks_per_shape * in_use(path.full, path.reaches, n - 1).size
  if path.kept[n - 1] == 0.0 {
    one_adds_it(old_a, old_b, a, term, F64(weight) * reach, count, scale)
  } else {
    both_add_it(old_a, old_b, a, b, term, count, scale)
  }
}

proof fn starts_level(a: F64, scale: F64) {
  require is_scale(scale), is_modest(a, scale)

  claim is_ahead_by(a, a, 0, scale)
}

proof fn both_add_it(old_a: F64, old_b: F64, a: F64, b: F64, term: F64, count: Int, scale: F64) {
  require is_scale(scale), is_modest(old_a, scale), is_modest(old_b, scale), is_modest(term, scale)
  require is_modest(a, scale), is_one_rounding_from(a, old_a + term, scale)
  require is_modest(b, scale), is_one_rounding_from(b, old_b + term, scale)
  require is_ahead_by(old_a, old_b, count, scale), count <= 3 << 51

  claim is_ahead_by(a, b, count + ticks_per_shape, scale)

  prove a - b <= old_a - old_b + 0.0 + 2.325e-7 * scale

  gap_grows(old_a - old_b, a - b, 0.0, count, 0, scale)
}

proof fn one_adds_it(old_a: F64, b: F64, a: F64, term: F64, distance: F64, count: Int, scale: F64) {
  require is_scale(scale), is_modest(old_a, scale), is_modest(b, scale), is_modest(term, scale)
  require is_modest(a, scale), is_one_rounding_from(a, old_a + term, scale)
  require 0.0 <= distance <= scale, term <= distance + 1.17e-7 * scale
  require is_ahead_by(old_a, b, count, scale), count <= 3 << 51

  claim is_ahead_by(a, b, count + ticks(distance / scale) + ticks_per_shape, scale)

  prove 0.0 <= distance / scale <= 1.01
  prove a - b <= old_a - b + distance + 2.325e-7 * scale

  gap_grows(old_a - b, a - b, distance, count, ticks(distance / scale), scale)
}

proof fn gap_grows(before: F64, after: F64, distance: F64, count: Int, more: Int, scale: F64) {
  require is_scale(scale), before.abs() <= 51.0 * scale, after.abs() <= 51.0 * scale
  require 0.0 <= distance <= scale, after <= before + distance + 2.325e-7 * scale
  require 0 <= count <= 3 << 51, before / scale <= F64(count) * 1e-10
  require 0 <= more <= 1 << 40, (F64(more) * 1e-10 - distance / scale).abs() <= 2e-10

  claim after / scale <= F64(count + more + ticks_per_shape) * 1e-10
}

// In any order, a sum in F64 is about what the ticks come to.
proof fn total_covers_ticks(order: [F64], scale: F64) {
  require is_scale(scale), order.size <= most_shapes
  require order.all(distance => 0.0 <= distance <= scale)
  decreases order.size

  claim covers(total_distance(order), total_ticks(order, scale), order.size, scale)

  last = order.last() else return
  earlier = order[..order.size - 1]
  total_covers_ticks(earlier, scale)
  total_grows(total_distance(earlier), last, total_ticks(earlier, scale), earlier.size, scale)
}

spec fn covers(total: F64, count: Int, n: Int, scale: F64) -> Bool {
  0 <= n <= most_shapes
    and 0 <= count <= 3 << 51
    and 0.0 <= total <= 1e6 * scale
    and total / scale <= F64(n) * 1.1
    and F64(count) * 1e-10 <= total / scale + F64(n) * 2e-9
}

proof fn total_grows(total: F64, distance: F64, count: Int, n: Int, scale: F64) {
  require is_scale(scale), covers(total, count, n, scale), 0.0 <= distance <= scale
  require n < most_shapes, count <= 11_000_000_000 * n

  claim covers(total + distance, count + ticks(distance / scale), n + 1, scale)

  prove 0.0 <= distance / scale <= 1.01 and 0.0 <= total / scale <= 6e5
}

pub spec fn distance_between(a: Vec3<F32>, b: Vec3<F32>) -> F64 {
  (a.to_f64() - b.to_f64()).length()
}

// Below 1e-12, the prover can't follow a length through its square.
pub proof fn path_keeps_to(path: Path, allowance: F64) {
  spec n = path.full.size

  require path.is_valid(), allowance >= 0.0
  require skipping.leaves_room(path.full, path.kept, path.reaches, path.extent, allowance)

  claim distance_between(path.after(path.full, n), path.after(path.kept, n))
    <= max(allowance, 1e-12)

  farthest_is_bounded(path, n)
  scale = max(path.farthest(n), 1e-13)
  (a, b) = (path.after(path.full, n).to_f64(), path.after(path.kept, n).to_f64())
  follows_its_terms(path, path.full, Vec3.zero(), n, scale)
  follows_its_terms(path, path.kept, Vec3.zero(), n, scale)
  gap_is_in_scale(a, b, scale)
  if identical(path.kept, path.full) {
    has_no_gap(a, scale)
    return
  }

  length = (a - b).length()
  if length <= 1e-12 or 4.0 * scale <= allowance { return }
  prove identical(scale, path.farthest(n))

  d = (a - b) / length
  rounding.along_itself(a - b)
  gap_is_bounded(path, d, n, scale)
  skipped = left_out(path.full, path.kept, path.reaches, n)
  used = in_use(path.full, path.reaches, n).size
  count = total_ticks(skipped, scale) + ticks_per_shape * used
  length_is_covered(d, a, b, count, scale)

  budget = budget_for(path.full, path.reaches, path.extent, allowance)
  prove every order: List<F64> {
    if skipping.is_order_within(order, skipped, budget) { length <= allowance }
  } by {
    if skipping.is_order_within(order, skipped, budget) {
      permutation_size(order, skipped)
      permutation_all(order, skipped, distance => 0.0 <= distance <= scale)
      permutation_sum(order, skipped, distance => ticks(distance / scale))
      total_covers_ticks(order, scale)
      margin_is_enough(
        length,
        total_distance(order),
        total_ticks(skipped, scale),
        skipped.size,
        used,
        allowance,
        scale,
      )
    }
  }
}

proof fn gap_is_in_scale(a: Vec3<F64>, b: Vec3<F64>, scale: F64) {
  require is_scale(scale), fits(a, 1.1 * scale), fits(b, 1.1 * scale)

  claim fits(a - b, 1e18) and 0.0 <= (a - b).length() <= 4.0 * scale

  prove fits(a - b, 2.3 * scale)

  rounding.diagonal(a - b, 2.3 * scale)
  prove 1.7321 * (2.3 * scale) <= 4.0 * scale
}

proof fn has_no_gap(a: Vec3<F64>, scale: F64) {
  require is_scale(scale), fits(a, 1.1 * scale)

  claim (a - a).length() <= 1e-12
}

proof fn length_is_covered(d: Vec3<F64>, a: Vec3<F64>, b: Vec3<F64>, count: Int, scale: F64) {
  require is_scale(scale), fits(d, 2.0), fits(a, 1.1 * scale), fits(b, 1.1 * scale)
  require along(d, a - b) >= 0.99999999999 * (a - b).length()
  require is_ahead_by(along(d, a), along(d, b), count, scale)

  claim (a - b).length() / scale <= F64(count) * 1e-10 + 1e-9

  prove fits(a, 4.0 * scale) and fits(b, 4.0 * scale) and fits(a - b, 4.0 * scale)

  gap_is_in_scale(a, b, scale)
  rounding.along_a_difference(d, a, b, scale)
  rounding.along_is_bounded(d, a, scale)
  rounding.along_is_bounded(d, b, scale)
  rounding.along_is_bounded(d, a - b, scale)
  length_errors_add_up((a - b).length(), along(d, a), along(d, b), along(d, a - b), count, scale)
}

proof fn length_errors_add_up(length: F64, a: F64, b: F64, gap: F64, count: Int, scale: F64) {
  require is_scale(scale), is_modest(a, scale), is_modest(b, scale), is_modest(gap, scale)
  require 0.0 <= length <= 4.0 * scale, gap >= 0.99999999999 * length
  require (gap - (a - b)).abs() <= 1e-12 * scale, is_ahead_by(a, b, count, scale)

  claim length / scale <= F64(count) * 1e-10 + 1e-9

  prove length <= a - b + 1e-10 * scale
  prove ((a - b) / scale).abs() <= 52.0 and 0.0 <= length / scale <= 5.0
  prove length / scale <= (a - b) / scale + 2e-10
}

// This is the one place that depends on how much `rounding_margin` holds back.
proof fn margin_is_enough(
  length: F64,
  total: F64,
  count: Int,
  skipped: Int,
  used: Int,
  allowance: F64,
  scale: F64,
) {
  require is_scale(scale), 0 <= skipped <= used <= most_shapes, covers(total, count, skipped, scale)
  require 0.0 <= length <= 4.0 * scale, 0.0 <= allowance <= 4.0 * scale
  require length / scale <= F64(count + ticks_per_shape * used) * 1e-10 + 1e-9
  require total <= allowance - skipping.rounding_margin(used, scale)

  claim length <= allowance

  prove 0.0 <= length / scale <= 5.0 and 0.0 <= total / scale <= 6e5
  prove F64(skipped) <= F64(used)
  prove length / scale <= total / scale + F64(used) * 2.38e-7 + 1e-8
}
