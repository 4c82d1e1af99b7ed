// Proves that the skipped shapes move no vertex by more than the allowance, rounding included. None
// of it is compiled.
//
// It follows one vertex through two blends, a shape at a time. Along any direction, the gap between
// them grows by two roundings for each shape in use, and by the distance of each that's skipped.

import vectors { Vec3 }
import ./rounding { along, fits, is_direction, is_modest, is_scale }
import ./skipping { budget_for, farthest_reach, in_use, left_out, total_distance }

// With more shapes, rounding could carry a vertex well past the scale that its errors are bounded
// by.
pub const most_shapes = 500_000

// What two blends do to one vertex. One has the `full` weights, and the other only those `kept`.
pub spec data Path {
  start: Vec3<F32>,
  offsets: List<Vec3<F32>>,
  full: List<F32>,
  kept: List<F32>,
  reaches: List<F64>,
  extent: F64,
}

pub spec fn Path.is_valid(self) -> Bool {
  @full.size == @kept.size == @reaches.size == @offsets.size
    and @full.size <= most_shapes
    and 0.0 <= @extent <= 2e9
    and fits(@start.to_f64(), 1e9)
    and @start.to_f64().length() <= @extent
    and every i, weight in @full {
      is_term(@offsets[i], weight, @reaches[i]) and (@kept[i] == 0.0 or identical(@kept[i], weight))
    }
}

pub spec fn is_term(offset: Vec3<F32>, weight: F32, reach: F64) -> Bool {
  0.0 <= weight <= 1.0
    and 0.0 <= reach <= 2e10
    and fits(offset.to_f64(), 1e10)
    and offset.to_f64().length() <= reach
}

// Where the vertex is after the first `n` shapes.
pub spec fn Path.after(self, weights: [F32], n: Int) -> Vec3<F32> {
  if not (0 < n <= weights.size and n <= @offsets.size) { return @start }
  earlier = @after(weights, n - 1)
  if weights[n - 1] == 0.0 { earlier } else { earlier + @offsets[n - 1].scale(weights[n - 1]) }
}

spec fn Path.farthest(self, n: Int) -> F64 {
  require 0 <= n <= @full.size, n <= @reaches.size

  farthest_reach(@full, @reaches, @extent, n)
}

spec fn Path.has_scale(self, scale: F64) -> Bool {
  @is_valid() and is_scale(scale) and @farthest(@full.size) <= scale
}

proof fn farthest_is_bounded(path: Path, n: Int) {
  require path.is_valid(), 0 <= n <= path.full.size
  decreases n

  claim 0.0 <= path.farthest(n) <= 2e9 + F64(n) * 2.1e10 and path.farthest(n) <= 1e17

  if n == 0 { return }
  farthest_is_bounded(path, n - 1)
  reach_adds_up(path.farthest(n - 1), path.full[n - 1], path.reaches[n - 1], n - 1)
}

proof fn reach_adds_up(so_far: F64, weight: F32, reach: F64, n: Int) {
  spec distance = F64(weight) * reach

  require 0 <= n < most_shapes, 0.0 <= so_far <= 2e9 + F64(n) * 2.1e10
  require 0.0 <= weight <= 1.0, 0.0 <= reach <= 2e10

  claim 0.0 <= distance <= so_far + distance and so_far <= so_far + distance
  claim so_far + distance <= 2e9 + F64(n + 1) * 2.1e10 and so_far + distance <= 1e17
}

proof fn farthest_is_in_scale(path: Path, n: Int, scale: F64) {
  require path.has_scale(scale), 0 <= n <= path.full.size
  decreases path.full.size - n

  claim 0.0 <= path.farthest(n) <= scale
  claim n == path.full.size or 0.0 <= F64(path.full[n]) * path.reaches[n] <= scale

  farthest_is_bounded(path, n)
  if n == path.full.size { return }
  farthest_is_in_scale(path, n + 1, scale)
  reach_adds_up(path.farthest(n), path.full[n], path.reaches[n], n)
}

// How far a coordinate can get in `n` shapes, if it would get to `farthest` without rounding.
spec fn limit(farthest: F64, n: Int, scale: F64) -> F64 {
  require 0 <= n <= most_shapes

  farthest + F64(n + 1) * 1.4e-7 * scale
}

proof fn limit_grows(farthest: F64, distance: F64, n: Int, scale: F64) {
  spec (before, after) = (limit(farthest, n, scale), limit(farthest + distance, n + 1, scale))

  require is_scale(scale), 0 <= n < most_shapes
  require 0.0 <= farthest <= scale, 0.0 <= distance <= scale, farthest + distance <= scale

  claim before + (distance + 6.8e-8 * scale) <= 1.1 * scale
  claim before + (distance + 6.8e-8 * scale) + 6.7e-8 * scale <= after
  claim before <= after
}

proof fn limit_is_near_scale(farthest: F64, n: Int, scale: F64) {
  require is_scale(scale), 0 <= n <= most_shapes, 0.0 <= farthest <= scale

  claim limit(farthest, n, scale) <= 1.1 * scale <= 4.0 * scale
  claim 1.00000000001 * max(farthest, 1e-25) <= limit(farthest, n, scale)
}

// This takes any reach, where `product_is_close` needs one that isn't nearly zero.
proof fn term_is_close(d: Vec3<F64>, offset: Vec3<F32>, weight: F32, reach: F64, scale: F64) {
  spec (term, distance) = (offset.scale(weight).to_f64(), F64(weight) * reach)

  require is_scale(scale), is_direction(d), is_term(offset, weight, reach), distance <= scale

  claim fits(term, distance + 6.8e-8 * scale)
  claim along(d, term) <= distance + 1.17e-7 * scale and is_modest(along(d, term), scale)

  floor_adds_little(weight, reach, scale)
  rounding.product_is_close(d, offset, weight, max(reach, 1e-25), scale)
  rounding.along_is_bounded(d, term, scale)
}

proof fn floor_adds_little(weight: F32, reach: F64, scale: F64) {
  spec (distance, floored) = (F64(weight) * reach, F64(weight) * max(reach, 1e-25))

  require is_scale(scale), 0.0 <= weight <= 1.0, 0.0 <= reach <= 2e10, distance <= scale

  claim floored <= 1.01 * scale and distance + 6.8e-8 * scale <= 4.0 * scale
  claim floored + 6.7e-8 * scale <= distance + 6.8e-8 * scale
  claim floored + 1.16e-7 * scale <= distance + 1.17e-7 * scale
}

// Each shape adds its term to a vertex, apart from one rounding, and never takes it out of scale.
proof fn follows_its_terms(path: Path, weights: [F32], d: Vec3<F64>, n: Int, scale: F64) {
  spec vertex = path.after(weights, n).to_f64()

  require path.has_scale(scale), is_direction(d), 0 <= n <= path.full.size
  require identical(weights, path.full) or identical(weights, path.kept)
  decreases n

  claim fits(vertex, limit(path.farthest(n), n, scale))
  claim fits(vertex, 1.1 * scale) and is_modest(along(d, vertex), scale)
  claim if n > 0 and weights[n - 1] != 0.0 {
    earlier = along(d, path.after(weights, n - 1).to_f64())
    term = along(d, path.offsets[n - 1].scale(path.full[n - 1]).to_f64())
    is_one_rounding_from(along(d, vertex), earlier + term, scale)
  }

  farthest_is_in_scale(path, n, scale)
  limit_is_near_scale(path.farthest(n), n, scale)
  if n == 0 {
    rounding.length_covers(vertex, max(path.extent, 1e-25))
  } else {
    (offset, weight, reach) = (path.offsets[n - 1], path.full[n - 1], path.reaches[n - 1])
    follows_its_terms(path, weights, d, n - 1, scale)
    farthest_is_in_scale(path, n - 1, scale)
    limit_grows(path.farthest(n - 1), F64(weight) * reach, n - 1, scale)
    term_is_close(d, offset, weight, reach, scale)
    rounding.sum_is_close(
      d,
      path.after(weights, n - 1),
      offset.scale(weight),
      limit(path.farthest(n - 1), n - 1, scale),
      F64(weight) * reach + 6.8e-8 * scale,
      scale,
    )
  }

  prove fits(vertex, limit(path.farthest(n), n, scale))
  rounding.along_is_bounded(d, vertex, scale)
}

spec fn is_one_rounding_from(rounded: F64, exact: F64, scale: F64) -> Bool {
  (rounded - exact).abs() <= 1.15e-7 * scale
}
