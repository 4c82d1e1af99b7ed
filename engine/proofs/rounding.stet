// Bounds what F32 rounding does to a vertex, for the proof in allowance.stet. None of it is
// compiled.
//
// The prover has no triangle inequality, so a move is measured along one direction, where moves
// just add up. Errors are in proportion to a `scale`, which no vertex gets much farther than from
// the origin. One rounding is off by under 6.6e-8 of that on each axis, and so by under 1.15e-7
// along any direction. Much smaller tolerances cover the F64 arithmetic of the claims themselves.

import vectors { Vec3 }

// The prover can't follow the square of a length much below these.
pub spec fn is_scale(scale: F64) -> Bool { 1e-13 <= scale <= 1e17 }
spec fn is_length(length: F64) -> Bool { 1e-25 <= length <= 1e19 }

// Whether no coordinate is farther than `limit` from 0.
pub spec fn fits(v: Vec3<F64>, limit: F64) -> Bool {
  v.x.abs() <= limit and v.y.abs() <= limit and v.z.abs() <= limit
}

// Whether a vector is no longer than 1, apart from rounding.
pub spec fn is_at_most_unit(v: Vec3<F64>) -> Bool {
  fits(v, 2.0) and v.length_squared() <= 1.000000000001
}

pub spec fn along(direction: Vec3<F64>, v: Vec3<F64>) -> F64 {
  opaque

  direction.dot(v)
}

// Adding in F32 is off by one rounding. `p` and `q` bound the coordinates of `a` and `b`.
pub proof fn sum_is_close(d: Vec3<F64>, a: Vec3<F32>, b: Vec3<F32>, p: F64, q: F64, scale: F64) {
  spec (first, second, sum) = (a.to_f64(), b.to_f64(), (a + b).to_f64())

  require is_scale(scale), is_at_most_unit(d), fits(first, p), fits(second, q), p + q <= 1.1 * scale

  claim fits(sum, p + q + 6.7e-8 * scale)
  claim (along(d, sum) - (along(d, first) + along(d, second))).abs() <= 1.15e-7 * scale

  sum_rounds(a.x, b.x, p, q, scale)
  sum_rounds(a.y, b.y, p, q, scale)
  sum_rounds(a.z, b.z, p, q, scale)
  one_rounding_apart(d, sum, first + second, scale)
  along_a_sum(d, first, second, scale)
  along_is_bounded(d, first, scale)
  along_is_bounded(d, second, scale)
  along_is_bounded(d, sum, scale)
  along_is_bounded(d, first + second, scale)
  sum_errors_add_up(
    along(d, first),
    along(d, second),
    along(d, first + second),
    along(d, sum),
    scale,
  )
}

// An offset times its weight in F32 goes no farther than its reach does, apart from one rounding.
pub proof fn product_is_close(
  d: Vec3<F64>,
  offset: Vec3<F32>,
  weight: F32,
  reach: F64,
  scale: F64,
) {
  spec (v, product) = (offset.to_f64(), offset.scale(weight).to_f64())

  require is_scale(scale), is_at_most_unit(d), is_length(reach), fits(v, 1e10), v.length() <= reach
  require 0.0 <= weight <= 1.0, F64(weight) * reach <= 1.01 * scale

  claim fits(product, F64(weight) * reach + 6.7e-8 * scale)
  claim along(d, product) <= F64(weight) * reach + 1.16e-7 * scale

  length_covers(v, reach)
  product_rounds(offset.x, weight, reach, scale)
  product_rounds(offset.y, weight, reach, scale)
  product_rounds(offset.z, weight, reach, scale)
  along_is_no_longer(d, v, reach)
  along_a_multiple(d, v, weight, reach)
  one_rounding_apart(d, product, v.scale(weight), scale)
  along_is_bounded(d, product, scale)
  along_is_bounded(d, v.scale(weight), scale)
  product_errors_add_up(F64(weight) * reach, along(d, v.scale(weight)), along(d, product), scale)
}

// Along its own direction, a vector has all of its length.
pub proof fn along_itself(v: Vec3<F64>) {
  require fits(v, 1e18), v.length() >= 1e-25

  claim is_at_most_unit(v / v.length())
  claim along(v / v.length(), v) >= 0.99999999999 * v.length()

  unfold along(v / v.length(), v)
}

// This is the Cauchy-Schwarz inequality.
proof fn along_is_no_longer(d: Vec3<F64>, v: Vec3<F64>, length: F64) {
  require is_at_most_unit(d), fits(v, 1e19), v.length() <= length, is_length(length)

  claim along(d, v).abs() <= 1.0000000001 * length

  length_covers(v, length)
  cosine_is_at_most_one(d, v / length)
}

proof fn cosine_is_at_most_one(a: Vec3<F64>, b: Vec3<F64>) {
  require is_at_most_unit(a), is_at_most_unit(b)

  claim a.dot(b).abs() <= 1.000000000002

  // Multiplied out, these squares bound the dot product on each side.
  prove (a - b).length_squared() >= 0.0 and (a + b).length_squared() >= 0.0
}

pub proof fn length_covers(v: Vec3<F64>, length: F64) {
  require fits(v, 1e19), v.length() <= length, is_length(length)

  claim is_at_most_unit(v / length)
  claim fits(v, 1.00000000001 * length)

  prove (v / length).length_squared() <= 1.000000000001
  prove fits(v / length, 1.000000000002)
}

// The diagonal of a cube is the square root of 3 times its side.
pub proof fn diagonal(v: Vec3<F64>, limit: F64) {
  require fits(v, limit), is_length(limit)

  claim v.length() <= 1.7321 * limit
}

proof fn along_a_diagonal(d: Vec3<F64>, v: Vec3<F64>, limit: F64) {
  require is_at_most_unit(d), fits(v, limit), 1e-25 <= limit <= 1e18

  claim along(d, v).abs() <= 1.7322 * limit

  along_is_no_longer(d, v, 1.7321 * limit)
}

pub proof fn along_is_bounded(d: Vec3<F64>, v: Vec3<F64>, scale: F64) {
  require is_scale(scale), fits(d, 2.0), fits(v, 4.0 * scale)

  claim is_modest(along(d, v), scale)
}

pub spec fn is_modest(x: F64, scale: F64) -> Bool { x.abs() <= 25.0 * scale }

proof fn along_a_sum(d: Vec3<F64>, a: Vec3<F64>, b: Vec3<F64>, scale: F64) {
  require is_scale(scale), fits(d, 2.0), fits(a, 4.0 * scale), fits(b, 4.0 * scale)

  claim (along(d, a + b) - (along(d, a) + along(d, b))).abs() <= 1e-12 * scale

  unfold along(d, a)
  unfold along(d, b)
  unfold along(d, a + b)
}

pub proof fn along_a_difference(d: Vec3<F64>, a: Vec3<F64>, b: Vec3<F64>, scale: F64) {
  require is_scale(scale), fits(d, 2.0), fits(a, 4.0 * scale), fits(b, 4.0 * scale)

  claim (along(d, a - b) - (along(d, a) - along(d, b))).abs() <= 1e-12 * scale
}

proof fn along_a_multiple(d: Vec3<F64>, v: Vec3<F64>, weight: F64, length: F64) {
  require fits(d, 2.0), fits(v, 2.0 * length), is_length(length), 0.0 <= weight <= 1.0
  require along(d, v) <= 1.0000000001 * length

  claim along(d, v.scale(weight)) <= 1.000000001 * (weight * length) + 1e-30

  unfold along(d, v)
  unfold along(d, v.scale(weight))
}

proof fn one_rounding_apart(d: Vec3<F64>, a: Vec3<F64>, b: Vec3<F64>, scale: F64) {
  require is_scale(scale), is_at_most_unit(d), fits(a, 2.0 * scale), fits(b, 2.0 * scale)
  require fits(a - b, 6.6e-8 * scale)

  claim (along(d, a) - along(d, b)).abs() <= 1.144e-7 * scale

  along_a_diagonal(d, a - b, 6.6e-8 * scale)
  along_a_difference(d, a, b, scale)
  along_is_bounded(d, a, scale)
  along_is_bounded(d, b, scale)
  gap_errors_add_up(along(d, a), along(d, b), along(d, a - b), scale)
}

// The rest are about single numbers, which the prover handles best with no vectors in sight.

proof fn sum_rounds(a: F32, b: F32, p: F64, q: F64, scale: F64) {
  require is_scale(scale), F64(a).abs() <= p, F64(b).abs() <= q, p + q <= 1.1 * scale

  claim (F64(a + b) - (F64(a) + F64(b))).abs() <= 6.6e-8 * scale
  claim F64(a + b).abs() <= p + q + 6.7e-8 * scale
  claim F64(a + b).abs() <= 2.0 * scale and (F64(a) + F64(b)).abs() <= 2.0 * scale
  claim F64(a).abs() <= 2.0 * scale and F64(b).abs() <= 2.0 * scale

  prove 0.0 <= p <= 2e17 and 0.0 <= q <= 2e17
  prove a.abs() <= 1e18 and b.abs() <= 1e18
  prove F64(a).abs() + F64(b).abs() <= 1.1001 * scale
}

proof fn product_rounds(a: F32, weight: F32, reach: F64, scale: F64) {
  require is_scale(scale), is_length(reach), a.abs() <= 1e10, F64(a).abs() <= 1.00000000001 * reach
  require 0.0 <= weight <= 1.0, F64(weight) * reach <= 1.01 * scale

  claim (F64(a * weight) - F64(a) * F64(weight)).abs() <= 6.6e-8 * scale
  claim F64(a * weight).abs() <= F64(weight) * reach + 6.7e-8 * scale
  claim F64(a * weight).abs() <= 2.0 * scale and (F64(a) * F64(weight)).abs() <= 2.0 * scale

  prove F64(a).abs() * F64(weight) <= 1.0000000001 * (F64(weight) * reach) + 1e-30
}

proof fn gap_errors_add_up(a: F64, b: F64, gap: F64, scale: F64) {
  require is_scale(scale), is_modest(a, scale), is_modest(b, scale)
  require gap.abs() <= 1.7322 * (6.6e-8 * scale), (gap - (a - b)).abs() <= 1e-12 * scale

  claim (a - b).abs() <= 1.144e-7 * scale
}

proof fn sum_errors_add_up(a: F64, b: F64, exact: F64, rounded: F64, scale: F64) {
  require is_scale(scale), is_modest(a, scale), is_modest(b, scale)
  require is_modest(exact, scale), is_modest(rounded, scale)
  require (rounded - exact).abs() <= 1.144e-7 * scale, (exact - (a + b)).abs() <= 1e-12 * scale

  claim (rounded - (a + b)).abs() <= 1.15e-7 * scale
}

proof fn product_errors_add_up(distance: F64, exact: F64, rounded: F64, scale: F64) {
  require is_scale(scale), is_modest(exact, scale), is_modest(rounded, scale)
  require 0.0 <= distance <= 1.01 * scale, exact <= 1.000000001 * distance + 1e-30
  require (rounded - exact).abs() <= 1.144e-7 * scale

  claim rounded <= distance + 1.16e-7 * scale
}
