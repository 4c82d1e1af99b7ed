// Says when two floats are the same number, for claims to use.

// This is `==`, except that NaN is like itself. So unlike `identical`, it takes -0 for 0.
pub spec fn is_alike(a: F32, b: F32) -> Bool { a == b or a.is_nan() and b.is_nan() }

pub proof fn zero_adds_nothing(sum: F32, offset: F32, weight: F32) {
  claim if offset == 0.0 and weight.is_finite() { is_alike(sum + offset * weight, sum) }
}

// The sign of a zero can only change the sign of a zero.
pub proof fn alike_steps(sum: F32, other_sum: F32, offset: F32, other_offset: F32, weight: F32) {
  claim if is_alike(sum, other_sum) and is_alike(offset, other_offset) {
    is_alike(sum + offset * weight, other_sum + other_offset * weight)
  }
}

// It isn't NaN or negative, or even -0.
pub spec fn is_distance(x: F64) -> Bool { x > 0.0 or identical(x, 0.0) }
