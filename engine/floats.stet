// Says when two floats are the same number, for claims to use.

// This is `==`, except that NaN is like itself. So unlike `identical`, it takes -0 for 0.
pub spec fn is_alike(a: F32, b: F32) -> Bool { a == b or a.is_nan() and b.is_nan() }
