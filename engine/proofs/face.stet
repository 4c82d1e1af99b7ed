part of face

spec fn path_of(rig: Rig, full: [F32], kept: [F32], vertex: Int) -> Path {
  Path {
    start: plain.at(rig.neutral, vertex),
    offsets: rig.runs.shapes.map(shape => plain.at(shape.offsets, vertex)),
    full,
    kept,
    reaches: rig.runs.reaches,
    extent: rig.extent,
  }
}

proof fn vertex_moves_little(
  rig: Rig,
  full: [F32],
  kept: [F32],
  allowance: F64,
  vertex: Int,
  a: Vec3<F32>,
  b: Vec3<F32>,
) {
  require full.size == kept.size, kept.size == rig.runs.shapes.size <= most_shapes
  require every i, weight in full {
    0.0 <= weight <= 1.0 and (kept[i] == 0.0 or identical(kept[i], weight))
  }

  require allowance >= 0.0,
    skipping.leaves_room(full, kept, rig.runs.reaches, rig.extent, allowance)
  require 0 <= vertex < rig.neutral.size
  require a == blended(rig.neutral, rig.runs.shapes, terms_of(full, full.size))[vertex]
  require b == blended(rig.neutral, rig.runs.shapes, terms_of(kept, kept.size))[vertex]

  claim distance_between(a, b) <= max(allowance, 1e-12)

  path = path_of(rig, full, kept, vertex)
  prove every i, weight in full { is_term(path.offsets[i], weight, path.reaches[i]) }
  path_is_blended(rig, full, kept, full, vertex, full.size)
  path_is_blended(rig, full, kept, kept, vertex, full.size)
  path_keeps_to(path, allowance)
  zeros_are_no_distance(a, b, path.after(full, full.size), path.after(kept, full.size))
}

proof fn path_is_blended(rig: Rig, full: [F32], kept: [F32], weights: [F32], vertex: Int, n: Int) {
  require 0 <= n <= weights.size, weights.size == rig.runs.shapes.size <= most_shapes
  require 0 <= vertex < rig.neutral.size
  decreases n

  claim identical(
    path_of(rig, full, kept, vertex).after(weights, n),
    blended(rig.neutral, rig.runs.shapes, terms_of(weights, n))[vertex],
  )

  if n > 0 { path_is_blended(rig, full, kept, weights, vertex, n - 1) }
}

proof fn zeros_are_no_distance(a: Vec3<F32>, b: Vec3<F32>, u: Vec3<F32>, v: Vec3<F32>) {
  require a == u, b == v

  claim identical(distance_between(a, b), distance_between(u, v)) or distance_between(u, v).is_nan()

  squares_agree(a.x, b.x, u.x, v.x)
  squares_agree(a.y, b.y, u.y, v.y)
  squares_agree(a.z, b.z, u.z, v.z)
}

proof fn squares_agree(a: F32, b: F32, u: F32, v: F32) {
  spec (first, second) = (F64(a) - F64(b), F64(u) - F64(v))

  require a == u, b == v

  claim identical(first * first, second * second) or second.is_nan()
}
