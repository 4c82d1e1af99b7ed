part of plain

// A normal only depends on the corners of its own triangles, and not on the signs of their zeros.
pub proof fn same_corners_give_same_normal(
  a: [Vec3<F32>],
  b: [Vec3<F32>],
  triangles: [Triangle],
  vertex: Int,
) {
  require agree_around(a, b, triangles, vertex)

  claim are_alike(normal(a, triangles, vertex), normal(b, triangles, vertex))

  alike_area_sums(a, b, triangles, triangles.size, vertex)
  alike_units(
    area_sum(a, triangles, triangles.size, vertex),
    area_sum(b, triangles, triangles.size, vertex),
  )
}

pub spec fn agree_around(
  a: [Vec3<F32>],
  b: [Vec3<F32>],
  triangles: [Triangle],
  vertex: Int,
) -> Bool {
  every corners in triangles {
    if corners[0] == vertex or corners[1] == vertex or corners[2] == vertex {
      every corner in corners { are_alike(at(a, corner), at(b, corner)) }
    }
  }
}

proof fn alike_area_sums(
  a: [Vec3<F32>],
  b: [Vec3<F32>],
  triangles: [Triangle],
  n: Int,
  vertex: Int,
) {
  require agree_around(a, b, triangles, vertex), 0 <= n <= triangles.size
  decreases n

  claim are_alike(area_sum(a, triangles, n, vertex), area_sum(b, triangles, n, vertex))

  if n == 0 { return }
  alike_area_sums(a, b, triangles, n - 1, vertex)
  corners = triangles[n - 1]
  if corners[0] != vertex and corners[1] != vertex and corners[2] != vertex { return }
  alike_areas(a, b, corners)
  (x, y) = (area_sum(a, triangles, n - 1, vertex), area_sum(b, triangles, n - 1, vertex))
  (u, v) = (area(a, corners), area(b, corners))
  alike_vectors(x, y, u, v)
  alike_vectors(x + u, y + v, u, v)
  alike_vectors(x + u + u, y + v + v, u, v)
}

pub proof fn alike_areas(a: [Vec3<F32>], b: [Vec3<F32>], corners: Triangle) {
  require every corner in corners { are_alike(at(a, corner), at(b, corner)) }

  claim are_alike(area(a, corners), area(b, corners))

  alike_vectors(at(a, corners[1]), at(b, corners[1]), at(a, corners[0]), at(b, corners[0]))
  alike_crosses(
    at(a, corners[1]) - at(a, corners[0]),
    at(b, corners[1]) - at(b, corners[0]),
    at(a, corners[2]) - at(a, corners[0]),
    at(b, corners[2]) - at(b, corners[0]),
  )
}

pub proof fn alike_vectors(a: Vec3<F32>, b: Vec3<F32>, u: Vec3<F32>, v: Vec3<F32>) {
  require are_alike(a, b), are_alike(u, v)

  claim are_alike(a + u, b + v) and are_alike(a - u, b - v)
}

proof fn alike_crosses(a: Vec3<F32>, b: Vec3<F32>, u: Vec3<F32>, v: Vec3<F32>) {
  require are_alike(a, b), are_alike(u, v)

  claim are_alike(a.cross(u), b.cross(v))
}

pub proof fn alike_lengths(a: Vec3<F32>, b: Vec3<F32>) {
  require are_alike(a, b)

  claim identical(a.to_f64().length_squared(), b.to_f64().length_squared())
}

pub proof fn alike_units(a: Vec3<F32>, b: Vec3<F32>) {
  require are_alike(a, b)

  claim are_alike(unit(a), unit(b))

  size = a.x.abs() + a.y.abs() + a.z.abs()
  (u, v) = (a.scale(1.0 / size), b.scale(1.0 / size))
  prove are_alike(u, v)
  prove identical(u.x * u.x, v.x * v.x)
    and identical(u.y * u.y, v.y * v.y)
    and identical(u.z * u.z, v.z * v.z)
  prove are_alike(u.scale(1.0 / u.length()), v.scale(1.0 / u.length()))
}

pub proof fn stays_finite(mesh: [Vec3<F32>], shapes: [Shape], terms: [Term]) {
  require is_within(mesh, farthest), every shape in shapes { is_within(shape.offsets, 1e10) }
  require every term in terms { -1.0 <= term.weight <= 1.0 }
  decreases terms.size

  claim is_within(blended(mesh, shapes, terms), farthest)

  if terms.size == 0 { return }
  (earlier, term) = (terms[..terms.size - 1], terms[terms.size - 1])
  stays_finite(mesh, shapes, earlier)
  prove every i, v in blended(mesh, shapes, terms) {
    -farthest <= v.x <= farthest and -farthest <= v.y <= farthest and -farthest <= v.z <= farthest
  } by {
    (before, step) = (blended(mesh, shapes, earlier)[i], offset(shapes, term.shape, i))
    step_stays_finite(before.x, step.x, term.weight)
    step_stays_finite(before.y, step.y, term.weight)
    step_stays_finite(before.z, step.z, term.weight)
  }
}

proof fn step_stays_finite(sum: F32, step: F32, weight: F32) {
  require -farthest <= sum <= farthest, -1e10 <= step <= 1e10, -1.0 <= weight <= 1.0

  claim -farthest <= sum + step * weight <= farthest
}

pub proof fn unit_has_length_one(sum: Vec3<F32>) {
  spec size = sum.x.abs() + sum.y.abs() + sum.z.abs()

  require size <= F32.max_value()

  claim if size < F32.smallest_normal() {
    is_zero(unit(sum))
  } else {
    (unit(sum).to_f64().length() - 1.0).abs() <= 1e-6
  }

  unfold unit(sum)
  if size < F32.smallest_normal() { return }
  shares_add_up_to_one(sum.x.abs(), sum.y.abs(), sum.z.abs())
  share_ignores_sign(sum.x, 1.0 / size)
  share_ignores_sign(sum.y, 1.0 / size)
  share_ignores_sign(sum.z, 1.0 / size)
  normalizes(sum.scale(1.0 / size))
}

proof fn shares_add_up_to_one(x: F32, y: F32, z: F32) {
  spec factor = 1.0 / (x + y + z)

  require x >= 0.0, y >= 0.0, z >= 0.0, F32.smallest_normal() <= x + y + z <= F32.max_value()

  claim 0.0 <= factor <= 1e38
  claim 0.99 <= x * factor + y * factor + z * factor <= 1.01

  prove x <= x + y + z and y <= x + y + z and z <= x + y + z
  prove x <= F32.max_value() and y <= F32.max_value() and z <= F32.max_value()
  prove 0.999 <= (x + y + z) * factor <= 1.001
  prove 0.998 <= (F64(x) + F64(y) + F64(z)) / F64(x + y + z) <= 1.002
}

proof fn share_ignores_sign(x: F32, factor: F32) {
  require x.abs() <= F32.max_value(), 0.0 <= factor <= 1e38

  claim (x * factor).abs() == x.abs() * factor
}

proof fn normalizes(v: Vec3<F32>) {
  require 0.99 <= v.x.abs() + v.y.abs() + v.z.abs() <= 1.01

  claim (v.scale(1.0 / v.length()).to_f64().length() - 1.0).abs() <= 1e-6

  prove v.x.abs() <= 1.01 and v.y.abs() <= 1.01 and v.z.abs() <= 1.01
}
