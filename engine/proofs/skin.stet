part of skin

// The signs of zeros make no difference to a normal that follows the skin.
pub proof fn alike_directions_turn_alike(
  normal: Vec3<F32>,
  given: Vec3<F32>,
  rest: Vec3<F32>,
  present: Vec3<F32>,
  other_rest: Vec3<F32>,
  other_present: Vec3<F32>,
) {
  require are_alike(rest, other_rest), are_alike(present, other_present)
  require follows(normal, given, rest, present)

  claim follows(normal, given, other_rest, other_present)

  alike_turns(given, given, rest, other_rest, present, other_present)
}

pub proof fn alike_turns(
  given: Vec3<F32>,
  other_given: Vec3<F32>,
  rest: Vec3<F32>,
  other_rest: Vec3<F32>,
  present: Vec3<F32>,
  other_present: Vec3<F32>,
) {
  require are_alike(given, other_given), are_alike(rest, other_rest)
  require are_alike(present, other_present)

  claim has_turned(rest, present) == has_turned(other_rest, other_present)
  claim is_reversed(rest, present) == is_reversed(other_rest, other_present)
  claim are_alike(turned(given, rest, present), turned(other_given, other_rest, other_present))

  alike_sizes(rest, other_rest)
  alike_sizes(present, other_present)
  plain.alike_vectors(rest, other_rest, present, other_present)
  alike_sizes(rest + present, other_rest + other_present)
  alike_mirrors(given, other_given, rest + present, other_rest + other_present)
  (a, b) = (mirrored(given, rest + present), mirrored(other_given, other_rest + other_present))
  alike_mirrors(a, b, present, other_present)
  (u, v) = (flipped(a, present), flipped(b, other_present))
  alike_sizes(u, v)
  alike_scales(u, v, 1.0 / u.length(), 1.0 / v.length())
}

proof fn alike_sizes(a: Vec3<F32>, b: Vec3<F32>) {
  require are_alike(a, b)

  claim identical(a.length_squared(), b.length_squared()) and is_nonzero(a) == is_nonzero(b)

  prove identical(a.x * a.x, b.x * b.x)
    and identical(a.y * a.y, b.y * b.y)
    and identical(a.z * a.z, b.z * b.z)
}

proof fn alike_scales(a: Vec3<F32>, b: Vec3<F32>, x: F32, y: F32) {
  require are_alike(a, b), is_alike(x, y)

  claim are_alike(a.scale(x), b.scale(y))
}

proof fn alike_mirrors(a: Vec3<F32>, b: Vec3<F32>, u: Vec3<F32>, v: Vec3<F32>) {
  require are_alike(a, b), are_alike(u, v)

  claim are_alike(mirrored(a, u), mirrored(b, v)) and are_alike(flipped(a, u), flipped(b, v))

  alike_sizes(u, v)
  alike_scales(u, v, 2.0 * u.dot(a), 2.0 * v.dot(b))
  plain.alike_vectors(a, b, u.scale(2.0 * u.dot(a)), v.scale(2.0 * v.dot(b)))
  (x, y) = (2.0 * u.dot(a) / u.length_squared(), 2.0 * v.dot(b) / v.length_squared())
  alike_scales(u, v, x, y)
  plain.alike_vectors(a, b, u.scale(x), v.scale(y))
}

pub proof fn a_still_vertex_keeps_its_normal(
  skin: Skin,
  mesh: [Vec3<F32>],
  vertex: Int,
  normal: Vec3<F32>,
) {
  require skin.is_still(mesh, vertex)

  claim skin.is_normal(normal, mesh, vertex) == identical(normal, at(skin.given, vertex))

  same_corners_give_same_direction(skin, skin.neutral, mesh, vertex)
  prove not has_turned(skin.rest_direction(vertex), skin.direction(mesh, vertex))
}

pub proof fn same_corners_give_same_given_normal(
  skin: Skin,
  a: [Vec3<F32>],
  b: [Vec3<F32>],
  vertex: Int,
  in_a: Vec3<F32>,
  in_b: Vec3<F32>,
) {
  require a.size == b.size, every i, position in a { position == b[i] }
  require skin.is_normal(in_a, a, vertex), skin.is_normal(in_b, b, vertex)

  claim are_alike(in_a, in_b)

  same_corners_give_same_direction(skin, a, b, vertex)
  (given, rest) = (at(skin.given, vertex), skin.rest_direction(vertex))
  alike_turns(given, given, rest, rest, skin.direction(a, vertex), skin.direction(b, vertex))
}

pub proof fn joined_vertices_turn_alike(
  skin: Skin,
  mesh: [Vec3<F32>],
  a: Int,
  b: Int,
  at_a: Vec3<F32>,
  at_b: Vec3<F32>,
) {
  require skin.leader(a) == skin.leader(b), at(skin.given, a) == at(skin.given, b)
  require skin.is_normal(at_a, mesh, a), skin.is_normal(at_b, mesh, b)

  claim are_alike(at_a, at_b)

  (rest, present) = (skin.rest_direction(a), skin.direction(mesh, a))
  alike_turns(at(skin.given, a), at(skin.given, b), rest, rest, present, present)
}

// A direction only depends on the corners of its own triangles.
proof fn same_corners_give_same_direction(skin: Skin, a: [Vec3<F32>], b: [Vec3<F32>], vertex: Int) {
  spec own = skin.around(vertex)

  require every corners in own {
    every corner in corners { are_alike(at(a, corner), at(b, corner)) }
  }

  claim are_alike(skin.direction(a, vertex), skin.direction(b, vertex))

  alike_totals(a, b, own, own.size)
  plain.alike_units(total_area(a, own, own.size), total_area(b, own, own.size))
}

proof fn alike_totals(a: [Vec3<F32>], b: [Vec3<F32>], triangles: [Triangle], n: Int) {
  require 0 <= n <= triangles.size,
    every corners in triangles {
      every corner in corners { are_alike(at(a, corner), at(b, corner)) }
    }

  decreases n

  claim are_alike(total_area(a, triangles, n), total_area(b, triangles, n))

  if n == 0 { return }
  alike_totals(a, b, triangles, n - 1)
  corners = triangles[n - 1]
  plain.alike_areas(a, b, corners)
  (x, y) = (total_area(a, triangles, n - 1), total_area(b, triangles, n - 1))
  plain.alike_vectors(x, y, area(a, corners), area(b, corners))
}

pub spec fn Skin.is_alone(self, vertex: Int) -> Bool {
  @leader(vertex) == vertex
    and every other, leader in @leaders { leader != vertex or other == vertex }
}

// A vertex that's joined to no other has the direction that it would have as a normal.
pub proof fn a_lone_vertex_faces_its_own_way(skin: Skin, mesh: [Vec3<F32>], vertex: Int) {
  spec own = skin.around(vertex)

  require skin.is_alone(vertex), is_within(mesh, plain.farthest)

  claim are_alike(plain.normal(mesh, skin.triangles, vertex), skin.direction(mesh, vertex))

  lone_sums_agree(skin, mesh, vertex, skin.triangles.size)
  plain.alike_units(
    plain.area_sum(mesh, skin.triangles, skin.triangles.size, vertex),
    total_area(mesh, own, own.size),
  )
}

proof fn lone_sums_agree(skin: Skin, mesh: [Vec3<F32>], vertex: Int, n: Int) {
  spec own = skin.led_by(vertex, n)

  require skin.is_alone(vertex), is_within(mesh, plain.farthest), 0 <= n <= skin.triangles.size
  decreases n

  claim are_alike(plain.area_sum(mesh, skin.triangles, n, vertex), total_area(mesh, own, own.size))

  if n == 0 { return }
  lone_sums_agree(skin, mesh, vertex, n - 1)
  (corners, earlier) = (skin.triangles[n - 1], skin.led_by(vertex, n - 1))
  (a, b, c) = (corners[0] == vertex, corners[1] == vertex, corners[2] == vertex)
  if not (a or b or c) { return }
  prove every m in 0..=earlier.size {
    identical(total_area(mesh, own, m), total_area(mesh, earlier, m))
  }

  if a and b or b and c or a and c {
    a_line_has_no_area(at(mesh, corners[0]), at(mesh, corners[1]), at(mesh, corners[2]))
  }

  once_is_enough(
    plain.area_sum(mesh, skin.triangles, n - 1, vertex),
    total_area(mesh, earlier, earlier.size),
    area(mesh, corners),
    a,
    b,
    c,
  )
}

proof fn once_is_enough(x: Vec3<F32>, y: Vec3<F32>, u: Vec3<F32>, a: Bool, b: Bool, c: Bool) {
  require are_alike(x, y), a or b or c, Int(a) + Int(b) + Int(c) == 1 or is_zero(u)

  claim are_alike(plain.with_area(x, u, a, b, c), y + u)
}

proof fn a_line_has_no_area(a: Vec3<F32>, b: Vec3<F32>, c: Vec3<F32>) {
  require is_within([a, b, c], plain.farthest)
  require identical(a, b) or identical(b, c) or identical(a, c)

  claim is_zero((b - a).cross(c - a))

  prove is_within([b - a, c - a], 3e18)
}

pub proof fn a_given_normal_stays_a_unit(
  skin: Skin,
  mesh: [Vec3<F32>],
  vertex: Int,
  normal: Vec3<F32>,
) {
  spec given = at(skin.given, vertex)

  require is_unit(given, 0.001), skin.is_normal(normal, mesh, vertex)

  claim identical(normal, given) or is_unit(normal, 1e-6)

  (own, rest, present) =
    (skin.around(vertex), skin.rest_direction(vertex), skin.direction(mesh, vertex))
  if not has_turned(rest, present) { return }

  // Turning only keeps a length if both directions are unit vectors.
  a_direction_is_a_unit(total_area(skin.neutral, own, own.size))
  a_direction_is_a_unit(total_area(mesh, own, own.size))
  if is_reversed(rest, present) {
    plain.alike_lengths(normal, present)
  } else {
    turning_gives_a_unit(given, rest, present)
    plain.alike_lengths(normal, turned(given, rest, present))
  }
}

proof fn a_direction_is_a_unit(sum: Vec3<F32>) {
  require is_nonzero(unit(sum))

  claim is_unit(unit(sum), 1e-6)

  size = sum.x.abs() + sum.y.abs() + sum.z.abs()
  if not size <= F32.max_value() {
    overflow_gives_no_direction(sum, size)
    return
  }

  plain.unit_has_length_one(sum)
}

proof fn overflow_gives_no_direction(sum: Vec3<F32>, size: F32) {
  spec scaled = sum.scale(1.0 / size)

  require not size <= F32.max_value()

  claim not is_nonzero(scaled.scale(1.0 / scaled.length()))

  prove scaled.x == 0.0 or scaled.x.is_nan()
  prove scaled.y == 0.0 or scaled.y.is_nan()
  prove scaled.z == 0.0 or scaled.z.is_nan()
}

proof fn turning_gives_a_unit(given: Vec3<F32>, rest: Vec3<F32>, present: Vec3<F32>) {
  require is_unit(given, 0.001), is_unit(rest, 1e-6), is_unit(present, 1e-6)
  require not is_reversed(rest, present)

  claim is_unit(turned(given, rest, present), 1e-6)

  a_unit_is_small(given)
  a_unit_is_small(rest)
  a_unit_is_small(present)
  mirroring_keeps_length(given, rest + present)
  flipping_keeps_length(mirrored(given, rest + present), present)
  rescaling_gives_a_unit(flipped(mirrored(given, rest + present), present))
}

pub spec fn is_below(v: Vec3<F32>, limit: F32) -> Bool {
  v.x.abs() <= limit and v.y.abs() <= limit and v.z.abs() <= limit
}

pub proof fn a_unit_is_small(v: Vec3<F32>) {
  require is_unit(v, 0.001)

  claim is_below(v, 1.01) and 0.99 <= v.length_squared() <= 1.01

  prove is_below(v, 1.01)
}

proof fn mirroring_keeps_length(v: Vec3<F32>, axis: Vec3<F32>) {
  require is_below(v, 1.01), is_below(axis, 2.1), axis.length_squared() >= 3e-4

  claim (mirrored(v, axis).length_squared() - v.length_squared()).abs() <= 0.05
}

proof fn flipping_keeps_length(v: Vec3<F32>, axis: Vec3<F32>) {
  require v.length_squared() <= 1.1, is_below(axis, 1.01), is_unit(axis, 1e-6)

  claim (flipped(v, axis).length_squared() - v.length_squared()).abs() <= 0.001

  prove is_below(v, 1.1)
}

proof fn rescaling_gives_a_unit(v: Vec3<F32>) {
  require 0.9 <= v.length_squared() <= 1.1

  claim is_unit(rescaled(v), 1e-6)
}
