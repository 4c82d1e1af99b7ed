// Plain shading with given normals, which the claims compare the package with. None of it is
// compiled.

import vectors { Vec3 }
import ./floats { is_alike }
import ./patches { Triangle, are_within }
import ./plain { are_alike, area, at, is_within, is_zero, unit }

part proofs/skin

// A neutral mesh and its given normals. Joined vertices have the same leader, which is one of them.
pub spec data Skin {
  neutral: List<Vec3<F32>>,
  triangles: List<Triangle>,
  given: List<Vec3<F32>>,
  leaders: List<Size>,
}

pub spec fn Skin.is_valid(self) -> Bool {
  are_leaders(@leaders, @neutral, @given)
    and are_within(@triangles, @neutral.size)
    and is_within(@neutral, 1e9)
    and are_given(@given)
}

pub spec fn Skin.is_of(
  self,
  neutral: [Vec3<F32>],
  triangles: [Triangle],
  given: [Vec3<F32>],
) -> Bool {
  identical(@neutral[..], neutral) and @triangles == triangles and identical(@given[..], given)
}

// Whether two vertices have the same leader just when their positions and normals are equal.
pub spec fn are_leaders(leaders: [Size], neutral: [Vec3<F32>], given: [Vec3<F32>]) -> Bool {
  leaders.size == neutral.size == given.size
    and (every leader in leaders { leader < leaders.size and leaders[leader] == leader })
    and every a in 0..leaders.size {
      every b in 0..leaders.size {
        (leaders[a] == leaders[b]) == (neutral[a] == neutral[b] and given[a] == given[b])
      }
    }
}

pub spec fn are_given(normals: [Vec3<F32>]) -> Bool {
  every normal in normals { is_unit(normal, 0.001) }
}

pub spec fn is_unit(vector: Vec3<F32>, tolerance: F64) -> Bool {
  (vector.to_f64().length() - 1.0).abs() <= tolerance
}

pub spec fn Skin.leader(self, vertex: Int) -> Int {
  if 0 <= vertex < @leaders.size { @leaders[vertex] } else { vertex }
}

// The triangles of a vertex and of all those that are joined to it.
pub spec fn Skin.around(self, vertex: Int) -> [Triangle] {
  @led_by(@leader(vertex), @triangles.size)
}

// Those of the first `n` triangles that have a corner with this leader.
pub spec fn Skin.led_by(self, leader: Int, n: Int) -> [Triangle] {
  claim every corners in result { @triangles.has(corners) and @has_corner(corners, leader) }

  if not 0 < n <= @triangles.size { return [] }
  earlier = @led_by(leader, n - 1)
  if @has_corner(@triangles[n - 1], leader) { earlier + [@triangles[n - 1]] } else { earlier }
}

pub spec fn Skin.has_corner(self, corners: Triangle, leader: Int) -> Bool {
  @leader(corners[0]) == leader or @leader(corners[1]) == leader or @leader(corners[2]) == leader
}

pub spec fn Skin.direction(self, mesh: [Vec3<F32>], vertex: Int) -> Vec3<F32> {
  unit(total_area(mesh, @around(vertex), @around(vertex).size))
}

pub spec fn Skin.rest_direction(self, vertex: Int) -> Vec3<F32> {
  if @cancels(vertex) { Vec3.zero() } else { @direction(@neutral, vertex) }
}

pub spec fn total_area(mesh: [Vec3<F32>], triangles: [Triangle], n: Int) -> Vec3<F32> {
  if not 0 < n <= triangles.size { return Vec3.zero() }
  total_area(mesh, triangles, n - 1) + area(mesh, triangles[n - 1])
}

// Whether the triangles that make a vertex's direction cancel out at rest, or have no real area.
pub spec fn Skin.cancels(self, vertex: Int) -> Bool { have_no_area(@neutral, @around(vertex)) }

pub spec fn have_no_area(mesh: [Vec3<F32>], triangles: [Triangle]) -> Bool {
  net_area(mesh, triangles).length() <= 1e-5 * longest_side_squared(mesh, triangles)
}

pub spec fn net_area(mesh: [Vec3<F32>], triangles: [Triangle]) -> Vec3<F64> {
  corners = triangles.last() else return Vec3.zero()
  (u, v) = sides_of(mesh, corners)
  net_area(mesh, triangles[..triangles.size - 1]) + u.cross(v).scale(0.5)
}

pub spec fn longest_side_squared(mesh: [Vec3<F32>], triangles: [Triangle]) -> F64 {
  corners = triangles.last() else return 0.0
  (u, v) = sides_of(mesh, corners)
  own = max(max(u.length_squared(), v.length_squared()), (v - u).length_squared())
  max(longest_side_squared(mesh, triangles[..triangles.size - 1]), own)
}

// The two sides that start at a triangle's first corner, in F64.
spec fn sides_of(mesh: [Vec3<F32>], corners: Triangle) -> (Vec3<F64>, Vec3<F64>) {
  origin = at(mesh, corners[0]).to_f64()
  (at(mesh, corners[1]).to_f64() - origin, at(mesh, corners[2]).to_f64() - origin)
}

// Whether every corner of the triangles that make a vertex's direction is in its neutral place.
pub spec fn Skin.is_still(self, mesh: [Vec3<F32>], vertex: Int) -> Bool {
  every corners in @around(vertex) {
    every corner in corners { are_alike(at(@neutral, corner), at(mesh, corner)) }
  }
}

// Whether this is the normal that a vertex should have when the mesh is at these positions.
pub spec fn Skin.is_normal(self, normal: Vec3<F32>, mesh: [Vec3<F32>], vertex: Int) -> Bool {
  follows(normal, at(@given, vertex), @rest_direction(vertex), @direction(mesh, vertex))
}

pub spec fn follows(
  normal: Vec3<F32>,
  given: Vec3<F32>,
  rest: Vec3<F32>,
  present: Vec3<F32>,
) -> Bool {
  if not has_turned(rest, present) {
    identical(normal, given)
  } else if is_reversed(rest, present) {
    are_alike(normal, present)
  } else {
    are_alike(normal, turned(given, rest, present))
  }
}

// A sum of areas that overflows gives NaN, which is no direction either.
pub spec fn has_turned(rest: Vec3<F32>, present: Vec3<F32>) -> Bool {
  rest != present and is_nonzero(rest) and is_nonzero(present)
}

pub spec fn is_nonzero(v: Vec3<F32>) -> Bool { v.x.abs() + v.y.abs() + v.z.abs() > 0.0 }

// Whether they're more than 179 degrees apart. The limit is (2 sin 0.5°)².
pub spec fn is_reversed(rest: Vec3<F32>, present: Vec3<F32>) -> Bool {
  (rest + present).length_squared() < 3.046097e-4
}

pub spec fn turned(given: Vec3<F32>, rest: Vec3<F32>, present: Vec3<F32>) -> Vec3<F32> {
  opaque

  rescaled(flipped(mirrored(given, rest + present), present))
}

// These reflect a vector in the plane that's square to an axis. For `flipped`, that's a unit one.
pub spec fn mirrored(v: Vec3<F32>, axis: Vec3<F32>) -> Vec3<F32> {
  v - axis.scale(2.0 * axis.dot(v) / axis.length_squared())
}

pub spec fn flipped(v: Vec3<F32>, axis: Vec3<F32>) -> Vec3<F32> {
  v - axis.scale(2.0 * axis.dot(v))
}

pub spec fn rescaled(v: Vec3<F32>) -> Vec3<F32> { v.scale(1.0 / v.length()) }
