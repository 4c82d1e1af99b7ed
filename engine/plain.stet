// Plain blending in F32, which the claims compare the package with. None of it is compiled.

import vectors { Vec3, vec3 }
import ./floats { is_alike }
import ./parts { Term }
import ./patches { Triangle }
import ./tiles { Blocks }

part proofs/plain

// An offset for every vertex, and the blocks whose positions or normals those may change.
pub spec data Shape { offsets: List<Vec3<F32>>, patch: List<Blocks> }

// Adds each term's shape to a whole mesh, one after another.
pub spec fn blended(mesh: [Vec3<F32>], shapes: [Shape], terms: [Term]) -> [Vec3<F32>] {
  claim result.size == mesh.size

  term = terms.last() else return mesh
  before = blended(mesh, shapes, terms[..terms.size - 1])
  range_list(0, mesh.size)
    .map(i => at(before, i) + offset(shapes, term.shape, i).scale(term.weight))
}

pub spec fn minus(sculpt: [Vec3<F32>], neutral: [Vec3<F32>]) -> [Vec3<F32>] {
  range_list(0, sculpt.size).map(i => at(sculpt, i) - at(neutral, i))
}

// Whether a coordinate of an offset is too small to keep, in a shape whose longest is `reach` long.
pub spec fn is_negligible(x: F32, reach: F64) -> Bool { F64(x.abs()) < 1e-12 * reach }

pub spec fn kept(x: F32, reach: F64) -> F32 {
  if is_negligible(x, reach) { 0.0 } else { x }
}

pub spec fn trimmed(offsets: [Vec3<F32>], reach: F64) -> [Vec3<F32>] {
  offsets.map(v => vec3(kept(v.x, reach), kept(v.y, reach), kept(v.z, reach)))
}

// Whether `reach` is the length of the longest offset.
pub spec fn is_longest(reach: F64, offsets: [Vec3<F32>]) -> Bool {
  (every offset in offsets { offset.to_f64().length() <= reach })
    and (reach == 0.0 or any offset in offsets { offset.to_f64().length() == reach })
}

pub spec fn offset(shapes: [Shape], shape: Int, vertex: Int) -> Vec3<F32> {
  if 0 <= shape < shapes.size { at(shapes[shape].offsets, vertex) } else { Vec3.zero() }
}

pub spec fn at(mesh: [Vec3<F32>], vertex: Int) -> Vec3<F32> { mesh.get(vertex) else Vec3.zero() }

pub spec fn are_alike(a: Vec3<F32>, b: Vec3<F32>) -> Bool {
  is_alike(a.x, b.x) and is_alike(a.y, b.y) and is_alike(a.z, b.z)
}

pub spec fn is_zero(vector: Vec3<F32>) -> Bool {
  vector.x == 0.0 and vector.y == 0.0 and vector.z == 0.0
}

// Whether every coordinate is a number, and no farther than `limit` from 0.
pub spec fn is_within(mesh: [Vec3<F32>], limit: F32) -> Bool {
  every v in mesh {
    -limit <= v.x <= limit and -limit <= v.y <= limit and -limit <= v.z <= limit
  }
}

// A term for each of the first `n` shapes that has a weight.
pub spec fn terms_of(weights: [F32], n: Int) -> [Term] {
  require n <= 1 << 48

  claim result.size <= max(n, 0)

  if not 0 < n <= weights.size { return [] }
  earlier = terms_of(weights, n - 1)
  if weights[n - 1] == 0.0 {
    earlier
  } else {
    earlier + [Term { shape: n - 1, weight: weights[n - 1] }]
  }
}

// The mean direction of a vertex's triangles, weighted by their areas.
pub spec fn normal(mesh: [Vec3<F32>], triangles: [Triangle], vertex: Int) -> Vec3<F32> {
  unit(area_sum(mesh, triangles, triangles.size, vertex))
}

// Adds up the area normals of those of the first `n` triangles that have a corner at the vertex.
pub spec fn area_sum(mesh: [Vec3<F32>], triangles: [Triangle], n: Int, vertex: Int) -> Vec3<F32> {
  if n <= 0 { return Vec3.zero() }
  earlier = area_sum(mesh, triangles, n - 1, vertex)
  corners = triangles.get(n - 1) else return earlier
  with_area(
    earlier,
    area(mesh, corners),
    corners[0] == vertex,
    corners[1] == vertex,
    corners[2] == vertex,
  )
}

// Adds an area to a sum, once for each of the triangle's corners that's at the sum's vertex.
pub spec fn with_area(sum: Vec3<F32>, area: Vec3<F32>, a: Bool, b: Bool, c: Bool) -> Vec3<F32> {
  first = if a { sum + area } else { sum }
  second = if b { first + area } else { first }
  if c { second + area } else { second }
}

pub spec fn area(mesh: [Vec3<F32>], corners: Triangle) -> Vec3<F32> {
  origin = at(mesh, corners[0])
  (at(mesh, corners[1]) - origin).cross(at(mesh, corners[2]) - origin)
}

pub spec fn unit(sum: Vec3<F32>) -> Vec3<F32> {
  opaque

  size = sum.x.abs() + sum.y.abs() + sum.z.abs()
  if not size >= F32.smallest_normal() { return Vec3.zero() }
  scaled = sum.scale(1.0 / size)
  scaled.scale(1.0 / scaled.length())
}

// This is 2^60. Next to it, any offset is lost in rounding, so no blend gets past it.
pub const farthest: F32 = 1_152_921_504_606_846_976.0
