// Works out the direction that a mesh's surface faces at each vertex.

import vectors { Vec3, vec3 }
import ./patches { Patch, Triangle }

// A Vec3 with a spare lane, so that one instruction can load it or add to it.
type Row = [F32; 4]

// Working memory, with a row in each list for each vertex.
pub type Scratch {
  points: List<Row>,
  // The sum of a vertex's triangles' normals, each as long as twice the triangle's area. The lanes
  // are z, x and y, which is how a cross product comes out with the fewest shuffles.
  sums: List<Row>,
}

pub fn Scratch.new(vertex_count: Size) -> Scratch {
  rows = List.filled(vertex_count, [F32(0); 4])
  Scratch { points: rows, sums: rows }
}

// The normals of a whole mesh.
pub fn of(positions: [Vec3<F32>], triangles: [Triangle]) -> List<Vec3<F32>> {
  whole = Patch.around(List.filled(positions.size, true), triangles)
  var normals = List.filled(positions.size, Vec3<F32>.zero()), scratch = Scratch(positions.size)
  refresh(edit normals, whole, positions, triangles, edit scratch)
  normals
}

// Works out the normals of a patch's vertices, and leaves the others alone.
pub simd fn refresh(
  edit normals: [Vec3<F32>],
  patch: Patch,
  positions: [Vec3<F32>],
  triangles: [Triangle],
  edit scratch: Scratch,
) {
  require normals.size == positions.size

  edit points = scratch.points[..positions.size]
  edit sums = scratch.sums[..positions.size]
  patch.corners.each((start, end) => {
    load(edit points[start..end], edit sums[start..end], positions[start..end])
  })

  patch.triangles.each((start, end) => add_triangles(edit sums, points, triangles[start..end]))
  patch.vertices.each((start, end) => normalize(edit normals[start..end], sums[start..end]))
}

inline fn load(edit points: [Row], edit sums: [Row], positions: [Vec3<F32>]) {
  require points.size == positions.size

  for i, at in positions { points[i] = [at.x, at.y, at.z, 0.0] }
  sums.fill([F32(0); 4])
}

inline fn add_triangles(edit sums: [Row], points: [Row], triangles: [Triangle]) {
  for corners in triangles {
    area = area_normal(points[corners[0]], points[corners[1]], points[corners[2]])
    for corner in corners { add(edit sums[corner], area) }
  }
}

// Computes (b - a) x (c - a), in the lanes of a Tally's sum.
inline fn area_normal(a: Row, b: Row, c: Row) -> Row {
  var u = [F32(0); 4], v = [F32(0); 4], area = [F32(0); 4]
  for k in 0..4 { u[k] = b[k] - a[k] }
  for k in 0..4 { v[k] = c[k] - a[k] }
  (u_next, v_next) = (rotated(u), rotated(v))
  for k in 0..4 { area[k] = u[k] * v_next[k] - u_next[k] * v[k] }
  area
}

inline fn rotated(row: Row) -> Row {
  var turned = [F32(0); 4]
  for k in 0..4 { turned[k] = row[[1, 2, 0, 3][k]] }
  turned
}

inline fn add(edit sum: Row, area: Row) {
  var total = [F32(0); 4]
  for k in 0..4 { total[k] = sum[k] + area[k] }
  for k in 0..4 { sum[k] = total[k] }
}

inline fn normalize(edit normals: [Vec3<F32>], sums: [Row]) {
  require normals.size == sums.size

  for i, sum in sums { normals[i] = direction(vec3(sum[1], sum[2], sum[0])) }
}

// Unlike Vec3.normalize, this scales the vector before it squares it. An area's square would
// overflow or vanish on a mesh in very small or very large units.
inline fn direction(vector: Vec3<F32>) -> Vec3<F32> {
  size = vector.x.abs() + vector.y.abs() + vector.z.abs()
  scaled = vector.scale(1.0 / size)
  unit = scaled.scale(1.0 / scaled.length())
  if size >= F32.smallest_normal() { unit } else { Vec3.zero() }
}
