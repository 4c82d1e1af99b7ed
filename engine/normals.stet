// Works out the direction that a mesh's surface faces at each vertex.

import vectors { Vec3 }
import ./patches { Patch, Triangle }

// A sum of triangles' normals, each as long as twice its triangle's area.
pub type Sum = Vec3<F32>

pub fn make_sums(vertex_count: Size) -> List<Sum> { List.filled(vertex_count, Vec3<F32>.zero()) }

// The normals of a whole mesh.
pub fn of(positions: [Vec3<F32>], triangles: [Triangle]) -> List<Vec3<F32>> {
  whole = Patch.around(List.filled(positions.size, true), triangles)
  var sums = make_sums(positions.size), normals = List.filled(positions.size, Vec3<F32>.zero())
  refresh(edit normals, whole, positions, triangles, edit sums)
  normals
}

// Works out the normals of a patch's vertices, and leaves the others alone. `sums` is scratch
// space.
pub simd fn refresh(
  edit normals: [Vec3<F32>],
  patch: Patch,
  positions: [Vec3<F32>],
  triangles: [Triangle],
  edit sums: [Sum],
) {
  require normals.size == positions.size, sums.size == positions.size

  patch.vertices.each((start, end) => sums[start..end].fill(Vec3.zero()))

  // This also adds to some sums outside the patch, which are never read.
  patch.triangles.each((start, end) => {
    for corners in triangles[start..end] {
      origin = positions[corners[0]]
      area = (positions[corners[1]] - origin).cross(positions[corners[2]] - origin)
      for corner in corners { sums[corner] += area }
    }
  })

  patch.vertices.each((start, end) => normalize(edit normals[start..end], sums[start..end]))
}

inline fn normalize(edit normals: [Vec3<F32>], sums: [Sum]) {
  require normals.size == sums.size

  for i, sum in sums { normals[i] = direction(sum) }
}

// Unlike Vec3.normalize, this scales the vector before it squares it. An area's square would
// overflow or vanish on a mesh in very small or very large units.
inline fn direction(vector: Vec3<F32>) -> Vec3<F32> {
  size = vector.x.abs() + vector.y.abs() + vector.z.abs()
  scaled = vector.scale(1.0 / size)
  unit = scaled.scale(1.0 / scaled.length())
  if size >= F32.smallest_normal() { unit } else { Vec3.zero() }
}
