// Builds and compares meshes.

import vectors { Vec3, vec3 }

// A mesh of one vertex.
pub fn point(x: F32, y: F32, z: F32) -> List<Vec3<F32>> { [vec3(x, y, z)] }

// Comparing these is stricter than ==, which takes -0 for 0.
pub fn bits(vertices: [Vec3<F32>]) -> List<(u32, u32, u32)> {
  vertices.map(v => (v.x.bits(), v.y.bits(), v.z.bits()))
}

pub fn with_vertex(mesh: [Vec3<F32>], vertex: Int, value: Vec3<F32>) -> List<Vec3<F32>> {
  var changed = copy mesh
  changed[vertex] = value
  changed
}

// The triangles that join each of a mesh's vertices to the next two.
pub fn strip_triangles(vertex_count: Int) -> List<[u32; 3]> {
  List.filled_by(max(vertex_count - 2, 0), i => [u32(i), u32(i + 1), u32(i + 2)])
}

// A flat strip's vertices, which zigzag along x. It starts again from the same place after each
// `lap`.
pub fn strip_vertices(count: Size, lap: Size) -> List<Vec3<F32>> {
  List.filled_by(count, i => vec3(F32(i % lap), F32(i % 2), 0.0))
}

// A sculpt of a flat mesh, with one vertex raised to z = 1.
pub fn lifted(mesh: [Vec3<F32>], vertex: Int) -> List<Vec3<F32>> {
  with_vertex(mesh, vertex, Vec3 { ..mesh[vertex], z: 1.0 })
}

// The triangles of a square grid. `numbers` has the number of each of its vertices, row by row.
pub fn grid_triangles(side: Size, numbers: [u32]) -> List<[u32; 3]> {
  var triangles = List<[u32; 3]>()
  for i, number in numbers {
    if i % side + 1 == side or i / side + 1 == side { continue }
    triangles.push([number, numbers[i + 1], numbers[i + side]])
    triangles.push([numbers[i + 1], numbers[i + side + 1], numbers[i + side]])
  }

  triangles
}
