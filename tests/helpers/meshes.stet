// Builds and compares small meshes.

import vectors { Vec3, vec3 }

// A mesh of one vertex.
pub fn point(x: F32, y: F32, z: F32) -> List<Vec3<F32>> { [vec3(x, y, z)] }

// Comparing these is stricter than ==, which takes -0 for 0.
pub fn bits(vertices: [Vec3<F32>]) -> List<(u32, u32, u32)> {
  vertices.map(v => (v.x.bits(), v.y.bits(), v.z.bits()))
}

pub fn with_vertex(mesh: [Vec3<F32>], vertex: Int, value: Vec3<F32>) -> List<Vec3<F32>> {
  var changed = copy mesh
  changed[vertex] = value
  changed
}
