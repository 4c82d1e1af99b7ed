// A sheet of two triangles, which meet at a seam where 3 and 5 are copies of vertices 0 and 1.

import blendshapes { Triangle }
import vectors { Vec3, vec3 }
import ./meshes { with_vertex }

pub const sheet: List<Vec3<F32>> = [
  vec3(0.0, 0.0, 0.0),
  vec3(0.0, 1.0, 0.0),
  vec3(-1.0, 0.0, 0.0),
  vec3(0.0, 0.0, 0.0),
  vec3(1.0, 0.0, 0.0),
  vec3(0.0, 1.0, 0.0),
]

pub const halves: List<Triangle> = [[0, 1, 2], [3, 4, 5]]

pub const up: Vec3<F32> = vec3(0.0, 0.0, 1.0)
pub const flat: List<Vec3<F32>> = List.filled(6, up)
pub const hard: List<Vec3<F32>> = List.filled(3, up) + List.filled(3, vec3(F32(0.6), 0.0, 0.8))

pub const folded: List<Vec3<F32>> = with_vertex(sheet, 4, up)
