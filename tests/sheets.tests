// A sheet of two triangles, which meet at a seam where 3 and 5 are copies of vertices 0 and 1.

import blendshapes { Face, Rig, Triangle }
import vectors { Vec3, vec3 }
import ./blending { blend_both_ways }
import ./samples { bits }

pub const sheet: List<Vec3<F32>> = [
  vec3(0.0, 0.0, 0.0),
  vec3(0.0, 1.0, 0.0),
  vec3(-1.0, 0.0, 0.0),
  vec3(0.0, 0.0, 0.0),
  vec3(1.0, 0.0, 0.0),
  vec3(0.0, 1.0, 0.0),
]

pub const halves: List<Triangle> = [[0, 1, 2], [3, 4, 5]]

pub const up: Vec3<F32> = vec3(0.0, 0.0, 1.0)
pub const flat: List<Vec3<F32>> = List.filled(6, up)
pub const hard: List<Vec3<F32>> = List.filled(3, up) + List.filled(3, vec3(F32(0.6), 0.0, 0.8))

pub const folded: List<Vec3<F32>> = with_vertex(sheet, 4, up)

pub fn with_vertex(mesh: [Vec3<F32>], vertex: Int, value: Vec3<F32>) -> List<Vec3<F32>> {
  var changed = copy mesh
  changed[vertex] = value
  changed
}

// A face whose only slider has this sculpt, and is at 1.
pub fn posed(take rig: Rig, sculpt: [Vec3<F32>]) -> Face {
  slider = rig.add_slider("pose", sculpt)
  var face = Face(Frozen.of(rig))
  face.set(slider, 1.0)
  blend_both_ways(edit face)
  face
}

pub fn expect_near(face: Face, vertices: [Int], normal: Vec3<F32>) {
  for i in vertices {
    gap = face.normals[i] - normal
    expect gap.x.abs() <= 1e-5 and gap.y.abs() <= 1e-5 and gap.z.abs() <= 1e-5
  }
}

pub fn expect_kept(face: Face, vertices: [Int], given: [Vec3<F32>]) {
  for i in vertices { expect bits([face.normals[i]]) == bits([given[i]]) }
}
