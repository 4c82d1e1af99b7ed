// Checks by examples the normals of a rig that was given none.

import blendshapes { Face, Rig, max_coordinate }
import vectors { Vec3, vec3 }
import ./helpers/checks { blend_both_ways }
import ./helpers/meshes { point }

// A triangle with two corners on the x axis.
fn hinged(tip: Vec3<F32>, size: F32 = 1.0) -> List<Vec3<F32>> {
  point(0.0, 0.0, 0.0) + point(size, 0.0, 0.0) + [tip.scale(size)]
}

test "normals face the front and turn with the surface, at any scale" {
  size: F32 = each(1e-18, 1.0, max_coordinate)
  var rig = Rig(hinged(vec3(0.0, 1.0, 0.0), size), [[0, 1, 2]])
  lift = rig.add_slider("lift", hinged(vec3(0.0, 0.0, 1.0), size))

  var face = Face(Frozen.of(rig))
  expect face.normals.all(normal => (normal.to_f64() - vec3(0.0, 0.0, 1.0)).length() < 1e-6)
  face.set(lift, 1.0)
  blend_both_ways(edit face)
  expect face.normals.all(normal => (normal.to_f64() - vec3(0.0, -1.0, 0.0)).length() < 1e-6)
}

test "a vertex has a zero normal if its triangles collapse, cancel out or don't exist" {
  flat = hinged(vec3(0.0, 1.0, 0.0))
  var rig = Rig(flat, [[0, 1, 2]])
  shut = rig.add_slider("shut", hinged(vec3(0.5, 0.0, 0.0)))
  var collapsed = Face(Frozen.of(rig))
  collapsed.set(shut, 1.0)
  blend_both_ways(edit collapsed)

  zeros = List.filled(3, Vec3<F32>.zero())
  expect collapsed.normals == zeros
  expect Face(Frozen.of(Rig(flat, [[0, 1, 2], [0, 2, 1]]))).normals == zeros
  expect Face(Frozen.of(Rig(flat, []))).normals == zeros
}

test "a triangle's corners have to be vertices of the mesh" {
  expect Rig(hinged(vec3(0.0, 1.0, 0.0)), [[0, 1, 2], [0, 1, 3]]) fails :bad_triangle(1)
}

test "a bad corner is found in the last triangle of a large mesh" {
  var triangles = List.filled_by(50_000, i => [u32(i / 2), u32(i / 2 + 1), u32(i / 2 + 2)])
  triangles[49_999][each(0..3)] = 25_002
  expect Rig(List.filled(25_002, Vec3<F32>.zero()), triangles) fails :bad_triangle(49_999)
}
