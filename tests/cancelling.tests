// Tries given normals on skin whose triangles cancel out or have no real area.

import blendshapes { Face, Rig, Triangle }
import vectors { Vec3, vec3 }
import ./blending { blend_both_ways }
import ./samples { bits }
import ./sheets { expect_near, posed, up, with_vertex }

// The normals of a mesh that a slider has moved along x.
fn slid(
  neutral: [Vec3<F32>],
  triangles: [Triangle],
  given: [Vec3<F32>],
  value: F32,
) -> List<Vec3<F32>> {
  var rig = Rig.with_normals(neutral, triangles, given)
  slide = rig.add_slider("slide", neutral.map(vertex => vertex + vec3(F32(1), 0.0, 0.0)))
  var face = Face(Frozen.of(rig))
  face.set(slide, value)
  blend_both_ways(edit face)
  face.normals
}

const lash: List<Vec3<F32>> = [
  vec3(0.1, 0.2, 0.3),
  vec3(1.3, 0.1, 0.4),
  vec3(1.1, 1.2, 0.7),
  vec3(0.2, 1.4, 0.1),
]

test "a two-sided strip keeps its given normals as it slides" {
  triangles: List<Triangle> = [[0, 1, 2], [0, 2, 3], [2, 1, 0], [3, 2, 0]]
  given = List.filled(4, up)
  expect bits(slid(lash, triangles, given, each(0.5, 1.0))) == bits(given)
}

test "so does a triangle with no real area" {
  line: List<Vec3<F32>> = [vec3(0.0, 0.0, 0.0), vec3(0.1, 0.2, 0.3), vec3(0.3, 0.6, 0.9)]
  given = List.filled(3, vec3(F32(1), 0.0, 0.0))
  expect bits(slid(line, [[0, 1, 2]], given, 1.0)) == bits(given)
}

// A triangle with a base of 1, after a quarter turn about that.
fn turned_sliver(height: F32) -> Face {
  sliver: List<Vec3<F32>> = [vec3(0.0, 0.0, 0.0), vec3(1.0, 0.0, 0.0), vec3(0.0, height, 0.0)]
  rig = Rig.with_normals(sliver, [[0, 1, 2]], List.filled(3, up))
  posed(rig, with_vertex(sliver, 2, up.scale(height)))
}

test "a sliver's normals only turn if its area is over 1e-5 of its longest side's square" {
  expect_near(turned_sliver(each(1e-4, 2.01e-5)), [0, 1, 2], vec3(0.0, -1.0, 0.0))
  expect bits(turned_sliver(each(1e-5, 1.99e-5)).normals) == bits(List.filled(3, up))
}
