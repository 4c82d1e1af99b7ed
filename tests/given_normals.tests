// Checks by examples how a given normal turns, and which ones a rig accepts.

import blendshapes { Face, NormalError, Rig }
import vectors { Vec3, vec3 }
import ./helpers/checks { blend_both_ways, expect_normals_kept, expect_normals_near, posed }
import ./helpers/meshes { bits, with_vertex }
import ./helpers/sheets { flat, folded, halves, hard, sheet, up }

test "a hard edge stays hard, and a skipped shape turns no normal" {
  var rig = Rig.with_normals(sheet, halves, hard)
  fold = rig.add_slider("fold", folded)
  var face = Face(Frozen.of(rig))
  expect bits(face.normals) == bits(hard)

  face.set(fold, 1.0)
  blend_both_ways(edit face)
  expect_normals_kept(face, [0, 1, 2], hard)
  expect_normals_near(face, [3, 4, 5], vec3(-0.8, 0.0, 0.6))

  face.set(fold, 0.01)
  expect blend_both_ways(edit face, 0.05).skipped == 1
  expect bits(face.normals) == bits(hard)
}

fn hinged_to(tip: Vec3<F32>) -> Face {
  posed(Rig.with_normals(sheet, halves, hard), with_vertex(sheet, 4, tip))
}

test "a triangle that has collapsed keeps its given normals" {
  expect bits(hinged_to(vec3(0.0, 0.0, 0.0)).normals) == bits(hard)
}

test "a triangle that was collapsed at rest, or has only stretched, keeps its given normals" {
  neutral = with_vertex(sheet, 4, each(vec3(F32(0), 0.0, 0.0), vec3(F32(41), 3.0, 0.0)))
  given = with_vertex(hard, 4, vec3(0.6, -0.0, 0.8005))
  expect bits(posed(Rig.with_normals(neutral, halves, given), sheet).normals) == bits(given)
}

test "a normal is turned by up to 179 degrees, and is then the skin's direction" {
  expect_normals_near(hinged_to(vec3(-1.0, 0.0, 0.1)), [3, 4, 5], vec3(-0.67663, 0.0, -0.73633))
  expect_normals_near(hinged_to(vec3(-1.0, 0.0, 0.0)), [3, 4, 5], vec3(0.0, 0.0, -1.0))

  degrees = each(0.001, 45.0, 178.0, 178.999, 179.001, 179.9)
  (sin, cos) = (degrees.to_radians().sin(), degrees.to_radians().cos())
  (across, along) = if degrees < 179.0 { (0.6, 0.8) } else { (0.0, 1.0) }
  expected = vec3(across * cos - along * sin, 0.0, across * sin + along * cos)
  expect_normals_near(hinged_to(vec3(cos, 0.0, sin).to_f32()), [3, 4, 5], expected.to_f32())
}

test "a triangle that spins in its own plane keeps its given normals" {
  (center, x, y) = (Vec3<F32>.zero(), vec3(F32(1), 0.0, 0.0), vec3(F32(0), 1.0, 0.0))
  given = List.filled(3, vec3(F32(0.6), 0.0, 0.8))
  rig = Rig.with_normals([center, x, y], [[0, 1, 2]], given)
  expect bits(posed(rig, [center, y, vec3(-1.0, 0.0, 0.0)]).normals) == bits(given)
}

test "with no triangles, every vertex keeps its given normal" {
  tip = each(vec3(F32(0), 0.0, 0.0), vec3(F32(-1), 0.0, 0.1), vec3(F32(-1), 0.0, 0.0))
  face = posed(Rig.with_normals(sheet, [], hard), with_vertex(sheet, 4, tip))
  expect bits(face.normals) == bits(hard)
}

test "a normal that's a little long comes back as given, until it's turned" {
  given = with_vertex(flat, 4, vec3(0.0, 0.0, 1.0005))
  rig = Rig.with_normals(sheet, halves, given)
  expect bits(Face(Frozen.of(rig)).normals) == bits(given)
  expect_normals_near(posed(rig, folded), [4], vec3(-1.0, 0.0, 0.0))
}

test "there has to be one normal for each vertex" {
  normals = List.filled(each(0, 5, 7), each(up, Vec3<F32>.zero()))
  expect Rig.with_normals(sheet, halves, normals) fails :wrong_normal_count(6)
  expect Face(Frozen.of(Rig.with_normals([], [], []))).normals.is_empty()
}

test "the first normal whose length isn't within 0.001 of 1 is refused" {
  nan = F32(0) / 0.0
  z: F32 = each(0.0, 1.002, 1.001, 0.9989, 1e30, nan, F32.infinity())
  normals = with_vertex(with_vertex(flat, 2, vec3(0.0, 0.0, z)), 4, vec3(nan, 0.0, 1.0))
  expect Rig.with_normals(sheet, halves, normals) fails :bad_normal(2)
  _ = Rig.with_normals(sheet, halves, List.filled(6, up.scale(each(0.999, -1.0009))))
}

test "faults in a mesh or its triangles are reported ahead of those in its normals" {
  normals = each(copy flat[..5], with_vertex(flat, 0, Vec3.zero()))
  expect Rig.with_normals(sheet, [[0, 1, 2], [3, 4, 6]], normals) fails :bad_triangle(1)
  far = with_vertex(sheet, 5, up.scale(2e9))
  expect Rig.with_normals(far, halves, normals) fails :bad_vertex(5)
}

test "an error about given normals says what's wrong" {
  expect "{NormalError.wrong_normal_count(6)}" == "the mesh needs 6 normals, one for each vertex"
  expect "{NormalError.bad_normal(2)}"
    == "vertex 2 has a normal whose length isn't within 0.001 of 1"
}
