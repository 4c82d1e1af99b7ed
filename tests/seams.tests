// Checks by examples which vertices are joined, and the normals that they share.

import blendshapes { Face, Rig }
import vectors { Vec3, vec3 }
import ./helpers/checks { blend_both_ways, expect_normals_kept, expect_normals_near, posed }
import ./helpers/meshes { bits, with_vertex }
import ./helpers/sheets { flat, folded, halves, sheet, up }

const half_folded: Vec3<F32> = vec3(-0.70711, 0.0, 0.70711)
const left: Vec3<F32> = vec3(-1.0, 0.0, 0.0)

test "vertices with equal positions and normals share a normal, whatever their numbers" {
  gap = each(0, 5000)
  far = List.filled(gap, vec3(F32(9), 9.0, 9.0))
  triangles = [halves[0], [u32(gap + 3), u32(gap + 4), u32(gap + 5)]]
  given = List.filled(gap + 6, up)
  rig = Rig.with_normals(sheet[..3] + far + sheet[3..], triangles, given)

  face = posed(rig, folded[..3] + far + folded[3..])
  expect_normals_near(face, [0, 1, gap + 3, gap + 5], half_folded)
  expect_normals_near(face, [gap + 4], left)
  expect_normals_kept(face, List.filled_by(gap + 1, i => i + 2), given)
}

test "with no normals given, no vertices are joined" {
  expect posed(Rig(sheet, halves), folded).normals == List.filled(3, up) + List.filled(3, left)
}

const leaning: List<Vec3<F32>> = List.filled(6, vec3(F32(0), 0.6, 0.8))
const signed: List<Vec3<F32>> = with_vertex(leaning, 3, vec3(-0.0, 0.6, 0.8))

fn folded_with_vertex_3_at(x: F32) -> Face {
  corner = vec3(x, 0.0, 0.0)
  rig = Rig.with_normals(with_vertex(sheet, 3, corner), halves, signed)
  posed(rig, with_vertex(folded, 3, corner))
}

test "vertices are joined if they only differ by -0 and 0, in a position or a normal" {
  face = folded_with_vertex_3_at(-0.0)
  expect_normals_near(face, [0, 1, 3, 5], vec3(-0.56569, 0.6, 0.56569))
  expect_normals_near(face, [4], vec3(-0.8, 0.6, 0.0))
}

test "vertices that are 1e-6 apart aren't joined" {
  face = folded_with_vertex_3_at(1e-6)
  expect_normals_kept(face, [0], signed)
  expect_normals_near(face, [3, 4], vec3(-0.8, 0.6, 0.0))
  expect_normals_near(face, [1, 5], vec3(-0.56569, 0.6, 0.56569))
}

test "a joined vertex that hasn't turned keeps the signs of its own zeros" {
  stretched = with_vertex(sheet, 4, vec3(2.0, 0.0, 0.0))
  expect bits(posed(Rig.with_normals(sheet, halves, signed), stretched).normals) == bits(signed)
}

test "joined vertices that are pulled apart go where they're sculpted, and share a normal" {
  torn = sheet[..3] + [vec3(F32(5), 0.0, 0.0), vec3(F32(5), 0.0, 3.0), vec3(F32(5), 1.0, 0.0)]
  face = posed(Rig.with_normals(sheet, halves, flat), torn)
  expect face.positions == torn
  expect_normals_near(face, [0, 1, 3, 5], vec3(-0.94868, 0.0, 0.31623))
}

test "a triangle counts once, even if two of its corners are joined" {
  // The second triangle opens along x, to the same area as the first.
  rig = Rig.with_normals(with_vertex(sheet, 4, sheet[3]), halves, flat)
  expect_normals_near(posed(rig, folded), [0, 1, 3, 4, 5], half_folded)
}

test "a triangle with two joined corners counts once beside another of the same vertex" {
  square = [sheet[0], sheet[4], sheet[1], sheet[0]]
  rig = Rig.with_normals(square, [[0, 1, 2], [0, 2, 3]], List.filled(4, up))
  expect_normals_near(posed(rig, with_vertex(square, 3, up)), [0, 3], vec3(0.70711, 0.0, 0.70711))
}

test "a vertex in no triangle follows those that it's joined to, and comes back to rest" {
  // Each end is in a tile of its own, which the sculpt doesn't move.
  ends = List.filled(1500, sheet[4])
  given = List.filled(3006, up)
  var rig = Rig.with_normals(ends + sheet + ends, [[1503, 1504, 1505]], given)
  fold = rig.add_slider("fold", ends + folded + ends)

  var face = Face(Frozen.of(rig))
  face.set(fold, 1.0)
  blend_both_ways(edit face)
  expect_normals_near(face, [0, 1499, 1504, 1506, 3005], left)

  face.set(fold, 0.0)
  blend_both_ways(edit face)
  expect bits(face.normals) == bits(given)
}
