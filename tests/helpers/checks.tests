// The helpers that use `expect`. Stet only allows that in a .tests file, so this is one, though it
// has no tests of its own.

import blendshapes { BlendCounts, Face, Rig }
import vectors { Vec3 }
import ./meshes { bits }

// Blends a face by both calls at once, so that whatever a test expects holds for each of them.
pub fn blend_both_ways(edit face: Face, allowance: F32 = 0.0) -> ignorable BlendCounts {
  var twin = copy face
  counts = face.blend_in_parallel(allowance)
  expect twin.blend(allowance) == counts
  expect bits(twin.positions) == bits(face.positions)
  expect bits(twin.normals) == bits(face.normals)
  counts
}

pub fn blended(edit face: Face) -> List<Vec3<F32>> {
  blend_both_ways(edit face)
  face.positions
}

// A face whose only slider has this sculpt, and is at 1.
pub fn posed(take rig: Rig, sculpt: [Vec3<F32>]) -> Face {
  slider = rig.add_slider("pose", sculpt)
  var face = Face(Frozen.of(rig))
  face.set(slider, 1.0)
  blend_both_ways(edit face)
  face
}

pub fn expect_normals_near(face: Face, vertices: [Int], normal: Vec3<F32>) {
  for i in vertices {
    gap = face.normals[i] - normal
    expect gap.x.abs() <= 1e-5 and gap.y.abs() <= 1e-5 and gap.z.abs() <= 1e-5
  }
}

pub fn expect_normals_kept(face: Face, vertices: [Int], given: [Vec3<F32>]) {
  for i in vertices { expect bits([face.normals[i]]) == bits([given[i]]) }
}
