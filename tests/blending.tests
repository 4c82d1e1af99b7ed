// Blends a face by both calls at once, so that whatever a test expects holds for each of them.

import blendshapes { BlendCounts, Face }
import vectors { Vec3 }
import ./samples { bits }

pub fn blend_both_ways(edit face: Face, allowance: F32 = 0.0) -> ignorable BlendCounts {
  var twin = copy face
  counts = face.blend_in_parallel(allowance)
  expect twin.blend(allowance) == counts
  expect bits(twin.positions) == bits(face.positions)
  expect bits(twin.normals) == bits(face.normals)
  counts
}

pub fn blended(edit face: Face) -> List<Vec3<F32>> {
  blend_both_ways(edit face)
  face.positions
}
