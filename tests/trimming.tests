// Tries sculpts whose offsets differ in size by many powers of ten.

import blendshapes { Face, Rig }
import random { Rng }
import vectors { Vec3 }
import ./helpers/checks { blend_both_ways, blended, posed }
import ./helpers/meshes { point, strip_triangles }
import ./helpers/samples { Sample }
import ./models/inputs { Corrective, InBetween, Sculpts }

const origins: List<Vec3<F32>> = List.filled(2, Vec3<F32>.zero())

test "a tiny offset is kept unless its own shape has one that's 1e12 times as long" {
  sculpts = [
    point(1.0, 0.0, 0.0) + point(1e-11, 0.0, 0.0),
    point(0.0, 0.0, 0.0) + point(0.0, 1e-30, 0.0),
  ]
  var sample = Sample.of(Sculpts { neutral: origins, triangles: [], full: sculpts }, 1.0)
  raised = each(0, 1)
  sample.face.set(sample.sliders[raised], 1.0)
  blend_both_ways(edit sample.face)
  expect sample.face.positions == sculpts[raised]
}

test "each coordinate is dropped if it's under 1e-12 of the longest offset's length" {
  face = posed(Rig(origins, []), point(3.0, -4.0, 4.99e-12) + point(-5.01e-12, -4.99e-12, 1.0))
  expect face.positions == point(3.0, -4.0, 0.0) + point(-5.01e-12, 0.0, 1.0)
}

test "a corrective brings back a tiny offset that its slider lost" {
  tail = point(1e-13, 0.0, 0.0)
  both = point(1.0, 1.0, 0.0) + tail
  var rig = Rig(origins, [])
  a = rig.add_slider("a", point(1.0, 0.0, 0.0) + tail)
  b = rig.add_slider("b", point(0.0, 1.0, 0.0) + point(0.0, 0.0, 0.0))
  rig.add_corrective(a, b, both)

  var face = Face(Frozen.of(rig))
  face.set(a, 1.0)
  expect blended(edit face) == point(1.0, 0.0, 0.0) + point(0.0, 0.0, 0.0)
  face.set(b, 1.0)
  expect blended(edit face) == both
}

test "any kind of shape loses just the coordinates under 1e-12 of its longest offset" (seed: u32) {
  var rng = random.new(seed)
  count = [1, 20, 20, 2100][rng.below(4)]
  var sample = Sample.of(
    Sculpts {
      neutral: List.filled(count, Vec3<F32>.zero()),
      triangles: strip_triangles(count),
      full: List.filled_by(2, _ => fading(edit rng, count)),
      in_betweens: [InBetween { slider: 0, at: 0.5, sculpt: fading(edit rng, count) }],
      correctives: [Corrective { a: 0, b: 1, sculpt: fading(edit rng, count) }],
    },
    1.0,
  )

  for pose in [[F32(1), 0.0], [F32(0.5), 0.0], [F32(1), 1.0], [F32(0.3), 0.7]] {
    sample.set_all(pose)
    counts = blend_both_ways(edit sample.face)
    expect counts.skipped == 0
    expect sample.difference_from_model(pose, 0.0, counts) is none
  }
}

// A sculpt that fades away from one vertex, by up to 60 powers of ten.
fn fading(edit rng: Rng, count: Int) -> List<Vec3<F32>> {
  (peak, top, fall) = (rng.below(count), 8.0 - 30.0 * rng.float(), 60.0 * rng.float())
  List.filled_by(count, i => {
    power = top - fall * F64((i - peak).abs()) / F64(count)
    Vec3<F64>.zero()
      .map(_ => (rng.float() - 0.5) * 10.0.pow(power - 15.0 * rng.float().powi(4)))
      .to_f32()
  })
}
