// Compares every number of a blend with the model in F32, on heads of real size. It's run
// by test/optimized.sh.

import random
import /bench/scene/head { Head, Numbering }
import /tests/helpers/heads
import /tests/helpers/samples { Sample }
import /tests/models/f32_blend
import /tests/models/f64_given_normals { Skin }

fn main() -> u8 {
  // The first has about 500 shapes, and the second has more vertices than 16 bits can count.
  for (side, slider_count) in [(Size(158), Size(150)), (400, 6)] {
    for numbering in Numbering.all {
      if gives_plain_answers(side, slider_count, numbering) { continue }
      Log.line("a head of {side * side} vertices, numbered by {numbering}, was blended wrongly")
      return 1
    }
  }

  for numbering in Numbering.all {
    if is_shaded_plainly(numbering) { continue }
    Log.line("a head with seams, numbered by {numbering}, was shaded wrongly")
    return 1
  }

  0
}

fn gives_plain_answers(side: Size, slider_count: Size, numbering: Numbering) -> Bool {
  var rng = random.new(1)
  model = Head(edit rng, side, numbering)
  var sample = Sample.of(heads.sculpted(edit rng, model, slider_count), 0.1)

  // With many sliders raised, nearly every normal is worked out again, which would hide a stale
  // one.
  for share in [1.0, 0.02, 0.3, 0.1, 0.0, 0.5] {
    pose = sample.random_pose(edit rng).map(value => if rng.chance(share) { value } else { 0.0 })
    allowance = sample.random_allowance(edit rng)
    sample.set_all(pose)
    counts = sample.face.blend_in_parallel(allowance)
    if sample.difference_from_model(pose, allowance, counts) is not none { return false }
  }

  true
}

fn is_shaded_plainly(numbering: Numbering) -> Bool {
  var rng = random.new(1), model = Head(edit rng, 158, numbering)
  model.cut_seams(16)
  skin = Skin(model.neutral, model.triangles, model.normals())
  var sample = Sample.of(heads.sculpted(edit rng, model, 30), 0.1).with_normals(model.normals())

  for share in [1.0, 0.05, 0.3, 0.1, 0.0, 0.5] {
    pose = sample.random_pose(edit rng).map(value => if rng.chance(share) { value } else { 0.0 })
    allowance = sample.random_allowance(edit rng)
    expected = f32_blend.blend(sample.sculpts, pose, allowance)

    sample.set_all(pose)
    sample.face.blend_in_parallel(allowance)
    if sample.face.positions != expected.positions { return false }
    if skin.first_wrong(expected.positions, sample.face.normals) is not none { return false }
  }

  true
}
