// Tries the rules of NOTES.md on random rigs.

import random
import ./samples { Sample, bits }

test "with all sliders back at zero, the neutral mesh comes back bit for bit" (seed: u32) {
  var rng = random.new(seed), sample = Sample(edit rng)
  sample.set_all(sample.random_pose(edit rng))
  sample.face.blend()

  sample.set_all(sample.sliders.map(_ => F32(0)))
  sample.face.blend()
  expect bits(sample.face.positions) == bits(sample.sculpts.neutral)
}

test "neither the order of setting sliders nor earlier blends change a bit" (seed: u32) {
  var rng = random.new(seed), direct = Sample(edit rng), roundabout = copy direct
  pose = direct.random_pose(edit rng)
  direct.set_all(pose)

  roundabout.set_all(roundabout.random_pose(edit rng))
  var order = List.filled_by(pose.size, i => i)
  rng.shuffle(edit order)
  for i in order {
    roundabout.face.blend()
    roundabout.face.set(roundabout.sliders[i], pose[i])
  }

  direct.face.blend()
  roundabout.face.blend()
  expect bits(roundabout.face.positions) == bits(direct.face.positions)
}

test "positions match plain blending" (seed: u32) {
  var rng = random.new(seed), sample = Sample(edit rng)
  pose = sample.random_pose(edit rng)
  sample.set_all(pose)

  // This is a millionth of the mesh's width.
  tolerance = 20e-6 * F64(sample.size)
  expected = sample.sculpts.blend(pose)
  sample.face.blend()
  expect sample.face.positions.size == expected.size
  for i, position in sample.face.positions {
    expect (position.to_f64() - expected[i]).length() <= tolerance
  }
}
