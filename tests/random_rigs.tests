// Tries the rules of NOTES.md on random rigs.

import random { Rng }
import sim
import vectors { Vec3 }
import ./helpers/checks { blend_both_ways }
import ./helpers/meshes { bits }
import ./helpers/samples { Sample, random_groups }
import ./models/f64_blend
import ./models/inputs { Sculpts }

test "with all sliders back at zero, the neutral mesh comes back bit for bit" (seed: u32) {
  var rng = random.new(seed), sample = Sample.any(edit rng)
  neutral_normals = bits(sample.face.normals)
  sample.set_all(sample.random_pose(edit rng))
  blend_both_ways(edit sample.face)

  sample.set_all(sample.sliders.map(_ => F32(0)))
  blend_both_ways(edit sample.face, sample.random_allowance(edit rng))
  expect bits(sample.face.positions) == bits(sample.sculpts.neutral)
  expect bits(sample.face.normals) == neutral_normals
}

test "neither the order of setting sliders nor earlier blends change a bit" (seed: u32) {
  var rng = random.new(seed), direct = Sample.any(edit rng), roundabout = copy direct
  pose = direct.random_pose(edit rng)
  direct.set_all(pose)

  roundabout.set_all(roundabout.random_pose(edit rng))
  var order = List.filled_by(pose.size, i => i)
  rng.shuffle(edit order)
  for i in order {
    blend_both_ways(edit roundabout.face, roundabout.random_allowance(edit rng))
    roundabout.face.set(roundabout.sliders[i], pose[i])
  }

  allowance = direct.random_allowance(edit rng)
  expect blend_both_ways(edit roundabout.face, allowance)
    == blend_both_ways(edit direct.face, allowance)
  expect bits(roundabout.face.positions) == bits(direct.face.positions)
  expect bits(roundabout.face.normals) == bits(direct.face.normals)
}

test "positions match plain blending in F64" (seed: u32) {
  var rng = random.new(seed), sample = Sample(edit rng)
  pose = sample.random_pose(edit rng)
  sample.set_all(pose)
  blend_both_ways(edit sample.face)
  expect_plain_positions(sample, pose)
}

test "with many shapes far from the origin, each costs at most one rounding" (seed: u32) {
  var rng = random.new(seed), sample = Sample.crowded(edit rng)
  pose = sample.random_pose(edit rng)
  sample.set_all(pose)
  added = blend_both_ways(edit sample.face).added

  // A corrective's offsets can be several sizes long, and are rounded too.
  for i, expected in f64_blend.blend(sample.sculpts, pose) {
    rounding = F64(F32.epsilon()) * (expected.length() + 20.0 * F64(sample.size))
    expect (sample.face.positions[i].to_f64() - expected).length() <= F64(added) * rounding
  }
}

test "the normals are those of the blended positions, on every frame" (seed: u32) {
  var rng = random.new(seed), sample = Sample.any(edit rng)
  for _ in 0..3 {
    sample.set_all(sample.random_pose(edit rng))
    blend_both_ways(edit sample.face, sample.random_allowance(edit rng))
    expect_plain_normals(sample)
  }
}

test "a mesh of thousands of vertices matches plain blending in F64" {
  var rng = random.new(each(0..8)), sample = Sample(edit rng, min_vertices: 3000)
  pose = sample.random_pose(edit rng)
  sample.set_all(pose)
  blend_both_ways(edit sample.face)
  expect_plain_positions(sample, pose)
  expect_plain_normals(sample)
}

test "skipping never moves a vertex by more than the allowance, even by rounding" (seed: u32) {
  var rng = random.new(seed), sample = Sample.any(edit rng)
  expect_within_allowance(edit rng, edit sample)
}

test "skipping keeps to the allowance on a mesh that's too small for the proof" (seed: u32) {
  var rng = random.new(seed)
  size = [F32(1e-44), 1e-42, 1e-38, 1e-30, 1e-20][rng.below(5)]
  var sample = Sample.of_size(edit rng, size)
  expect_within_allowance(edit rng, edit sample)
}

test "groups stay within 1, only ever lower a slider, and leave the others alone" (seed: u32) {
  var rng = random.new(seed)
  count = rng.between(2, 40)
  groups = random_groups(edit rng, count)
  sculpts = Sculpts { neutral: [], triangles: [], full: List.filled(count, []), groups }
  var sample = Sample.of(sculpts, 1.0), pose = List.filled(count, F32(0))
  for _ in 0..3 * count {
    (moved, value) = (rng.below(count), F32(rng.float().powi([0, 1, 1, 30][rng.below(4)])))
    pose[moved] = value
    sample.face.set(sample.sliders[moved], value)

    readings = sample.sliders.map(slider => sample.face.get(slider) else panic("it's the rig's"))
    expect readings == sculpts.readings(pose)
    for i, reading in readings {
      expect sample.face.get_setting(sample.sliders[i])
        == if pose[i] < 1e-9 { 0.0 } else { pose[i] }
      expect reading <= pose[i]
      expect reading == pose[i] or pose[i] < 1e-9 or groups.any(group => group.has(i))
    }

    for group in groups {
      total = group.sum(i => F64(readings[i]))
      expect total <= 1.0 + 1.3e-7
      expect total >= min(group.sum(i => F64(pose[i])), 1.0) - 1.3e-7 - 1e-9 * F64(group.size)
    }
  }
}

test "a blend allocates nothing of its own" {
  var rng = random.new(each(0..4)), sample = Sample(edit rng, min_vertices: 3000)
  sample.set_all(sample.random_pose(edit rng))
  allowance = sample.random_allowance(edit rng)
  var twin = copy sample.face
  expect sim.bytes_allocated(() => { sample.face.blend_in_parallel(allowance) }) == 0
  expect sim.bytes_allocated(() => { twin.blend(allowance) }) == 0
}

fn expect_within_allowance(edit rng: Rng, edit sample: Sample) {
  sample.set_all(sample.random_pose(edit rng))
  expect blend_both_ways(edit sample.face).skipped == 0
  exact = copy sample.face.positions

  // The rule is closest to breaking at the smallest allowance that skips a given number of shapes,
  // so this searches for that float, and checks each allowance on the way.
  var low: u32 = 0, high = sample.random_allowance(edit rng).bits()
  wanted = blend_both_ways(edit sample.face, F32.from_bits(high)).skipped
  while low < high {
    middle = (low + high) / 2
    allowance = F32.from_bits(middle)
    if blend_both_ways(edit sample.face, allowance).skipped == wanted {
      high = middle
    } else {
      low = middle + 1
    }

    for i, position in sample.face.positions {
      expect (position.to_f64() - exact[i].to_f64()).length() <= allowance
    }
  }
}

fn expect_plain_positions(sample: Sample, pose: [F32]) {
  // This is a millionth of the mesh's width.
  tolerance = 20e-6 * F64(sample.size)
  expected = f64_blend.blend(sample.sculpts, pose)
  expect sample.face.positions.size == expected.size
  for i, position in sample.face.positions {
    expect (position.to_f64() - expected[i]).length() <= tolerance
  }
}

fn expect_plain_normals(sample: Sample) {
  for i, facing in f64_blend.facings(sample.face.positions, sample.sculpts.triangles) {
    normal = sample.face.normals[i].to_f64()
    if facing.sum.normalize() is some(expected) {
      // Rounding matters more where triangles are slivers, or nearly cancel out.
      expect (normal - expected).length() <= 1e-6 * facing.span / facing.sum.length()
      expect normal.length().is_near(1.0, 1e-6)
    } else {
      expect normal == Vec3.zero()
    }
  }
}
