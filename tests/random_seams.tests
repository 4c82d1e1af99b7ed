// Tries the rules of NOTES.md on random rigs with seams and given normals.

import random { Rng }
import sim
import vectors { Vec3, vec3 }
import ./helpers/checks { blend_both_ways }
import ./helpers/meshes { bits }
import ./helpers/samples { Sample }
import ./models/f64_given_normals { Skin }

test "small rigs with seams have the F64 model's normals, on every frame" (seed: u32) {
  var rng = random.new(seed), sample = Sample.any(edit rng)
  expect_shaded_frames(edit rng, sample)
}

test "rigs whose joins reach across tiles have the F64 model's normals" {
  set_time_limit(120s)
  var rng = random.new(each(0..6)), sample = Sample(edit rng, min_vertices: 2100)
  expect_shaded_frames(edit rng, sample)
}

test "earlier poses leave no trace, and at rest the given normals come back" (seed: u32) {
  var rng = random.new(seed), sample = Sample.any(edit rng)
  given = sample.add_seams(edit rng)
  var direct = sample.with_normals(given), roundabout = copy direct
  roundabout.set_all(roundabout.random_pose(edit rng))
  blend_both_ways(edit roundabout.face)

  (pose, allowance) = (direct.random_pose(edit rng), direct.random_allowance(edit rng))
  direct.set_all(pose)
  roundabout.set_all(pose)
  blend_both_ways(edit direct.face, allowance)
  blend_both_ways(edit roundabout.face, allowance)
  expect bits(roundabout.face.normals) == bits(direct.face.normals)

  direct.set_all(pose.map(_ => F32(0)))
  blend_both_ways(edit direct.face, allowance)
  expect bits(direct.face.positions) == bits(sample.sculpts.neutral)
  expect bits(direct.face.normals) == bits(given)
}

test "a blend with given normals allocates nothing of its own" {
  var rng = random.new(each(0..4)), sample = Sample(edit rng, min_vertices: 3000)
  given = sample.add_seams(edit rng)
  var shaded = sample.with_normals(given)
  shaded.set_all(shaded.random_pose(edit rng))
  var twin = copy shaded.face
  expect sim.bytes_allocated(() => { shaded.face.blend_in_parallel() }) == 0
  expect sim.bytes_allocated(() => { twin.blend() }) == 0
}

fn expect_shaded_frames(edit rng: Rng, take bare: Sample) {
  given = bare.add_seams(edit rng)
  var sample = bare.with_normals(given)
  skin = Skin(sample.sculpts.neutral, sample.sculpts.triangles, given)
  for _ in 0..3 {
    (pose, allowance) = (sample.random_pose(edit rng), sample.random_allowance(edit rng))
    sample.set_all(pose)
    bare.set_all(pose)
    expect blend_both_ways(edit sample.face, allowance) == bare.face.blend(allowance)
    expect bits(sample.face.positions) == bits(bare.face.positions)

    expect skin.first_wrong(sample.face.positions, sample.face.normals) is none
    for i, normal in sample.face.normals { expect normal == sample.face.normals[skin.firsts[i]] }
  }
}

// Moves some vertices onto others, and returns normals that join most of those. Some sculpts keep
// them together, and some pull them apart.
fn Sample.add_seams(edit self, edit rng: Rng) -> List<Vec3<F32>> {
  var sculpts = copy @sculpts
  count = sculpts.neutral.size
  var normals = List.filled_by(count, _ => random_normal(edit rng))
  for _ in 0..rng.below(count + 1) {
    to = rng.below(count)
    from = if rng.chance(0.2) { max(to - 1, 0) } else { rng.below(count) }
    is_torn = rng.chance(0.2)
    before = sculpts.neutral[to]
    sculpts.neutral[to] = sculpts.neutral[from]
    for edit sculpt in sculpts.full {
      if not is_torn or sculpt[to] == before { sculpt[to] = sculpt[from] }
    }

    if rng.chance(0.8) {
      normals[to] = normals[from].map(x => if x == 0.0 { -x } else { x })
    }
  }

  self = Sample.of(sculpts, @size)
  normals
}

fn random_normal(edit rng: Rng) -> Vec3<F32> {
  vector = vec3(rng.float() - 0.5, rng.float() - 0.5, rng.float() - 0.5)
  leveled = if rng.chance(0.3) { vec3(vector.x, 0.0, vector.z) } else { vector }
  leveled.normalize_or_zero().scale(0.9991 + 0.0018 * rng.float()).to_f32()
}
