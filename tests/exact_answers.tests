// Compares every number of a blend with the model in F32, with no tolerance.

import blendshapes { Triangle }
import random { Rng }
import vectors { Vec3, vec3 }
import /bench/scene/head { Head, Numbering }
import ./helpers/checks { blend_both_ways }
import ./helpers/heads
import ./helpers/meshes { grid_triangles, strip_triangles }
import ./helpers/samples { Sample }
import ./models/inputs { Corrective, InBetween, Sculpts }

test "small rigs give the F32 model's answers" (seed: u32) {
  var rng = random.new(seed), sample = Sample(edit rng)
  expect_same_frames(edit rng, edit sample, 3)
}

test "rigs of many sliders, far from the origin, give the F32 model's answers" (seed: u32) {
  var rng = random.new(seed), sample = Sample.crowded(edit rng)
  expect_same_frames(edit rng, edit sample, 3)
}

test "rigs of thousands of vertices give the F32 model's answers" {
  var rng = random.new(each(0..4)), sample = Sample(edit rng, min_vertices: 3000)
  expect_same_frames(edit rng, edit sample, 3)
}

test "smooth sculpts of a grid give the F32 model's answers, numbered in rows or at random" {
  var rng = random.new(each(0..2))
  side = each(5, 32, 47)
  var numbers = List.filled_by(side * side, i => u32(i))
  if each(false, true) { rng.shuffle(edit numbers) }

  var neutral = List.filled(numbers.size, Vec3<F32>.zero())
  for i, number in numbers {
    (x, y) = (F32(i % side) / F32(side) - 0.5, F32(i / side) / F32(side) - 0.5)
    neutral[number] = vec3(x, y, 1.0 - x * x - y * y)
  }

  var sample = Sample.of(with_bumps(edit rng, neutral, grid_triangles(side, numbers)), 0.02)
  expect_same_frames(edit rng, edit sample, 4)
}

test "a head of 25,000 vertices gives the F32 model's answers, however it's numbered" {
  set_time_limit(120s)
  var rng = random.new(1)
  model = Head(edit rng, 158, each(Numbering.all))
  var sample = Sample.of(heads.sculpted(edit rng, model, 4), 0.1)
  expect_same_frames(edit rng, edit sample, 3)
}

test "a tangle with repeated corners and a crowded vertex gives the F32 model's answers" {
  var rng = random.new(1)
  count = each(3, 1025, 5000)
  neutral =
    List.filled_by(count, _ => vec3(rng.float() - 0.5, rng.float() - 0.5, rng.float()).to_f32())
  triangles = List.filled_by(12_000, i => {
    [u32(rng.below(count)), u32(rng.below(count)), u32(i % 2 * rng.below(count))]
  })

  var sample = Sample.of(with_bumps(edit rng, neutral, triangles), 0.02)
  expect_same_frames(edit rng, edit sample, 3)
}

test "a rig with hundreds of shapes in use gives the F32 model's answers" {
  var rng = random.new(each(0..3))
  neutral = List.filled_by(40, i => vec3(F32(i) / 80.0, F32(i % 2) / 10.0, 0.3))
  triangles = strip_triangles(neutral.size)
  full = List.filled_by(400, _ => bumped(edit rng, neutral))

  var sample = Sample.of(Sculpts { neutral, triangles, full }, 0.2)
  expect_same_frames(edit rng, edit sample, 6)
}

fn expect_same_frames(edit rng: Rng, edit sample: Sample, frames: Int) {
  for frame in 0..frames {
    pose = sample.random_pose(edit rng)
    allowance = if frame == 0 { F32(0) } else { sample.random_allowance(edit rng) }
    sample.set_all(pose)
    counts = blend_both_ways(edit sample.face, allowance)
    expect sample.difference_from_model(pose, allowance, counts) is none
  }
}

// Each corrective is sculpted on top of its two sliders, so most of what it stores is rounding.
fn with_bumps(edit rng: Rng, neutral: [Vec3<F32>], triangles: [Triangle]) -> Sculpts {
  full = List.filled_by(4, _ => bumped(edit rng, neutral))
  in_betweens = [InBetween { slider: 1, at: 0.5, sculpt: bumped(edit rng, neutral) }]
  correctives = List.filled_by(3, a => {
    both = List.filled_by(neutral.size, i => full[a][i] + full[a + 1][i] - neutral[i])
    Corrective { a, b: a + 1, sculpt: bumped(edit rng, both) }
  })

  Sculpts { neutral, triangles, full, in_betweens, correctives }
}

fn bumped(edit rng: Rng, mesh: [Vec3<F32>]) -> List<Vec3<F32>> {
  center = mesh[rng.below(mesh.size)]
  radius = F32(0.1 + 0.4 * rng.float())
  mesh.map(vertex => {
    closeness = max(0.0, 1.0 - (vertex - center).length() / radius)
    vertex + vec3(F32(0.05), -0.03, 0.02).scale(closeness * closeness)
  })
}
