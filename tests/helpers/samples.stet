// Makes rigs and poses for the tests.

import blendshapes { BlendCounts, Face, Rig, Slider, Triangle }
import random { Rng }
import vectors { Vec3, vec3 }
import /tests/models/f32_blend
import /tests/models/inputs { Corrective, InBetween, Sculpts }
import ./meshes { bits }

// A face, with the sculpts that it was built from. `size` is about how far a shape moves a vertex.
pub data Sample { sculpts: Sculpts, size: F32, face: Face, sliders: List<Slider> }

// A rig of up to six sliders, whose mesh is 20 sizes wide and centered on the origin.
pub fn Sample.new(edit rng: Rng, min_vertices: Int = 1) -> Sample {
  size = [F32(1e-12), 0.01, 1.0, 1.0, 100.0, 1e7][rng.below(6)]
  Sample.of_size(edit rng, size, min_vertices)
}

pub fn Sample.of_size(edit rng: Rng, size: F32, min_vertices: Int = 1) -> Sample {
  neutral = random_mesh(edit rng, min_vertices + rng.below(120), size)
  Sample.of(random_sculpts(edit rng, neutral, rng.below(7), size), size)
}

// A rig of up to 40 sliders and hundreds of shapes. Its mesh stands at a body's height, or so far
// out that an offset is only a few roundings long.
pub fn Sample.crowded(edit rng: Rng) -> Sample {
  size = [F32(1e-12), 0.01, 1.0, 100.0][rng.below(4)]
  height = size * [F32(0), 170.0, 170.0, 1e4, 1e6][rng.below(5)]
  center = vec3(F32(rng.float()), 1.0, -0.1).scale(height)
  neutral = random_mesh(edit rng, 1 + rng.below(50), size).map(vertex => center + vertex)
  Sample.of(random_sculpts(edit rng, neutral, rng.between(7, 40), size), size)
}

// One of either kind.
pub fn Sample.any(edit rng: Rng) -> Sample {
  if rng.chance(0.5) { Sample(edit rng) } else { Sample.crowded(edit rng) }
}

pub fn Sample.of(take sculpts: Sculpts, size: F32) -> Sample {
  Sample.on(Rig(sculpts.neutral, sculpts.triangles), sculpts, size)
}

// The same sculpts, on a rig that's given these normals.
pub fn Sample.with_normals(self, normals: [Vec3<F32>]) -> Sample {
  Sample.on(Rig.with_normals(@sculpts.neutral, @sculpts.triangles, normals), @sculpts, @size)
}

fn Sample.on(take rig: Rig, take sculpts: Sculpts, size: F32) -> Sample {
  var sliders = List<Slider>()
  for i, sculpt in sculpts.full { sliders.push(rig.add_slider("slider {i}", sculpt)) }
  for pose in sculpts.in_betweens {
    rig.add_in_between(sliders[pose.slider], pose.at, pose.sculpt)
  }

  for fix in sculpts.correctives {
    rig.add_corrective(sliders[fix.a], sliders[fix.b], fix.sculpt)
  }

  for group in sculpts.groups { rig.add_group(group.map(slider => sliders[slider])) }

  Sample { sculpts, size, face: Face(Frozen.of(rig)), sliders }
}

pub fn Sample.set_all(edit self, values: [F32]) {
  for i, value in values { @face.set(@sliders[i], value) }
}

pub type Difference = counts | positions | normals

// Compares a blend that has just given these counts with the model in F32, with no tolerance.
pub fn Sample.difference_from_model(
  self,
  pose: [F32],
  allowance: F32,
  counts: BlendCounts,
) -> Difference? {
  expected = f32_blend.blend(@sculpts, pose, allowance)
  if counts != BlendCounts { added: expected.added, skipped: expected.skipped } { return :counts }
  if @face.positions != expected.positions { return :positions }
  if bits(@face.normals) != bits(expected.normals) { return :normals }
  none
}

pub fn Sample.random_pose(self, edit rng: Rng) -> List<F32> {
  List.filled_by(@sliders.size, _ => random_value(edit rng))
}

// Returns anything from no allowance to one that skips most shapes, even far from the origin.
pub fn Sample.random_allowance(self, edit rng: Rng) -> F32 {
  shapes = F32(@sliders.size + @sculpts.correctives.size)
  rounding = 4.0 * shapes * F32.epsilon() * @sculpts.neutral[0].length()
  (max(4.0, shapes / 4.0) * @size + rounding) * random_value(edit rng)
}

fn random_value(edit rng: Rng) -> F32 {
  match rng.below(5) {
    0 => 0.0
    1 => F32(rng.between(1, 8)) / 8.0
    2 => F32(rng.float().powi(12))
    else => F32(rng.float())
  }
}

fn random_mesh(edit rng: Rng, vertex_count: Int, size: F32) -> List<Vec3<F32>> {
  List.filled_by(vertex_count, _ => random_vector(edit rng, 10.0 * size))
}

fn random_sculpts(edit rng: Rng, neutral: [Vec3<F32>], slider_count: Int, size: F32) -> Sculpts {
  full = List.filled_by(slider_count, _ => resculpt(edit rng, neutral, size))
  var sculpts = Sculpts { neutral, triangles: random_triangles(edit rng, neutral.size), full }

  for slider in 0..full.size {
    for at in rng.sample([F32(0.1), 0.25, 0.5, 0.51, 0.9], rng.below(4)) {
      sculpts.in_betweens.push(InBetween { slider, at, sculpt: resculpt(edit rng, neutral, size) })
    }

    for other in 0..slider {
      if rng.chance(0.6) { continue }
      sculpt = resculpt(edit rng, full[slider], size)
      sculpts.correctives.push(Corrective { a: slider, b: other, sculpt })
    }
  }

  if rng.chance(0.5) { sculpts.groups = random_groups(edit rng, slider_count) }
  sculpts
}

// Puts most of the sliders in up to three groups, which list them in any order.
pub fn random_groups(edit rng: Rng, slider_count: Int) -> List<List<Int>> {
  var groups = List.filled(rng.between(1, 3), List<Int>())
  for slider in 0..slider_count {
    if rng.chance(0.8) { groups[rng.below(groups.size)].push(slider) }
  }

  for edit group in groups { rng.shuffle(edit group) }
  groups.filter(group => group.size >= 2)
}

// Most triangles join vertices with nearby numbers, as a real mesh's do.
fn random_triangles(edit rng: Rng, vertex_count: Int) -> List<Triangle> {
  var triangles = List<Triangle>()
  for i in 2..vertex_count {
    if rng.chance(0.8) { triangles.push([u32(i - 2), u32(i - 1), u32(i)]) }
    if rng.chance(0.05) { triangles.push([u32(i), u32(rng.below(i - 1)), u32(i - 1)]) }
  }

  triangles
}

// Moves up to three stretches of a mesh's vertices.
fn resculpt(edit rng: Rng, mesh: [Vec3<F32>], size: F32) -> List<Vec3<F32>> {
  var sculpt = copy mesh
  for _ in 0..rng.below(4) {
    start = rng.below(mesh.size)
    end = min(start + rng.between(1, 30), mesh.size)
    for i in start..end { sculpt[i] += random_vector(edit rng, size) }
  }

  sculpt
}

pub fn random_vector(edit rng: Rng, size: F32) -> Vec3<F32> {
  vec3(rng.float(), rng.float(), rng.float()).map(x => 2.0 * x - 1.0).to_f32().scale(size)
}
