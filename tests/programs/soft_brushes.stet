// Checks that sculpts which never quite fade to zero are blended nearly as fast as trimmed ones.
// It's run by test/optimized.sh.

import blendshapes { Face }
import random
import vectors { vec3 }
import /tests/helpers/meshes { grid_triangles }
import /tests/helpers/samples { Sample }
import /tests/helpers/timing { best_times }
import /tests/models/f64_blend
import /tests/models/inputs { Sculpts }

const side = 160
const pose: List<F32> = List.filled(100, F32(0.5))

fn main() -> u8 {
  sculpts = bumps(cut_under: 0.0)
  var soft = Sample.of(sculpts, 0.05), trimmed = Sample.of(bumps(cut_under: 1e-6), 0.05)
  soft.set_all(pose)
  trimmed.set_all(pose)

  expected = f64_blend.blend(sculpts, pose)
  for is_parallel in [false, true] {
    (soft_time, trimmed_time) = best_times(
      300,
      () => blend(edit soft.face, is_parallel),
      () => blend(edit trimmed.face, is_parallel),
    )

    Log.line("soft bumps take {soft_time} to blend, and trimmed ones {trimmed_time}")
    if soft_time > trimmed_time * 3 { return 1 }
    for i, position in soft.face.positions {
      if not (position.to_f64() - expected[i]).length() <= 1e-6 { return 1 }
    }
  }

  0
}

// A flat grid, with a bump at a random point for each slider.
fn bumps(cut_under: F64) -> Sculpts {
  neutral =
    List.filled_by(side * side, i => vec3(F32(i % side), F32(i / side), 0.0) / F32(side - 1))
  triangles = grid_triangles(side, List.filled_by(neutral.size, i => u32(i)))

  var rng = random.new(1)
  full = pose.map(_ => {
    center = vec3(rng.float(), rng.float(), 0.0)
    neutral.map(vertex => {
      height = 0.05 * (-(vertex.to_f64() - center).length_squared() / 0.005).exp()
      vec3(vertex.x, vertex.y, if height < cut_under { 0.0 } else { F32(height) })
    })
  })

  Sculpts { neutral, triangles, full }
}

fn blend(edit face: Face, is_parallel: Bool) {
  if is_parallel { face.blend_in_parallel() } else { face.blend() }
}
