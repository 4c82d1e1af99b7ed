// Checks that time stays in proportion to the mesh when many vertices are joined at one place. It's
// run by test/optimized.sh.

import blendshapes { Face, Rig }
import math { tau }
import vectors { Vec3, vec3 }

const rim_size = 50_000
const up: Vec3<F32> = vec3(0.0, 0.0, 1.0)

fn main() -> u8 {
  rim = List.filled_by(rim_size, i => {
    angle = tau * F64(i) / F64(rim_size)
    vec3(angle.cos(), angle.sin(), 0.0).to_f32()
  })

  tips = List.filled(rim_size, up)
  triangles = List.filled_by(rim_size, i => [u32(i), u32((i + 1) % rim_size), u32(rim_size + i)])
  (neutral, normals) = (rim + tips, List.filled(2 * rim_size, up))
  sculpt = rim.map(vertex => vec3(vertex.x, vertex.y, vertex.x)) + tips
  for is_parallel in [false, true] {
    started = Clock.monotonic()
    var rig = Rig.with_normals(neutral, triangles, normals)
    tilt = rig.add_slider("tilt", sculpt)
    var face = Face(Frozen.of(rig))
    face.set(tilt, 1.0)
    if is_parallel { face.blend_in_parallel() } else { face.blend() }
    taken = Clock.monotonic() - started

    normal = face.normals[rim_size]
    Log.line("the cone took {taken}, and its tip faces {normal}")
    if taken >= 1s or face.normals[rim_size..].any(other => other != normal) { return 1 }
    if not (normal - vec3(F32(-0.707), 0.0, 0.707)).length() <= 0.01 { return 1 }
  }

  0
}
