// Checks that threads never change a blend. It's run by test/optimized.sh.

import blendshapes { Face, Rig }
import random
import /bench/scene/head { Head, Numbering, Spot }

fn main() -> u8 {
  for numbering in Numbering.all {
    if [false, true].all(has_seams => agrees_on_any_cores(numbering, has_seams)) { continue }
    Log.line("threads changed a blend of a head whose numbering is {numbering}")
    return 1
  }

  0
}

fn agrees_on_any_cores(numbering: Numbering, has_seams: Bool) -> Bool {
  var rng = random.new(1), model = Head(edit rng, 100, numbering)
  if has_seams { model.cut_seams(8) }
  var rig = if has_seams {
    Rig.with_normals(model.neutral, model.triangles, model.normals())
  } else {
    Rig(model.neutral, model.triangles)
  }

  sliders = List.filled_by(12, i => {
    var sculpt = copy model.neutral
    model.pull(edit rng, edit sculpt, Spot { across: F64(i) / 12.0, up: 0.5 }, 0.2, 1.0)
    rig.add_slider("slider {i}", sculpt)
  })

  var alone = List.filled(6, Face(Frozen.of(rig))), in_turn = copy alone, at_once = copy alone
  for _ in 0..10 {
    for i in 0..alone.size {
      for slider in sliders {
        value = F32(max(0.0, 2.0 * rng.float() - 1.0))
        alone[i].set(slider, value)
        in_turn[i].set(slider, value)
        at_once[i].set(slider, value)
      }
    }

    for edit face in alone { face.blend(0.1) }
    for edit face in in_turn { face.blend_in_parallel(0.1) }
    at_once.parallel_each((_, edit face) => { face.blend_in_parallel(0.1) })
    if not (look_alike(alone, in_turn) and look_alike(alone, at_once)) { return false }
  }

  true
}

fn look_alike(faces: [Face], others: [Face]) -> Bool {
  for i, face in faces {
    if face.positions != others[i].positions or face.normals != others[i].normals { return false }
  }

  true
}
