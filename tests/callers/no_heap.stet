// A caller whose function for a frame promises to leave the heap alone. `stet prove` checks that.

import blendshapes { Face, Rig, Slider }
import vectors { vec3 }
import /tests/helpers/mouths { Mouth, mouth }

fn main() {
  Mouth { rig, smile, jaw } = Mouth.smile_first()
  var face = Face(Frozen.of(rig))
  face.set(smile, 1.0)
  relax(edit face, [smile, jaw])
  relax_by_name(edit face, rig, "smile")

  var shaded = Rig.with_normals(mouth(), [[0, 1, 2]], List.filled(3, vec3(F32(0), 0.6, 0.8)))
  grin = shaded.add_slider("grin", mouth(width: 4.0))
  var shaded_face = Face(Frozen.of(shaded))
  relax(edit shaded_face, [grin])

  var grouped = copy rig
  grouped.add_group([smile, jaw])
  var grouped_face = Face(Frozen.of(grouped))
  relax(edit grouped_face, [smile, jaw])
}

fn relax(edit face: Face, sliders: [Slider]) {
  claim never allocates
  claim never frees

  for slider in sliders {
    if face.get(slider) == 0.0 { continue }
    face.set(slider, 0.9 * (face.get_setting(slider) else panic("it's the rig's")))
  }

  face.blend(allowance: 0.05)
}

// Looking a Slider up copies it, along with its name.
fn relax_by_name(edit face: Face, rig: Rig, name: Str) {
  claim never allocates

  relax(edit face, [rig.slider(name) else return])
}
