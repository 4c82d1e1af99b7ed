// A caller whose function for a frame promises to leave the heap alone. `stet prove` checks that.

import blendshapes { Face, Rig, Slider }
import ./mouths { Mouth }

fn main() {
  Mouth { rig, smile, jaw } = Mouth.smile_first()
  var face = Face(Frozen.of(rig))
  face.set(smile, 1.0)
  relax(edit face, [smile, jaw])
  relax_by_name(edit face, rig, "smile")
}

fn relax(edit face: Face, sliders: [Slider]) {
  claim never allocates
  claim never frees

  for slider in sliders {
    face.set(slider, 0.9 * (face.get(slider) else panic("it's the rig's")))
  }

  face.blend(allowance: 0.05)
}

// Looking a Slider up copies it, along with its name.
fn relax_by_name(edit face: Face, rig: Rig, name: Str) {
  claim never allocates

  relax(edit face, [rig.slider(name) else return])
}
