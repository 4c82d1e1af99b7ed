// A caller with claims of its own, which use only what the package makes public. `stet prove`
// checks them.

import blendshapes { Face, Rig, Slider }

fn main() {
  var rig = Rig([], [])
  blink = rig.add_slider("blink", [])
  var face = Face(Frozen.of(rig))
  shut(edit face, blink)
  ask_to_shut(edit face, blink)
}

fn shut(edit face: Face, blink: Slider) {
  claim if succeeds { face.get(blink) == some(F32(1)) }

  face.set(blink, 1.0)
}

fn ask_to_shut(edit face: Face, blink: Slider) {
  claim if succeeds { face.get_setting(blink) == some(F32(1)) }

  face.set(blink, 1.0)
}
