// A caller with claims of its own, which use only what the package makes public. `stet prove`
// checks them, and slow/separate_caller.sh does so again in a program of its own.

import blendshapes { Face, Rig, Slider }

fn main() {
  var rig = Rig([], [])
  blink = rig.add_slider("blink", [])
  jaw = rig.add_slider("jaw", [])
  var face = Face(Frozen.of(rig))
  shut(edit face, blink)
  shut_ungrouped(edit face, blink)
  ask_to_shut(edit face, blink)
  play_frame(edit face, blink, 0.5, jaw, 0.25)
}

fn shut(edit face: Face, blink: Slider) {
  claim if succeeds and not face.is_grouped(blink) { face.get(blink) == some(F32(1)) }

  face.set(blink, 1.0)
}

// The condition can be left to whoever calls, and tested at run time.
fn shut_ungrouped(edit face: Face, blink: Slider) {
  require not face.is_grouped(blink)

  claim if succeeds { face.get(blink) == some(F32(1)) }

  face.set(blink, 1.0)
}

fn ask_to_shut(edit face: Face, blink: Slider) {
  claim if succeeds { face.get_setting(blink) == some(F32(1)) }

  face.set(blink, 1.0)
}

// A slider keeps any value that it's given, whatever else happens in the frame.
fn play_frame(edit face: Face, blink: Slider, value: F32, other: Slider, other_value: F32) {
  require blink != other, value >= 1e-9

  claim if succeeds and not face.is_grouped(blink) { face.get(blink) == some(value) }
  claim if succeeds { face.get_setting(blink) == some(value) }

  face.set(blink, value)
  face.blend()
  face.set(other, other_value)
  face.blend_in_parallel()
}
