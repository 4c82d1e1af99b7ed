// Rules that take more than one call to state.

import ./blendshapes { Face, Slider }

// Any order of setting different sliders can be reached by swapping neighbors, and each swap leaves
// the whole face just as it would have been.
pub fn sets_can_be_swapped(face: Face, a: Slider, x: F32, b: Slider, y: F32) -> ProofOnly<Bool> {
  require a != b, face.get(a) is not none, face.get(b) is not none
  require 0.0 <= x <= 1.0, 0.0 <= y <= 1.0

  claim succeeds and result

  var forward = copy face, backward = copy face
  forward.set(a, x)
  forward.set(b, y)
  backward.set(b, y)
  backward.set(a, x)
  proof_only(identical(forward, backward))
}
