// Rules that take more than one call to state.

import ./blendshapes { BlendCounts, Face, Slider }
import ./engine/face {
  same_positions_give_same_normals, same_settings_give_same_pose, skipping_moves_little,
}

// Each rule holds whichever call is used for each of its blends.
pub type Call = on_one_core | in_parallel

fn Call.run(self, edit face: Face, allowance: F32) -> ignorable BlendCounts {
  match self {
    :on_one_core => face.blend(allowance)
    :in_parallel => face.blend_in_parallel(allowance)
  }
}

// Skipping never leaves a vertex farther than the allowance from where a full blend puts it. The
// prover can't follow a length under 1e-12, so a smaller allowance is only held to that.
pub fn skipping_keeps_to_the_allowance(
  face: Face,
  allowance: F32,
  calls: (Call, Call),
) -> ProofOnly<Bool> {
  require allowance >= 0.0
  proved require face.shape_count() <= 500_000

  claim succeeds and result

  var full = copy face, skimmed = copy face
  calls.0.run(edit full, 0.0)
  counts = calls.1.run(edit skimmed, allowance)
  proof skipping_moves_little(full, skimmed, allowance, counts)
  proof_only(
    every i,
    position in full.positions {
      (position.to_f64() - skimmed.positions[i].to_f64()).length() <= max(F64(allowance), 1e-12)
    },
  )
}

// Any order of setting different sliders can be reached by swapping neighbors, and each swap leaves
// the whole face just as it would have been.
pub fn sets_can_be_swapped(face: Face, a: Slider, x: F32, b: Slider, y: F32) -> ProofOnly<Bool> {
  require a != b, face.get(a) is not none, face.get(b) is not none
  require 0.0 <= x <= 1.0, 0.0 <= y <= 1.0

  claim succeeds and result

  var forward = copy face, backward = copy face
  forward.set(a, x)
  forward.set(b, y)
  backward.set(b, y)
  backward.set(a, x)
  proof_only(identical(forward, backward))
}

// A blend depends on nothing but the rig, the sliders and the allowance. So earlier poses and
// blends leave no trace, and it doesn't matter which of the two calls is used.
pub fn only_the_pose_matters(
  a: Face,
  b: Face,
  allowance: F32,
  calls: (Call, Call),
) -> ProofOnly<Bool> {
  require allowance >= 0.0
  proved require a.is_posed_like(b)

  claim succeeds and result

  var first = copy a, again = copy b
  counts = calls.0.run(edit first, allowance)
  counts_again = calls.1.run(edit again, allowance)
  proof same_positions_give_same_normals(first, again)
  proof_only(first.looks_like(again) and counts == counts_again)
}

// Swapping two sets leaves the same pose even with a blend between them, so by the rule above the
// next blend is the same too.
pub fn sets_can_be_swapped_around_a_blend(
  face: Face,
  a: Slider,
  x: F32,
  b: Slider,
  y: F32,
  allowance: F32,
  calls: (Call, Call),
) -> ProofOnly<Bool> {
  require a != b, face.get(a) is not none, face.get(b) is not none
  require 0.0 <= x <= 1.0, 0.0 <= y <= 1.0, allowance >= 0.0

  claim succeeds and result

  var forward = copy face, backward = copy face
  forward.set(a, x)
  calls.0.run(edit forward, allowance)
  forward.set(b, y)
  backward.set(b, y)
  calls.1.run(edit backward, allowance)
  backward.set(a, x)
  proof same_settings_give_same_pose(forward, backward)
  proof_only(forward.is_set_like(backward) and forward.is_posed_like(backward))
}

// A control panel can write back what it shows, in any pose, and the whole face stays as it was.
pub fn writing_back_changes_nothing(face: Face, slider: Slider) -> ProofOnly<Bool> {
  claim succeeds and result

  var panel = copy face
  if face.get_setting(slider) is some(shown) { panel.set(slider, shown) }
  proof_only(identical(panel, face))
}
