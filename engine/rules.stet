// The rules of README.md that no one call or type can state, in the order that it gives them. A
// rule about a face holds after any sets and blends. Their lemmas are in proofs/rules.stet.

import vectors { Vec3 }
import ./drivers { Drivers }
import ./face { BlendCounts, Face }
import ./groups { a_total_only_depends_on_its_own, total_of }
import ./plain { are_alike, blended, is_zero, terms_of }
import ./proofs/allowance { Path, distance_between, is_term, most_shapes, path_keeps_to }
import ./rig { Rig, Slider }
import ./skin {
  a_given_normal_stays_a_unit, a_still_vertex_keeps_its_normal, a_unit_is_small, is_unit,
  joined_vertices_turn_alike, same_corners_give_same_given_normal,
}
import ./skipping

part proofs/rules

// A rule that blends holds whichever call is used for each of its blends.
pub type Call = on_one_core | in_parallel

fn Call.run(self, edit face: Face, allowance: F32) -> ignorable BlendCounts {
  match self {
    :on_one_core => face.blend(allowance)
    :in_parallel => face.blend_in_parallel(allowance)
  }
}

// Positions

// With a slider at one of its poses, the artist sees that sculpt and none of the slider's others.
pub proof fn a_pose_stands_alone(drivers: Drivers, shape: Size, other: Size) {
  require shape < drivers.list.size, other < drivers.list.size

  claim if drivers.list[shape] is :stop(a) and drivers.list[other] is :stop(b) {
    if a.slider == b.slider {
      b.fade(a.peak) == if other == shape { 1.0 } else { 0.0 }
    }
  }
}

// The allowance

// Skipping never leaves a vertex farther than the allowance from where a full blend puts it. The
// prover can't follow a length under 1e-12, so a smaller allowance is only held to that.
pub fn skipping_keeps_to_the_allowance(
  face: Face,
  allowance: F32,
  calls: (Call, Call),
) -> ProofOnly<Bool> {
  require allowance >= 0.0
  proved require face.shape_count() <= 500_000

  claim succeeds and result

  var full = copy face, skimmed = copy face
  calls.0.run(edit full, 0.0)
  counts = calls.1.run(edit skimmed, allowance)
  proof skipping_moves_little(full, skimmed, allowance, counts)
  proof_only(
    every i,
    position in full.positions {
      (position.to_f64() - skimmed.positions[i].to_f64()).length() <= max(F64(allowance), 1e-12)
    },
  )
}

// Normals, if none were given

// `plain.unit` takes the same steps as the code, so this says what they have to come to.
pub proof fn a_normal_has_unit_length(face: Face, vertex: Int) {
  spec sum = plain.area_sum(face.positions, face.rig.triangles, face.rig.triangles.size, vertex)
  spec size = sum.x.abs() + sum.y.abs() + sum.z.abs()

  require not face.has_given_normals(), 0 <= vertex < face.normals.size, size <= F32.max_value()

  claim if size < F32.smallest_normal() {
    is_zero(face.normals[vertex])
  } else {
    is_unit(face.normals[vertex], 1e-6)
  }

  plain.unit_has_length_one(sum)
  plain.alike_lengths(face.normals[vertex], plain.unit(sum))
}

// Given normals

pub proof fn joined_vertices_have_equal_normals(face: Face, a: Int, b: Int) {
  require face.has_given_normals(), face.joins(a, b)

  claim face.normals[a] == face.normals[b]

  shading = face.rig.shading else return
  joined_vertices_turn_alike(
    shading.seams.skin,
    face.positions,
    a,
    b,
    face.normals[a],
    face.normals[b],
  )
  no_normal_goes_dark(face, a)
  a_unit_is_small(face.normals[a])
}

pub proof fn unmoved_skin_keeps_its_given_normal(face: Face, vertex: Int) {
  require face.has_given_normals(), 0 <= vertex < face.normals.size
  require every corners in face.rig.triangles {
    if any corner in corners { face.joins(corner, vertex) } {
      every corner in corners { face.positions[corner] == face.rig.neutral[corner] }
    }
  }

  claim identical(face.normals[vertex], face.rig.neutral_normals[vertex])

  shading = face.rig.shading else return
  a_still_vertex_keeps_its_normal(shading.seams.skin, face.positions, vertex, face.normals[vertex])
}

pub proof fn cancelled_skin_keeps_its_given_normal(face: Face, vertex: Int) {
  require 0 <= vertex < face.normals.size
  require face.rig.shading is some(shading) and shading.seams.skin.cancels(vertex)

  claim identical(face.normals[vertex], face.rig.neutral_normals[vertex])
}

// Whatever collapses, a normal is never zero or NaN.
pub proof fn no_normal_goes_dark(face: Face, vertex: Int) {
  spec normal = plain.at(face.normals, vertex)

  require face.has_given_normals(), 0 <= vertex < face.normals.size

  claim is_unit(normal, 0.001)
  claim identical(normal, face.rig.neutral_normals[vertex]) or is_unit(normal, 1e-6)

  shading = face.rig.shading else return
  a_given_normal_stays_a_unit(shading.seams.skin, face.positions, vertex, normal)
}

// Order and history

// Any order of setting different sliders can be reached by swapping neighbors, and each swap leaves
// the whole face just as it would have been.
pub fn sets_can_be_swapped(face: Face, a: Slider, x: F32, b: Slider, y: F32) -> ProofOnly<Bool> {
  require a != b, face.get(a) is not none, face.get(b) is not none
  require 0.0 <= x <= 1.0, 0.0 <= y <= 1.0

  claim succeeds and result

  var forward = copy face, backward = copy face
  forward.set(a, x)
  forward.set(b, y)
  backward.set(b, y)
  backward.set(a, x)
  proof_only(identical(forward, backward))
}

// A blend depends on nothing but the rig, the sliders and the allowance. So earlier poses and
// blends leave no trace, and it doesn't matter which of the two calls is used.
pub fn only_the_pose_matters(
  a: Face,
  b: Face,
  allowance: F32,
  calls: (Call, Call),
) -> ProofOnly<Bool> {
  require allowance >= 0.0
  proved require a.is_posed_like(b)

  claim succeeds and result

  var first = copy a, again = copy b
  counts = calls.0.run(edit first, allowance)
  counts_again = calls.1.run(edit again, allowance)
  proof same_positions_give_same_normals(first, again)
  proof_only(first.looks_like(again) and counts == counts_again)
}

// Swapping two sets leaves the same pose even with a blend between them, so by the rule above the
// next blend is the same too.
pub fn sets_can_be_swapped_around_a_blend(
  face: Face,
  a: Slider,
  x: F32,
  b: Slider,
  y: F32,
  allowance: F32,
  calls: (Call, Call),
) -> ProofOnly<Bool> {
  require a != b, face.get(a) is not none, face.get(b) is not none
  require 0.0 <= x <= 1.0, 0.0 <= y <= 1.0, allowance >= 0.0

  claim succeeds and result

  var forward = copy face, backward = copy face
  forward.set(a, x)
  calls.0.run(edit forward, allowance)
  forward.set(b, y)
  backward.set(b, y)
  calls.1.run(edit backward, allowance)
  backward.set(a, x)
  proof same_settings_give_same_pose(forward, backward)
  proof_only(forward.is_set_like(backward) and forward.is_posed_like(backward))
}

// Sliders and groups

// A control panel can write back what it shows, in any pose, and the whole face stays as it was.
pub fn writing_back_changes_nothing(face: Face, slider: Slider) -> ProofOnly<Bool> {
  claim succeeds and result

  var panel = copy face
  if face.get_setting(slider) is some(shown) { panel.set(slider, shown) }
  proof_only(identical(panel, face))
}

pub proof fn no_slider_reads_more_than_it_was_set_to(face: Face, slider: Slider) {
  claim if face.get(slider) is some(value) { 0.0 <= value <= face.setting(slider.index) }

  if face.rig.groups.has(slider.index) {
    whole = total_of(face.rig.groups.group_with(slider.index), face.settings)
    groups.scaling_only_lowers(face.settings[slider.index], whole)
  }
}

pub proof fn a_group_never_piles_up(face: Face, slider: Slider) {
  spec sliders = face.rig.groups.group_with(slider.index)
  spec sum = total_of(sliders, face.values)

  require sliders.size <= groups.largest_proved_group

  claim sum <= 1.000001
  claim if F32(total_of(sliders, face.settings)) > 1.0 {
    sum >= 0.999999 - 1.1e-9 * F64(sliders.size)
  }

  groups.scaled_values_add_up(sliders, face.values, face.settings)
}
