// Checks groups and sliders' settings, by examples.

import blendshapes { BlendCounts, Face, GroupError, Rig, Slider }
import vectors { vec3 }
import ./helpers/checks { blend_both_ways, blended }
import ./helpers/meshes { point }

// One vertex, with three mouth shapes and two other sliders.
data Talker { rig: Rig, ah: Slider, oo: Slider, ee: Slider, brow: Slider, frown: Slider }

fn Talker.ungrouped() -> Talker {
  var rig = Rig(point(0.0, 0.0, 0.0), [])
  ah = rig.add_slider("ah", point(8.0, 0.0, 0.0))
  oo = rig.add_slider("oo", point(0.0, 8.0, 0.0))
  ee = rig.add_slider("ee", point(0.0, 0.0, 8.0))
  brow = rig.add_slider("brow", point(0.0, 0.0, -2.0))
  frown = rig.add_slider("frown", point(-1.0, 0.0, 0.0))
  Talker { rig, ah, oo, ee, brow, frown }
}

// The mouth shapes are in a group.
fn Talker.new() -> Talker {
  var talker = Talker.ungrouped()
  talker.rig.add_group([talker.ah, talker.oo, talker.ee])
  talker
}

fn Talker.face(self, settings: [(Slider, F32)]) -> Face {
  var face = Face(Frozen.of(@rig))
  for (slider, value) in settings { face.set(slider, value) }
  face
}

fn expect_readings_near(face: Face, readings: [(Slider, F32)]) {
  for (slider, value) in readings {
    expect face.get(slider) is some(reading) and (reading - value).abs() <= 1e-5
  }
}

fn expect_vertex(edit face: Face, x: F32, y: F32, z: F32) {
  expect (blended(edit face)[0] - vec3(x, y, z)).length() <= 1e-5
}

test "a group that comes to no more than 1 is left alone" {
  t = Talker()
  settings: List<(Slider, F32)> = [(t.ah, 0.25), (t.oo, 0.5), (t.ee, 0.25), (t.brow, 1.0)]
  var face = t.face(settings)
  for (slider, value) in settings { expect face.get(slider) == value }
  expect blended(edit face) == point(2.0, 4.0, 0.0)
}

test "a group that only passes 1 because F32 can't hold its values is left alone" {
  t = Talker()
  for percent in 0..=100 {
    (a, b) = (F32(F64(percent) / 100.0), F32(F64(100 - percent) / 100.0))
    face = t.face([(t.ah, a), (t.oo, b)])
    expect face.get(t.ah) == a and face.get(t.oo) == b
  }
}

test "a group that comes to more than 1 is scaled down, before any blend" {
  t = Talker()
  var face = t.face([(t.ah, 1.0), (t.oo, 1.0)])
  expect face.get(t.ah) == 0.5 and face.get(t.oo) == 0.5 and face.get(t.ee) == 0.0
  expect face.positions == point(0.0, 0.0, 0.0)
  expect_vertex(edit face, 4.0, 4.0, 0.0)
}

test "a face doesn't see a group that was added after its rig was frozen" {
  var t = Talker.ungrouped(), face = t.face([])
  t.rig.add_group([t.ah, t.oo, t.ee])
  face.set(t.ah, 1.0)
  face.set(t.oo, 1.0)
  expect face.get(t.ah) == 1.0 and face.get(t.oo) == 1.0
  expect_vertex(edit face, 8.0, 8.0, 0.0)
}

test "a group is scaled by one factor, and other sliders aren't" {
  t = Talker()
  var face = t.face([(t.ah, 0.5), (t.oo, 0.5), (t.ee, 0.25), (t.brow, 1.0)])
  expect_readings_near(face, [(t.ah, 0.4), (t.oo, 0.4), (t.ee, 0.2)])
  expect face.get(t.brow) == 1.0
  expect_vertex(edit face, 3.2, 3.2, -0.4)
}

test "in-betweens and correctives go by a group's scaled values" {
  var t = Talker()
  t.rig.add_in_between(t.ah, 0.5, point(4.0, 0.0, 1.0))
  t.rig.add_corrective(t.ah, t.oo, point(8.0, 8.0, 4.0))
  var face = t.face([(t.ah, 1.0), (t.oo, 1.0)])
  expect_vertex(edit face, 4.0, 4.0, 2.0)
}

test "each group has its own factor" {
  var t = Talker()
  t.rig.add_group([t.brow, t.frown])
  var face = t.face([(t.ah, 1.0), (t.brow, 1.0), (t.frown, 0.25)])
  expect face.get(t.ah) == 1.0
  expect_readings_near(face, [(t.brow, 0.8), (t.frown, 0.2)])
  expect_vertex(edit face, 7.8, 0.0, -1.6)
}

test "a value that's scaled to below 1e-9 is at rest, until its group falls back" {
  t = Talker()
  var face = t.face([(t.ah, 1.2e-9), (t.oo, 0.75), (t.ee, 0.75)])
  expect face.get(t.ah) == 0.0 and face.get(t.oo) == 0.5 and face.get(t.ee) == 0.5
  expect blend_both_ways(edit face) == BlendCounts { added: 2, skipped: 0 }
  expect face.positions == point(0.0, 4.0, 4.0)

  face.set(t.ee, 0.0)
  expect face.get(t.ah) == F32(1.2e-9) and face.get(t.oo) == 0.75
}

test "a slider in a group accepts the same values as any other" {
  t = Talker()
  var face = t.face([(t.ah, 1.0), (t.oo, 1.0), (t.ee, -0.0)])
  expect face.set(t.ah, each(F32.nan(), F32.infinity(), -1e-30, 1.001)) fails :bad_value(_)
  expect face.get(t.ah) == 0.5 and face.get(t.ee)?.bits() == F32(-0.0).bits()

  face.set(t.oo, 9e-10)
  expect face.get(t.ah) == 1.0 and face.get(t.oo) == 0.0
}

test "a slider that's added after a group isn't in it" {
  var t = Talker()
  late = t.rig.add_slider("late", point(1.0, 0.0, 0.0))
  face = t.face([(t.ah, 1.0), (late, 1.0)])
  expect face.get(t.ah) == 1.0 and face.get(late) == 1.0
}

test "a group needs two sliders that aren't in one yet, once each" {
  var t = Talker()
  expect t.rig.add_group([]) fails :too_few_sliders(0)
  expect t.rig.add_group([each(t.brow, t.ah)]) fails :too_few_sliders(1)
  expect t.rig.add_group([t.brow, t.brow]) fails :repeated_slider("brow")
  expect t.rig.add_group([t.brow, t.ah]) fails :already_grouped("ah")
  expect t.rig.add_group([t.brow, t.frown, t.brow, t.ah]) fails :repeated_slider("brow")
  expect t.rig.add_group([t.brow, t.frown, t.ah, t.brow]) fails :already_grouped("ah")

  // None of those has kept hold of a slider.
  t.rig.add_group([t.frown, t.brow])
  expect t.rig.add_group([t.frown, t.brow]) fails :already_grouped("frown")
}

test "an unknown slider is reported ahead of anything else that's wrong with a group" {
  var t = Talker(), other = Rig([], [])
  wink = other.add_slider("wink", [])
  misplaced = other.add_slider("frown", [])

  before: List<Slider> = each([], [t.brow], [t.brow, t.brow], [t.ah])
  expect t.rig.add_group(before + [each(wink, misplaced)]) fails :unknown_slider
}

test "a group's error says what's wrong" {
  expect "{GroupError.too_few_sliders(1)}"
    == "a group needs at least two sliders, so it can't have 1"
  expect "{GroupError.repeated_slider("oo")}" == "the slider named oo is listed more than once"
  expect "{GroupError.already_grouped("oo")}" == "the slider named oo is already in a group"
}

// What a control panel shows for a slider.
fn shown(face: Face, slider: Slider) -> F32 {
  face.get_setting(slider) else panic("it's the rig's")
}

test "a control panel shows what was set, and writing that back moves nothing" {
  var t = Talker.ungrouped()
  t.rig.add_group([t.ah, t.oo])
  sliders = [t.ah, t.oo, t.brow]
  var face = t.face([(t.ah, 1.0), (t.oo, 1.0), (t.brow, 0.25)])
  for slider in sliders {
    face.set(slider, shown(face, slider))
    expect face.get(t.ah) == 0.5 and face.get(t.oo) == 0.5 and face.get(t.brow) == 0.25
  }

  expect sliders.map(slider => shown(face, slider)) == [1.0, 1.0, 0.25]

  face.set(t.ah, 0.6)
  expect shown(face, t.ah) == F32(0.6) and shown(face, t.oo) == 1.0
  expect_readings_near(face, [(t.ah, 0.375), (t.oo, 0.625)])

  var order = copy sliders[..]
  for i in 0..2 { order.swap(i, each(i..3)) }
  var twin = t.face(order.map(slider => (slider, shown(face, slider))))
  face.set(t.oo, 0.0)
  twin.set(t.oo, 0.0)
  expect face.get(t.ah) == F32(0.6) and twin.get(t.ah) == F32(0.6)
  expect blended(edit face) == blended(edit twin)
}

test "a setting is 0 until it's set, and is then what `set` kept" {
  t = Talker()
  slider = each(t.ah, t.brow)
  var face = t.face([])
  expect face.get_setting(slider) == 0.0
  face.set(slider, 5e-10)
  expect face.get_setting(slider) == 0.0

  face.set(slider, 1.2e-9)
  face.set(t.oo, 1.0)
  face.set(t.ee, each(0.0, 1.0))
  expect face.set(slider, 1.5) fails :bad_value(_)
  blend_both_ways(edit face)
  expect face.get_setting(slider) == F32(1.2e-9)
}

test "a slider that the rig doesn't know has no setting, and is in no group" {
  var other = Rig([], [])
  wink = other.add_slider("wink", [])  // It has the same place as ah.
  face = Talker().face([])
  expect face.get_setting(wink) is none and not face.is_grouped(wink)
}

test "a face says which sliders were in a group when its rig was frozen" {
  var t = Talker.ungrouped()
  early = t.face([])
  t.rig.add_group([t.ah, t.ee])
  sliders = [t.ah, t.oo, t.ee, t.brow]
  expect sliders.filter(slider => t.face([]).is_grouped(slider)) == [t.ah, t.ee]
  expect not sliders.any(slider => early.is_grouped(slider))
}
