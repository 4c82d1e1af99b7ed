import blendshapes { GroupError, Rig, Slider }
import ./samples { point }

// One vertex, with three mouth shapes and two other sliders.
data Talker { rig: Rig, ah: Slider, oo: Slider, ee: Slider, brow: Slider, frown: Slider }

fn Talker.ungrouped() -> Talker {
  var rig = Rig(point(0.0, 0.0, 0.0), [])
  ah = rig.add_slider("ah", point(8.0, 0.0, 0.0))
  oo = rig.add_slider("oo", point(0.0, 8.0, 0.0))
  ee = rig.add_slider("ee", point(0.0, 0.0, 8.0))
  brow = rig.add_slider("brow", point(0.0, 0.0, -2.0))
  frown = rig.add_slider("frown", point(-1.0, 0.0, 0.0))
  Talker { rig, ah, oo, ee, brow, frown }
}

// The mouth shapes are in a group.
fn Talker.new() -> Talker {
  var talker = Talker.ungrouped()
  talker.rig.add_group([talker.ah, talker.oo, talker.ee])
  talker
}

test "a group needs two sliders that aren't in one yet, once each" {
  var t = Talker()
  expect t.rig.add_group([]) fails :too_few_sliders(0)
  expect t.rig.add_group([each(t.brow, t.ah)]) fails :too_few_sliders(1)
  expect t.rig.add_group([t.brow, t.brow]) fails :repeated_slider("brow")
  expect t.rig.add_group([t.brow, t.ah]) fails :already_grouped("ah")
  expect t.rig.add_group([t.brow, t.frown, t.brow, t.ah]) fails :repeated_slider("brow")
  expect t.rig.add_group([t.brow, t.frown, t.ah, t.brow]) fails :already_grouped("ah")

  // None of those has kept hold of a slider.
  t.rig.add_group([t.frown, t.brow])
  expect t.rig.add_group([t.frown, t.brow]) fails :already_grouped("frown")
}

test "an unknown slider is reported ahead of anything else that's wrong with a group" {
  var t = Talker(), other = Rig([], [])
  wink = other.add_slider("wink", [])
  misplaced = other.add_slider("frown", [])

  before: List<Slider> = each([], [t.brow], [t.brow, t.brow], [t.ah])
  expect t.rig.add_group(before + [each(wink, misplaced)]) fails :unknown_slider
}

test "a group's error says what's wrong" {
  expect "{GroupError.too_few_sliders(1)}"
    == "a group needs at least two sliders, so it can't have 1"
  expect "{GroupError.repeated_slider("oo")}" == "the slider named oo is listed more than once"
  expect "{GroupError.already_grouped("oo")}" == "the slider named oo is already in a group"
}
