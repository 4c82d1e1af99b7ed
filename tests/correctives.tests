// Checks correctives by examples, alone and with in-betweens and groups.

import blendshapes { Face, Rig, Slider }
import vectors { Vec3 }
import ./helpers/checks { blended }
import ./helpers/meshes { point }

test "a corrective applies by the product of its sliders" {
  var rig = Rig(point(0.0, 0.0, 0.0), [])
  smile = rig.add_slider("smile", point(4.0, 0.0, 0.0))
  jaw = rig.add_slider("jaw", point(0.0, 4.0, 0.0))
  (first, second) = each((smile, jaw), (jaw, smile))
  rig.add_corrective(first, second, point(3.0, 4.0, 8.0))

  (smile_value, jaw_value, expected) = each(
    (1.0, 0.0, point(4.0, 0.0, 0.0)),
    (0.0, 1.0, point(0.0, 4.0, 0.0)),
    (1.0, 1.0, point(3.0, 4.0, 8.0)),
    (0.5, 0.25, point(1.875, 1.0, 1.0)),
  )

  var face = Face(Frozen.of(rig))
  face.set(smile, F32(smile_value))
  face.set(jaw, F32(jaw_value))
  expect blended(edit face) == expected
}

test "a corrective needs two different sliders that don't have one yet" {
  sculpt = point(1.0, 0.0, 0.0)
  var rig = Rig(point(0.0, 0.0, 0.0), [])
  smile = rig.add_slider("smile", sculpt)
  var without_jaw = copy rig
  jaw = rig.add_slider("jaw", sculpt)

  expect without_jaw.add_corrective(smile, jaw, sculpt) fails :unknown_slider
  expect without_jaw.add_corrective(jaw, smile, sculpt) fails :unknown_slider
  expect rig.add_corrective(jaw, jaw, sculpt) fails :same_slider
  expect rig.add_corrective(smile, jaw, []) fails :wrong_vertex_count(1)

  rig.add_corrective(smile, jaw, sculpt)
  expect rig.add_corrective(smile, jaw, sculpt) fails :duplicate_corrective
  expect rig.add_corrective(jaw, smile, sculpt) fails :duplicate_corrective
}

// Blink, squint and their corrective each put a lid at x = 8.
data Lid { rig: Rig, blink: Slider, squint: Slider }

fn Lid.new() -> Lid {
  shut = point(8.0, 0.0, 0.0)
  var rig = Rig(point(0.0, 0.0, 0.0), [])
  (blink, squint) = (rig.add_slider("blink", shut), rig.add_slider("squint", shut))
  rig.add_corrective(blink, squint, shut)
  Lid { rig, blink, squint }
}

fn Lid.squinting(self, blink: F32) -> List<Vec3<F32>> {
  var face = Face(Frozen.of(@rig))
  face.set(@blink, blink)
  face.set(@squint, 1.0)
  blended(edit face)
}

test "an in-between can carry a vertex past a corrective's sculpt" {
  var lid = Lid()
  expect lid.squinting(blink: 0.5) == point(8.0, 0.0, 0.0)
  lid.rig.add_in_between(lid.blink, 0.5, point(7.0, 0.0, 0.0))
  expect lid.squinting(blink: 0.5) == point(11.0, 0.0, 0.0)
}

test "grouping two sliders weakens their corrective" {
  var lid = Lid()
  lid.rig.add_group([lid.blink, lid.squint])
  expect lid.squinting(blink: 1.0) == point(6.0, 0.0, 0.0)
}
