// Uses one rig's Sliders with another.

import blendshapes { Face, Rig }
import ./mouths { Mouth, mouth }
import ./samples { blended }

test "a face refuses a slider that its rig has at another place" {
  (a, b) = (Mouth.smile_first(), Mouth.jaw_first())
  var face = Face(Frozen.of(b.rig))
  expect face.set(a.smile, each(1.0, 2.0)) fails :unknown_slider
  expect face.get(a.smile) is none
  expect face.get(b.smile) == 0.0 and face.get(b.jaw) == 0.0
  expect blended(edit face) == mouth()
}

test "a rig refuses a shape for a slider that it has at another place" {
  (a, b) = (Mouth.smile_first(), Mouth.jaw_first())
  sculpt = mouth(7.0, 7.0)
  var rig = copy b.rig
  expect rig.add_in_between(a.smile, 0.5, sculpt) fails :unknown_slider
  expect rig.add_corrective(a.smile, b.smile, sculpt) fails :unknown_slider
  expect rig.add_corrective(b.smile, a.smile, sculpt) fails :unknown_slider
  expect rig.add_corrective(a.smile, b.jaw, sculpt) fails :unknown_slider

  // Any of those shapes would be in use in this pose.
  var face = Face(Frozen.of(rig))
  face.set(b.smile, 0.5)
  face.set(b.jaw, 0.5)
  expect face.blend().added == 2
  expect face.positions == mouth(2.5, 3.0)
}

test "rigs share a slider that has the same name at the same place" {
  a = Mouth.smile_first()
  var rig = Rig(mouth(), [[0, 1, 2]])
  smile = rig.add_slider("smile", mouth(width: 4.0))
  _ = rig.add_slider("blink", mouth())

  var face = Face(Frozen.of(rig))
  face.set(a.smile, 0.5)
  expect face.get(smile) == 0.5
  expect blended(edit face) == mouth(width: 3.0)
  expect face.set(a.jaw, 0.5) fails :unknown_slider
}
