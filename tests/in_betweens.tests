// Checks in-betweens, by examples.

import blendshapes { Face, Rig }
import ./helpers/checks { blended }
import ./helpers/meshes { point }

test "a slider passes through its in-betweens, whichever was added first" {
  var rig = Rig(point(0.0, 0.0, 0.0), [])
  blink = rig.add_slider("blink", point(8.0, 0.0, 0.0))
  poses = [(F32(0.25), F32(2)), (0.5, 6.0), (0.75, 4.0)]
  for i in each([0, 1, 2], [2, 1, 0], [0, 2, 1], [1, 2, 0]) {
    (at, height) = poses[i]
    rig.add_in_between(blink, at, point(8.0 * at, height, 0.0))
  }

  var face = Face(Frozen.of(rig))
  for step, height in [F32(0), 1.0, 2.0, 4.0, 6.0, 5.0, 4.0, 2.0, 0.0] {
    face.set(blink, F32(step) / 8.0)
    expect blended(edit face) == point(F32(step), height, 0.0)
  }
}

test "an in-between may be as close to an end as a float can get" {
  var rig = Rig(point(0.0, 0.0, 0.0), [])
  blink = rig.add_slider("blink", point(1.0, 0.0, 0.0))
  at = each(F32(0).nextafter(1.0), F32(1e-9), F32(1).nextafter(0.0))
  rig.add_in_between(blink, at, point(0.0, 1.0, 0.0))

  var face = Face(Frozen.of(rig))
  expect blended(edit face) == point(0.0, 0.0, 0.0)

  // Below 1e-9 the slider is at zero, even if there's an in-between there.
  face.set(blink, at)
  expect blended(edit face) == point(0.0, if at < 1e-9 { 0.0 } else { 1.0 }, 0.0)
  face.set(blink, 1.0)
  expect blended(edit face) == point(1.0, 0.0, 0.0)
}

test "an in-between needs a free place between its slider's ends" {
  sculpt = point(1.0, 0.0, 0.0)
  var rig = Rig(point(0.0, 0.0, 0.0), []), bare = copy rig
  blink = rig.add_slider("blink", sculpt)
  rig.add_in_between(blink, 0.5, sculpt)

  expect rig.add_in_between(blink, each(0.0, 1.0, -0.5, F32.nan()), sculpt) fails :not_between(_)
  expect rig.add_in_between(blink, 0.5, sculpt) fails :duplicate_in_between(_)
  expect rig.add_in_between(blink, 0.25, []) fails :wrong_vertex_count(1)
  expect bare.add_in_between(blink, 0.25, sculpt) fails :unknown_slider
}
