// Checks which shapes an allowance skips, by examples.

import blendshapes { BlendCounts, Face, Rig }
import ./helpers/checks { blend_both_ways }
import ./helpers/meshes { point }

// A face of one vertex at `start`, with a slider at 1 for each of the steps along x.
fn stepping(start: F32, steps: [F32]) -> Face {
  var rig = Rig(point(start, 0.0, 0.0), [])
  sliders =
    List.filled_by(steps.size, i => rig.add_slider("{i}", point(start + steps[i], 0.0, 0.0)))

  var face = Face(Frozen.of(rig))
  for slider in sliders { face.set(slider, 1.0) }
  face
}

test "the faintest shapes are skipped first" {
  (allowance, skipped, x) =
    each((0.0, 0, 15), (0.9, 0, 15), (1.1, 1, 14), (6.9, 2, 12), (7.1, 3, 8))
  var face = stepping(0.0, [4.0, 1.0, 8.0, 2.0])
  expect blend_both_ways(edit face, F32(allowance)) == BlendCounts { added: 4 - skipped, skipped }
  expect face.positions == point(F32(x), 0.0, 0.0)
}

test "many faint shapes share one allowance" {
  var face = stepping(0.0, List.filled(100, F32(1)))
  expect blend_both_ways(edit face, 10.5) == BlendCounts { added: 90, skipped: 10 }
  expect face.positions == point(90.0, 0.0, 0.0)
}

test "of shapes that are equally faint, the first ones are skipped" {
  var face = stepping(0.0, [2.0, 2.0, 0.0, -2.0, 1.0, -2.0])
  expect blend_both_ways(edit face, 5.5) == BlendCounts { added: 2, skipped: 4 }
  expect face.positions == point(-4.0, 0.0, 0.0)
}

test "a shape is as faint as its weight times its longest offset" {
  var rig = Rig(point(0.0, 0.0, 0.0) + point(0.0, 0.0, 0.0), [])
  smile = rig.add_slider("smile", point(0.0, 3.0, -4.0) + point(4.5, 0.0, 0.0))
  var face = Face(Frozen.of(rig))
  expect blend_both_ways(edit face, 1.0) == BlendCounts { added: 0, skipped: 0 }

  face.set(smile, 0.1)
  expect blend_both_ways(edit face, 0.499).skipped == 0
  expect blend_both_ways(edit face, 0.501).skipped == 1
}

test "a shape is kept if rounding would carry it past the allowance" {
  // Floats near 2^23 are whole numbers, so an offset of 0.6 moves this vertex by 1.
  var rig = Rig(point(8_388_608.0, 0.0, 0.0), [])
  nudge = rig.add_slider("nudge", point(8_388_609.0, 0.0, 0.0))
  var face = Face(Frozen.of(rig))
  face.set(nudge, 0.6)
  blend_both_ways(edit face, 0.9)
  expect face.positions == point(8_388_609.0, 0.0, 0.0)
}

test "an endless allowance skips everything, and only for that blend" {
  var face = stepping(1.0, [4.0, 1000.0])
  blend_both_ways(edit face, F32.infinity())
  expect face.positions == point(1.0, 0.0, 0.0)
  blend_both_ways(edit face)
  expect face.positions == point(1005.0, 0.0, 0.0)
}

test "an allowance can't be negative or NaN" {
  var face = stepping(0.0, [1.0])
  blend_both_ways(edit face)
  bad: F32 = each(-1e-30, F32.nan())
  expect face.blend_in_parallel(bad) fails :bad_allowance(_)
  expect face.blend(bad) fails :bad_allowance(_)
  expect face.positions == point(1.0, 0.0, 0.0)
}

test "an in-between and its slider's full sculpt are each skipped by themselves" {
  var rig = Rig(point(0.0, 0.0, 0.0), [])
  blink = rig.add_slider("blink", point(8.0, 0.0, 0.0))
  rig.add_in_between(blink, 0.5, point(0.0, 2.0, 0.0))
  var face = Face(Frozen.of(rig))
  face.set(blink, 0.75)

  (allowance, skipped, expected) = each(
    (0.0, 0, point(4.0, 1.0, 0.0)),
    (1.5, 1, point(4.0, 0.0, 0.0)),
    (5.5, 2, point(0.0, 0.0, 0.0)),
  )

  expect blend_both_ways(edit face, F32(allowance)) == BlendCounts { added: 2 - skipped, skipped }
  expect face.positions == expected
}

test "far from the origin, the room that's kept for rounding can use up an allowance" {
  (x, skipped) = each((F32(0), 261), (F32(1000), 0))
  var rig = Rig(point(x, 0.0, 0.0), [])
  sliders = List.filled_by(261, i => rig.add_slider("{i}", point(x, 1e-5, 0.0)))
  var face = Face(Frozen.of(rig))
  for slider in sliders { face.set(slider, 1.0) }
  expect blend_both_ways(edit face, 0.05) == BlendCounts { added: 261 - skipped, skipped }
}
