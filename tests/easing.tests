// Eases sliders toward zero, as a game does to relax a face.

import blendshapes { BlendCounts, Face, Rig }
import ./helpers/checks { blend_both_ways }
import ./helpers/meshes { bits, point }
import ./helpers/mouths { Mouth, mouth }

test "a slider that's set below 1e-9 is at rest" {
  a = Mouth.smile_first()
  var face = Face(Frozen.of(a.rig))
  neutral_normals = bits(face.normals)
  face.set(a.jaw, 1.0)
  blend_both_ways(edit face)

  face.set(a.jaw, each(9e-10, F32(1e-9).nextafter(0.0), F32(0).nextafter(1.0)))
  expect face.get(a.jaw) == 0.0
  expect blend_both_ways(edit face) == BlendCounts { added: 0, skipped: 0 }
  expect bits(face.positions) == bits(mouth())
  expect bits(face.normals) == neutral_normals
}

test "a slider keeps a value of 1e-9, and refuses a negative one however small" {
  a = Mouth.smile_first()
  var face = Face(Frozen.of(a.rig))
  face.set(a.jaw, 1e-9)
  expect face.get(a.jaw) == F32(1e-9)
  expect blend_both_ways(edit face).added == 1

  expect face.set(a.jaw, each(-1e-30, F32(0).nextafter(-1.0))) fails :bad_value(_)
  expect face.get(a.jaw) == F32(1e-9)
}

test "a slider that's set to -0 still reads -0" {
  a = Mouth.smile_first()
  var face = Face(Frozen.of(a.rig))
  face.set(a.jaw, -0.0)
  expect face.get(a.jaw)?.bits() == F32(-0.0).bits()
}

test "a face that eases toward zero comes to rest" {
  var rig = Rig(point(0.0, 0.0, 0.0), [])
  sliders = List.filled_by(52, i => rig.add_slider("{i}", point(1.0, 0.0, 0.0)))
  var face = Face(Frozen.of(rig)), value = F32(1)
  for frame in 1..=1200 {
    value *= 0.9
    for slider in sliders { face.set(slider, value) }
    expect blend_both_ways(edit face)
      == BlendCounts { added: if frame <= 196 { 52 } else { 0 }, skipped: 0 }
  }
}
